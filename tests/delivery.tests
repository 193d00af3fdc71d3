import ./helpers { drain, new_kernel, send, start }

test "procedures run by privilege, and in order within a level" {
  var kernel = new_kernel()
  thread = kernel.spawn()
  for n in 1..=2 {
    send(edit kernel, thread, :service, "service {n}")
    send(edit kernel, thread, :kernel, "kernel {n}")
  }

  expect drain(edit kernel) == ["kernel 1", "kernel 2", "service 1", "service 2"]
  expect kernel.free_records() == 8
}

test "the order is that of completion, and not of reservation" {
  var kernel = new_kernel()
  thread = kernel.spawn()
  slow = kernel.reserve(thread, :kernel)
  quick = kernel.reserve(thread, :kernel)
  kernel.queue(quick, "quick")
  kernel.queue(slow, "slow")
  expect drain(edit kernel) == ["quick", "slow"]
}

test "a service procedure is interrupted by a kernel one, but not by its peer" {
  var kernel = new_kernel()
  thread = kernel.spawn()
  send(edit kernel, thread, :service, "outer")
  outer = start(edit kernel, thread, "outer")
  send(edit kernel, thread, :service, "peer")
  send(edit kernel, thread, :kernel, "inner")
  expect drain(edit kernel) == ["inner"]
  kernel.finish(thread, outer.id)
  expect drain(edit kernel) == ["peer"]
}

test "leaving a region delivers what it held off" {
  var kernel = new_kernel()
  thread = kernel.spawn()
  kernel.enter(thread, :critical)
  send(edit kernel, thread, :service, "service")
  send(edit kernel, thread, :kernel, "kernel")
  kernel.enter(thread, :guarded)
  expect drain(edit kernel) == []
  kernel.leave(thread, :guarded)
  expect drain(edit kernel) == ["kernel"]
  kernel.leave(thread, :critical)
  expect drain(edit kernel) == ["service"]
}

test "lowering the level delivers what it held off" {
  var kernel = new_kernel()
  thread = kernel.spawn()
  expect kernel.set_level(thread, :kernel) == :normal
  send(edit kernel, thread, :service, "service")
  send(edit kernel, thread, :kernel, "kernel")
  expect drain(edit kernel) == []
  expect kernel.set_level(thread, :service) == :kernel
  expect drain(edit kernel) == ["kernel"]
  expect kernel.set_level(thread, :user) == :service
  expect drain(edit kernel) == ["service"]
}

test "threads take turns" {
  var kernel = new_kernel()
  busy = kernel.spawn()
  quiet = kernel.spawn()
  for n in 1..=3 { send(edit kernel, busy, :kernel, "busy {n}") }
  send(edit kernel, quiet, :service, "quiet")
  expect drain(edit kernel) == ["busy 1", "quiet", "busy 2", "busy 3"]
}

test "a thread loses its place in line only if a region or a level leaves it nothing to do" {
  var kernel = new_kernel()
  threads = List.filled_by(3, _ => kernel.spawn())
  for thread in threads { send(edit kernel, thread, :kernel, "for {thread.id}") }
  kernel.enter(threads[0], :guarded)
  kernel.leave(threads[0], :guarded)
  _ = kernel.set_level(threads[1], :service)
  for id in [2, 3, 1] {
    expect kernel.next_ready() == threads[id - 1]
    _ = start(edit kernel, threads[id - 1], "for {id}")
  }
}

test "when the records run out, new requests are refused and old ones still complete" {
  var kernel = new_kernel(max_threads: 1, max_records: 2)
  thread = kernel.spawn()
  expect kernel.spawn() fails :out_of_threads

  needed = kernel.reserve(thread, :kernel)
  unneeded = kernel.reserve(thread, :kernel)
  expect kernel.reserve(thread, :kernel) fails :out_of_records
  kernel.queue(needed, "read")
  kernel.release(unneeded)
  send(edit kernel, thread, :kernel, "next")
  expect drain(edit kernel) == ["read", "next"]
}

test "a running procedure's record is already free for the next request" {
  var kernel = new_kernel(max_threads: 1, max_records: 1)
  thread = kernel.spawn()
  send(edit kernel, thread, :kernel, "tick")
  tick = start(edit kernel, thread, "tick")
  send(edit kernel, thread, :kernel, "tock")
  kernel.finish(thread, tick.id)
  expect drain(edit kernel) == ["tock"]
}
