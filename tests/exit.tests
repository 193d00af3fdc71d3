import apc
import ./helpers { drain, new_kernel, send, start }

test "exit hands back every queued procedure, in order within its level" {
  var kernel = new_kernel()
  thread = kernel.spawn()
  kernel.enter(thread, :guarded)
  send(edit kernel, thread, :user, "c")
  send(edit kernel, thread, :service, "b")
  send(edit kernel, thread, :user, "d")
  send(edit kernel, thread, :kernel, "a")
  kernel.exit(thread)
  expect drain(edit kernel) == ["discard a", "discard b", "discard c", "discard d", "1 gone"]
  expect kernel.free_records() == 8
}

test "a thread isn't gone until its requests in flight have ended" {
  var kernel = apc.Dispatcher<Text>.new(max_threads: 1, max_records: 3)
  thread = kernel.spawn()
  late = kernel.reserve(thread, :kernel)
  canceled = kernel.reserve(thread, :user)
  kernel.exit(thread)
  expect drain(edit kernel) == []
  expect kernel.status(thread) is apc.Status { has_exited: true, records: 2, .. }
  expect kernel.reserve(thread, :kernel) fails :exited
  expect kernel.spawn() fails :out_of_threads

  kernel.queue(late, "late")
  expect drain(edit kernel) == ["discard late"]
  kernel.release(canceled)
  expect drain(edit kernel) == ["1 gone"]
}

test "a gone thread's handles don't reach the thread that takes its place" {
  var kernel = apc.Dispatcher<Text>.new(max_threads: 1, max_records: 1)
  first = kernel.spawn()
  first_wait = kernel.wait(first, deadline: 0)
  expect drain(edit kernel) == ["1 timed_out"]
  kernel.enter(first, :guarded)
  kernel.exit(first)
  expect drain(edit kernel) == ["1 gone"]

  second = kernel.spawn()
  _ = kernel.wait(second)
  expect kernel.reserve(first, :kernel) fails :no_such_thread
  expect kernel.poll(first) fails :no_such_thread
  expect not kernel.signal(first_wait)
  send(edit kernel, second, :kernel, "fresh")
  expect drain(edit kernel) == ["fresh"]
}

test "exit can't cut a procedure or a wait short" {
  var kernel = new_kernel()
  thread = kernel.spawn()
  wait = kernel.wait(thread)
  send(edit kernel, thread, :kernel, "stop")
  stop = start(edit kernel, thread, "stop")
  expect kernel.exit(thread) fails :in_procedure
  kernel.finish(thread, stop)
  expect kernel.exit(thread) fails :waiting

  expect kernel.signal(wait)
  expect drain(edit kernel) == ["1 signaled"]
  kernel.exit(thread)
  expect kernel.exit(thread) fails :exited
}
