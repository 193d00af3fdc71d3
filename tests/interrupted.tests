// Which user procedures an interrupted wait runs before it ends.

import apc { Dispatcher, Thread }
import ./helpers { discard, drain, new_kernel, send, start }

test "a user procedure that always queues another can't keep its thread from waking" {
  var kernel = new_kernel()
  thread = kernel.spawn()
  send(edit kernel, thread, :user, "read")
  for _ in 0..3 {
    _ = kernel.wait(thread, deadline: 50, is_interruptible: true)
    callback = start(edit kernel, thread, "read")
    send(edit kernel, thread, :user, "read")
    kernel.finish(thread, callback.id)
    expect kernel.poll(thread) is :wake(:interrupted)
  }
}

// A wait runs A, which queues B at time 0 and finishes at 10. The thread wakes with B still queued.
fn leave_b_queued(edit kernel: Dispatcher<Text>, thread: Thread) {
  send(edit kernel, thread, :user, "A")
  _ = kernel.wait(thread, deadline: 50, is_interruptible: true)
  a = start(edit kernel, thread, "A")
  send(edit kernel, thread, :user, "B")
  kernel.advance_to(10)
  kernel.finish(thread, a.id)
  expect kernel.poll(thread) is :wake(:interrupted)
  expect kernel.poll(thread) is :nothing
  expect kernel.next_ready() is none and kernel.status(thread).records == 1
}

test "a user procedure that was queued too late runs in the next wait that permits it" {
  var kernel = new_kernel()
  thread = kernel.spawn()
  leave_b_queued(edit kernel, thread)

  _ = kernel.wait(thread, deadline: 5, is_interruptible: true)
  call = start(edit kernel, thread, "B")
  expect call.delay == 10
  kernel.finish(thread, call.id)
  expect kernel.poll(thread) is :wake(:interrupted)
}

test "a user procedure that was queued too late is discarded if no wait permits it" {
  var kernel = new_kernel()
  thread = kernel.spawn()
  leave_b_queued(edit kernel, thread)

  _ = kernel.wait(thread, deadline: 50)
  expect kernel.poll(thread) is :nothing
  kernel.advance_to(50)
  expect kernel.poll(thread) is :wake(:timed_out)
  kernel.exit(thread)
  expect discard(edit kernel, thread, "B").delay == 50
  expect kernel.poll(thread) is :gone
}

test "a wait runs the user procedures that were queued when the first one started" {
  var kernel = new_kernel(max_threads: 1, max_records: 8, max_events: 1)
  thread = kernel.spawn()
  _ = kernel.wait(thread, is_interruptible: true)
  send(edit kernel, thread, :user, "A")
  send(edit kernel, thread, :kernel, "K")
  k = start(edit kernel, thread, "K")
  send(edit kernel, thread, :user, "B")
  kernel.finish(thread, k.id)

  a = start(edit kernel, thread, "A")
  send(edit kernel, thread, :user, "C")
  send(edit kernel, thread, :service, "S")
  kernel.finish(thread, start(edit kernel, thread, "S").id)
  kernel.finish(thread, a.id)
  send(edit kernel, thread, :user, "D")
  expect "{kernel.trace}".ends_with("queue user #6, held for an interruptible wait")
  expect drain(edit kernel) == ["B", "1 interrupted"]

  _ = kernel.wait(thread, is_interruptible: true)
  expect drain(edit kernel) == ["C", "D", "1 interrupted"]
}

test "a user procedure's own wait doesn't let later ones into its thread's wait" {
  var kernel = new_kernel()
  thread = kernel.spawn()
  for name in ["first", "second"] { send(edit kernel, thread, :user, name) }
  _ = kernel.wait(thread, is_interruptible: true)
  first = start(edit kernel, thread, "first")
  send(edit kernel, thread, :user, "too late")
  _ = kernel.wait(thread, deadline: 0, is_interruptible: true)
  expect drain(edit kernel) == ["1 timed_out"]
  kernel.finish(thread, first.id)
  expect drain(edit kernel) == ["second", "1 interrupted"]
}

test "kernel and service procedures run before the wait is reported, however late they come" {
  var kernel = new_kernel()
  thread = kernel.spawn()
  send(edit kernel, thread, :user, "only")
  _ = kernel.wait(thread, is_interruptible: true)
  kernel.finish(thread, start(edit kernel, thread, "only").id)
  send(edit kernel, thread, :user, "too late")
  send(edit kernel, thread, :service, "service")
  send(edit kernel, thread, :kernel, "kernel")
  expect drain(edit kernel) == ["kernel", "service", "1 interrupted"]
}
