import apc { Dispatcher }
import ./helpers { drain, new_kernel, send, start, traced_kernel }

test "a trace shows nesting, and what delayed each procedure" {
  var kernel = traced_kernel(max_threads: 1, max_records: 4)
  thread = kernel.spawn()
  send(edit kernel, thread, :user, "a")
  kernel.advance_to(5)
  _ = kernel.wait(thread, is_interruptible: true)
  a = start(edit kernel, thread, "a")
  kernel.enter(thread, :critical)
  send(edit kernel, thread, :service, "b")
  kernel.advance_to(7)
  kernel.leave(thread, :critical)
  b = start(edit kernel, thread, "b")
  before = kernel.set_level(thread, :kernel)
  send(edit kernel, thread, :kernel, "c")
  kernel.advance_to(8)
  _ = kernel.set_level(thread, before)
  c = start(edit kernel, thread, "c")
  for call in [c, b, a] { kernel.finish(thread, call.id) }
  _ = drain(edit kernel)

  expect "{kernel.trace}" == """
       0 thread 1  spawn
       0 thread 1  reserve user #1
       0 thread 1  queue user #1, held for an interruptible wait
       5 thread 1  wait with no deadline, interruptible
       5 thread 1  wait settled: interrupted
       5 thread 1  start user #1, delayed 5
       5 thread 1  | enter critical region
       5 thread 1  | reserve service #2
       5 thread 1  | queue service #2, held by a critical region
       7 thread 1  | leave critical region
       7 thread 1  | start service #2, delayed 2
       7 thread 1  | | set level to kernel
       7 thread 1  | | reserve kernel #3
       7 thread 1  | | queue kernel #3, held by the thread's level
       8 thread 1  | | set level to service
       8 thread 1  | | start kernel #3, delayed 1
       8 thread 1  | | finish #3
       8 thread 1  | finish #2
       8 thread 1  finish #1
       8 thread 1  wake: interrupted
    """
}

test "a trace shows borrowing, and the cleanup at exit" {
  var kernel = traced_kernel(max_threads: 1, max_records: 4)
  thread = kernel.spawn()
  late = kernel.reserve(thread, :user)
  _ = kernel.wait(thread, deadline: 10)
  send(edit kernel, thread, :kernel, "borrower")
  _ = drain(edit kernel)
  kernel.advance_to(10)
  _ = drain(edit kernel)
  kernel.enter(thread, :guarded)
  send(edit kernel, thread, :kernel, "held")
  unneeded = kernel.reserve(thread, :service)
  kernel.advance_to(13)
  kernel.exit(thread)
  kernel.queue(late, "late")
  kernel.release(unneeded)
  _ = drain(edit kernel)

  expect "{kernel.trace}" == """
       0 thread 1  spawn
       0 thread 1  reserve user #1
       0 thread 1  wait until 10
       0 thread 1  reserve kernel #2
       0 thread 1  queue kernel #2
       0 thread 1  borrowed from its wait
       0 thread 1  start kernel #2, delayed 0
       0 thread 1  finish #2
       0 thread 1  return to wait until 10
      10 thread 1  wait settled: timed_out
      10 thread 1  wake: timed_out
      10 thread 1  enter guarded region
      10 thread 1  reserve kernel #3
      10 thread 1  queue kernel #3, held by a guarded region
      10 thread 1  reserve service #4
      13 thread 1  exit
      13 thread 1  queue user #1
      13 thread 1  release #4
      13 thread 1  discard kernel #3, delayed 3
      13 thread 1  discard user #1, delayed 0
      13 thread 1  gone
    """
}

test "a trace shows which of two nested waits was settled" {
  var kernel = new_kernel(max_threads: 1, max_records: 1, max_events: 2)
  thread = kernel.spawn()
  _ = kernel.wait(thread, deadline: 1)
  send(edit kernel, thread, :service, "borrower")
  _ = start(edit kernel, thread, "borrower")
  _ = kernel.wait(thread, deadline: 2)
  kernel.advance_to(2)
  expect kernel.trace.events().all(event => event.kind == :wait_settled(:timed_out))
  expect kernel.trace.events().map(event => event.depth) == [0, 1]
}

test "a user procedure that interrupts a wait isn't traced as held" {
  var kernel = new_kernel(max_threads: 1, max_records: 1, max_events: 2)
  thread = kernel.spawn()
  _ = kernel.wait(thread, is_interruptible: true)
  send(edit kernel, thread, :user, "welcome")
  kinds = kernel.trace.events().map(event => event.kind)
  expect kinds == [:queued(1, :user, none), :wait_settled(:interrupted)]
}

test "a full trace keeps the latest events, and says how many it lost" {
  count = each(0..=7)
  var kernel = new_kernel(max_threads: 7, max_records: 0, max_events: 3)
  ids = List.filled_by(count, _ => kernel.spawn().id)
  expect kernel.trace.events().map(event => event.thread_id) == ids.last_items(3)
  expect kernel.trace.lost() == max(count - 3, 0)
  expect "{kernel.trace}".starts_with("({count - 3} earlier event") == (count > 3)
}

test "a full trace prints its count of lost events on a line of its own" {
  var kernel = new_kernel(max_events: 2)
  for _ in 0..3 { _ = kernel.spawn() }
  expect "{kernel.trace}" == """
    (1 earlier event lost)
       0 thread 2  spawn
       0 thread 3  spawn
    """
}

test "nothing is traced unless it's asked for" {
  // `new_kernel` would pass a default of its own.
  var kernel = Dispatcher<Text>.new(max_threads: 3, max_records: 8)
  _ = kernel.spawn()
  expect kernel.trace.events() == []
}
