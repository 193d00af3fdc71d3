// When a timer's procedure is queued, and what its delivery says.

import ./helpers { drain, new_kernel, run, send, set, start, traced_kernel }

test "a timer borrows its sleeping thread once the clock reaches it" {
  var kernel = traced_kernel()
  thread = kernel.spawn()
  timer = set(edit kernel, thread, :service, "A", at: 20)
  _ = kernel.wait(thread, deadline: 50)
  expect kernel.next_deadline() == 20
  kernel.advance_to(19)
  expect kernel.poll(thread) is :nothing

  kernel.advance_to(23)
  call = start(edit kernel, thread, "A")
  expect call.timer == timer and call.delay == 3 and call.ticks == 1
  expect kernel.free_records() == 8
  kernel.finish(thread, call.id)
  expect kernel.next_deadline() == 50
  expect kernel.cancel(timer) is none
  expect "{kernel.trace}" == """
       0 thread 1  spawn
       0 thread 1  reserve service #1
       0 thread 1  set timer #1 for 20
       0 thread 1  wait until 50
      23 thread 1  queue service #1
      23 thread 1  borrowed from its wait
      23 thread 1  start service #1, delayed 3
      23 thread 1  finish #1
      23 thread 1  return to wait until 50
    """
}

test "timers and deadlines are taken earliest first, and a timer wins a tie" {
  var kernel = new_kernel()
  threads = List.filled_by(3, _ => kernel.spawn())
  for thread in threads {
    _ = kernel.wait(thread, deadline: 30, is_interruptible: true)
  }

  for i, at in [31, 30, 29] { _ = set(edit kernel, threads[i], :user, "for {at}", at) }
  kernel.advance_to(40)

  expect kernel.next_ready() == threads[2]
  expect run(edit kernel, threads[2]) == ("for 29", 11, 1)
  expect kernel.poll(threads[2]) is :wake(:interrupted)
  expect kernel.next_ready() == threads[1]
  expect run(edit kernel, threads[1]) == ("for 30", 10, 1)
  expect kernel.poll(threads[1]) is :wake(:interrupted)
  expect kernel.next_ready() == threads[0]
  expect kernel.poll(threads[0]) is :wake(:timed_out)
  _ = kernel.wait(threads[0], is_interruptible: true)
  expect run(edit kernel, threads[0]) == ("for 31", 9, 1)
}

test "a timer that's set for the past joins the end of the queue at once" {
  var kernel = new_kernel()
  thread = kernel.spawn()
  kernel.advance_to(10)
  send(edit kernel, thread, :kernel, "plain")
  _ = set(edit kernel, thread, :kernel, "late", at: 4)
  expect kernel.next_deadline() is none
  expect run(edit kernel, thread) == ("plain", 0, 0)
  expect run(edit kernel, thread) == ("late", 6, 1)
}

test "timers for the same time go in the order that they were set, and not reserved" {
  var kernel = new_kernel()
  thread = kernel.spawn()
  early = kernel.reserve(thread, :kernel)
  for name in ["A", "B"] { _ = set(edit kernel, thread, :kernel, name, at: 5) }
  _ = kernel.set_timer(early, "C", at: 5)
  kernel.advance_to(5)
  expect drain(edit kernel) == ["A", "B", "C"]
}

test "a finished timer's handle doesn't reach the plain procedure that now has its record" {
  var kernel = new_kernel(max_records: 1)
  thread = kernel.spawn()
  timer = set(edit kernel, thread, :kernel, "A", at: 0)
  expect drain(edit kernel) == ["A"]
  send(edit kernel, thread, :kernel, "B")
  expect kernel.cancel(timer) is none
  expect not kernel.move_timer(timer, 9)
  expect kernel.rearm(timer, "X") == "X"
  b = start(edit kernel, thread, "B")
  expect b.id == 2 and b.timer is none and b.ticks == 0
}
