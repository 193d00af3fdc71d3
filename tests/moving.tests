// Moving a timer to another time.

import apc { Dispatcher, Period, Thread, Ticks, Timer }
import ./helpers { discard, drain, new_kernel, run, send, set, start, traced_kernel }

test "a watchdog is pushed back with no free record, and keeps its handle" {
  var kernel = traced_kernel(max_records: 1)
  thread = kernel.spawn()
  timer = set(edit kernel, thread, :kernel, "A", at: 100)
  _ = kernel.wait(thread, deadline: 500)
  kernel.advance_to(60)
  expect kernel.move_timer(timer, 160)
  expect kernel.next_deadline() == 160
  kernel.advance_to(159)
  expect kernel.poll(thread) is :nothing

  kernel.advance_to(163)
  call = start(edit kernel, thread, "A")
  expect call.timer == timer and call.delay == 3 and call.ticks == 1
  kernel.finish(thread, call.id)
  expect not kernel.move_timer(timer, 200)
  expect kernel.free_records() == 1
  expect "{kernel.trace}".ends_with("""
       0 thread 1  set timer #1 for 100
       0 thread 1  wait until 500
      60 thread 1  move timer #1 to 160
     163 thread 1  queue kernel #1
     163 thread 1  borrowed from its wait
     163 thread 1  start kernel #1, delayed 3
     163 thread 1  finish #1
     163 thread 1  return to wait until 500
    """)
}

test "a repeating timer goes on from where it's moved to, and an earlier handle still cancels it" {
  var kernel = new_kernel()
  thread = kernel.spawn()
  timer = set(edit kernel, thread, :service, "A", at: 100, period: 10)
  earlier = timer
  kernel.advance_to(5)
  expect kernel.move_timer(timer, 23)
  expect kernel.next_deadline() == 23

  kernel.advance_to(45)
  expect run(edit kernel, thread) == ("A", 22, 3)
  expect kernel.rearm(timer, "B") is none
  expect kernel.next_deadline() == 53
  expect kernel.move_timer(timer, 70)
  expect kernel.cancel(earlier) == "B"
}

test "a timer that's moved into the past is queued at once, and interrupts a wait" {
  var kernel = traced_kernel()
  thread = kernel.spawn()
  _ = kernel.wait(thread, deadline: 50, is_interruptible: true)
  timer = set(edit kernel, thread, :user, "A", at: 90)
  kernel.advance_to(20)
  expect kernel.move_timer(timer, 15)
  expect "{kernel.trace}".ends_with("""
      20 thread 1  move timer #1 to 15
      20 thread 1  queue user #1
      20 thread 1  wait settled: interrupted
    """)

  expect run(edit kernel, thread) == ("A", 5, 1)
  expect kernel.poll(thread) is :wake(:interrupted)
}

test "a moved timer is the last armed, even if its time is the same as before" {
  var kernel = traced_kernel()
  thread = kernel.spawn()
  a = set(edit kernel, thread, :kernel, "A", at: 30)
  _ = set(edit kernel, thread, :kernel, "B", at: 30)
  c = set(edit kernel, thread, :kernel, "C", at: 40)
  expect kernel.move_timer(c, 30)
  expect kernel.move_timer(a, 30)
  expect "{kernel.trace}".ends_with("move timer #1 to 30")
  kernel.advance_to(30)
  expect drain(edit kernel) == ["B", "C", "A"]
}

test "an idle timer stays idle when it's moved" {
  var kernel = new_kernel()
  thread = kernel.spawn()
  timer = set(edit kernel, thread, :kernel, "A", at: 10, period: 10)
  kernel.advance_to(10)
  a = start(edit kernel, thread, "A")
  kernel.advance_to(12)
  expect kernel.move_timer(timer, 35)
  expect kernel.next_deadline() is none
  kernel.finish(thread, a.id)

  kernel.advance_to(30)
  expect kernel.poll(thread) is :nothing
  expect kernel.rearm(timer, "B") is none
  expect kernel.next_deadline() == 35
  kernel.advance_to(46)
  expect run(edit kernel, thread) == ("B", 11, 2)
}

test "a moved timer is the last to end at exit, and none can be moved after that" {
  var kernel = new_kernel()
  thread = kernel.spawn()
  a = set(edit kernel, thread, :user, "A", at: 100)
  b = set(edit kernel, thread, :user, "B", at: 200)
  expect kernel.move_timer(a, 300)
  kernel.advance_to(5)
  kernel.exit(thread)
  expect not kernel.move_timer(b, 400)
  for name in ["B", "A"] { expect discard(edit kernel, thread, name).delay == 0 }

  expect kernel.poll(thread) is :gone
}

test "an idle timer that's moved keeps its place at exit" {
  var kernel = traced_kernel()
  thread = kernel.spawn()
  idle = set(edit kernel, thread, :kernel, "A", at: 0, period: 10)
  _ = set(edit kernel, thread, :kernel, "B", at: 50)
  expect drain(edit kernel) == ["A"]
  expect kernel.move_timer(idle, 70)
  kernel.exit(thread)
  expect "{kernel.trace}".ends_with("release #1\n   0 thread 1  queue kernel #2")
}

test "a canceled timer's handle doesn't move the timer that now has its record" {
  var kernel = traced_kernel(max_records: 1)
  thread = kernel.spawn()
  canceled = set(edit kernel, thread, :kernel, "A", at: 50)
  expect kernel.cancel(canceled) == "A"
  _ = set(edit kernel, thread, :kernel, "B", at: 60)

  before = "{kernel.trace}"
  expect not kernel.move_timer(canceled, 10)
  expect "{kernel.trace}" == before and kernel.next_deadline() == 60
}

test "a timer whose next tick would never come can be moved back into range" {
  var kernel = new_kernel()
  thread = kernel.spawn()
  kernel.advance_to(1)
  timer = set(edit kernel, thread, :kernel, "A", at: 1, period: Int.max_value())
  expect drain(edit kernel) == ["A"]
  expect kernel.rearm(timer, "B") is none
  expect kernel.next_deadline() is none
  expect kernel.move_timer(timer, 40)
  kernel.advance_to(40)
  expect run(edit kernel, thread) == ("B", 0, 1)
}

test "a timer that's moved back over times that it has reported ticks at them anew" {
  var kernel = new_kernel()
  thread = kernel.spawn()
  timer = set(edit kernel, thread, :kernel, "A", at: 10, period: 10)
  kernel.advance_to(35)
  expect run(edit kernel, thread) == ("A", 25, 3)
  expect kernel.move_timer(timer, 20)
  expect kernel.poll(thread) is :nothing
  expect kernel.rearm(timer, "B") is none
  expect run(edit kernel, thread) == ("B", 15, 2)
}

test "a queued timer isn't moved, so it keeps its tick and its place in the queue" {
  var kernel = traced_kernel()
  thread = kernel.spawn()
  timer = set(edit kernel, thread, :kernel, "A", at: 10, period: each(none, some(50)))
  kernel.advance_to(12)
  send(edit kernel, thread, :kernel, "B")
  before = "{kernel.trace}"
  expect not kernel.move_timer(timer, each(0, 10, 12, 100))
  expect "{kernel.trace}" == before
  expect run(edit kernel, thread) == ("A", 2, 1)
  expect run(edit kernel, thread) == ("B", 0, 0)
}

test "a move takes no procedure out of a wait's batch, and adds none to it" {
  var kernel = new_kernel()
  thread = kernel.spawn()
  send(edit kernel, thread, :user, "A")
  b = set(edit kernel, thread, :user, "B", at: 0)
  c = set(edit kernel, thread, :user, "C", at: 50)
  _ = kernel.wait(thread, is_interruptible: true)
  a = start(edit kernel, thread, "A")
  expect not kernel.move_timer(b, each(0, 100))
  expect kernel.move_timer(c, 0)
  kernel.finish(thread, a.id)
  expect drain(edit kernel) == ["B", "1 interrupted"]
  _ = kernel.wait(thread, is_interruptible: true)
  expect drain(edit kernel) == ["C", "1 interrupted"]
}

test "an idle timer isn't moved off a tick that has come until a run has reported it" {
  var kernel = traced_kernel()
  thread = kernel.spawn()
  timer = set(edit kernel, thread, :kernel, "A", at: 10, period: 10)
  kernel.advance_to(10)
  expect drain(edit kernel) == ["A"]
  (now, ticks) = each((20, 1), (35, 2))
  kernel.advance_to(now)
  before = "{kernel.trace}"
  expect not kernel.move_timer(timer, each(19, 21, 100))
  expect "{kernel.trace}" == before
  expect kernel.move_timer(timer, 20)

  expect kernel.rearm(timer, "B") is none
  expect run(edit kernel, thread) == ("B", now - 20, u64(ticks))
  expect kernel.move_timer(timer, 100)
}

// Sets a kernel timer, runs it at its first tick, and leaves it idle until `now`.
fn leave_idle(
  edit kernel: Dispatcher<Text>,
  thread: Thread,
  at: Ticks,
  period: Period,
  now: Ticks,
) -> Timer {
  timer = set(edit kernel, thread, :kernel, "A", at, period)
  kernel.advance_to(at)
  expect drain(edit kernel) == ["A"]
  kernel.advance_to(now)
  timer
}

test "an idle timer whose tick has come can be moved back by whole periods" {
  var kernel = traced_kernel(max_records: 1)
  thread = kernel.spawn()
  timer = leave_idle(edit kernel, thread, at: 10, period: 10, now: 25)
  (at, delay, ticks) = each((10, 15, 2), (0, 25, 3))
  expect kernel.move_timer(timer, at)
  expect "{kernel.trace}".ends_with("move timer #1 to {at}")
  expect kernel.poll(thread) is :nothing

  expect kernel.rearm(timer, "B") is none
  expect run(edit kernel, thread) == ("B", delay, u64(ticks))
  expect kernel.rearm(timer, "C") is none
  expect kernel.next_deadline() == 30
}

test "an idle timer whose tick has come can't be moved anywhere else, or at all once it's queued" {
  var kernel = traced_kernel(max_records: 1)
  thread = kernel.spawn()
  timer = leave_idle(edit kernel, thread, at: 10, period: 10, now: 25)
  before = "{kernel.trace}"
  for at in [15, 21, 30, 100] { expect not kernel.move_timer(timer, at) }
  expect "{kernel.trace}" == before

  expect kernel.rearm(timer, "B") is none
  expect "{kernel.trace}".ends_with("queue kernel #1")
  for at in [10, 100] { expect not kernel.move_timer(timer, at) }
  expect run(edit kernel, thread) == ("B", 5, 1)
}

test "an idle timer can be moved back by a huge period at the end of the clock's range" {
  var kernel = traced_kernel(max_records: 1)
  thread = kernel.spawn()
  timer = leave_idle(edit kernel, thread, at: 1, period: 1 << 62, now: Int.max_value())
  expect not kernel.move_timer(timer, 0)
  expect kernel.move_timer(timer, 1)

  expect kernel.rearm(timer, "B") is none
  expect run(edit kernel, thread) == ("B", Int.max_value() - 1, 2)
  expect kernel.rearm(timer, "C") is none
  expect kernel.next_deadline() is none
}
