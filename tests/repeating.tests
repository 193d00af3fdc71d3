// Timers that repeat, merge their ticks and are rearmed.

import sim
import tasks
import ./helpers { discard, drain, new_kernel, run, set, start, traced_kernel }

test "a repeating timer merges the ticks that its thread misses, in one record" {
  var kernel = traced_kernel(max_records: 1)
  thread = kernel.spawn()
  other = kernel.spawn()
  timer = set(edit kernel, thread, :kernel, "A", at: 10, period: 10)
  kernel.enter(thread, :guarded)
  kernel.advance_to(45)
  expect kernel.next_deadline() is none
  kernel.leave(thread, :guarded)
  expect run(edit kernel, thread) == ("A", 35, 4)
  expect "{kernel.trace}".contains("  set timer #1 for 10, every 10\n")
  expect "{kernel.trace}".contains("  start kernel #1, delayed 35, 4 ticks\n")
  expect kernel.reserve(other, :kernel) fails :out_of_records

  kernel.advance_to(47)
  expect kernel.rearm(timer, "B") is none
  expect kernel.rearm(timer, "C") == "C"
  expect "{kernel.trace}".ends_with("finish #1\n  47 thread 1  rearm #1")
  expect kernel.next_deadline() == 50

  kernel.advance_to(50)
  b = start(edit kernel, thread, "B")
  expect b.delay == 0 and b.ticks == 1
  kernel.advance_to(75)
  expect kernel.rearm(timer, "D") is none
  expect "{kernel.trace}".ends_with("| queue kernel #1, held by the thread's level")
  kernel.finish(thread, b.id)
  d = start(edit kernel, thread, "D")
  expect d.delay == 15 and d.ticks == 2

  expect kernel.cancel(timer) is none and kernel.free_records() == 1
  expect kernel.rearm(timer, "E") == "E"
  kernel.finish(thread, d.id)
  expect "{kernel.trace}".ends_with("| cancel #1\n  75 thread 1  finish #1")
}

test "a timer that's rearmed by each run keeps to its schedule, as README.md shows" {
  var kernel = traced_kernel(max_records: 1), runs = List<(Int, u64, Int)>()
  thread = kernel.spawn()
  timer = set(edit kernel, thread, :service, "blink", at: 10, period: 10)
  for time in [10, 45, 50] {
    kernel.advance_to(time)
    while kernel.poll(thread) is :run(call) {
      runs.push((time, call.ticks, call.delay))
      expect kernel.rearm(timer, call.procedure) is none
      kernel.finish(thread, call.id)
    }
  }

  expect runs == [(10, 1, 0), (45, 3, 25), (50, 1, 0)]
  expect kernel.cancel(timer) == "blink"
}

test "only an idle timer can be rearmed" {
  var kernel = new_kernel()
  thread = kernel.spawn()
  once = set(edit kernel, thread, :kernel, "once", at: 0)
  armed = set(edit kernel, thread, :kernel, "armed", at: 9, period: 1)
  queued = set(edit kernel, thread, :user, "queued", at: 0, period: 1)
  _ = start(edit kernel, thread, "once")
  expect kernel.rearm(each(once, armed, queued), "X") == "X"
  expect kernel.free_records() == 6 and kernel.next_deadline() == 9
}

test "rearming puts a timer behind the others that are due at the same time" {
  var kernel = new_kernel()
  thread = kernel.spawn()
  timer = set(edit kernel, thread, :kernel, "A", at: 0, period: 10)
  _ = set(edit kernel, thread, :kernel, "B", at: 10)
  expect drain(edit kernel) == ["A"]
  expect kernel.rearm(timer, "C") is none
  kernel.advance_to(10)
  expect drain(edit kernel) == ["B", "C"]
}

test "a timer's cost doesn't grow with its ticks, and a tick beyond the clock's range never comes" {
  var kernel = traced_kernel(max_records: 1)
  thread = kernel.spawn()
  far = 1_000_000_000_000_000
  first = set(edit kernel, thread, :kernel, "A", at: 1, period: 1)
  kernel.advance_to(far)
  a = start(edit kernel, thread, "A")
  expect a.ticks == far and kernel.cancel(first) is none
  kernel.finish(thread, a.id)

  second = set(edit kernel, thread, :kernel, "B", at: far, period: Int.max_value())
  expect kernel.cancel(first) is none
  expect run(edit kernel, thread) == ("B", 0, 1)
  expect kernel.rearm(second, "C") is none
  expect kernel.next_deadline() is none
  expect kernel.cancel(second) == "C"
}

test "a procedure that's waiting for a tick that never comes is discarded at exit" {
  var kernel = new_kernel()
  thread = kernel.spawn()
  timer = set(edit kernel, thread, :kernel, "A", at: 0, period: 1)
  kernel.advance_to(Int.max_value())
  expect run(edit kernel, thread) == ("A", Int.max_value(), u64(1) << 63)
  expect kernel.rearm(timer, "B") is none
  expect kernel.poll(thread) is :nothing
  kernel.exit(thread)
  expect discard(edit kernel, thread, "B").delay == 0
}

test "making a period below 1 panics" {
  sim.allow_panics(1)
  period = each(0, -1, Int.min_value())
  expect tasks.isolated(() => {
    var kernel = new_kernel()
    _ = set(edit kernel, kernel.spawn(), :kernel, "A", at: 0, period)
  }) fails tasks.StopReport { .. }
}

test "a procedure that takes its whole period and rearms its timer keeps its thread from waking" {
  var kernel = new_kernel()
  thread = kernel.spawn()
  _ = kernel.wait(thread, deadline: 50)
  timer = set(edit kernel, thread, each(:kernel, :service), "A", at: 10, period: 10)
  kernel.advance_to(10)
  for _ in 0..100 {
    a = start(edit kernel, thread, "A")
    kernel.advance_to(kernel.now + 10)
    expect kernel.rearm(timer, "A") is none
    kernel.finish(thread, a.id)
  }

  // It wakes once a run leaves the timer idle.
  expect drain(edit kernel) == ["A", "1 timed_out"]
}
