// Several dispatchers, as for several processors, and what each does with a foreign handle, which
// is one that another made.

import apc { Dispatcher, Thread, Timer, Wait }
import runtime
import sim
import tasks
import ./helpers { drain, new_kernel, run, send, set, start }

fn numbered(number: Int) -> Dispatcher<Text> {
  new_kernel(max_threads: 1, max_records: 2, max_events: 20, number)
}

test "a dispatcher's number shows in neither its ids nor its trace" {
  var kernel = numbered(each(0, 2, -1, Int.min_value(), Int.max_value()))
  thread = kernel.spawn()
  expect kernel.signal(kernel.wait(thread))
  send(edit kernel, thread, :kernel, "read")
  expect drain(edit kernel) == ["read", "1 signaled"]
  expect "{kernel.trace}" == """
       0 thread 1  spawn
       0 thread 1  wait with no deadline
       0 thread 1  wait settled: signaled
       0 thread 1  reserve kernel #1
       0 thread 1  queue kernel #1
       0 thread 1  start kernel #1, delayed 0
       0 thread 1  finish #1
       0 thread 1  wake: signaled
    """
}

test "a dispatcher refuses another's thread, and is left as it was" {
  var first = numbered(1), second = numbered(2)
  foreign = first.spawn()
  own = second.spawn()
  expect foreign.id == 1 and own.id == 1 and foreign != own

  send(edit second, own, :kernel, "read")
  read_id = start(edit second, own, "read").id
  before = ("{second.trace}", second.free_records(), second.status(own))
  expect second.status(foreign) fails :no_such_thread
  expect second.exit(foreign) fails :no_such_thread
  expect second.reserve(foreign, :user) fails :no_such_thread
  expect second.set_level(foreign, :kernel) fails :no_such_thread
  expect second.enter(foreign, :critical) fails :no_such_thread
  expect second.leave(foreign, :critical) fails :no_such_thread
  expect second.wait(foreign) fails :no_such_thread
  expect second.poll(foreign) fails :no_such_thread
  expect second.finish(foreign, read_id) fails :no_such_thread
  expect ("{second.trace}", second.free_records(), second.status(own)) == before
}

test "a signal that's sent to the wrong dispatcher wakes nobody" {
  var first = numbered(1), second = numbered(2)
  thread = first.spawn()
  wait = first.wait(thread, deadline: 50)
  other_wait = second.wait(second.spawn(), deadline: 50)
  expect not second.signal(wait)
  expect wait != other_wait
  expect second.next_ready() is none and second.next_deadline() == 50

  expect first.signal(wait)
  expect first.next_ready() == thread
  expect first.poll(thread) is :wake(:signaled)
}

test "another dispatcher's timer is treated as over" {
  var first = numbered(1), second = numbered(2)
  foreign = set(edit first, first.spawn(), :kernel, "theirs", at: 10, period: 10)
  thread = second.spawn()
  own = set(edit second, thread, :kernel, "ours", at: 10, period: 10)
  expect foreign.id == own.id and foreign != own

  armed = ("{second.trace}", second.free_records())
  expect second.cancel(foreign) is none
  expect ("{second.trace}", second.free_records()) == armed

  second.advance_to(10)
  expect drain(edit second) == ["ours"]
  idle = ("{second.trace}", second.free_records())
  expect second.rearm(foreign, "X") == "X"
  expect ("{second.trace}", second.free_records()) == idle
}

test "another dispatcher's timer doesn't move the one that has the same record and id here" {
  var first = numbered(1), second = numbered(2)
  foreign = set(edit first, first.spawn(), :kernel, "theirs", at: 60)
  own = set(edit second, second.spawn(), :kernel, "ours", at: 60)
  expect foreign.id == own.id

  before = "{second.trace}"
  expect not second.move_timer(foreign, 10)
  expect "{second.trace}" == before and second.next_deadline() == 60
}

test "another dispatcher's reservation panics, even if its id is reserved here too" {
  sim.allow_panics(1)
  call = each("release", "queue", "set_timer")
  expect tasks.isolated(() => {
    var first = numbered(1), second = numbered(2)
    foreign = first.reserve(first.spawn(), :user)
    own = second.reserve(second.spawn(), :kernel)
    expect foreign.id == 1 and own.id == 1
    match call {
      "release" => second.release(foreign)
      "queue" => second.queue(foreign, "callback")
      else => _ = second.set_timer(foreign, "notice", at: 10)
    }
  }) fails tasks.StopReport { .. }

  expect runtime.last_stop()?.message == "the reservation is from another dispatcher"
}

test "a dispatcher that's given no number has the number 0" {
  // `new_kernel` would pass a default of its own.
  var unnumbered = Dispatcher<Text>.new(1, 2, 20), zero = numbered(0), one = numbered(1)
  thread = unnumbered.spawn()
  expect thread != one.spawn() and thread == zero.spawn()
}

// Dispatchers with the same number

test "a foreign reservation can't take a free or queued record, even with equal numbers" {
  sim.allow_panics(1)
  is_record_queued = each(false, true)
  is_released = each(false, true)
  expect tasks.isolated(() => {
    var ours = new_kernel(), theirs = new_kernel()
    our_thread = ours.spawn()
    their_thread = theirs.spawn()
    if is_record_queued { send(edit ours, our_thread, :kernel, "ours") }
    foreign = theirs.reserve(their_thread, :kernel)
    if is_released { ours.release(foreign) } else { ours.queue(foreign, "theirs") }
  }) fails tasks.StopReport { .. }
}

test "a foreign reservation can't take an idle timer's record, even with equal numbers" {
  sim.allow_panics(1)
  expect tasks.isolated(() => {
    var ours = new_kernel(), theirs = new_kernel()
    _ = set(edit ours, ours.spawn(), :kernel, "ours", at: 0, period: 10)
    _ = drain(edit ours)
    ours.release(theirs.reserve(theirs.spawn(), :kernel))
  }) fails tasks.StopReport { .. }
}

test "handles from a larger dispatcher are turned away, even with equal numbers" {
  var small = new_kernel(max_threads: 1, max_records: 1), large = new_kernel()
  _ = small.wait(small.spawn())
  _ = large.spawn()
  thread = large.spawn()
  expect not small.signal(large.wait(thread))
  expect small.poll(thread) fails :no_such_thread

  send(edit large, thread, :user, "in the first record")
  timer = set(edit large, thread, :user, "in the second", at: 10)
  expect small.cancel(timer) is none and small.rearm(timer, "X") == "X"
}

// Restarts

const max_processors = 4

// The number that README.md advises for a processor's dispatcher.
fn advised_number(processor: Int, restarts: Int) -> Int { restarts * max_processors + processor }

test "a timer from before a restart doesn't cancel the new dispatcher's watchdog" {
  var kernel = numbered(advised_number(3, 0))
  old_thread = kernel.spawn()
  old_timer = set(edit kernel, old_thread, :kernel, "A", at: 100)
  kernel.exit(old_thread)
  expect drain(edit kernel) == ["discard A", "1 gone"]

  kernel = numbered(advised_number(3, 1))
  thread = kernel.spawn()
  watchdog = set(edit kernel, thread, :kernel, "W", at: 100)
  expect watchdog.id == old_timer.id
  expect kernel.cancel(old_timer) is none
  expect thread != old_thread
  kernel.advance_to(100)
  expect run(edit kernel, thread) == ("W", 0, 1)
}

type Processor = Int where 0 <= it < max_processors

// Each start gives the processor a new dispatcher, whose handles have the same ids as all the rest.
test "no dispatcher takes an earlier one's handles, however they restart" (
  starts: List<Processor>,
) {
  var restarts = [0; max_processors], earlier = List<(Thread, Wait, Timer)>()
  for processor in starts {
    var kernel = numbered(advised_number(processor, restarts[processor]))
    restarts[processor] += 1
    own = kernel.spawn()
    handles = (own, kernel.wait(own), set(edit kernel, own, :kernel, "W", at: 100))
    for (thread, wait, timer) in earlier {
      expect kernel.status(thread) fails :no_such_thread
      expect not kernel.signal(wait)
      expect not kernel.move_timer(timer, 50) and kernel.cancel(timer) is none
    }

    earlier.push(handles)
  }
}
