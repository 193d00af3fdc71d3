// Taking a timer's procedure back.

import apc { Status }
import ./helpers { drain, new_kernel, run, send, set, start }

test "a canceled procedure leaves its wait's batch, and no later one takes its place" {
  var kernel = new_kernel()
  thread = kernel.spawn()
  send(edit kernel, thread, :user, "A")
  b = set(edit kernel, thread, :user, "B", at: 0)
  c = set(edit kernel, thread, :user, "C", at: 0, period: 5)
  _ = kernel.wait(thread, is_interruptible: true)

  a_run = start(edit kernel, thread, "A")
  expect a_run.timer is none and a_run.ticks == 0
  expect kernel.cancel(b) == "B"
  expect kernel.cancel(b) is none
  send(edit kernel, thread, :user, "D")
  kernel.finish(thread, a_run.id)

  c_run = start(edit kernel, thread, "C")
  expect c_run.ticks == 1
  kernel.advance_to(5)
  expect kernel.rearm(c, "E") is none
  kernel.finish(thread, c_run.id)
  expect kernel.poll(thread) is :wake(:interrupted)

  _ = kernel.wait(thread, is_interruptible: true)
  expect drain(edit kernel) == ["D", "E", "1 interrupted"]
}

test "whichever procedures are canceled, the others keep their order and their batch" {
  var kernel = new_kernel()
  thread = kernel.spawn()
  send(edit kernel, thread, :user, "first")
  var names: List<Text> = ["A", "B", "C", "D", "E"]
  var timers = names[..3].map(name => set(edit kernel, thread, :user, name, at: 0))
  _ = kernel.wait(thread, is_interruptible: true)
  first = start(edit kernel, thread, "first")
  for name in names[3..] { timers.push(set(edit kernel, thread, :user, name, at: 0)) }

  for at in [each(0..5), each(0..4), each(0..3)] {
    expect kernel.cancel(timers.remove(at)) == names.remove(at)
  }

  send(edit kernel, thread, :user, "last")
  kernel.finish(thread, first.id)
  expect drain(edit kernel) == names.filter(name => name < "D") + ["1 interrupted"]
  _ = kernel.wait(thread, is_interruptible: true)
  expect drain(edit kernel) == names.filter(name => name >= "D") + ["last", "1 interrupted"]
}

test "an interrupted wait still ends as interrupted if canceling leaves it nothing to run" {
  var kernel = new_kernel()
  thread = kernel.spawn()
  wait = kernel.wait(thread, deadline: 50, is_interruptible: true)
  a = set(edit kernel, thread, :user, "A", at: 10)
  kernel.advance_to(10)
  expect kernel.cancel(a) == "A"
  expect not kernel.signal(wait)
  expect kernel.poll(thread) is :wake(:interrupted)

  b = set(edit kernel, thread, :kernel, "B", at: 10)
  expect kernel.cancel(b) == "B"
  expect kernel.next_ready() is none and kernel.free_records() == 8
}

test "a wait whose batch hadn't begun runs what's queued after the cancel" {
  var kernel = new_kernel()
  thread = kernel.spawn()
  _ = kernel.wait(thread, is_interruptible: true)
  expect kernel.cancel(set(edit kernel, thread, :user, "A", at: 0)) == "A"
  send(edit kernel, thread, :user, "B")
  expect drain(edit kernel) == ["B", "1 interrupted"]
}

test "a timer that's canceled before its tick never runs" {
  var kernel = new_kernel()
  thread = kernel.spawn()
  timer = set(edit kernel, thread, :kernel, "A", at: 10, period: 10)
  _ = set(edit kernel, thread, :kernel, "B", at: 20)
  expect kernel.cancel(timer) == "A"
  expect kernel.next_deadline() == 20 and kernel.status(thread).records == 1
  kernel.advance_to(20)
  expect run(edit kernel, thread) == ("B", 0, 1)
  expect kernel.poll(thread) is :nothing
}

test "a thread loses its place in line only if canceling leaves it nothing to do" {
  var kernel = new_kernel()
  threads = List.filled_by(3, _ => kernel.spawn())
  a = set(edit kernel, threads[0], :kernel, "A", at: 0)
  _ = set(edit kernel, threads[0], :kernel, "B", at: 0)
  c = set(edit kernel, threads[1], :kernel, "C", at: 0)
  send(edit kernel, threads[2], :kernel, "D")
  expect kernel.cancel(a) == "A"
  expect kernel.cancel(c) == "C"
  send(edit kernel, threads[1], :kernel, "E")
  for (id, name) in [(1, "B"), (3, "D"), (2, "E")] {
    expect kernel.next_ready() == threads[id - 1]
    _ = start(edit kernel, threads[id - 1], name)
  }
}

test "canceling a timer whose procedure is in progress changes only the count of records" {
  var kernel = new_kernel(max_records: 4)
  thread = kernel.spawn()
  _ = kernel.reserve(thread, :kernel)
  send(edit kernel, thread, :user, "U")
  _ = set(edit kernel, thread, :service, "S", at: 90)
  timer = set(edit kernel, thread, :kernel, "K", at: 0, period: 10)
  _ = start(edit kernel, thread, "K")
  _ = kernel.wait(thread)
  before = kernel.status(thread)
  expect before == Status {
    level: :kernel,
    procedures_in_progress: 1,
    is_waiting: true,
    has_exited: false,
    records: 4,
  }

  expect kernel.cancel(timer) is none
  expect kernel.status(thread) == Status { ..before, records: 3 } and kernel.free_records() == 1
}
