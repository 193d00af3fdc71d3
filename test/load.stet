// Runs the dispatcher at full size, checks all that it delivers, and prints how long that took.

import apc { Dispatcher, Level, Privilege, Thread }
import random

const thread_count = 100_000
const procedure_count = 3_000_000
const timer_count = 1_000_000

fn main() {
  time("procedures that borrow one sleeping thread", procedure_count, borrow_one_thread)
  time("procedures queued at once over many threads", procedure_count, deliver_backlog)
  time("user procedures that each queue another", procedure_count, requeue_batch)
  time("procedures discarded from one thread", procedure_count, discard_backlog)
  time("timeouts among many sleeping threads", 10 * thread_count, time_out_waits)
  time("signals among many sleeping threads", 10 * thread_count, signal_waits)
  time("runs of repeating timers, one for each thread", 10 * thread_count, repeat_timers)
  time("moves among a million armed timers", 3 * timer_count, move_timers)
  time("timers canceled from one queue, in any order", timer_count, cancel_backlog)
  time("timers ended by their threads' exits", timer_count, exit_with_timers)
}

// The time includes making the dispatcher.
fn time<E>(title: Str, count: u32, load: fn(u32) fails E) {
  start = Clock.monotonic()
  load(count)
  nanoseconds = (Clock.monotonic() - start).micros() * 1000 / Int(count)
  Console.print("{Int(count).with_commas()} {title}: {nanoseconds} ns each")
}

fn borrow_one_thread(count: u32) {
  var kernel = Dispatcher<Int>.new(max_threads: 1, max_records: 1)
  thread = kernel.spawn()
  _ = kernel.wait(thread, deadline: 1)
  for number in 0..count {
    send(edit kernel, thread, :kernel, number)
    :run(call) = kernel.poll(thread) else panic("a procedure didn't start")
    verify(call.procedure == number, "the wrong procedure ran")
    kernel.finish(thread, call.id)
  }

  verify(kernel.next_deadline() == 1, "the deadline moved")
}

// Each procedure is its number within its own queue.
fn deliver_backlog(count: u32) {
  var kernel = Dispatcher<Int>.new(thread_count, max_records: count), rng = random.new(1)
  threads = List.filled_by(thread_count, _ => kernel.spawn())
  for thread in threads { _ = kernel.wait(thread, is_interruptible: true) }

  var sent = List.filled(thread_count, [0; 4]), received = List.filled(thread_count, [0; 4])
  for _ in 0..count {
    index = rng.below(thread_count)
    level = 1 + rng.below(3)
    send(edit kernel, threads[index], Level.all[level], sent[index][level])
    sent[index][level] += 1
  }

  while kernel.next_ready() is some(thread) {
    :run(call) = kernel.poll(thread) else continue
    edit expected = received[thread.id - 1][Int(call.level)]
    verify(call.procedure == expected, "a procedure ran out of order")
    expected += 1
    kernel.finish(thread, call.id)
  }

  verify(received == sent and kernel.free_records() == count, "a procedure was lost")
}

// The queue never gets shorter, but each of two waits still ends after half of the procedures.
fn requeue_batch(count: u32) {
  batch_size = count / 2
  var kernel = Dispatcher<Int>.new(max_threads: 1, max_records: batch_size)
  thread = kernel.spawn()
  for number in 0..batch_size { send(edit kernel, thread, :user, number) }
  for round in 0..2 {
    _ = kernel.wait(thread, is_interruptible: true)
    for number in round * batch_size..(round + 1) * batch_size {
      :run(call) = kernel.poll(thread) else panic("a procedure in the batch didn't start")
      verify(call.procedure == number, "a procedure ran out of order")
      send(edit kernel, thread, :user, number + batch_size)
      kernel.finish(thread, call.id)
    }

    verify(kernel.poll(thread) is :wake(:interrupted), "a wait outlasted its batch")
  }
}

fn discard_backlog(count: u32) {
  var kernel = Dispatcher<Int>.new(max_threads: 1, max_records: count)
  thread = kernel.spawn()
  for number in 0..count { send(edit kernel, thread, :user, number) }
  kernel.exit(thread)
  for number in 0..count {
    verify(kernel.poll(thread) is :discard(call) and call.procedure == number, "a notice was lost")
  }

  verify(kernel.poll(thread) is :gone, "the thread outlived its records")
}

// Each thread goes back to sleep as soon as it wakes, so the heap of deadlines stays full.
fn time_out_waits(count: u32) {
  var kernel = Dispatcher<Int>.new(thread_count, max_records: 0), rng = random.new(2)
  var deadlines = List.filled(thread_count, 0)
  for _ in 0..thread_count {
    thread = kernel.spawn()
    _ = kernel.wait(thread, deadline: 0)
  }

  var woken = 0
  while woken < count {
    thread = kernel.next_ready() else {
      kernel.advance_to(kernel.next_deadline() else panic("the deadlines were lost"))
      continue
    }

    edit deadline = deadlines[thread.id - 1]
    verify(
      kernel.poll(thread) is :wake(:timed_out) and kernel.now == deadline,
      "a wait ended off time",
    )
    deadline += 1 + rng.below(1_000_000)
    _ = kernel.wait(thread, deadline)
    woken += 1
  }
}

// Each signal takes a deadline out of the middle of the heap, which mustn't fill up with old ones.
fn signal_waits(count: u32) {
  var kernel = Dispatcher<Int>.new(thread_count, max_records: 0), rng = random.new(3)
  threads = List.filled_by(thread_count, _ => kernel.spawn())
  for thread in threads { _ = kernel.set_level(thread, :service) }

  var waits = threads.map(thread => kernel.wait(thread, deadline: 1 + rng.below(1_000_000)))
  for _ in 0..count {
    index = rng.below(thread_count)
    verify(kernel.signal(waits[index]), "a signal was refused")
    verify(kernel.poll(threads[index]) is :wake(:signaled), "a signal was lost")
    waits[index] = kernel.wait(threads[index], deadline: 1 + rng.below(1_000_000))
  }

  verify(threads.all(thread => kernel.status(thread).level == :service), "a wait changed a level")
}

// The clock jumps, so most runs report many ticks. Each timer's procedure is its period.
fn repeat_timers(count: u32) {
  var kernel = Dispatcher<Int>.new(thread_count, max_records: thread_count), rng = random.new(4)
  for _ in 0..thread_count {
    reservation = kernel.reserve(kernel.spawn(), :kernel)
    period = 1 + rng.below(1_000_000)
    _ = kernel.set_timer(reservation, period, at: period, period)
  }

  var ticks = List.filled(thread_count, 0), runs = 0
  while runs < count {
    thread = kernel.next_ready() else {
      kernel.advance_to(kernel.now + rng.below(2_000_000))
      continue
    }

    :run(call) = kernel.poll(thread) else panic("a timer didn't start")
    ticks[thread.id - 1] += Int(call.ticks)
    verify(ticks[thread.id - 1] == kernel.now / call.procedure, "a tick was lost or repeated")
    timer = call.timer else panic("a timer ran as a plain procedure")
    verify(kernel.rearm(timer, call.procedure) is none, "a timer wasn't idle")
    kernel.finish(thread, call.id)
    runs += 1
  }
}

// No record is free, and the heap mustn't fill up with the ticks that the timers were moved from.
fn move_timers(count: u32) {
  var kernel = Dispatcher<Int>.new(max_threads: 1, max_records: timer_count), rng = random.new(7)
  thread = kernel.spawn()
  var ticks = List.filled_by(timer_count, _ => 1 + rng.below(1_000_000))
  timers = List.filled_by(timer_count, number => {
    reservation = kernel.reserve(thread, :kernel)
    kernel.set_timer(reservation, number, at: ticks[number])
  })

  for _ in 0..count {
    number = rng.below(timer_count)
    ticks[number] = 1 + rng.below(1_000_000)
    verify(kernel.move_timer(timers[number], ticks[number]), "a move was refused")
  }

  while kernel.next_deadline() is some(tick) {
    kernel.advance_to(tick)
    while kernel.poll(thread) is :run(call) {
      verify(call.timer == timers[call.procedure], "a timer changed its handle")
      verify(ticks[call.procedure] == tick, "a timer ran off time")
      kernel.finish(thread, call.id)
    }
  }

  verify(kernel.free_records() == timer_count, "a timer was lost")
}

// They're all in the batch of a wait, which ends once they're gone.
fn cancel_backlog(count: u32) {
  var kernel = Dispatcher<Int>.new(max_threads: 1, max_records: count + 1), rng = random.new(5)
  thread = kernel.spawn()
  send(edit kernel, thread, :user, -1)
  var timers = List.filled_by(count, number => {
    reservation = kernel.reserve(thread, :user)
    (Int(number), kernel.set_timer(reservation, number, at: rng.below(1_000_000)))
  })

  kernel.advance_to(1_000_000)
  _ = kernel.wait(thread, is_interruptible: true)
  :run(call) = kernel.poll(thread) else panic("the batch didn't begin")
  send(edit kernel, thread, :user, -2)
  rng.shuffle(edit timers)
  for (number, timer) in timers { verify(kernel.cancel(timer) == number, "a notice was lost") }
  kernel.finish(thread, call.id)
  verify(kernel.poll(thread) is :wake(:interrupted), "a wait outlasted its batch")
}

// An exit mustn't take time for other threads' timers.
fn exit_with_timers(count: u32) {
  var kernel = Dispatcher<Int>.new(thread_count, max_records: count), rng = random.new(6)
  threads = List.filled_by(thread_count, _ => kernel.spawn())
  for number in 0..count {
    reservation = kernel.reserve(threads[number % thread_count], :service)
    _ = kernel.set_timer(reservation, number, at: 1 + rng.below(1_000_000), period: 10)
  }

  for first, thread in threads {
    kernel.exit(thread)
    for number in first..count by thread_count {
      verify(
        kernel.poll(thread) is :discard(call) and call.procedure == number,
        "a notice was lost",
      )
    }

    verify(kernel.poll(thread) is :gone, "a thread outlived its timers")
  }

  verify(kernel.free_records() == count and kernel.next_deadline() is none, "a timer was left")
}

fn send(edit kernel: Dispatcher<Int>, thread: Thread, level: Privilege, procedure: Int) {
  reservation = kernel.reserve(thread, level)
  kernel.queue(reservation, procedure)
}

fn verify(holds: Bool, problem: Str) {
  if not holds { panic("{problem}") }
}
