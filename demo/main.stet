// A tiny kernel with one thread and two fake devices, a disk and a timer chip. It prints its trace
// when the thread is gone.

import apc { Dispatcher, Outcome, Reservation, Thread, Ticks }

// A read completes in two stages. A kernel procedure copies the block, and then queues the user's
// callback with the reservation that it carries.
type Procedure = copy_block(Int, Reservation) | read_callback(Int) | timer_notice

// What a device holds until it interrupts.
data Request { done_at: Ticks, reservation: Reservation, procedure: Procedure }

type Machine { kernel: Dispatcher<Procedure>, thread: Thread, in_flight: List<Request> = [] }

fn main() {
  var machine = Machine.new()

  // The timer notice borrows the sleeping thread, and the read interrupts the notice. The read's
  // callback has to wait for the second sleep.
  machine.fake_timer_device(done_at: 10)
  machine.start_read(block: 7, done_at: 12)
  machine.say("the first sleep ended: {machine.sleep(until: 30, is_interruptible: false)}")
  machine.say("the second sleep ended: {machine.sleep(until: 99, is_interruptible: true)}")

  // A critical region delays a notice.
  machine.fake_timer_device(done_at: 35)
  machine.kernel.enter(machine.thread, :critical)
  machine.work(10)
  machine.kernel.leave(machine.thread, :critical)
  _ = machine.deliver()

  // The thread exits with a read in flight.
  machine.start_read(block: 8, done_at: 60)
  machine.kernel.exit(machine.thread)
  while not machine.in_flight.is_empty() { machine.work(1) }

  Console.print("\n{machine.kernel.trace}")
}

fn Machine.new() -> Machine {
  var kernel = Dispatcher<Procedure>.new(max_threads: 1, max_records: 4, max_events: 100)
  thread = kernel.spawn()
  Machine { kernel, thread }
}

// Both records are reserved before the disk starts, so nothing can go wrong once it's done.
fn Machine.start_read(edit self, block: Int, done_at: Ticks) {
  reservation = @kernel.reserve(@thread, :kernel)
  callback = @kernel.reserve(@thread, :user) catch refusal {
    @kernel.release(reservation)
    fail refusal
  }

  @in_flight.push(Request { done_at, reservation, procedure: :copy_block(block, callback) })
}

// Plays a timer chip, which holds its request and interrupts as the disk does. For a timer of your
// own, call `Dispatcher.set_timer` instead, as README.md shows.
fn Machine.fake_timer_device(edit self, done_at: Ticks) {
  reservation = @kernel.reserve(@thread, :service)
  @in_flight.push(Request { done_at, reservation, procedure: :timer_notice })
}

fn Machine.sleep(edit self, until: Ticks, is_interruptible: Bool) -> Outcome {
  _ = @kernel.wait(@thread, until, is_interruptible)
  loop {
    if @deliver() is some(outcome) { return outcome }
    @tick()
  }
}

// Spends some time, during which procedures can interrupt.
fn Machine.work(edit self, ticks: Ticks) {
  for _ in 0..ticks {
    @tick()

    // allow(may-not-terminate): only a higher privilege can nest, so this goes three deep at most.
    _ = @deliver()
  }
}

// Advances the clock, and handles the devices' interrupts.
fn Machine.tick(edit self) {
  now = @kernel.now + 1
  @kernel.advance_to(now)
  while @in_flight.find_where(request => request.done_at <= now) is some(position) {
    Request { reservation, procedure, .. } = @in_flight.remove(position)
    @kernel.queue(reservation, procedure)
  }
}

// Takes the steps that are due in the thread. Returns its wait's outcome, if that has ended.
fn Machine.deliver(edit self) -> Outcome? {
  loop {
    match @kernel.poll(@thread) {
      :run(call) => {
        @run(take call.procedure)
        @kernel.finish(@thread, call.id)
      }
      :discard(call) => @clean_up(take call.procedure)
      :wake(outcome) => return outcome
      :gone | :nothing => return none
    }
  }
}

fn Machine.run(edit self, take procedure: Procedure) {
  match take procedure {
    :copy_block(block, callback) => {
      @work(2)
      @kernel.queue(callback, :read_callback(block))
    }
    :read_callback(block) => @say("block {block} has been read")
    :timer_notice => {
      @say("the timer went off")
      @work(5)
    }
  }
}

fn Machine.clean_up(edit self, take procedure: Procedure) {
  match take procedure {
    // The callback is discarded in its turn, which frees its record.
    :copy_block(block, callback) => @kernel.queue(callback, :read_callback(block))
    :read_callback(block) => @say("nobody is left to read block {block}")
    :timer_notice => {}
  }
}

fn Machine.say(self, message: Str) { Console.print("At {@kernel.now}, {message}.") }
