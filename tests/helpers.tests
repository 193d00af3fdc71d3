import apc { Delivery, Dispatcher, Period, Privilege, Thread, Ticks, Timer }

// In these tests, a procedure is just its name.
pub fn new_kernel(
  max_threads: u32 = 3,
  max_records: u32 = 8,
  max_events: u32 = 0,
  number: Int = 0,
) -> Dispatcher<Text> {
  Dispatcher<Text>.new(max_threads, max_records, max_events, number)
}

// Its trace has room for all of a test's events.
pub fn traced_kernel(max_threads: u32 = 3, max_records: u32 = 8) -> Dispatcher<Text> {
  new_kernel(max_threads, max_records, max_events: 100)
}

pub fn send(edit kernel: Dispatcher<Text>, thread: Thread, level: Privilege, name: Str) {
  reservation = kernel.reserve(thread, level)
  kernel.queue(reservation, name)
}

pub fn set(
  edit kernel: Dispatcher<Text>,
  thread: Thread,
  level: Privilege,
  name: Str,
  at: Ticks,
  period: Period? = none,
) -> Timer {
  reservation = kernel.reserve(thread, level)
  kernel.set_timer(reservation, name, at, period)
}

// Runs the thread's next procedure to its end, and returns its name, its delay and its ticks.
pub fn run(edit kernel: Dispatcher<Text>, thread: Thread) -> (Text, Ticks, u64) {
  :run(call) = kernel.poll(thread) else panic("nothing started")
  kernel.finish(thread, call.id)
  (call.procedure, call.delay, call.ticks)
}

// Starts the thread's next procedure, which has to have this name, and leaves it running.
pub fn start(edit kernel: Dispatcher<Text>, thread: Thread, name: Str) -> Delivery<Text> {
  :run(call) = kernel.poll(thread) else panic("{name} didn't start")
  expect call.procedure == name
  call
}

// Has the thread discard its next procedure, which has to have this name.
pub fn discard(edit kernel: Dispatcher<Text>, thread: Thread, name: Str) -> Delivery<Text> {
  :discard(call) = kernel.poll(thread) else panic("{name} wasn't discarded")
  expect call.procedure == name
  call
}

// Takes every step that's due in any thread, finishing each procedure at once, and lists them.
pub fn drain(edit kernel: Dispatcher<Text>) -> List<Text> {
  var steps = List<Text>()
  while kernel.next_ready() is some(thread) {
    steps.push(match kernel.poll(thread) {
      :run(call) => {
        kernel.finish(thread, call.id)
        call.procedure
      }
      :wake(outcome) => "{thread.id} {outcome}"
      :discard(call) => "discard {call.procedure}"
      :gone => "{thread.id} gone"
      :nothing => panic("a ready thread had nothing to do")
    })
  }

  steps
}
