import apc { Dispatcher, Privilege, ProcedureId, Thread }

// In these tests, a procedure is just its name.
pub fn new_kernel() -> Dispatcher<Text> { Dispatcher<Text>.new(max_threads: 3, max_records: 8) }

pub fn send(edit kernel: Dispatcher<Text>, thread: Thread, level: Privilege, name: Str) {
  reservation = kernel.reserve(thread, level)
  kernel.queue(reservation, name)
}

// Starts the thread's next procedure, which has to have this name, and leaves it running.
pub fn start(edit kernel: Dispatcher<Text>, thread: Thread, name: Str) -> ProcedureId {
  :run(call) = kernel.poll(thread) else panic("{name} didn't start")
  expect call.procedure == name
  call.id
}

// Takes every step that's due in any thread, finishing each procedure at once, and lists them.
pub fn drain(edit kernel: Dispatcher<Text>) -> List<Text> {
  var steps = List<Text>()
  while kernel.next_ready() is some(thread) {
    steps.push(match kernel.poll(thread) {
      :run(call) => {
        kernel.finish(thread, call.id)
        call.procedure
      }
      :wake(outcome) => "{thread.id} {outcome}"
      :discard(call) => "discard {call.procedure}"
      :gone => "{thread.id} gone"
      :nothing => panic("a ready thread had nothing to do")
    })
  }

  steps
}
