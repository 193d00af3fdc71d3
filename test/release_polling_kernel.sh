#!/bin/sh
# Releases and runs a kernel that queues, sets a timer and polls. Its release proves the package's
# preconditions again, for its own type of procedure, and by rules that differ from those of
# `stet prove` here.
set -e
. test/support/scratch.sh

enter_new_importer program tool
cat > src/main.stet <<'END'
import kernel/apc { Dispatcher, Reservation }

type Procedure = measured(F64?) | counted(Map<Text, Int>) | chained(Reservation)

fn main() {
  var kernel = Dispatcher<Procedure>.new(max_threads: 1, max_records: 2)
  thread = kernel.spawn()
  _ = kernel.wait(thread, deadline: 50)
  reservation = kernel.reserve(thread, :kernel)
  kernel.queue(reservation, :measured(1.5))
  tick = kernel.reserve(thread, :service)
  timer = kernel.set_timer(tick, :measured(2.5), at: 10, period: 10)
  if kernel.move_timer(timer, 20) { Console.print("moved") }
  kernel.advance_to(50)

  while kernel.next_ready() is some(ready) {
    match kernel.poll(ready) {
      :run(call) => {
        if call.procedure is :measured(some(value)) { Console.print("measured {value}") }
        kernel.finish(ready, call.id)
      }
      :wake(outcome) => Console.print("{outcome}")
      :discard(_) | :gone | :nothing => {}
    }
  }

  if kernel.rearm(timer, :measured(none)) is none and kernel.cancel(timer) is some(:measured(_)) {
    Console.print("canceled")
  }
}
END

stet release
test "$(out/main)" = "moved
measured 1.5
measured 2.5
timed_out
canceled"
