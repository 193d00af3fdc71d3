#!/bin/sh
# Checks the limits that README.md gives for a project that imports this package, and the ways round
# them. If something here is no longer rejected, take its limit out of README.md.
set -e
. test/support/scratch.sh

enter_new_importer driver package

# The driver's release has to fail, and say this.
is_rejected() {
  if stet release > ../report.txt 2>&1 || ! grep "$1" ../report.txt; then
    cat driver.stet ../report.txt
    exit 1
  fi
}

cat > driver.stet <<'END'
pub module

import kernel/apc { Dispatcher }

pub unique type Request { block: Int } must finish

pub fn room(kernel: Dispatcher<Request>) -> Int { kernel.free_records() }
END

is_rejected 'unmet-trait: .* must be finished'

# Writes a driver that has this `must` line.
write_driver() {
  cat > driver.stet <<END
pub module

$1

import kernel/apc { Dispatcher, Refusal, Thread }

pub fn send(edit kernel: Dispatcher<List<Int>>, thread: Thread, take job: List<Int>) fails Refusal {
  reservation = kernel.reserve(thread, :kernel)
  kernel.queue(reservation, job)
}
END
}

write_driver 'must not panic'
is_rejected '.queue. may panic, and .must not panic. covers'
write_driver 'must only panic explicitly'
stet release

# Writes a handler that claims never to allocate, given the type of its procedures, the call that it
# makes, its other parameters and its result.
write_handler() {
  cat > driver.stet <<END
pub module

import kernel/apc { Dispatcher, Refusal, Reservation, Thread, Timer }

pub type Job = done | then(Int, Job)

pub fn handle(edit kernel: Dispatcher<$1>, $3) $4 {
  claim never allocates

  kernel.$2
}
END
}

# With a recursive type, these calls can't be claimed never to allocate.
cannot_claim() {
  write_handler Job "$@"
  is_rejected 'may-allocate: .* frees a .*Job.*, which needs memory if'
}

cannot_claim 'queue(reservation, job)' 'take reservation: Reservation, take job: Job'
cannot_claim 'set_timer(reservation, :done, 10)' 'take reservation: Reservation' '-> Timer'
cannot_claim 'rearm(timer, :done)' 'timer: Timer' '-> Job?'
cannot_claim 'move_timer(timer, 10)' 'timer: Timer' '-> Bool'
cannot_claim 'cancel(timer)' 'timer: Timer' '-> Job?'
cannot_claim 'advance_to(10)' '' 'fails Refusal'
cannot_claim 'exit(thread)' 'thread: Thread' 'fails Refusal'
cannot_claim 'poll(thread)' 'thread: Thread' '-> apc.Step<Job> fails Refusal'

# The same job as a list of its numbers isn't recursive.
write_handler 'List<Int>' 'queue(reservation, job)' \
  'take reservation: Reservation, take job: List<Int>'
stet release

# A handler can keep its recursive type, and claim that it needs no memory.
enter_new_importer program tool
cat > src/main.stet <<'END'
import cost
import kernel/apc { Dispatcher, Reservation }

type Job = done | then(Int, Job)

fn complete(edit kernel: Dispatcher<Job>, take reservation: Reservation, take job: Job) {
  claim cost.memory() == 0

  kernel.queue(reservation, job)
}

fn main() {
  var kernel = Dispatcher<Job>.new(max_threads: 1, max_records: 1)
  thread = kernel.spawn()
  reservation = kernel.reserve(thread, :kernel)
  complete(edit kernel, reservation, :then(7, :then(8, :done)))
  if kernel.poll(thread) is :run(call) { Console.print("{call.procedure}") }
}
END

stet release
test "$(out/main)" = "then(7, then(8, done))"
