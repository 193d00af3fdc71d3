#!/bin/sh
# Releases a package and a program that queue procedures, and leave polling to a kernel.
set -e
. test/support/scratch.sh

enter_new_importer disk package
cat > disk.stet <<'END'
pub module

import kernel/apc { Dispatcher, Refusal, Reservation, Thread }

pub fn begin_read(edit kernel: Dispatcher<Int>, thread: Thread) -> Reservation fails Refusal {
  kernel.reserve(thread, :kernel)
}

pub fn complete_read(edit kernel: Dispatcher<Int>, take reservation: Reservation, block: Int) {
  kernel.queue(reservation, block)
}
END

stet prove
stet release

enter_new_importer program tool
cat > src/main.stet <<'END'
import kernel/apc { Dispatcher }

fn main() {
  var kernel = Dispatcher<Int>.new(max_threads: 1, max_records: 1)
  thread = kernel.spawn()
  reservation = kernel.reserve(thread, :kernel)
  kernel.queue(reservation, 7)
  Console.print("{kernel.free_records()}")
}
END

stet release
test "$(out/main)" = 0
