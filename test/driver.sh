#!/bin/sh
# Releases projects that leave polling to a kernel, and so use only a few of the calls.
set -e
package=$PWD
projects=$(mktemp -d)
trap 'rm -rf "$projects"' EXIT

cd "$projects"
stet new disk package empty
stet new program tool empty

cd "$projects/disk"
stet add "$package" kernel/apc
cat > disk.stet <<'END'
pub module

import kernel/apc { Dispatcher, Refusal, Reservation, Thread }

pub fn begin_read(edit kernel: Dispatcher<Int>, thread: Thread) -> Reservation fails Refusal {
  kernel.reserve(thread, :kernel)
}

pub fn complete_read(edit kernel: Dispatcher<Int>, take reservation: Reservation, block: Int) {
  kernel.queue(reservation, block)
}
END

stet prove
stet release

cat > disk.stet <<'END'
pub module

import kernel/apc { Dispatcher, Ticks, Timer }

pub fn push_back(edit kernel: Dispatcher<Int>, timer: Timer, at: Ticks) -> Bool {
  kernel.move_timer(timer, at)
}
END

stet prove
stet release

cd "$projects/program"
stet add "$package" kernel/apc
rm -f src/main.tests
cat > src/main.stet <<'END'
import kernel/apc { Dispatcher }

fn main() {
  var kernel = Dispatcher<Int>.new(max_threads: 1, max_records: 1)
  thread = kernel.spawn()
  reservation = kernel.reserve(thread, :kernel)
  kernel.queue(reservation, 7)
  Console.print("{kernel.free_records()}")
}
END

stet release
test "$(out/main)" = 0
