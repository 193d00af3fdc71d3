# Reviews

## 2027-01-09, at 6d65d3b
There's one small bug, and the owner has a larger question to decide about the same call. I saw no procedure lost, repeated or out of order, no panic and no slow call.

### What I tried
- Both of README.md's examples, released from a project that adds the package. They print what it shows. The demo runs too.
- Procedures that are optionals, NaN, empty records, functions or reservations, all in releases.
- Timers, periods, moves and deadlines at 0 and 2^63 - 1, a run of 2^63 ticks, and a dispatcher with no room.
- A million timers with two million moves and cancels, against a sorted list. Order and delays were right, and it took about 2.3 s whether they shared one tick or had 2^62 to choose from. A 1 MB procedure moves and rearms as fast as a 1-byte one.
- The project's model, in 150 runs of 2,000 calls, with 9 threads, 60 records and longer jumps of the clock. They agreed.

### Bugs
**1. Minor: an idle timer can't be moved back by whole periods once its tick has come, though that loses no tick.**
- Input: set kernel timer A for 10, every 10. At 10, run and finish it, and don't rearm it. At 25, call `move_timer(timer, 10)`, rearm with B and poll.
- Right answer: true, and B runs with a delay of 15 and 2 ticks, those at 10 and 20. README.md ("Too late to move") refuses an idle timer only if the move would lose a tick, and the one at 20 is still reported. TICKET.md would move it too. Making the same move at 19 gives just that answer.
- The program: returns false, and B runs with a delay of 5 and 1 tick. Moving it to 0 is refused too.

### For the owner to decide
**1. Should a watchdog be movable once its tick has come?** This is the open question in NOTES.md. TICKET.md names only two reasons for false, a timer that's over and one from another dispatcher, and the program has two more. So the ticket's own complaint, that "the watchdog still went off", can still happen. In each case the move returns false and isn't traced:
- A kernel watchdog is set for 100, and its thread enters a guarded region at 90. At 100 the device answers, and the move to 200 is refused. The watchdog runs when the thread leaves the region.
- A user watchdog is set for 100, in a thread that's busy. Moves at 100, 150 and 5,000 are all refused, and it runs in the next interruptible wait, with a delay of 4,900.
- A timer is set for 10, every 10, runs at 10 and is left idle. At 25 it can't be restarted from 100, or from any other time in the future, until it has been rearmed and has run for the old tick.
- That timer's procedure starts late, at 19, and at 20 tries to move its own timer to 120. That's refused, and when it's rearmed it runs again at once.

The only other way out is to cancel it and set a new timer, which makes the stale handles that the ticket set out to avoid. Allowing these moves needs an exception to rules 2, 8 and 9 in NOTES.md.

**2. Should a repeating timer be able to keep its thread from waking?** A thread waits until 50, with a service timer every 10 whose procedure takes 10 ticks and rearms it. After 1,000 runs, at 10,010, the thread still hadn't woken. README.md allows that of a procedure that always queues another, and the owner accepted it before there were timers. Now it takes only an ordinary handler that's as slow as its period.

I also saw these gaps, which README.md gives and the owner has already settled:
- Between two dispatchers with no number, a user procedure ran at kernel level. A move on the wrong one returned true, and moved that one's own timer from 10 to 900.
- A dropped reservation kept its thread from being gone.
- A thread that `next_ready` returned, and that wasn't polled, wasn't returned again.

## 2027-01-09, second review, at bb88424
There's one new bug: some projects that import the package can't be released. I saw no new wrong answer, lost procedure or slow call. The bug above is still there.

### What I tried
- Releases of 110 programs and 9 packages that each use only some of the calls.
- A model of my own, written from the tickets but with the refused moves above, over 2.25 million random calls. It has up to 30 threads, and clocks that start at 0 or just below 2^31, 2^32, 2^53 and 2^63. It agreed with native, development, JavaScript and Wasm builds.
- 1.5 million waits in nested procedures, tied or spread out, with many signaled. The rest timed out in order, in under a second.
- Ten million threads through one slot, with stale handles tried on each. Also ten million nested regions, a trace of two million events, and 300 tasks that share a dispatcher.
- Procedures that have cleanups, or are recursive types, arrays, types with claims or dispatchers, all in releases. Each came back once, and each cleanup ran once.
- Copying or forging a handle, reusing a reservation and editing the trace, none of which compiles. Negative times and periods of 0 panic, as README.md says.

### Bugs
**1. A project that queues procedures, and leaves polling to another, can't be released.**
- Input: make a package with `stet new disk package`, remove its sample tests and example, and run `stet add DIR kernel/apc`. Put this driver in disk.stet, and run `stet release`.
  ```stet
  pub module

  import kernel/apc { Dispatcher, Refusal, Reservation, Thread }

  pub fn begin_read(edit kernel: Dispatcher<Int>, thread: Thread) -> Reservation fails Refusal {
    kernel.reserve(thread, :kernel)
  }

  pub fn complete_read(edit kernel: Dispatcher<Int>, take reservation: Reservation, block: Int) {
    kernel.queue(reservation, block)
  }
  ```
- Right answer: it's released. SPEC.md asks for a package that others import, completing a read is its main use, and README.md doesn't say that an importer has to make any other call.
- The program: "release: FAILED: 12 claims aren't proved", all of them in this package, each because "it assumes a claim that isn't confirmed". `stet prove` fails too, though the driver's test passes. Adding a function that calls `poll` makes the release pass, but polling in a test doesn't.
- A package that only calls `move_timer` fails the same way. So does a program whose `main` just calls `new`, `spawn`, `reserve` and `queue`. Of the 110 programs, 13 failed: just those that call `queue` and none of `poll`, `advance_to`, `exit` and `set_timer`.
- A kernel that polls can still import a driver that only queues, and be released. I don't know whether the fault is the package's or the toolchain's.

### For the owner to decide
**1. Should a move be able to report the same ticks again?** A kernel timer is set for 10, every 10, and runs at 1,000 with 100 ticks. It's moved to 10 and rearmed, and runs at once with 100 ticks again, so a host that adds them up counts 200. README.md and NOTES.md allow that, but the timers' ticket says that each tick is reported once. That same rule is why a late move forward is refused.

**2. Should README.md say that a restarted dispatcher needs a new number?** It suggests the processor's number, and only "if you have more than one". I emptied dispatcher 3, and replaced it with a new dispatcher 3. Canceling a timer left over from the old one canceled the new one's watchdog, and their threads were equal. The owner accepted that for equal numbers, but following README.md's advice leads to it.

I also saw these limits, which README.md doesn't mention:
- A procedure can't be of a `must finish` type, and a program that says `must not panic` can't be released. `must only panic explicitly` works.
- If the procedure's type is recursive, an interrupt handler that calls `queue` can't claim that it never allocates.
