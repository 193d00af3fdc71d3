# Reviews

## 2027-01-09, at 6d65d3b
There's one small bug, and the owner has a larger question to decide about the same call. I saw no procedure lost, repeated or out of order, no panic and no slow call.

### What I tried
- Both of README.md's examples, released from a project that adds the package. They print what it shows. The demo runs too.
- Procedures that are optionals, NaN, empty records, functions or reservations, all in releases.
- Timers, periods, moves and deadlines at 0 and 2^63 - 1, a run of 2^63 ticks, and a dispatcher with no room.
- A million timers with two million moves and cancels, against a sorted list. Order and delays were right, and it took about 2.3 s whether they shared one tick or had 2^62 to choose from. A 1 MB procedure moves and rearms as fast as a 1-byte one.
- The project's model, in 150 runs of 2,000 calls, with 9 threads, 60 records and longer jumps of the clock. They agreed.

### Bugs
**1. Minor: an idle timer can't be moved back by whole periods once its tick has come, though that loses no tick.**
- Input: set kernel timer A for 10, every 10. At 10, run and finish it, and don't rearm it. At 25, call `move_timer(timer, 10)`, rearm with B and poll.
- Right answer: true, and B runs with a delay of 15 and 2 ticks, those at 10 and 20. README.md ("Too late to move") refuses an idle timer only if the move would lose a tick, and the one at 20 is still reported. TICKET.md would move it too. Making the same move at 19 gives just that answer.
- The program: returns false, and B runs with a delay of 5 and 1 tick. Moving it to 0 is refused too.

### For the owner to decide
**1. Should a watchdog be movable once its tick has come?** This is the open question in NOTES.md. TICKET.md names only two reasons for false, a timer that's over and one from another dispatcher, and the program has two more. So the ticket's own complaint, that "the watchdog still went off", can still happen. In each case the move returns false and isn't traced:
- A kernel watchdog is set for 100, and its thread enters a guarded region at 90. At 100 the device answers, and the move to 200 is refused. The watchdog runs when the thread leaves the region.
- A user watchdog is set for 100, in a thread that's busy. Moves at 100, 150 and 5,000 are all refused, and it runs in the next interruptible wait, with a delay of 4,900.
- A timer is set for 10, every 10, runs at 10 and is left idle. At 25 it can't be restarted from 100, or from any other time in the future, until it has been rearmed and has run for the old tick.
- That timer's procedure starts late, at 19, and at 20 tries to move its own timer to 120. That's refused, and when it's rearmed it runs again at once.

The only other way out is to cancel it and set a new timer, which makes the stale handles that the ticket set out to avoid. Allowing these moves needs an exception to rules 2, 8 and 9 in NOTES.md.

**2. Should a repeating timer be able to keep its thread from waking?** A thread waits until 50, with a service timer every 10 whose procedure takes 10 ticks and rearms it. After 1,000 runs, at 10,010, the thread still hadn't woken. README.md allows that of a procedure that always queues another, and the owner accepted it before there were timers. Now it takes only an ordinary handler that's as slow as its period.

I also saw these gaps, which README.md gives and the owner has already settled:
- Between two dispatchers with no number, a user procedure ran at kernel level. A move on the wrong one returned true, and moved that one's own timer from 10 to 900.
- A dropped reservation kept its thread from being gone.
- A thread that `next_ready` returned, and that wasn't polled, wasn't returned again.
