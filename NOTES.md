# Notes

## Open questions about the spec
- **Do service procedures borrow a sleeping thread?** The spec only speaks of kernel and user ones. Here they do, as kernel ones do.
- **Which protected regions are there?** The spec names none. Here a critical region holds off service and user procedures, and a guarded region holds off all three levels.
- **Does a wait go on after a user procedure?** Here it ends as interrupted, so that the thread can act on what the procedure did. Only a borrowed thread returns to its wait.
- **Do kernel procedures that are still queued at exit run?** Here they are discarded with notice, like the others.
- **Will a kernel have several dispatchers, such as one for each processor?** Here they can't tell each other's handles apart, so a user procedure that's queued on the wrong one can run at kernel level in another thread. To catch that, `new` would need an id from the host or a source of random numbers.
- **Should dropping a reservation be a compile error?** Here it leaks the record, and its thread is never gone. With `must finish` on Reservation it would be, but a procedure could then no longer carry one, as the demo's two-stage read does.
- **Should a thread stay in line until it's polled?** Here `next_ready` takes it out, so a host that only peeks loses the wakeup. If it stayed, a host that collects threads until there are none would loop forever.
- **Should an interrupted wait run user procedures that are queued meanwhile?** Here it does, so one that always queues another keeps the thread past its deadline. It could run just those that were queued when it began to run them.
- **Can a thread be killed?** Here it can't exit while it's in a wait or a procedure, so the host has to signal the wait, and let the thread's own code exit.

## Rules that must always hold
1. A procedure that I queue runs once, or is handed back to me once as discarded. Never both, and never neither.
2. My thread's procedures of one level run, or are discarded, in the order that they were queued.
3. My procedure is never interrupted by one of the same or lower privilege.
4. Nothing starts in my thread that its level or its regions hold off, and a user procedure starts only in a wait that asked for it.
5. Borrowing my sleeping thread never moves its deadline or loses its wakeup.
6. Once my request has its record, completing it can't fail or need memory.

## Other rules
- A wait whose deadline has already been reached times out at once, unless it lets in a user procedure that's already queued.
- Waits with equal deadlines time out in the order that they began.
- A thread may exit inside a region or at a raised level. Neither holds off the discards, which go from the highest privilege down.
