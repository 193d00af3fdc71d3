# Notes

## Open questions about the spec
None.

## Rules that must always hold
1. Each procedure that I hand over comes back just once: to run, as discarded, or from `cancel` or `rearm`.
2. My thread's procedures of one level run, or are discarded, in the order that they were queued.
3. My procedure is never interrupted by one of the same or lower privilege.
4. Nothing starts in my thread that its level or its regions hold off, and a user procedure starts only in a wait that asked for it.
5. Borrowing my sleeping thread never moves its deadline or loses its wakeup.
6. Once my request has its record, completing it can't fail or need memory.
7. A handle from a dispatcher with another number never changes anything in mine.
8. An interrupted wait runs every user procedure that was queued when the first one started, unless I cancel it, and no other.
9. My timer never runs early or drifts, and each tick is reported once, unless the timer ends first. A move's ticks are new ones, so a move into the past can report a time again.
10. A repeating timer holds just one record until it's over, and nothing else can take it.
11. A moved timer keeps its handle, its id, its procedure and its period.
12. I can move a timer when no record is free.
13. A move that returns false changes nothing.
14. A move never loses a tick that has been reached, and an idle timer's move is refused only if it would.
15. A move never takes a procedure from its queue. It returns false instead, so a watchdog that's already queued has to be canceled.
16. I can release a project that uses any of the calls, without adding others.

## Other rules
- A wait whose deadline has already been reached times out at once, unless it lets in a user procedure that's already queued.
- Waits with equal deadlines time out in the order that they began.
- A thread may exit inside a region or at a raised level. Neither holds off the discards, which go from the highest privilege down.
- Service procedures borrow a sleeping thread, as kernel ones do.
- The regions are critical, which holds off service and user procedures, and guarded, which holds off all three levels.
- User procedures end the wait that they run in. Only a borrowed thread returns to its wait.
- Kernel procedures that are still queued at exit are discarded with notice, like the others.
- A procedure may carry a reservation, so dropping one is the host's mistake and not a compile error.
- `next_ready` takes a thread out of line, so the host has to poll each one that it returns.
- `exit` is refused in a wait or a procedure. To end such a thread, the host signals the wait and lets the thread's own code exit.
- A timer's procedure that's discarded still names its timer, which is over by then.
- A repeating timer is idle from when its procedure is handed out, so it can be rearmed while that's running.
- A trace's event for the start of a timer's procedure is `:timer_started`, and `:started` is for plain ones.
- A timer whose next tick never comes can still be rearmed. It keeps the procedure until it's moved or canceled, or its thread exits.
- `cancel` traces only "cancel", with no "release". A `cancel` or `rearm` that changes nothing isn't traced.
- If canceling empties the queue before an interrupted wait has started a user procedure, one that's queued before the thread wakes still runs in that wait.
- A queued timer can't be moved even to its own tick, since it would be queued a second time.
