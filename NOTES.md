# Notes

## Rules that must always hold
1. Each procedure that I hand over comes back just once: to run, as discarded, or from `cancel` or `rearm`.
2. My thread's procedures of one level run, or are discarded, in the order that they were queued.
3. Nothing starts in my thread that its level or its regions hold off, so my procedure is never interrupted by one of the same or lower privilege.
4. A user procedure starts only in a wait that asked for it. That wait runs every user procedure that was queued when the first one started, unless I cancel it, and no other.
5. Borrowing my sleeping thread never moves its deadline or loses its wakeup.
6. Once my request has its record, completing it can't fail or need memory. A repeating timer holds just that one record until it's over, and nothing else can take it.
7. A handle from a dispatcher with another number never changes anything in mine.
8. My timer never runs early or drifts, and each tick is reported once, unless the timer ends first. A move's ticks are new ones, so a move into the past can report a time again.
9. A move needs no free record, and my timer keeps its handle, id, procedure and period. A move never loses a tick that has been reached, or takes a procedure from its queue. It returns false and changes nothing instead, and an idle timer's move is refused for no other reason.
10. I can release a project that uses any of the calls, without adding others.

## Other rules
- A wait whose deadline has already been reached times out at once, unless it lets in a user procedure that's already queued.
- If canceling empties the queue before an interrupted wait has started a user procedure, one that's queued before the thread wakes still runs in that wait.
- To end a thread that's in a wait or a procedure, the host signals the wait and lets the thread's own code exit.
- A thread may exit inside a region or at a raised level, and neither holds off its discards.
- A procedure may carry a reservation, so dropping one is the host's mistake and not a compile error.
- A timer's procedure that's discarded still names its timer, which is over by then.
- A timer whose next tick never comes can still be rearmed. It keeps the procedure until it's moved or canceled, or its thread exits.
- The trace's event for the start of a timer's procedure is `:timer_started`.
- `cancel` traces only "cancel", with no "release". A `cancel` or `rearm` that changes nothing isn't traced.
