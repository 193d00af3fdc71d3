// Beginning a wait, and giving it its outcome.

part of apc

// Puts the running code to sleep until a signal or the deadline. If the wait is interruptible, a
// user procedure ends it too, unless the thread's level or a region holds that off. The first of
// these decides the outcome, which `poll` reports. An interrupted wait runs just the user
// procedures that are queued when the first of them starts.
pub fn Dispatcher.wait(
  edit self,
  thread: Thread,
  deadline: Ticks? = none,
  is_interruptible: Bool = false,
) -> Wait fails Refusal {
  claim never allocates

  claim if not (old self).has(thread) { fails :no_such_thread }
  claim succeeds == (old self).is_awake(thread)

  // The wait is recorded as it was asked for, in the code that's running.
  claim if succeeds {
    result.slot == thread.slot
      and result.depth == @threads[thread.slot].context.depth
      and old @last_wait_id < result.id <= @last_wait_id
      and @state_of(result) is some(state)
      and state.deadline == deadline
      and state.is_interruptible == is_interruptible
  }

  // It's over at once if it lets in a user procedure that's queued, or else if it's out of time.
  claim if succeeds {
    outcome = @state_of(result)?.outcome
    if context.permits_user(@running(thread)) and @pending(thread, :user).size > 0 {
      outcome == :interrupted
    } else if deadline is some(time) and time <= @now {
      outcome == :timed_out
    } else {
      outcome is none
    }
  }

  claim if succeeds and (old self).heeds_users() {
    every other: Wait {
      other == result or @state_of(other) == (old self).state_of(other)
    }
  }

  slot = @live_slot(thread)
  depth = @threads[slot].context.depth
  id = @last_wait_id.checked_add(1) else panic("more than 2^63 waits were begun")
  @threads[slot].context.begin_wait(id, deadline, is_interruptible)
  @last_wait_id = id
  @log(slot, :wait_began(deadline, is_interruptible))

  // This comes first, so that a wait of no length still lets in what's already queued.
  @interrupt_if_invited(slot)
  if deadline is some(time) and @threads[slot].context.outcome() is none {
    if time > @now {
      @deadlines.add(deadline_key(slot, depth), time)
    } else {
      @settle(slot, depth, :timed_out)
    }
  }

  Wait { dispatcher: @number, slot, depth, id }
}

// Reports that the awaited event has happened. Returns false if the wait already had an outcome, so
// that a lock or a semaphore can pass the signal to its next waiter.
pub fn Dispatcher.signal(edit self, wait: Wait) -> Bool {
  claim never allocates

  claim if not (old self).has_wait(wait) { not result }
  claim result or identical(self, old self)

  // It settles just that wait, even if its thread is borrowed.
  claim result == ((old self).state_of(wait) is some(state) and state.outcome is none)
  claim every other: Wait {
    before = (old self).state_of(other)
    @state_of(other) == if other == wait { settled(before, :signaled) } else { before }
  }

  if wait.dispatcher != @number { return false }
  state = @threads.get(wait.slot) else return false
  if state.context.unsettled_wait(wait.depth)?.id != wait.id { return false }
  @settle(wait.slot, wait.depth, :signaled)
  true
}

fn Dispatcher.interrupt_if_invited(edit self, slot: u32) {
  proved require slot < @threads.size

  state = @threads[slot]
  if not state.queue(:user).is_empty() and state.context.invites_user() {
    @settle(slot, 0, :interrupted)
  }
}

fn Dispatcher.settle(edit self, slot: u32, depth: Depth, outcome: Outcome) {
  proved require slot < @threads.size and @threads[slot].context.unsettled_wait(depth) is not none
  proved require if outcome == :interrupted {
    depth == 0
      and @threads[slot].context.invites_user()
      and not @threads[slot].queue(:user).is_empty()
  }

  proved require if outcome == :timed_out {
    @threads.get(slot)?.context.frames[depth].wait is some(wait)
      and wait.deadline is some(time)
      and time <= @now
  }

  claim identical(self, Dispatcher {
    ..old self,
    threads: @threads,
    deadlines: @deadlines,
    ready: @ready,
    trace: @trace,
  })

  claim @trace.continues(old @trace) and @deadlines.size() <= (old @deadlines).size()
  claim @threads.size == old @threads.size and slot < @threads.size
  claim every other, was in old @threads { other == slot or identical(@threads[other], was) }
  claim every other, state in @threads {
    @ready.has(other) == ((old @ready).has(other) or (other == slot and state.has_work()))
  }

  claim is_settling((old @threads)[slot], @threads[slot], depth, outcome)
  claim every key: Int {
    @deadlines.get(key)
      == if key == deadline_key_for_proofs(slot, depth) { none } else { (old @deadlines).get(key) }
  }

  @threads[slot].context.settle(depth, outcome)
  @deadlines.remove(deadline_key(slot, depth))
  @log_at(slot, depth, :wait_settled(outcome))
  @mark_if_ready(slot)
}

// The terms that the claims use

// Whether this dispatcher has begun the wait, and hasn't yet reported its outcome.
pub spec fn Dispatcher.has_wait(self, wait: Wait) -> Bool { @state_of(wait) is not none }

// What's recorded of the wait, until it has woken its thread.
spec fn Dispatcher.state_of(self, wait: Wait) -> WaitState? {
  state = try (try @threads.get(wait.slot)).context.frames[wait.depth].wait
  if wait.dispatcher == @number and state.id == wait.id { state } else { none }
}

// The outcome of the wait that the thread's own code is in.
spec fn own_outcome(state: ThreadState) -> Outcome? { state.context.frames[0].wait?.outcome }

// Gives the wait that outcome, unless it has one already.
spec fn settled(wait: WaitState?, outcome: Outcome) -> WaitState? {
  state = try wait
  WaitState { ..state, outcome: state.outcome else outcome }
}

// All that has changed in the thread is that the wait at that depth got its outcome.
spec fn is_settling(before: ThreadState, after: ThreadState, depth: Int, outcome: Outcome) -> Bool {
  identical(after, ThreadState { ..before, context: after.context })
    and after.context.depth == before.context.depth
    and every i, frame in before.context.frames {
      after.context.frames[i]
        == if i == depth { Frame { ..frame, wait: settled(frame.wait, outcome) } } else { frame }
    }
}

// Whether a procedure that's queued for the target would interrupt the wait.
spec fn Dispatcher.is_invited(self, target: Target?, wait: Wait) -> Bool {
  target == Target { thread_slot: wait.slot, level: :user }
    and @threads.get(wait.slot) is some(state)
    and context.permits_user(state.context.frames[wait.depth])
}

// Whether each wait that permits user procedures has an outcome, if its thread has one queued.
pub spec fn Dispatcher.heeds_users(self) -> Bool {
  every state in @threads {
    own_code = state.context.frames[0]
    if context.permits_user(own_code) and not state.queue(:user).is_empty() {
      own_code.wait?.outcome is not none
    }
  }
}
