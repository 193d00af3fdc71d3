// How a dispatcher's parts agree with each other. Callers' rules are proved from these.

part of apc

// Only an interrupted wait has a batch.
spec fn batches_agree(threads: [ThreadState]) -> Bool {
  every state in threads {
    if state.is_in_batch { state.context.frames[0].wait?.outcome == :interrupted }
  }
}

// Each deadline in the heap is the one recorded in a wait that has no outcome yet.
spec fn deadlines_agree(threads: [ThreadState], deadlines: Deadlines) -> Bool {
  every slot, state in threads {
    every depth, frame in state.context.frames {
      if deadlines.get(slot * waits_per_thread + depth) is some(time) {
        frame.wait is some(wait) and wait.outcome is none and wait.deadline == time
      }
    }
  }
}

// The converse, which isn't true in the middle of `wait` or `advance_to`.
spec fn deadlines_are_set(threads: [ThreadState], deadlines: Deadlines) -> Bool {
  every slot, state in threads {
    every depth, frame in state.context.frames {
      if frame.wait is some(wait) and wait.outcome is none and wait.deadline is some(time) {
        deadlines.get(slot * waits_per_thread + depth) == time
      }
    }
  }
}

// All that has changed in the thread is that procedures may have joined its queues, and that some
// of its waits may have timed out or been interrupted.
spec fn only_caught_up(before: ThreadState, after: ThreadState) -> Bool {
  identical(after, ThreadState { ..before, context: after.context, queues: after.queues })
    and after.queue(:user).batch_size == before.queue(:user).batch_size
    and after.context.depth == before.context.depth
    and every i, frame in before.context.frames {
      after.context.frames[i] == frame
        or after.context.frames[i] == Frame { ..frame, wait: settled(frame.wait, :timed_out) }
        or (i == 0
          and after.context.frames[i] == Frame { ..frame, wait: settled(frame.wait, :interrupted) })
    }
}

// What holds between the steps of `advance_to`, which began with `before`

spec fn threads_catch_up<P: Owned>(before: Dispatcher<P>, after: Dispatcher<P>) -> Bool {
  after.threads.size == before.threads.size
    and (not before.heeds_users() or after.heeds_users())
    and (not before.can_begin_batches() or after.can_begin_batches())
    and every slot, was in before.threads {
      state = after.threads[slot]
      was_tracked = before.ready.has(slot) or not was.has_work()
      only_caught_up(was, state) and if was_tracked and state.has_work() { after.ready.has(slot) }
    }
}

// All that has changed is that some of the timers that are due by then have been queued.
spec fn timers_catch_up<P: Owned>(before: Pool<P>, after: Pool<P>, time: Ticks) -> Bool {
  adds_only_timers(before, after)
    and records.keeps_records(before, after)
    and records.keeps_reservations(before, after, none)
    and every timer: Timer {
      is_reached = before.alarm(timer) is some(tick) and tick <= time
      identical(after.timer(timer), before.timer(timer))
        or (is_reached and identical(after.timer(timer), queued(before.timer(timer), time)))
    }
}

// A wait that a timer is going to interrupt doesn't time out first, and no other is interrupted.
spec fn waits_catch_up<P: Owned>(before: Dispatcher<P>, after: Dispatcher<P>, time: Ticks) -> Bool {
  after.threads.size == before.threads.size
    and deadlines_are_set(after.threads, after.deadlines)
    and (every timer: Timer {
      if before.interrupted_by(timer, time) is some(slot) {
        outcome = own_outcome(after.threads[slot])
        outcome == :interrupted or (outcome is none and after.pool.alarm(timer) is not none)
      }
    })
    and every slot, was in before.threads {
      if own_outcome(was) is none and own_outcome(after.threads[slot]) == :interrupted {
        any timer: Timer { before.interrupted_by(timer, time) == slot }
      }
    }
}

// A timer that's due no later than any deadline interrupts the wait that it was always going to,
// unless another timer has.
proof fn timer_is_in_time<P: Owned>(
  before: Dispatcher<P>,
  after: Dispatcher<P>,
  timer: Timer,
  time: Ticks,
) {
  require threads_catch_up(before, after) and timers_catch_up(before.pool, after.pool, time)
  require waits_catch_up(before, after, time)
  require after.pool.alarm(timer) is some(tick) and tick <= time and every key: Int {
    if after.deadlines.get(key) is some(deadline) { tick <= deadline }
  }

  spec target = after.pool.timer(timer)?.target else Target { thread_slot: 0, level: :user }
  spec slot = target.thread_slot
  spec own_code = after.threads.get(slot)?.context.frames[0] else Frame {}
  spec interrupts =
    target.level == :user and context.permits_user(own_code) and own_code.wait?.outcome is none
  claim if interrupts { before.interrupted_by(timer, time) == slot }
  claim if before.interrupted_by(timer, time) is some(expected) {
    expected == slot and (interrupts or own_code.wait?.outcome == :interrupted)
  }

  prove identical(after.pool.timer(timer), before.pool.timer(timer))
  prove if own_code.wait?.outcome is none { own_code == before.threads[slot].context.frames[0] }
  prove if own_code.wait is some(wait)
      and wait.outcome is none
      and wait.deadline is some(deadline) {
    after.deadlines.get(slot * waits_per_thread) == deadline
  }
}

// The outcome of the thread's own wait, once a procedure of that level has been queued.
spec fn outcome_after(state: ThreadState, level: Privilege) -> Outcome? {
  if level == :user and context.permits_user(state.context.frames[0]) {
    own_outcome(state) else :interrupted
  } else {
    own_outcome(state)
  }
}
