// The clock, and the waits' deadlines and timers' ticks that it reaches.

part of apc

// Sets the clock, queues each timer that comes due, and times out each wait whose deadline it
// reaches. They go earliest first, and at equal times the timers do, in the order last armed.
pub fn Dispatcher.advance_to(edit self, time: Ticks) fails Refusal {
  claim never allocates

  claim if time < old @now { fails :time_reversed } else { succeeds and @now == time }

  // It queues just the armed timers whose ticks have been reached.
  claim if succeeds {
    every timer: Timer {
      before = (old @pool).timer(timer)
      is_reached = (old @pool).alarm(timer) is some(tick) and tick <= time
      identical(@pool.timer(timer), if is_reached { after_tick(before, time) } else { before })
    }
  }

  claim adds_only_timers(old @pool, @pool)

  // It times out just the waits whose recorded deadlines have been reached, borrowed or not, unless
  // a user timer interrupts them by then.
  claim if succeeds and (old self).is_on_time() {
    every wait: Wait {
      before = (old self).state_of(wait)
      is_reached = before is some(state) and state.deadline is some(deadline) and deadline <= time
      if wait.depth == 0
          and (any timer: Timer { (old self).interrupted_by(timer, time) == wait.slot }) {
        @state_of(wait) == settled(before, :interrupted)
      } else {
        @state_of(wait) == if is_reached { settled(before, :timed_out) } else { before }
      }
    }
  }

  if time < @now { fail :time_reversed }
  @now = time
  loop {
    decreases @deadlines.size() + @pool.alarm_count()
    invariant every slot, was in old @threads { only_caught_up(was, @threads[slot]) }
    invariant if (old self).is_on_time() { deadlines_are_set(@threads, @deadlines) }
    invariant threads_catch_up(old self, self)
    invariant timers_catch_up(old @pool, @pool, time)
    invariant if (old self).is_on_time() { waits_catch_up(old self, self, time) }

    if @pool.first_due(min(@deadlines.earliest() else time, time)) is some(timer) {
      spec before = self
      proof if (old self).is_on_time() { timer_is_in_time(old self, self, timer, time) }
      @queue_timer(timer)
      prove before.pool.timer(timer)?.target is some(target)
        and own_outcome(@threads[target.thread_slot])
          == outcome_after(before.threads[target.thread_slot], target.level)
    } else {
      key = @deadlines.pop_expired(time) else break
      prove every timer: Timer {
        if (old self).is_on_time() and (old self).interrupted_by(timer, time) is some(slot) {
          key != deadline_key_for_proofs(slot, 0)
        }
      }

      (thread_slot, depth) = split_deadline_key(key)
      @settle(thread_slot, depth, :timed_out)
    }
  }

  // No timer that's due is still armed, so each wait that one was to interrupt has been.
  prove every timer: Timer {
    if @pool.alarm(timer) is some(tick) { tick > time }
  }

  prove every timer: Timer {
    if (old self).is_on_time() and (old self).interrupted_by(timer, time) is some(slot) {
      own_outcome(@threads[slot]) == :interrupted
    }
  }
}

// When the next wait will time out or the next armed timer is due, for a host with no steady tick.
pub fn Dispatcher.next_deadline(self) -> Ticks? {
  // A timer that's set for then is late for no wait and no tick, and isn't in the past.
  claim if @is_on_time() {
    every wait: Wait {
      if @state_of(wait) is some(state) and state.outcome is none and state.deadline is some(time) {
        result is some(first) and first <= time
      }
    }
  }

  claim every timer: Timer {
    if @pool.alarm(timer) is some(tick) { result is some(first) and first <= tick }
  }

  claim if @is_on_time() and @heeds_timers() and result is some(first) { first > @now }

  // Nor is it set for nothing.
  claim if result is some(first) {
    (any timer: Timer { @pool.alarm(timer) == first }) or any state in @threads {
      any frame in state.context.frames {
        frame.wait is some(wait) and wait.outcome is none and wait.deadline == first
      }
    }
  }

  spec key = @deadlines.first_key()
  prove if @deadlines.get(key) is some(first) {
    (slot, depth) = split_deadline_key_for_proofs(key)
    @threads[slot].context.frames[depth].wait?.deadline == first
  }

  deadline = @deadlines.earliest() else return @pool.next_tick()
  min(deadline, @pool.next_tick() else deadline)
}

// A thread's own code can be in a wait, and so can a procedure of each privilege.
const waits_per_thread = 4

// Names the wait at that depth of that thread, among the deadlines.
fn deadline_key(slot: u32, depth: Depth) -> Size { Int(slot) * waits_per_thread + depth }

inline fn split_deadline_key(key: Size) -> (u32, Depth) {
  (u32(key / waits_per_thread), key % waits_per_thread)
}

// The terms that the claims use

// These two stay apart from the code's own, so that a slip in one can't change both.
spec fn deadline_key_for_proofs(slot: Int, depth: Int) -> Int { slot * waits_per_thread + depth }

spec fn split_deadline_key_for_proofs(key: Int) -> (Int, Int) {
  (key / waits_per_thread, key % waits_per_thread)
}

// Whether each deadline that's still awaited is in the future, and is set to fire.
pub spec fn Dispatcher.is_on_time(self) -> Bool {
  deadlines_are_set(@threads, @deadlines) and every key: Int {
    if @deadlines.get(key) is some(time) { time > @now }
  }
}

// Each deadline in the heap is the one recorded in a wait that has no outcome yet.
spec fn deadlines_agree(threads: [ThreadState], deadlines: Deadlines) -> Bool {
  every slot, state in threads {
    every depth, frame in state.context.frames {
      if deadlines.get(deadline_key_for_proofs(slot, depth)) is some(time) {
        frame.wait is some(wait) and wait.outcome is none and wait.deadline == time
      }
    }
  }
}

// The converse, which isn't true in the middle of `wait` or `advance_to`.
spec fn deadlines_are_set(threads: [ThreadState], deadlines: Deadlines) -> Bool {
  every slot, state in threads {
    every depth, frame in state.context.frames {
      if frame.wait is some(wait) and wait.outcome is none and wait.deadline is some(time) {
        deadlines.get(deadline_key_for_proofs(slot, depth)) == time
      }
    }
  }
}

// The slot of the thread whose own wait the timer would interrupt, if the clock went to that time.
// It has to be an armed user timer that the wait permits, and be due no later than the deadline.
spec fn Dispatcher.interrupted_by(self, timer: Timer, time: Ticks) -> u32? {
  tick = try @pool.alarm(timer)
  target = (try @pool.timer(timer)).target
  own_code = (try @threads.get(target.thread_slot)).context.frames[0]
  wait = try own_code.wait
  is_invited = target.level == :user and context.permits_user(own_code) and wait.outcome is none
  if is_invited and tick <= time and tick <= (wait.deadline else time) {
    target.thread_slot
  } else {
    none
  }
}

// What becomes of an armed timer when the clock reaches its tick.
spec fn after_tick<P: Owned>(timer: TimerState<P>?, now: Ticks) -> TimerState<P>? {
  (try timer).after_queuing(now)
}

// What holds between the steps of `advance_to`, which began with `before`

// All that has changed in the thread is that procedures may have joined its queues, and that some
// of its waits may have timed out or been interrupted.
spec fn only_caught_up(before: ThreadState, after: ThreadState) -> Bool {
  identical(after, ThreadState { ..before, context: after.context, queues: after.queues })
    and after.queue(:user).batch_size == before.queue(:user).batch_size
    and after.context.depth == before.context.depth
    and every i, frame in before.context.frames {
      after.context.frames[i] == frame
        or after.context.frames[i] == Frame { ..frame, wait: settled(frame.wait, :timed_out) }
        or (i == 0
          and after.context.frames[i] == Frame { ..frame, wait: settled(frame.wait, :interrupted) })
    }
}

spec fn threads_catch_up<P: Owned>(before: Dispatcher<P>, after: Dispatcher<P>) -> Bool {
  after.threads.size == before.threads.size
    and (not before.heeds_users() or after.heeds_users())
    and (not before.can_begin_batches() or after.can_begin_batches())
    and every slot, was in before.threads {
      state = after.threads[slot]
      was_tracked = before.ready.has(slot) or not was.has_work()
      only_caught_up(was, state) and if was_tracked and state.has_work() { after.ready.has(slot) }
    }
}

// All that has changed is that some of the timers that are due by then have been queued.
spec fn timers_catch_up<P: Owned>(before: Pool<P>, after: Pool<P>, time: Ticks) -> Bool {
  adds_only_timers(before, after)
    and records.keeps_records(before, after)
    and records.keeps_reservations(before, after, none)
    and every timer: Timer {
      is_reached = before.alarm(timer) is some(tick) and tick <= time
      identical(after.timer(timer), before.timer(timer))
        or (is_reached and identical(after.timer(timer), after_tick(before.timer(timer), time)))
    }
}

// A wait that a timer is going to interrupt doesn't time out first, and no other is interrupted.
spec fn waits_catch_up<P: Owned>(before: Dispatcher<P>, after: Dispatcher<P>, time: Ticks) -> Bool {
  after.threads.size == before.threads.size
    and deadlines_are_set(after.threads, after.deadlines)
    and (every timer: Timer {
      if before.interrupted_by(timer, time) is some(slot) {
        outcome = own_outcome(after.threads[slot])
        outcome == :interrupted or (outcome is none and after.pool.alarm(timer) is not none)
      }
    })
    and every slot, was in before.threads {
      if own_outcome(was) is none and own_outcome(after.threads[slot]) == :interrupted {
        any timer: Timer { before.interrupted_by(timer, time) == slot }
      }
    }
}

// A timer that's due no later than any deadline interrupts the wait that it was always going to,
// unless another timer has.
proof fn timer_is_in_time<P: Owned>(
  before: Dispatcher<P>,
  after: Dispatcher<P>,
  timer: Timer,
  time: Ticks,
) {
  require threads_catch_up(before, after) and timers_catch_up(before.pool, after.pool, time)
  require waits_catch_up(before, after, time)
  require after.pool.alarm(timer) is some(tick) and tick <= time and every key: Int {
    if after.deadlines.get(key) is some(deadline) { tick <= deadline }
  }

  spec target = after.pool.timer(timer)?.target else Target { thread_slot: 0, level: :user }
  spec slot = target.thread_slot
  spec own_code = after.threads.get(slot)?.context.frames[0] else Frame {}
  spec interrupts =
    target.level == :user and context.permits_user(own_code) and own_code.wait?.outcome is none
  claim if interrupts { before.interrupted_by(timer, time) == slot }
  claim if before.interrupted_by(timer, time) is some(expected) {
    expected == slot and (interrupts or own_code.wait?.outcome == :interrupted)
  }

  prove identical(after.pool.timer(timer), before.pool.timer(timer))
  prove if own_code.wait?.outcome is none { own_code == before.threads[slot].context.frames[0] }
  prove if own_code.wait is some(wait)
      and wait.outcome is none
      and wait.deadline is some(deadline) {
    after.deadlines.get(deadline_key_for_proofs(slot, 0)) == deadline
  }
}

// The outcome of the thread's own wait, once a procedure of that level has been queued.
spec fn outcome_after(state: ThreadState, level: Privilege) -> Outcome? {
  if level == :user and context.permits_user(state.context.frames[0]) {
    own_outcome(state) else :interrupted
  } else {
    own_outcome(state)
  }
}
