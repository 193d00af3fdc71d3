// Setting, rearming, moving and canceling a timer, and queuing its procedure.

part of apc

// Arms a timer, which queues the procedure when the clock reaches `at`, or at once if it has. With
// a period, the timer goes on ticking, and keeps its record for `rearm` to give it the next
// procedure. If the thread has exited, the procedure is queued at once, to be discarded.
pub fn Dispatcher.set_timer(
  edit self,
  take reservation: Reservation,
  take procedure: P,
  at: Ticks,
  period: Period? = none,
) -> Timer {
  claim never allocates

  // It can't panic on a reservation that this dispatcher made, short of counting to 2^63.
  claim never panics except [
    records.reject_foreign_reservation,
    tracing.overflow_event_count,
    deadlines.overflow_order,
  ]
  claim before records.reject_foreign_reservation() { not (old self).honors(reservation) }
  claim terminates

  // It uses up that reservation, and no other.
  claim (old self).honors(reservation) and not @honors(reservation)
  claim still_honors_reservations(old self, self, reservation.id)

  // It makes a new timer as it was asked for, for the thread and level that were reserved.
  claim result.id == reservation.id and not (old self).has_timer(result)
  claim @pool.timer(result) is some(state)
    and state.target == (old @pool).reserved_for(reservation)
    and state.schedule == Schedule { next_tick: at, period }
  claim has_armed(old self, self, result, procedure)

  slot = @pool.target(reservation).thread_slot
  @log(slot, :timer_set(reservation.id, at, period))
  timer = @pool.set_timer(reservation, procedure, Schedule { next_tick: at, period })
  @queue_if_due(timer, slot)
  timer
}

// Arms an idle timer for its first unreported tick. A repeating timer is idle once its procedure
// has been handed out to run. Any other timer is left as it is, and the procedure is handed back.
pub fn Dispatcher.rearm(edit self, timer: Timer, take procedure: P) -> P? {
  claim never allocates

  claim if (old self).heeds_timers() { (result is none) == (old self).is_idle(timer) }
  claim if result is some(returned) {
    not (old self).is_idle(timer) and identical(returned, procedure) and identical(self, old self)
  } else {
    (old @pool).timer(timer) is some(was)
      and was.stage == :idle
      and @pool.timer(timer) is some(state)
      and state.target == was.target
      and state.schedule == was.schedule
      and has_armed(old self, self, timer, procedure)
  }

  if @pool.stage(timer) != :idle { return procedure }
  slot = @pool.timer_target(timer).thread_slot
  @log(slot, :rearmed(timer.id))
  @pool.arm(timer, procedure)
  @queue_if_due(timer, slot)
  none
}

// Makes `at` the timer's next tick, and a repeating one goes on from there. A timer that has a
// procedure is then as if it had just been armed for that time, and an idle one stays idle.
//
// Returns false and changes nothing if it's too late: the timer is over, its procedure is queued,
// or the move would lose a tick that has come and hasn't been reported.
pub fn Dispatcher.move_timer(edit self, timer: Timer, at: Ticks) -> Bool {
  claim never allocates

  claim if (old self).heeds_timers() { result == (old self).can_move(timer, at) }
  claim result or identical(self, old self)

  // It's the same timer, for the same thread and level, with its period and any procedure.
  claim if result {
    (old @pool).timer(timer) is some(was)
      and @pool.timer(timer) is some(state)
      and state.target == was.target
      and state.schedule == Schedule { next_tick: at, period: was.schedule.period }
      and if was.procedure is some(procedure) {
        has_armed(old self, self, timer, procedure)
      } else {
        identical(state, TimerState<P> { ..was, schedule: state.schedule })
          and identical(self, Dispatcher { ..old self, pool: @pool, trace: @trace })
          and records.keeps_queues(old @pool, @pool, none)
          and records.keeps_timers(old @pool, @pool, timer)
      }
  }

  // No procedure that's queued loses its place, and no tick that has come is lost.
  claim adds_only_timers(old @pool, @pool)
  claim every other: Timer {
    if (old @pool).timer(other) is some(was) {
      @pool.timer(other) is some(state) and schedule.keeps_ticks(was.schedule, state.schedule, @now)
    }
  }

  // Once a thread has exited, each timer that it still has is queued.
  stage = @pool.stage(timer) else return false
  if stage == :queued or @pool.would_lose_tick(timer, at, @now) { return false }

  slot = @pool.timer_target(timer).thread_slot
  @log(slot, :timer_moved(timer.id, at))
  @pool.move_timer(timer, at)
  if stage == :armed { @queue_if_due(timer, slot) }
  true
}

// Ends the timer and frees its record. Returns its procedure unless that has been handed out, and
// then that's the procedure's one notice. Does nothing to a timer that's over.
pub fn Dispatcher.cancel(edit self, timer: Timer) -> P? {
  claim never allocates

  claim if (old self).is_over(timer) {
    result is none and identical(self, old self)
  } else {
    identical(result, (old self).procedure_of(timer))
      and not @has_timer(timer)
      and @free_records() == (old self).free_records() + 1
  }

  claim records.keeps_timers(old @pool, @pool, timer)

  // A queued procedure leaves its queue and its batch, and the others keep their places in both.
  claim every thread: Thread {
    every level: Privilege {
      before = (old self).pending(thread, level)
      if (old self).place_of(timer, thread, level) is some(at) {
        before.get(at)?.timer == timer and identical(@pending(thread, level), before.without(at))
      } else {
        identical(@pending(thread, level), before)
      }
    }
  }

  claim every thread: Thread {
    before = (old self).batch_left(thread)
    if before is some(left)
        and (old self).place_of(timer, thread, :user) is some(at)
        and at < left {
      @batch_left(thread) == left - 1
    } else {
      @batch_left(thread) == before
    }
  }

  if @pool.stage(timer) is none { return none }
  Target { thread_slot: slot, level } = @pool.timer_target(timer)

  // The timer ended with its thread, and its procedure is only waiting to be discarded.
  if @threads[slot].has_exited { return none }

  @log(slot, :canceled(timer.id))
  procedure = @pool.cancel(edit @threads[slot].queue(level), timer)
  @threads[slot].records -= 1
  unmark_unless_ready(edit @ready, slot, @threads[slot])
  procedure
}

// A timer has nothing to wait for once its thread has exited.
inline fn Dispatcher.queue_if_due(edit self, timer: Timer, slot: u32) {
  if @pool.is_due(timer, @now) or @threads[slot].has_exited { @queue_timer(timer) }
}

fn Dispatcher.queue_timer(edit self, timer: Timer) {
  proved require @pool.timer(timer) is some(state)
    and state.stage == :armed
    and (state.schedule.is_due(@now) or @threads.get(state.target.thread_slot)?.has_exited == true)

  claim only_delivery_changed(old self, self)
  claim records.has_queued(old @pool, @pool, timer, @now)
  claim (old @pool).timer(timer) is some(state) and has_received(old self, self, state.target)
  claim if (old self).heeds_users() { @heeds_users() }
  claim if (old self).can_begin_batches() { @can_begin_batches() }

  Target { thread_slot: slot, level } = @pool.timer_target(timer)
  @pool.push_timer(edit @threads[slot].queue(level), timer, @now)
  @announce_queued(slot, level, timer.id)
}

// The terms that the claims use

// Whether the timer has a record in this dispatcher.
pub spec fn Dispatcher.has_timer(self, timer: Timer) -> Bool { @pool.timer(timer) is not none }

// A timer of a thread that has exited is over, though it has a record until it's discarded.
pub spec fn Dispatcher.is_over(self, timer: Timer) -> Bool {
  state = @pool.timer(timer) else return true
  @threads.get(state.target.thread_slot)?.has_exited != false
}

pub spec fn Dispatcher.is_idle(self, timer: Timer) -> Bool {
  not @is_over(timer) and @pool.timer(timer)?.stage == :idle
}

// Whether the timer is waiting for a tick, or is idle and would lose none that has come.
spec fn Dispatcher.can_move(self, timer: Timer, at: Ticks) -> Bool {
  if @is_idle(timer) {
    @pool.timer(timer)?.schedule is some(was)
      and schedule.keeps_ticks(was, Schedule { ..was, next_tick: at }, @now)
  } else {
    not @is_over(timer) and @pool.timer(timer)?.stage == :armed
  }
}

// The procedure that the timer was last given, unless that has come back.
pub spec fn Dispatcher.procedure_of(self, timer: Timer) -> P? { (try @pool.timer(timer)).procedure }

// The timer's first unreported tick, if it has a record and that tick is in the clock's range.
pub spec fn Dispatcher.next_tick_of(self, timer: Timer) -> Ticks? {
  (try @pool.timer(timer)).schedule.next_tick
}

pub spec fn Dispatcher.period_of(self, timer: Timer) -> Period? {
  (try @pool.timer(timer)).schedule.period
}

// Where the timer's procedure is among those that are pending, if it's there and can be canceled.
pub spec fn Dispatcher.place_of(self, timer: Timer, thread: Thread, level: Privilege) -> Int? {
  state = try @pool.timer(timer)
  is_here = @is_live(thread) and state.target == Target { thread_slot: thread.slot, level }
  if is_here and state.stage == :queued { @pool.position(timer) } else { none }
}

// Whether each timer is queued if it has a procedure and its tick has come, or if it's over.
pub spec fn Dispatcher.heeds_timers(self) -> Bool {
  every timer: Timer {
    if @pool.timer(timer) is some(state) and state.stage != :queued {
      not @is_over(timer) and (state.stage == :idle or not state.schedule.is_due(@now))
    }
  }
}

// A live thread's timer is queued only once its tick has come, and its delay counts from that tick.
spec fn none_is_early<P: Owned>(threads: [ThreadState], pool: Pool<P>, now: Ticks) -> Bool {
  every timer: Timer {
    if pool.timer(timer) is some(state)
        and state.due_at is some(time)
        and threads.get(state.target.thread_slot)?.has_exited == false {
      state.schedule.next_tick == time and time <= now
    }
  }
}

// Whether the timer now has the procedure. If it's due or over, that has joined the end of its
// queue as `queue` would have it. No other timer, queue or wait has changed.
spec fn has_armed<P: Owned>(
  before: Dispatcher<P>,
  after: Dispatcher<P>,
  timer: Timer,
  procedure: P,
) -> Bool {
  state = after.pool.timer(timer) else return false
  is_queued = state.schedule.is_due(after.now) or after.is_over(timer)
  identical(state.procedure, some(procedure))
    and state.stage == (if is_queued { :queued } else { :armed })
    and records.keeps_timers(before.pool, after.pool, timer)
    and (every target: Target {
      if is_queued and target == state.target {
        identical(
          after.pool.pending(target),
          before.pool.pending(target) + state.entry(timer, after.now),
        )
      } else {
        identical(after.pool.pending(target), before.pool.pending(target))
      }
    })
    and every wait: Wait {
      was = before.state_of(wait)
      is_interrupted = is_queued and before.is_invited(state.target, wait)
      after.state_of(wait) == if is_interrupted { settled(was, :interrupted) } else { was }
    }
}

// Each queue has all that it had, followed only by the procedures of its timers that were armed.
spec fn adds_only_timers<P: Owned>(before: Pool<P>, after: Pool<P>) -> Bool {
  every target: Target {
    earlier = before.pending(target)
    after.pending(target).size >= earlier.size and every i, waiting in after.pending(target) {
      if i < earlier.size {
        identical(waiting, earlier[i])
      } else {
        waiting.timer is some(timer) and before.timer(timer)?.stage == :armed
      }
    }
  }
}
