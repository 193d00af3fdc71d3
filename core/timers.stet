// The records that belong to timers. A timer keeps its procedure in its own record until its tick
// comes, and that same record then joins a queue.

part of records

// Names a timer of one dispatcher. Its id is that of the reservation that it was set with.
pub type Timer { dispatcher: Int, slot: u32, pub readonly id: ProcedureId }
  claim @id != no_id

Timer is Equal

// Between a dispatcher's calls, only a repeating timer is idle, as it waits to be rearmed. Within a
// call, any timer is idle while its record has no procedure. The pool's claims have to hold between
// its helpers too, and no other stage fits a record that's in neither the heap nor a queue.
pub type Stage =
  | armed   // It has a procedure, which is waiting for a tick.
  | queued  // Its procedure is in a queue.
  | idle    // It has no procedure, and its ticks go on counting.

pub fn Pool.set_timer(
  edit self,
  take reservation: Reservation,
  take procedure: P,
  schedule: Schedule,
) -> Timer {
  proved require @reserved_for(reservation) is some(target) and target.thread_slot < @thread_count()
  claim result.id == reservation.id and (old self).timer(result) is none
  claim (old self).reserved_for(reservation) is some(target)
    and @timer(result) is some(state)
    and identical(state, TimerState<P> {
      target,
      schedule,
      stage: :armed,
      procedure,
      turn: state.turn,
    })

  claim @reserved_for(reservation) is none
  claim keeps_records(old self, self) and keeps_queues(old self, self, none)
  claim keeps_reservations(old self, self, reservation.id) and keeps_timers(old self, self, result)

  slot = reservation.slot
  @schedules[slot] = schedule

  // Even a one-shot timer begins idle, so that `arm` can treat it as it does one that's rearmed.
  @records[slot].stage = :idle
  @by_thread.add(@records[slot].target.thread_slot, slot)
  timer = @timer_in(slot)
  @arm(timer, procedure)
  timer
}

pub fn Pool.arm(edit self, timer: Timer, take procedure: P) {
  proved require @timer(timer)?.stage == :idle
  claim (old self).timer(timer) is some(was)
    and identical(
      @timer(timer),
      some(TimerState<P> { ..was, stage: :armed, procedure, turn: (old self).turns() }),
    )
  claim keeps_records(old self, self) and keeps_queues(old self, self, none)
  claim keeps_reservations(old self, self, none) and keeps_timers(old self, self, timer)

  edit record = @records[timer.slot]
  record.procedure = procedure
  record.stage = :armed
  @by_thread.remove(record.target.thread_slot, timer.slot)
  @by_thread.add(record.target.thread_slot, timer.slot)
  if @schedules[timer.slot].next_tick is some(tick) { @alarms.add(timer.slot, tick) }
}

// Makes `at` the timer's next tick. One that's armed becomes the last armed.
pub fn Pool.move_timer(edit self, timer: Timer, at: Ticks) {
  proved require @timer(timer)?.stage is some(:armed | :idle)
  claim (old self).timer(timer) is some(was)
    and identical(
      @timer(timer),
      some(TimerState<P> {
        ..was,
        schedule: Schedule { ..was.schedule, next_tick: at },
        turn: if was.stage == :armed { (old self).turns() } else { was.turn },
      }),
    )
  claim keeps_records(old self, self) and keeps_queues(old self, self, none)
  claim keeps_reservations(old self, self, none) and keeps_timers(old self, self, timer)

  procedure: P? = if @stage(timer) == :armed { @disarm(timer) } else { none }
  @schedules[timer.slot].next_tick = at
  if take procedure is some(held) { @arm(timer, held) }
}

pub fn Pool.would_lose_tick(self, timer: Timer, at: Ticks, now: Ticks) -> Bool {
  proved require @timer(timer) is not none

  @schedules[timer.slot].would_lose_tick(at, now)
}

// Moves an armed timer's procedure to the end of the queue. Its delay counts from its tick, or from
// now if that hasn't come.
pub fn Pool.push_timer(edit self, edit queue: Queue, timer: Timer, now: Ticks) {
  proved require @timer(timer) is some(state)
    and state.stage == :armed
    and @is_queue_of(state.target, queue)
  claim has_queued(old self, self, timer, now)
  claim @timer(timer) is some(state) and @is_queue_of(state.target, queue)
  claim queue.batch_size == old queue.batch_size and queue.size == old queue.size + 1

  procedure = @disarm(timer)
  @link(edit queue, timer.slot, procedure, min(@schedules[timer.slot].next_tick else now, now))
}

// Takes the procedure out. That leaves even a one-shot timer idle, so the caller has to arm it
// again, queue it or end it.
fn Pool.disarm(edit self, timer: Timer) -> P {
  proved require @timer(timer)?.stage == :armed

  @alarms.remove(timer.slot)
  @records[timer.slot].stage = :idle
  @records[timer.slot].procedure.take() else never
}

// Frees a timer's record, and returns its procedure if it has one. `queue` is its target's.
pub fn Pool.cancel(edit self, edit queue: Queue, timer: Timer) -> P? {
  proved require @timer(timer) is some(state) and @is_queue_of(state.target, queue)
  claim (old self).timer(timer) is some(was)
    and identical(result, was.procedure)
    and frees_record(old self, self, was.target.thread_slot)
    and @is_queue_of(was.target, queue)
    and keeps_queues(old self, self, was.target)
    and if was.stage == :queued {
      at = (old self).position(timer)
      before = (old self).pending(was.target)
      before.get(at)?.timer == timer
        and identical(@pending(was.target), before.without(at))
        and queue.batch_size == old queue.batch_size - Int(at < old queue.batch_size)
        and queue.size == old queue.size - 1
    } else {
      keeps_queues(old self, self, none) and identical(queue, old queue)
    }

  claim @timer(timer) is none
  claim keeps_reservations(old self, self, none) and keeps_timers(old self, self, timer)

  procedure: P? = match @stage(timer) else never {
    :armed => @disarm(timer)
    :queued => @unlink(edit queue, timer.slot)
    :idle => none
  }

  @end_timer(timer)
  procedure
}

// Frees an idle timer's record.
pub fn Pool.end_timer(edit self, timer: Timer) {
  proved require @timer(timer)?.stage == :idle
  claim (old self).timer(timer) is some(was)
    and frees_record(old self, self, was.target.thread_slot)
  claim @timer(timer) is none
    and keeps_queues(old self, self, none)
    and @turns() == (old self).turns()
  claim keeps_reservations(old self, self, none) and keeps_timers(old self, self, timer)

  @by_thread.remove(@records[timer.slot].target.thread_slot, timer.slot)
  @records[timer.slot].stage = none
  @free(timer.slot)
}

// These two go through a thread's timers, in the order last armed.
pub fn Pool.first_timer(self, thread_slot: u32) -> Timer? {
  proved require thread_slot < @thread_count()
  claim @is_next_timer(thread_slot, none, result)

  @timer_in(try @by_thread.first(thread_slot))
}

pub fn Pool.timer_after(self, timer: Timer) -> Timer? {
  proved require @timer(timer) is not none
  claim @timer(timer) is some(state) and @is_next_timer(state.target.thread_slot, timer, result)

  @timer_in(try @by_thread.after(timer.slot))
}

// The earliest tick that an armed timer is waiting for.
pub fn Pool.next_tick(self) -> Ticks? {
  claim every timer: Timer {
    if @alarm(timer) is some(tick) { result is some(first) and first <= tick }
  }

  claim if result is some(first) {
    any timer: Timer { @alarm(timer) == first }
  }

  prove if @alarms.earliest() is some(first) {
    @timer_in_for_proofs(u32(@alarms.first_key())) is some(timer) and @alarm(timer) == first
  }

  @alarms.earliest()
}

// The armed timer that comes first, if it's due by then.
pub fn Pool.first_due(self, time: Ticks) -> Timer? {
  claim if result is some(timer) {
    @alarm(timer) is some(first) and first <= time and @alarm_count() > 0
  }

  claim every other: Timer {
    if @alarm(other) is some(tick) {
      if result is some(timer) {
        @alarm(timer) is some(first) and first <= tick
      } else {
        tick > time
      }
    }
  }

  @timer_in(u32(try @alarms.first_expired(time)))
}

// Whether an armed timer is due by then.
pub fn Pool.is_due(self, timer: Timer, time: Ticks) -> Bool {
  proved require @timer(timer)?.stage == :armed
  claim result == (@alarm(timer) is some(tick) and tick <= time)

  @schedules[timer.slot].is_due(time)
}

// It's none if the timer no longer has a record here, or never had one.
pub fn Pool.stage(self, timer: Timer) -> Stage? {
  claim result == @timer(timer)?.stage

  record = try @records.get(timer.slot)
  if timer.dispatcher == @dispatcher and record.id == timer.id { record.stage } else { none }
}

pub fn Pool.timer_target(self, timer: Timer) -> Target {
  proved require @timer(timer) is not none
  claim result == @timer(timer)?.target
  claim result.thread_slot < @thread_count() and @records_of(result.thread_slot) > 0

  @records[timer.slot].target
}

// This is only for code. A proof has to call `timer_in_for_proofs`, which says why.
fn Pool.timer_in(self, slot: u32) -> Timer {
  proved require @records.get(slot)?.stage is not none

  Timer { dispatcher: @dispatcher, slot, id: @records[slot].id }
}

// The terms that the claims use

// A timer that has a record, as the claims see it.
pub spec data TimerState<P: Owned> {
  target: Target,
  schedule: Schedule,
  stage: Stage,
  procedure: P?,

  // A timer that was armed later has a higher turn.
  turn: Int,

  // While its procedure is queued, this is when that one's delay counts from.
  due_at: Ticks? = none,
}

// What an armed timer becomes if it's queued now.
pub spec fn TimerState.after_queuing(self, now: Ticks) -> TimerState<P> {
  TimerState<P> { ..self, stage: :queued, due_at: @due_if_queued(now) }
}

// What an armed timer adds to its queue if it's queued now.
pub spec fn TimerState.entry(self, timer: Timer, now: Ticks) -> [Queued<P>] {
  procedure = @procedure else return []
  [Queued<P> { id: timer.id, due_at: @due_if_queued(now), procedure, timer }]
}

spec fn TimerState.due_if_queued(self, now: Ticks) -> Ticks {
  if @schedule.next_tick is some(tick) and tick < now { tick } else { now }
}

pub spec fn Pool.timer(self, timer: Timer) -> TimerState<P>? {
  record = try @records.get(timer.slot)
  if timer.dispatcher != @dispatcher or record.id != timer.id { return none }
  TimerState<P> {
    target: record.target,
    schedule: try @schedules.get(timer.slot),
    stage: try record.stage,
    procedure: record.procedure,
    turn: (try @by_thread.place(timer.slot)).turn,
    due_at: if record.stage == :queued { record.due_at } else { none },
  }
}

// The timer that has the record in that slot, if any. A proof mustn't call `timer_in` for this: an
// importer that doesn't build that function can't confirm its `proved require`, or be released.
spec fn Pool.timer_in_for_proofs(self, slot: u32) -> Timer? {
  record = try @records.get(slot)
  if record.stage is none { none } else { Timer { dispatcher: @dispatcher, slot, id: record.id } }
}

// The tick that the timer is waiting for, if it's armed and one will come.
pub spec fn Pool.alarm(self, timer: Timer) -> Ticks? {
  state = try @timer(timer)
  if state.stage == :armed { state.schedule.next_tick } else { none }
}

pub spec fn Pool.alarm_count(self) -> Int { @alarms.size() }

pub spec fn Pool.thread_count(self) -> Int { @by_thread.list_count() }

// The turn of the next timer to be armed.
pub spec fn Pool.turns(self) -> Int { @by_thread.turns() }

// Where a queued timer is in its queue.
pub spec fn Pool.position(self, timer: Timer) -> Int {
  record = @records.get(timer.slot) else return 0
  @contents(record.target).slots.find(timer.slot) else 0
}

// Whether `after` is the first of the thread's timers that were armed later than `before`.
pub spec fn Pool.is_next_timer(self, thread_slot: Int, before: Timer?, after: Timer?) -> Bool {
  low = if before is some(timer) { @timer(timer) } else { none }
  high = if after is some(timer) { @timer(timer) } else { none }
  (after is none or high?.target.thread_slot == thread_slot)
    and (if high is some(b) {
      b.turn < @turns() and if low is some(a) { a.turn < b.turn }
    })
    and every timer: Timer {
      if @timer(timer) is some(state) and state.target.thread_slot == thread_slot {
        before == timer
          or after == timer
          or (low is some(a) and state.turn < a.turn)
          or (high is some(b) and state.turn > b.turn)
      }
    }
}

// Every timer is as it was, apart from the one that's `changed`.
pub spec fn keeps_timers<P: Owned>(before: Pool<P>, after: Pool<P>, changed: Timer?) -> Bool {
  every timer: Timer {
    if timer != changed { identical(after.timer(timer), before.timer(timer)) }
  }
}

// Whether the call is a queued timer's procedure, and `after` is what that leaves of the timer. A
// run reports the ticks that have been reached, and only a repeating timer outlives it.
pub spec fn is_handed_out<P: Owned>(
  before: TimerState<P>,
  after: TimerState<P>?,
  call: Delivery<P>,
  now: Ticks,
  is_discard: Bool,
) -> Bool {
  before.stage == :queued
    and before.due_at == now - call.delay
    and identical(before.procedure, some(call.procedure))
    and if is_discard {
      after is none and call.ticks == 0
    } else if before.schedule.period is none {
      after is none and call.ticks == Int(before.schedule.is_due(now))
    } else {
      after is some(state)
        and is_report(before.schedule, state.schedule, now, call.ticks)
        and identical(state, TimerState<P> {
          ..before,
          schedule: state.schedule,
          stage: :idle,
          procedure: none,
          due_at: none,
        })
    }
}

// All that has changed is that the timer's procedure has joined the end of its queue.
pub spec fn has_queued<P: Owned>(
  before: Pool<P>,
  after: Pool<P>,
  timer: Timer,
  now: Ticks,
) -> Bool {
  was = before.timer(timer) else return false
  identical(after.timer(timer), some(was.after_queuing(now)))
    and identical(after.pending(was.target), before.pending(was.target) + was.entry(timer, now))
    and after.alarm_count() == before.alarm_count() - Int(was.schedule.next_tick is not none)
    and after.turns() == before.turns()
    and keeps_queues(before, after, was.target)
    and keeps_timers(before, after, timer)
    and keeps_reservations(before, after, none)
    and keeps_records(before, after)
}
