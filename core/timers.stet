// The records that belong to timers. A timer keeps its procedure in its own record until its tick
// comes, and that same record then joins a queue.

part of records

// Names a timer of one dispatcher. Its id is that of the reservation that it was set with.
pub type Timer { dispatcher: Int, slot: u32, pub readonly id: ProcedureId }
  claim @id != no_id

Timer is Equal

pub type Stage =
  | armed   // It has a procedure, which is waiting for a tick.
  | queued  // Its procedure is in a queue.
  | idle    // It has no procedure, and its ticks go on counting.

pub fn Pool.set_timer(
  edit self,
  take reservation: Reservation,
  take procedure: P,
  schedule: Schedule,
) -> Timer {
  slot = reservation.slot
  @schedules[slot] = schedule
  @records[slot].stage = :idle
  @by_thread.add(@records[slot].target.thread_slot, slot)
  timer = @timer_in(slot)
  @arm(timer, procedure)
  timer
}

pub fn Pool.arm(edit self, timer: Timer, take procedure: P) {
  edit record = @records[timer.slot]
  record.procedure = procedure
  record.stage = :armed
  @by_thread.remove(record.target.thread_slot, timer.slot)
  @by_thread.add(record.target.thread_slot, timer.slot)
  if @schedules[timer.slot].next_tick is some(tick) { @alarms.add(timer.slot, tick) }
}

// Moves an armed timer's procedure to the end of the queue. Its delay counts from its tick, or from
// now if that hasn't come.
pub fn Pool.push_timer(edit self, edit queue: Queue, timer: Timer, now: Ticks) {
  procedure = @disarm(timer)
  @link(edit queue, timer.slot, procedure, min(@schedules[timer.slot].next_tick else now, now))
}

fn Pool.disarm(edit self, timer: Timer) -> P {
  @alarms.remove(timer.slot)
  @records[timer.slot].stage = :idle
  @records[timer.slot].procedure.take() else never
}

// Frees a timer's record, and returns its procedure if it has one. `queue` is its target's.
pub fn Pool.cancel(edit self, edit queue: Queue, timer: Timer) -> P? {
  procedure: P? = match @stage(timer) else never {
    :armed => @disarm(timer)
    :queued => @unlink(edit queue, timer.slot)
    :idle => none
  }

  @end_timer(timer)
  procedure
}

// Frees an idle timer's record.
pub fn Pool.end_timer(edit self, timer: Timer) {
  @by_thread.remove(@records[timer.slot].target.thread_slot, timer.slot)
  @records[timer.slot].stage = none
  @free(timer.slot)
}

// These two go through a thread's timers, in the order last armed.
pub fn Pool.first_timer(self, thread_slot: u32) -> Timer? {
  @timer_in(try @by_thread.first(thread_slot))
}

pub fn Pool.timer_after(self, timer: Timer) -> Timer? {
  @timer_in(try @by_thread.after(timer.slot))
}

// The earliest tick that an armed timer is waiting for.
pub fn Pool.next_tick(self) -> Ticks? { @alarms.earliest() }

// The armed timer that comes first, if it's due by then.
pub fn Pool.first_due(self, time: Ticks) -> Timer? {
  @timer_in(u32(try @alarms.first_expired(time)))
}

// Whether an armed timer is due by then.
pub fn Pool.is_due(self, timer: Timer, time: Ticks) -> Bool { @schedules[timer.slot].is_due(time) }

// It's none if the timer no longer has a record here, or never had one.
pub fn Pool.stage(self, timer: Timer) -> Stage? {
  record = try @records.get(timer.slot)
  if timer.dispatcher == @dispatcher and record.id == timer.id { record.stage } else { none }
}

pub fn Pool.timer_target(self, timer: Timer) -> Target { @records[timer.slot].target }

fn Pool.timer_in(self, slot: u32) -> Timer {
  Timer { dispatcher: @dispatcher, slot, id: @records[slot].id }
}
