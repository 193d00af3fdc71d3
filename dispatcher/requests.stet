// A request reserves a record as it begins. It ends by queuing a procedure, or by releasing that
// record.

part of apc

// Sets a record aside as a request begins, while there's still a caller to refuse. Pass the
// reservation to `queue` or `release`, since one that's dropped keeps its record for good.
pub fn Dispatcher.reserve(edit self, thread: Thread, level: Privilege) -> Reservation
    fails Refusal {
  claim never allocates

  claim if not (old self).has(thread) { fails :no_such_thread }
  claim succeeds == ((old self).is_live(thread) and (old self).free_records() > 0)
  claim if succeeds {
    @is_reserved_for(result, thread, level)
      and Int(old @pool.last_id) < Int(result.id) <= Int(@pool.last_id)
      and @free_records() == (old self).free_records() - 1
  }

  slot = @live_slot(thread)
  reservation = @pool.reserve(Target { thread_slot: slot, level }) else fail :out_of_records
  @threads[slot].records += 1
  @log(slot, :reserved(reservation.id, level))
  reservation
}

// Queues a procedure for the thread and the level that the record was reserved for.
pub fn Dispatcher.queue(edit self, take reservation: Reservation, take procedure: P) {
  claim never allocates

  // It can't panic on a reservation that this dispatcher made, short of tracing 2^63 events.
  claim never panics except [records.reject_foreign_reservation, tracing.overflow_event_count]
  claim before records.reject_foreign_reservation() { not (old self).honors(reservation) }
  claim terminates

  // It uses up that reservation, and no other.
  claim (old self).honors(reservation) and not @honors(reservation)
  claim still_honors_reservations(old self, self, reservation.id)

  // The procedure joins the end of the queue that it was reserved for, and no other queue changes.
  claim every thread: Thread {
    every level: Privilege {
      before = (old self).pending(thread, level)
      if (old self).is_reserved_for(reservation, thread, level) {
        identical(
          @pending(thread, level),
          before + [Queued<P> { id: reservation.id, due_at: @now, procedure }],
        )
      } else {
        identical(@pending(thread, level), before)
      }
    }
  }

  // A user procedure interrupts its thread's wait if that permits it. No other wait is touched.
  claim every wait: Wait {
    before = (old self).state_of(wait)
    is_invited = (old self).is_invited((old @pool).reserved_for(reservation), wait)
    @state_of(wait) == if is_invited { settled(before, :interrupted) } else { before }
  }

  Target { thread_slot: slot, level } = @pool.target(reservation)
  id = reservation.id
  @pool.push(edit @threads[slot].queue(level), reservation, procedure, @now)
  @announce_queued(slot, level, id)
}

// Gives back the record of a request that turned out to need no procedure.
pub fn Dispatcher.release(edit self, take reservation: Reservation) {
  claim never allocates

  // It can't panic on a reservation that this dispatcher made, short of tracing 2^63 events.
  claim never panics except [records.reject_foreign_reservation, tracing.overflow_event_count]
  claim before records.reject_foreign_reservation() { not (old self).honors(reservation) }
  claim terminates

  claim (old self).honors(reservation) and not @honors(reservation)
  claim still_honors_reservations(old self, self, reservation.id)
  claim @free_records() == (old self).free_records() + 1

  slot = @pool.target(reservation).thread_slot
  @log(slot, :released(reservation.id))
  @pool.release(reservation)
  @threads[slot].records -= 1
  @mark_if_ready(slot)
}

pub fn Dispatcher.free_records(self) -> Int { @pool.free_count }

// Has to follow each push to a queue. It traces the procedure, and alerts the thread.
inline fn Dispatcher.announce_queued(edit self, slot: u32, level: Privilege, id: ProcedureId) {
  @log(slot, :queued(id, level, @threads[slot].hold(level)))
  if level == :user { @interrupt_if_invited(slot) }
  @mark_if_ready(slot)
}

// The terms that the claims use

// The thread's procedures of that level that are queued and haven't been handed out, oldest first.
pub spec fn Dispatcher.pending(self, thread: Thread, level: Privilege) -> [Queued<P>] {
  if @has(thread) { @pool.pending(Target { thread_slot: thread.slot, level }) } else { [] }
}

// Whether this dispatcher has set a record aside under that reservation, for any thread and level.
pub spec fn Dispatcher.honors(self, reservation: Reservation) -> Bool {
  @pool.reserved_for(reservation) is not none
}

pub spec fn Dispatcher.is_reserved_for(
  self,
  reservation: Reservation,
  thread: Thread,
  level: Privilege,
) -> Bool {
  @has(thread) and @pool.reserved_for(reservation) == Target { thread_slot: thread.slot, level }
}

// Each reservation is good for the same thread and level as before, apart from one that's `used`.
spec fn still_honors_reservations<P: Owned>(
  before: Dispatcher<P>,
  after: Dispatcher<P>,
  used: ProcedureId?,
) -> Bool {
  every reservation: Reservation {
    every thread: Thread {
      every level: Privilege {
        if reservation.id != used and before.is_reserved_for(reservation, thread, level) {
          after.is_reserved_for(reservation, thread, level)
        }
      }
    }
  }
}

// Each thread counts the records that are for it, and has the ends of its own queues.
spec fn pool_agrees<P: Owned>(threads: [ThreadState], pool: Pool<P>) -> Bool {
  (every slot: u32 { pool.records_of(slot) == (threads.get(slot)?.records else 0) })
    and every target: Target {
      if threads.get(target.thread_slot) is some(state) {
        pool.is_queue_of(target, state.queue(target.level))
      }
    }
}

// The threads, their deadlines and their line are as a procedure that was queued for the target
// leaves them.
spec fn has_received<P: Owned>(
  before: Dispatcher<P>,
  after: Dispatcher<P>,
  target: Target,
) -> Bool {
  slot = target.thread_slot
  was = before.threads.get(slot) else return false
  state = after.threads.get(slot) else return false
  is_interrupted = target.level == :user and was.context.invites_user()
  queued_only = ThreadState { ..was, queues: state.queues }
  (if is_interrupted {
    is_settling(queued_only, state, 0, :interrupted)
  } else {
    identical(state, queued_only)
  })
    and state.queue(:user).batch_size == was.queue(:user).batch_size
    and (every other, earlier in before.threads {
      other == slot or identical(after.threads.get(other), some(earlier))
    })
    and (every other in 0..before.threads.size {
      after.ready.has(other) == (before.ready.has(other) or (other == slot and state.has_work()))
    })
    and after.deadlines.size() <= before.deadlines.size()
    and every key: Int {
      is_dropped = is_interrupted and key == deadline_key_for_proofs(slot, 0)
      after.deadlines.get(key) == if is_dropped { none } else { before.deadlines.get(key) }
    }
}

// The clock and the counters are as they were, and the trace has only been added to.
spec fn only_delivery_changed<P: Owned>(before: Dispatcher<P>, after: Dispatcher<P>) -> Bool {
  after.number == before.number
    and identical(after.vacant, before.vacant)
    and after.last_thread_id == before.last_thread_id
    and after.last_wait_id == before.last_wait_id
    and after.now == before.now
    and after.threads.size == before.threads.size
    and after.trace.continues(before.trace)
}
