// A fixed pool of procedure records, and queues that are linked through those records. Only
// `Pool.new` allocates, and every other call takes constant time.

import ./context { ProcedureId }
import ./levels { Privilege }
import ./ticks { Ticks }

// The right to queue one procedure. It can't be copied, so a request can't be completed twice.
pub unique type Reservation { slot: u32, pub readonly id: ProcedureId }

// Where a record's procedure is to run.
pub data Target { thread_slot: u32, level: Privilege }

// A procedure that has left its queue, after `delay` ticks there.
pub data Delivery<P: Owned> { id: ProcedureId, level: Privilege, delay: Ticks, procedure: P }

// A record is free if it has no id, reserved if it has just an id, and queued if it has a procedure
// too. `next` links it into the free list or its queue.
type Record<P: Owned> {
  next: u32?,
  id: ProcedureId = no_id,
  target: Target = Target { thread_slot: 0, level: :user },
  queued_at: Ticks = 0,
  procedure: P? = none,
}

const no_id = ProcedureId(0)

// `last` means nothing while the queue is empty.
pub type Queue { first: u32? = none, last: u32 = 0 }

pub fn Queue.new() -> Queue { Queue {} }

pub fn Queue.is_empty(self) -> Bool { @first is none }

pub type Pool<P: Owned> {
  records: List<Record<P>>,
  first_free: u32?,
  pub readonly free_count: u32,
  last_id: ProcedureId = no_id,
}

pub fn Pool.new(capacity: u32) -> Pool<P> {
  Pool {
    records: List.filled_by(capacity, slot => Record<P> { next: link_to(slot + 1, capacity) }),
    first_free: link_to(0, capacity),
    free_count: capacity,
  }
}

fn link_to(slot: Int, capacity: u32) -> u32? {
  if slot < capacity { u32(slot) } else { none }
}

pub fn Pool.reserve(edit self, target: Target) -> Reservation? {
  slot = try @first_free
  @free_count -= 1
  @last_id += 1

  edit record = @records[slot]
  @first_free = record.next.take()
  record.id = @last_id
  record.target = target
  Reservation { slot, id: @last_id }
}

// Panics unless the record is still reserved under that id, which keeps a reservation from another
// pool from corrupting the links.
pub fn Pool.target(self, reservation: Reservation) -> Target {
  if @records.get(reservation.slot) is some(record)
      and record.id == reservation.id
      and record.procedure is none {
    return record.target
  }

  panic("the reservation is from another dispatcher")
}

// The caller has passed the reservation to `target`.
pub fn Pool.release(edit self, take reservation: Reservation) { @free(reservation.slot) }

// The caller has chosen the queue by the reservation's `target`.
pub fn Pool.push(
  edit self,
  edit queue: Queue,
  take reservation: Reservation,
  take procedure: P,
  now: Ticks,
) {
  slot = reservation.slot
  @records[slot].procedure = procedure
  @records[slot].queued_at = now

  if queue.is_empty() { queue.first = slot } else { @records[queue.last].next = slot }
  queue.last = slot
}

// Takes the oldest procedure out of the queue, and frees its record.
pub fn Pool.pop(edit self, edit queue: Queue, now: Ticks) -> Delivery<P> {
  slot = queue.first else panic("only a queue that has a procedure is served")
  edit record = @records[slot]
  queue.first = record.next
  delivery = Delivery {
    id: record.id,
    level: record.target.level,
    delay: now - record.queued_at,
    procedure: record.procedure.take() else panic("a queued record has a procedure"),
  }

  @free(slot)
  delivery
}

// The record that was freed last is reused first, since it's the likeliest to be in the cache.
fn Pool.free(edit self, slot: u32) {
  @records[slot].id = no_id
  @records[slot].next = @first_free
  @first_free = slot
  @free_count += 1
}
