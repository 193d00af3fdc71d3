// A fixed pool of procedure records, and queues that are linked through those records. Only
// `Pool.new` allocates, and every other call takes constant time, or O(log n) for a timer.

part timers

import ./context { ProcedureId }
import ./deadlines { Deadlines }
import ./levels { Level, Privilege }
import ./schedule { Schedule, is_report }
import ./slot_lists { SlotLists }
import ./ticks { Ticks }

// The right to queue one procedure. It can't be copied, so a request can't be completed twice.
pub unique type Reservation { dispatcher: Int, slot: u32, pub readonly id: ProcedureId }
  claim @id != no_id

// Where a record's procedure is to run.
pub data Target { thread_slot: u32, level: Privilege }

// A procedure that has left its queue.
pub data Delivery<P: Owned> {
  id: ProcedureId,
  level: Privilege,

  // The time since it was queued, or since its timer was due if that's longer.
  delay: Ticks,
  procedure: P,
  timer: Timer? = none,

  // How many of the timer's ticks this run reports. It's 0 for a discard or a plain procedure.
  ticks: u64 = 0,
}

// A procedure that's in a queue, as the claims see it.
pub spec data Queued<P: Owned> {
  id: ProcedureId,
  due_at: Ticks,
  procedure: P,
  timer: Timer? = none,
}

// A record is free if it has no id, reserved if it has just an id, and queued if it has a procedure
// too. A timer's record goes by its `stage` instead. `next` links it into the free list or its
// queue.
type Record<P: Owned> {
  next: u32?,

  // This means nothing unless the record is in a queue, behind another.
  previous: u32 = 0,
  id: ProcedureId = no_id,
  target: Target = Target { thread_slot: 0, level: :user },
  due_at: Ticks = 0,
  procedure: P? = none,
  stage: Stage? = none,
}

const no_id = ProcedureId(0)

// `last` means nothing while the queue is empty.
pub type Queue {
  first: u32? = none,
  last: u32 = 0,
  pub readonly size: u32 = 0,

  // The queue's batch runs from its first record to this one. It's none once they have all left.
  batch_last: u32? = none,
  pub readonly batch_size: ProofOnly<u32> = proof_only(0),
}
  claim (@batch_last is none) == (@batch_size == 0) and @batch_size <= @size

pub fn Queue.new() -> Queue { Queue {} }

pub fn Queue.is_empty(self) -> Bool { @size == 0 }

// Makes a batch of all that's in the queue now.
pub fn Queue.begin_batch(edit self) {
  proved require not @is_empty()

  @batch_last = @last
  @batch_size = proof_only(@size)
}

pub fn Queue.has_batch(self) -> Bool { @batch_last is not none }

pub type Pool<P: Owned> {
  // The number of the dispatcher that owns the pool.
  pub readonly dispatcher: Int,
  records: List<Record<P>>,
  first_free: u32?,
  pub readonly free_count: u32,
  pub readonly last_id: ProcedureId = no_id,

  // These go by a timer's slot. They're kept out of the records so that those stay small.
  schedules: List<Schedule>,
  alarms: Deadlines,

  // Each thread's timers, in the order last armed.
  by_thread: SlotLists,

  // What the links stand for: the slots in the free list, and every possible target's queue.
  free_slots: ProofOnly<List<Int>>,
  queues: ProofOnly<List<Contents<P>>>,
}
  claim @records.size <= u32.max_value() and Int(@last_id) >= 0
  claim every pub method { @dispatcher == old @dispatcher }

  // No id is ahead of the counter, and a record that's in use links to nothing unless it's queued.
  claim every record in @records {
    Int(record.id) <= Int(@last_id)
      and (record.id == no_id or is_queued(record) or record.next is none)
  }

  // The free list has all of the free records, and no others.
  claim is_chain(@records, @free_slots) and @first_free == @free_slots.first()
  claim every slot in @free_slots {
    @records[slot].id == no_id and @records[slot].procedure is none
  }
  claim @free_count == @free_slots.size
    and @free_count == @records.count(record => record.id == no_id)

  // Each target's records are linked in order, and hold what was queued.
  claim @queues.size == target_count
  claim every target: Target {
    has_contents(@records, @dispatcher, target, @contents(target))
  }

  // Each timer is in its thread's list, and in the heap or its queue as its stage says.
  claim @schedules.size == @records.size
    and @alarms.key_count() == @records.size
    and @by_thread.limit() == @records.size
  claim every pub method { @thread_count() == (old self).thread_count() }
  claim every slot, record in @records {
    if record.stage is some(stage) {
      record.id != no_id
        and (record.procedure is none) == (stage == :idle)
        and @by_thread.place(slot)?.list == record.target.thread_slot
    } else {
      @by_thread.place(slot) is none
    }
  }

  claim every slot, record in @records {
    @alarms.get(slot) == if record.stage == :armed { @schedules[slot].next_tick } else { none }
  }

  claim every slot, record in @records {
    if record.stage == :queued { @contents(record.target).slots.has(slot) }
  }

pub fn Pool.new(capacity: u32, thread_count: u32, dispatcher: Int) -> Pool<P> {
  claim result.free_count == capacity and result.dispatcher == dispatcher
  claim every target: Target {
    result.pending(target).size == 0 and result.is_queue_of(target, Queue.new())
  }

  claim every slot: u32 { result.records_of(slot) == 0 }
  claim result.thread_count() == thread_count and every timer: Timer { result.timer(timer) is none }

  Pool {
    dispatcher,
    records: List.filled_by(capacity, slot => Record<P> { next: link_to(slot + 1, capacity) }),
    first_free: link_to(0, capacity),
    free_count: capacity,
    schedules: List.filled(capacity, Schedule {}),
    alarms: Deadlines.new(capacity),
    by_thread: SlotLists.new(thread_count, capacity),
    free_slots: proof_only(range_list(0, capacity)),
    queues: proof_only(range_list(0, target_count).map(_ => Contents<P> {})),
  }
}

fn link_to(slot: Int, capacity: u32) -> u32? {
  require 0 <= slot

  if slot < capacity { u32(slot) } else { none }
}

pub fn Pool.reserve(edit self, target: Target) -> Reservation? {
  claim (result is none) == (old @free_count == 0)
  claim if result is some(reservation) {
    @reserved_for(reservation) == target
      and reservation.id == @last_id
      and Int(@last_id) == Int(old @last_id) + 1
      and @free_count == old @free_count - 1
  } else {
    identical(self, old self)
  }

  claim every slot: u32 {
    @records_of(slot)
      == (old self).records_of(slot) + Int(result is not none and slot == target.thread_slot)
  }

  claim keeps_queues(old self, self, none)
  claim keeps_reservations(old self, self, none) and keeps_timers(old self, self, none)

  slot = try @first_free
  @free_count -= 1
  @last_id =
    ProcedureId(Int(@last_id).checked_add(1) else panic("more than 2^63 records were reserved"))
  @free_slots = proof_only(@free_slots[1..])

  edit record = @records[slot]
  @first_free = record.next.take()
  record.id = @last_id
  record.target = target
  Reservation { dispatcher: @dispatcher, slot, id: @last_id }
}

// Panics on another dispatcher's reservation. Two dispatchers may have the same number, so it also
// checks that the record is still reserved under that id, which keeps the links intact.
pub fn Pool.target(self, reservation: Reservation) -> Target {
  claim @reserved_for(reservation) == result and @records_of(result.thread_slot) > 0

  if reservation.dispatcher == @dispatcher
      and @records.get(reservation.slot) is some(record)
      and record.id == reservation.id
      and record.procedure is none
      and record.stage is none {
    return record.target
  }

  reject_foreign_reservation()
}

fn reject_foreign_reservation() -> never { panic("the reservation is from another dispatcher") }

pub fn Pool.release(edit self, take reservation: Reservation) {
  proved require @reserved_for(reservation) is not none
  claim @reserved_for(reservation) is none
  claim (old self).reserved_for(reservation) is some(target)
    and frees_record(old self, self, target.thread_slot)
  claim keeps_queues(old self, self, none)
  claim keeps_reservations(old self, self, reservation.id) and keeps_timers(old self, self, none)

  @free(reservation.slot)
}

pub fn Pool.push(
  edit self,
  edit queue: Queue,
  take reservation: Reservation,
  take procedure: P,
  now: Ticks,
) {
  proved require @reserved_for(reservation) is some(target) and @is_queue_of(target, queue)
  claim (old self).reserved_for(reservation) is some(target)
    and @is_queue_of(target, queue)
    and identical(
      @pending(target),
      (old self).pending(target) + [Queued<P> { id: reservation.id, due_at: now, procedure }],
    )
    and keeps_queues(old self, self, target)
  claim @reserved_for(reservation) is none
  claim queue.batch_size == old queue.batch_size and keeps_records(old self, self)
  claim keeps_reservations(old self, self, reservation.id) and keeps_timers(old self, self, none)

  @link(edit queue, reservation.slot, procedure, now)
}

// Puts the procedure in its record, at the end of the queue. The record is either a plain
// request's, which has no stage, or a timer's that `disarm` has just left idle.
fn Pool.link(edit self, edit queue: Queue, slot: u32, take procedure: P, due_at: Ticks) {
  proved require @records.get(slot) is some(record)
    and record.id != no_id
    and record.procedure is none
    and @is_queue_of(record.target, queue)

  spec target = @records[slot].target
  spec timer = @timer_in_for_proofs(slot)
  spec contents = Contents<P> {
    slots: @contents(target).slots + [Int(slot)],
    pending: @pending(target) + [Queued<P> { id: @records[slot].id, due_at, procedure, timer }],
  }

  // The size can't overflow, since no record is in the queue twice.
  proof pigeonhole_in_range(contents.slots, each => each, 0, @records.size)

  @queues = proof_only(@queues.with_item_at(target_index(target), contents))
  edit record = @records[slot]
  record.procedure = procedure
  record.due_at = due_at
  record.previous = queue.last
  if record.stage is not none { record.stage = :queued }

  if queue.is_empty() { queue.first = slot } else { @records[queue.last].next = slot }
  queue.last = slot
  queue.size += 1
}

// Takes the oldest procedure out of the queue, and frees its record. A repeating timer keeps its
// record instead, unless the procedure is to be discarded.
pub inline fn Pool.pop(
  edit self,
  edit queue: Queue,
  now: Ticks,
  is_discard: Bool = false,
) -> Delivery<P> {
  spec target = (old self).first_target(old queue)

  proved require @is_queue_of(target, queue) and not queue.is_empty()
  proved require every waiting in @pending(target) { waiting.due_at <= now }
  claim @is_queue_of(target, queue) and result.level == target.level
  claim (old self).pending(target).first() is some(oldest)
    and result.id == oldest.id
    and result.delay == now - oldest.due_at
    and identical(result.procedure, oldest.procedure)
    and result.timer == oldest.timer
    and identical(@pending(target), (old self).pending(target)[1..])
  claim keeps_queues(old self, self, target)
  claim queue.batch_size == max(old queue.batch_size - 1, 0) and queue.size == old queue.size - 1
  claim if result.timer is some(timer) and @timer(timer) is not none {
    keeps_records(old self, self)
  } else {
    frees_record(old self, self, target.thread_slot)
  }

  claim if result.timer is some(timer) {
    (old self).timer(timer) is some(was)
      and was.target == target
      and is_handed_out(was, @timer(timer), result, now, is_discard)
  } else {
    result.ticks == 0
  }

  claim keeps_reservations(old self, self, none) and keeps_timers(old self, self, result.timer)

  slot = queue.first else never
  procedure = @unlink(edit queue, slot)
  record = @records[slot]
  var delivery = Delivery {
    id: record.id,
    level: record.target.level,
    delay: now - record.due_at,
    procedure,
  }

  if record.stage is none {
    @free(slot)
    return delivery
  }

  timer = @timer_in(slot)
  delivery.timer = timer
  if not is_discard { delivery.ticks = @schedules[slot].report(now) }
  if is_discard or @schedules[slot].period is none { @end_timer(timer) }
  delivery
}

// Takes a record's procedure out of the queue, from wherever it is. That leaves even a one-shot
// timer idle, so the caller has to end it.
inline fn Pool.unlink(edit self, edit queue: Queue, slot: u32) -> P {
  proved require @records.get(slot) is some(record)
    and @contents(record.target).slots.has(slot)
    and @is_queue_of(record.target, queue)

  spec target = @records[slot].target
  spec at = @contents(target).slots.find(slot) else 0
  spec rest = Contents<P> {
    slots: @contents(target).slots.without(at),
    pending: @pending(target).without(at),
  }

  @queues = proof_only(@queues.with_item_at(target_index(target), rest))
  queue.batch_size =
    proof_only(if at < queue.batch_size { queue.batch_size - 1 } else { queue.batch_size })

  previous: u32? = if queue.first == slot { none } else { @records[slot].previous }
  next = @records[slot].next.take()
  if previous is some(before) {
    @records[before].next = next
    if next is some(after) { @records[after].previous = before } else { queue.last = before }
  } else {
    queue.first = next
  }

  queue.size -= 1
  if queue.batch_last == slot { queue.batch_last = previous }

  edit record = @records[slot]
  if record.stage is not none { record.stage = :idle }
  procedure = record.procedure.take() else never
  prove every i, other in rest.slots {
    other != slot and other == (old self).contents(target).slots[i + Int(i >= at)]
  }

  prove is_chain(@records, rest.slots)
  prove every i in 1..rest.slots.size { @records[rest.slots[i]].previous == rest.slots[i - 1] }
  prove every i, waiting in rest.pending {
    identical(waiting, (old self).pending(target)[i + Int(i >= at)])
  }

  prove every other in rest.slots {
    was = (old @records)[other]
    identical(@records[other], Record<P> {
      ..was,
      next: @records[other].next,
      previous: @records[other].previous,
    })
  }

  prove has_contents(@records, @dispatcher, target, rest)
  procedure
}

// The record that was freed last is reused first, since it's the likeliest to be in the cache.
fn Pool.free(edit self, slot: u32) {
  proved require @records.get(slot) is some(record)
    and record.id != no_id
    and record.procedure is none
    and record.stage is none

  @records[slot].id = no_id
  @records[slot].next = @first_free
  @first_free = slot
  @free_count += 1
  @free_slots = proof_only([Int(slot)] + @free_slots)
}

// The terms that the claims use

// The records in one target's queue, and what they hold, oldest first.
spec data Contents<P: Owned> { slots: List<Int> = [], pending: List<Queued<P>> = [] }

// A target is a level of any thread slot, which can be any u32.
const level_count = Level.all.size
const target_count = level_count * (Int(u32.max_value()) + 1)

spec fn target_index(target: Target) -> Int { level_count * target.thread_slot + Int(target.level) }

// Each of the records links to the next, and the last links to nothing.
spec fn is_chain<P: Owned>(records: [Record<P>], slots: [Int]) -> Bool {
  (every i, slot in slots {
    0 <= slot < records.size and records[slot].next == slots.get(i + 1)
  })
    and every j in 0..slots.size {
      every i in 0..j { slots[i] != slots[j] }
    }
}

spec fn is_queued<P: Owned>(record: Record<P>) -> Bool {
  record.procedure is not none and record.stage != :armed
}

spec fn has_contents<P: Owned>(
  records: [Record<P>],
  dispatcher: Int,
  target: Target,
  contents: Contents<P>,
) -> Bool {
  is_chain(records, contents.slots)
    and contents.slots.size == contents.pending.size
    and every i, slot in contents.slots {
      record = records[slot]
      record.id != no_id
        and record.target == target
        and record.id == contents.pending[i].id
        and record.due_at == contents.pending[i].due_at
        and identical(record.procedure, some(contents.pending[i].procedure))
        and (i == 0 or record.previous == contents.slots[i - 1])
        and if contents.pending[i].timer is some(timer) {
          record.stage == :queued
            and timer.dispatcher == dispatcher
            and timer.slot == slot
            and timer.id == record.id
        } else {
          record.stage is none
        }
    }
}

spec fn Pool.contents(self, target: Target) -> Contents<P> { @queues[target_index(target)] }

// The procedures that are queued for the target, oldest first.
pub spec fn Pool.pending(self, target: Target) -> [Queued<P>] { @contents(target).pending }

// What the reservation's record is set aside for, unless this pool has no such record.
pub spec fn Pool.reserved_for(self, reservation: Reservation) -> Target? {
  if reservation.dispatcher != @dispatcher { return none }
  record = try @records.get(reservation.slot)
  is_reserved = record.procedure is none and record.stage is none
  if record.id == reservation.id and is_reserved { record.target } else { none }
}

// How many records are in use for the thread in that slot.
pub spec fn Pool.records_of(self, thread_slot: Int) -> Int {
  @records.count(record => record.id != no_id and record.target.thread_slot == thread_slot)
}

// Whether the queue has the size and the two ends of the target's procedures, and its batch's end.
pub spec fn Pool.is_queue_of(self, target: Target, queue: Queue) -> Bool {
  slots = @contents(target).slots
  queue.size == slots.size
    and queue.batch_last == slots.get(queue.batch_size - 1)
    and if slots.size == 0 {
      queue.first is none
    } else {
      queue.first == slots[0] and queue.last == slots[slots.size - 1]
    }
}

// The target of the procedure that's first in the queue.
pub spec fn Pool.first_target(self, queue: Queue) -> Target {
  @records.get(queue.first else 0)?.target else Target { thread_slot: 0, level: :user }
}

// No record has been taken or freed.
pub spec fn keeps_records<P: Owned>(before: Pool<P>, after: Pool<P>) -> Bool {
  after.free_count == before.free_count
    and after.last_id == before.last_id
    and every slot: u32 { after.records_of(slot) == before.records_of(slot) }
}

// One of that thread's records has been freed, and no other has been taken or freed.
pub spec fn frees_record<P: Owned>(before: Pool<P>, after: Pool<P>, thread_slot: Int) -> Bool {
  after.free_count == before.free_count + 1
    and after.last_id == before.last_id
    and every slot: u32 {
      after.records_of(slot) == before.records_of(slot) - Int(slot == thread_slot)
    }
}

// Every queue is as it was, apart from the one that's `changed`.
pub spec fn keeps_queues<P: Owned>(before: Pool<P>, after: Pool<P>, changed: Target?) -> Bool {
  every target: Target {
    if target != changed { identical(after.contents(target), before.contents(target)) }
  }
}

// Every reservation is as it was, apart from the one that's `used`.
pub spec fn keeps_reservations<P: Owned>(
  before: Pool<P>,
  after: Pool<P>,
  used: ProcedureId?,
) -> Bool {
  every reservation: Reservation {
    if reservation.id != used and before.reserved_for(reservation) is some(target) {
      after.reserved_for(reservation) == target
    }
  }
}
