// Queues procedures to run inside a chosen thread, and says when each may run.
//
// The threads are simulated: a Dispatcher keeps their state, and the host runs their code. The host
// reports what a thread does, and calls `poll` to learn what has to happen in it next. A procedure
// is a value of the host's own type, which the dispatcher stores and hands back.

pub module

part dispatcher/threads
part dispatcher/requests
part dispatcher/timers
part dispatcher/protection
part dispatcher/waits
part dispatcher/clock
part dispatcher/ready
part proofs/invariants

import ./core/context { Frame, WaitState }
import ./core/deadlines { Deadlines }
import ./core/levels
import ./core/records { Pool, Target, TimerState }
import ./core/refusal
import ./core/schedule { Schedule }
import ./core/slot_queue { SlotQueue }
import ./core/threads { ThreadState }
import ./core/ticks
import ./core/tracing

pub type Delivery<P: Owned> = records.Delivery<P>
pub type Depth = context.Depth
pub type Event = tracing.Event
pub type EventKind = tracing.EventKind
pub type Hold = context.Hold
pub type Level = levels.Level
pub type Outcome = context.Outcome
pub type Period = schedule.Period
pub type Privilege = levels.Privilege
pub type ProcedureId = context.ProcedureId
pub type Queued<P: Owned> = records.Queued<P>
pub type Refusal = refusal.Refusal
pub type Region = levels.Region
pub type Reservation = records.Reservation
pub type Ticks = ticks.Ticks
pub type Timer = records.Timer
pub type Trace = tracing.Trace

// Names a thread of one dispatcher. Ids count up from 1 and aren't reused.
pub type Thread { dispatcher: Int, slot: u32, pub readonly id: Int }
  claim @id != no_thread

Thread is Equal

// Names one wait, so a signal that comes late can't end the thread's next one.
pub type Wait { dispatcher: Int, slot: u32, depth: Depth, id: Int }

Wait is Equal

// What has to happen next in a thread.
pub type Step<P: Owned> =
  | run(Delivery<P>)      // Run this procedure, and then call `finish`.
  | wake(Outcome)         // The wait is over, so resume the code that began it.
  | discard(Delivery<P>)  // The thread has exited, so clean up after this procedure instead.
  | gone                  // The thread has exited, and its last record is free.
  | nothing               // The thread carries on as it was, running or asleep.

// The level and the wait are those of the thread's innermost code.
pub data Status {
  level: Level,
  procedures_in_progress: Int,
  is_waiting: Bool,
  has_exited: Bool,
  records: Int,
}

// It can't be copied, since each copy would deliver the same procedures.
pub unique type Dispatcher<P: Owned> {
  // Each handle carries this, since slots and ids are counted alike in every dispatcher.
  number: Int,
  threads: List<ThreadState>,
  vacant: SlotQueue,

  // The line for `next_ready`. It has just the threads with something due, apart from any that
  // `next_ready` has returned and that are yet to be polled.
  ready: SlotQueue,
  pool: Pool<P>,
  deadlines: Deadlines,
  last_thread_id: Int = no_thread,
  last_wait_id: Int = 0,
  pub readonly now: Ticks = 0,
  pub readonly trace: Trace,
}
  // The parts agree with each other. The terms that the other claims use are at the end of this
  // file.
  claim @vacant.limit() == @threads.size and @ready.limit() == @threads.size
  claim @threads.size <= u32.max_value()
    and @deadlines.key_count() == @threads.size * waits_per_thread
  claim @last_thread_id >= no_thread and slots_agree(@threads, @vacant, @last_thread_id)
  claim exits_are_clean(@threads)
  claim batches_agree(@threads)
  claim @pool.dispatcher == @number and pool_agrees(@threads, @pool)
  claim @pool.thread_count() == @threads.size and none_is_early(@threads, @pool, @now)
  claim deadlines_agree(@threads, @deadlines)
  claim every target: Target {
    every waiting in @pool.queued(target) { waiting.due_at <= @now }
  }

  claim every pub method {
    if fails { identical(self, old self) }
  }

  // Only `queue` and timers add a procedure, and only `poll` and `cancel` take one out.
  claim every pub method except [
    queue,
    set_timer,
    rearm,
    move_timer,
    cancel,
    advance_to,
    exit,
    poll,
  ] {
    every other: Thread {
      every level: Privilege {
        identical(@pending(other, level), (old self).pending(other, level))
      }
    }
  }

  // A reservation stays good, for the same thread and level, until it's used.
  claim every pub method except [queue, release, set_timer] {
    keeps_reservations(old self, self, none)
  }

  // The other calls leave every timer as it is, with its record, its schedule and its procedure.
  claim every pub method except [set_timer, rearm, move_timer, cancel, advance_to, exit, poll] {
    records.keeps_timers(old @pool, @pool, none)
  }

  // No armed timer is left waiting once its tick has come, and none outlives its thread.
  claim every pub method {
    if (old self).heeds_timers() { @heeds_timers() }
  }

  // No record is used up but by a request, so the room that was asked for doesn't leak away.
  claim every pub method except [reserve, release, cancel, exit, poll] {
    @free_records() == (old self).free_records()
  }

  // A procedure counts as in progress, at its own privilege, until it's finished.
  claim every pub method except [finish] {
    every slot, state in old @threads {
      if not state.has_exited {
        context.keeps_procedures(state.context, @threads[slot].context)
      }
    }
  }

  // Only `poll` starts one.
  claim every pub method except [poll, finish] {
    every slot, state in old @threads { @threads[slot].context.depth == state.context.depth }
  }

  // Code keeps its level and its regions until it changes them itself.
  claim every pub method except [set_level, enter, leave] { keeps_protection(old self, self, none) }

  // No call moves a deadline, changes an outcome or drops a wait that's still going on.
  claim every pub method {
    @threads.size == old @threads.size and every slot, state in old @threads {
      if not state.has_exited { context.keeps_waits(state.context, @threads[slot].context) }
    }
  }

  // The other calls leave every wait just as it is.
  claim every pub method except [
    wait,
    signal,
    advance_to,
    queue,
    set_timer,
    rearm,
    move_timer,
    poll,
  ] {
    every other: Wait { @state_of(other) == (old self).state_of(other) }
  }

  claim every pub method except [advance_to] { @now == old @now }
  claim every pub method { @number == old @number }

  // No wait times out early.
  claim every state in @threads {
    every frame in state.context.frames {
      if frame.wait is some(wait) and wait.outcome == :timed_out {
        wait.deadline is some(time) and time <= @now
      }
    }
  }

  // Nor does one time out late. This is true of a new dispatcher, and so between any two calls.
  claim every pub method {
    if (old self).is_on_time() { @is_on_time() }
  }

  // In the same way, no thread sleeps on in a wait that permits a user procedure that it has.
  claim every pub method {
    if (old self).heeds_users() { @heeds_users() }
  }

  // Only canceling can leave an interrupted wait with no user procedure to begin its batch with.
  claim every pub method except [cancel] {
    if (old self).can_begin_batches() { @can_begin_batches() }
  }

  // Only `poll` begins, uses up or ends a batch, and `cancel` only takes from one. So a procedure
  // that's queued late can't join one.
  claim every pub method except [poll, cancel] {
    every other: Thread { @batch_left(other) == (old self).batch_left(other) }
  }

  // `next_ready` keeps track of every thread, apart from one that it returns, until that's polled.
  claim every pub method except [next_ready] {
    every other: Thread {
      if (old self).tracks(other) { @tracks(other) }
    }
  }

  // A thread with nothing due has no place in line, so it can't save one for later.
  claim every slot, state in @threads {
    if @ready.has(slot) { state.has_work() }
  }

  // Only `exit` ends a thread, and nothing brings one back.
  claim every pub method except [exit, spawn] {
    every other: Thread { @is_live(other) == (old self).is_live(other) }
  }

  // A thread keeps its slot until `poll` says that it's gone.
  claim every pub method except [poll] {
    every other: Thread {
      if (old self).has(other) { @has(other) }
    }
  }

  // The trace is only ever added to.
  claim every pub method { @trace.continues(old @trace) }

  // No id is used twice.
  claim every pub method {
    @last_thread_id >= old @last_thread_id
      and @last_wait_id >= old @last_wait_id
      and Int(@pool.last_id) >= Int(old @pool.last_id)
  }

// Allocates room for that many threads and records at once, and for a trace of the latest
// `max_events`. After that, only reading the trace allocates. Give each dispatcher a `number` that
// no other has had, not even one that it replaces, and they'll turn away each other's handles.
pub fn Dispatcher.new(
  max_threads: u32,
  max_records: u32,
  max_events: u32 = 0,
  number: Int = 0,
) -> Dispatcher<P> {
  claim result.number == number
  claim result.threads.size == max_threads and result.free_records() == max_records
  claim result.trace.capacity() == max_events and result.trace.history.size == 0
  claim result.is_on_time() and result.heeds_users() and result.can_begin_batches()
  claim result.heeds_timers() and every timer: Timer { not result.has_timer(timer) }
  claim every thread: Thread { not result.has(thread) }

  Dispatcher {
    number,
    threads: List.filled(max_threads, ThreadState { id: no_thread }),
    vacant: SlotQueue.full(max_threads),
    ready: SlotQueue.empty(max_threads),
    pool: Pool<P>.new(max_records, max_threads, dispatcher: number),
    deadlines: Deadlines.new(Int(max_threads) * waits_per_thread),
    trace: Trace.new(max_events),
  }
}

// Delivery

// Takes the thread's next step. Before resuming a thread's code, poll until there's `:nothing`.
pub fn Dispatcher.poll(edit self, thread: Thread) -> Step<P> fails Refusal {
  claim never allocates

  claim if not (old self).has(thread) { fails :no_such_thread }
  claim succeeds == (old self).has(thread)
  claim (succeeds and result is not :nothing) == (old self).has_work(thread)
  claim @tracks(thread)

  // If any queued procedure may start, one of the highest such level does.
  claim if succeeds {
    every level: Privilege {
      if (old self).is_live(thread)
          and (old self).pending(thread, level).size > 0
          and context.may_interrupt(level, (old self).running(thread))
          and (level != :user or (old self).batch_left(thread) != 0) {
        result is :run(call) and not level.is_above(call.level)
      }
    }
  }

  // A procedure that's handed out to run may interrupt everything that's in progress in the thread,
  // and is then on top of it, awake and in no region.
  claim if succeeds and result is :run(call) {
    before = (old @threads)[thread.slot].context
    after = @threads[thread.slot].context
    after.depth == before.depth + 1
      and after.top() == Frame { procedure: call.id, base_level: call.level, level: call.level }
      and every i in 0..=before.depth { context.may_interrupt(after.top().level, before.frames[i]) }
  }

  // No other thread is touched, and nothing starts unless it's handed out to run.
  claim every slot, state in old @threads {
    if slot != thread.slot {
      identical(@threads[slot], state)
    } else {
      (succeeds and result is :run(_)) or @threads[slot].context.depth == state.context.depth
    }
  }

  // Only a live thread runs procedures, and only one that has exited discards them.
  claim if succeeds and result is :run(_) | :discard(_) {
    (result is :discard(_)) == (old @threads)[thread.slot].has_exited
  }

  // What's handed out is the oldest procedure that was queued for this thread at that level.
  claim if succeeds and result is :run(call) | :discard(call) {
    (old self).pending(thread, call.level).first() is some(oldest)
      and call.id == oldest.id
      and call.delay == @now - oldest.due_at
      and identical(call.procedure, oldest.procedure)
      and call.timer == oldest.timer
  }

  // A timer's run is never early, and reports just the ticks that have been reached since its last.
  // Only a repeating timer outlives it. No other timer is touched.
  claim if succeeds and result is :run(call) | :discard(call) and call.timer is some(timer) {
    (old @pool).timer(timer) is some(was)
      and records.is_handed_out(was, @pool.timer(timer), call, @now, result is :discard(_))
      and (result is :discard(_)
        or (was.schedule.next_tick == @now - call.delay and call.ticks > 0))
      and records.keeps_timers(old @pool, @pool, timer)
  } else {
    records.keeps_timers(old @pool, @pool, none)
  }

  claim if succeeds and result is :run(call) | :discard(call) and call.timer is none {
    call.ticks == 0
  }

  // Its record is free again, unless its timer keeps it, and no other record is taken or freed.
  claim @free_records()
    == (old self).free_records() + Int(
      succeeds
        and result is :run(call) | :discard(call)
        and not (call.timer is some(timer) and @has_timer(timer))
    )

  // That one leaves its queue, and no other does, even if the thread is now gone.
  claim every other: Thread {
    every level: Privilege {
      before = (old self).pending(other, level)
      if succeeds
          and result is :run(call) | :discard(call)
          and other == thread
          and level == call.level {
        before.size > 0 and identical(@pending(other, level), before[1..])
      } else {
        identical(@pending(other, level), before)
      }
    }
  }

  // A thread that has exited discards something for as long as it has anything queued.
  claim if succeeds and not (old self).is_live(thread) {
    every level: Privilege {
      if (old self).pending(thread, level).size > 0 { result is :discard(_) }
    }
  }

  // A wait that has an outcome wakes its code as soon as no procedure needs the thread.
  claim if succeeds and result is not :run(_) {
    match result {
      :wake(outcome) => (old self).running(thread).wait?.outcome == outcome and @is_awake(thread)
      else => (old self).running(thread).wait?.outcome is none
    }
  }

  // An interrupted wait's batch is the user procedures that are queued as the first one starts. The
  // wait ends only once it has begun a batch and run all of it, unless canceling left it none.
  claim every other: Thread {
    before = (old self).batch_left(other)
    if succeeds and other == thread and result is :run(call) and call.level == :user {
      @batch_left(other) is some(left)
        and left + 1 == (before else (old self).pending(other, :user).size)
    } else if succeeds and other == thread and result is :wake(:interrupted) {
      (before else (old self).pending(other, :user).size) == 0
        and (before == 0 or not (old self).can_begin_batches())
        and @batch_left(other) is none
    } else {
      @batch_left(other) == before
    }
  }

  // A wait ends only by waking its own thread, with the outcome that it was given.
  claim every wait: Wait {
    before = (old self).state_of(wait)
    @state_of(wait) == before
      or (succeeds
        and @state_of(wait) is none
        and wait.slot == thread.slot
        and wait.depth == @threads[thread.slot].context.depth
        and result is :wake(outcome)
        and before?.outcome == outcome)
  }

  // It's gone once it has exited and has no records left, and no sooner.
  claim if succeeds {
    (result is :gone)
      == (not (old self).is_live(thread) and (old @pool).records_of(thread.slot) == 0)
  }

  claim every other: Thread {
    @has(other)
      == ((old self).has(other) and not (succeeds and result is :gone and other == thread))
  }

  slot = @slot_of(thread)
  due = @threads[slot].due() else return :nothing
  @ready.remove(slot)
  step: Step<P> = match due {
    :start(level) => :run(@start(slot, level))
    :wake(outcome) => {
      @threads[slot].context.end_wait()
      if outcome == :interrupted { @threads[slot].is_in_batch = false }
      @log(slot, :woke(outcome))
      :wake(outcome)
    }
    :discard(level) => :discard(@discard(slot, level))
    :retire => {
      @retire(slot)
      :gone
    }
  }

  @mark_if_ready(slot)
  step
}

// Reports that a procedure has returned, so the thread goes back to what it interrupted.
pub fn Dispatcher.finish(edit self, thread: Thread, id: ProcedureId) fails Refusal {
  claim never allocates

  claim if not (old self).has(thread) { fails :no_such_thread }

  // The running procedure can finish once it has undone its own wait, regions and level.
  claim succeeds
    == ((old self).is_awake(thread)
      and (old @threads)[thread.slot].context.depth > 0
      and (old self).running(thread)
        is Frame { procedure, base_level, level, critical_regions: 0, guarded_regions: 0, .. }
      and procedure == id
      and level == base_level)

  // It takes off just the procedure that was named.
  claim if succeeds {
    before = (old @threads)[thread.slot].context
    after = @threads[thread.slot].context
    before.top().procedure == id
      and after.depth == before.depth - 1
      and after.frames == before.frames
  }

  claim every slot, state in old @threads {
    slot == thread.slot or identical(@threads[slot], state)
  }

  slot = @live_slot(thread)
  @threads[slot].context.finish(id)
  @log(slot, :finished(id))
  if @threads[slot].context.sleep() is some(wait) { @log(slot, :wait_resumed(wait.deadline)) }
  @mark_if_ready(slot)
}

inline fn Dispatcher.start(edit self, slot: u32, level: Privilege) -> Delivery<P> {
  proved require slot < @threads.size and @threads[slot].can_deliver(level)
  proved require not @ready.has(slot)

  edit state = @threads[slot]
  if level == :user and not state.is_in_batch {
    state.is_in_batch = true
    state.queue(:user).begin_batch()
  }

  delivery = @dequeue(slot, level)
  prove every other in @threads {
    every frame in other.context.frames {
      if frame.wait is some(wait) and wait.outcome == :timed_out {
        wait.deadline is some(time) and time <= @now
      }
    }
  }

  if @threads[slot].context.sleep() is not none { @log(slot, :borrowed) }
  if delivery.timer is none {
    @log(slot, :started(delivery.id, level, delivery.delay))
  } else {
    @log(slot, :timer_started(delivery.id, level, delivery.delay, delivery.ticks))
  }

  @threads[slot].context.start(delivery.id, level)
  delivery
}

fn Dispatcher.discard(edit self, slot: u32, level: Privilege) -> Delivery<P> {
  proved require slot < @threads.size and not @threads[slot].queue(level).is_empty()
  proved require @threads[slot].has_exited and not @ready.has(slot)

  delivery = @dequeue(slot, level)
  @log(slot, :discarded(delivery.id, level, delivery.delay))
  delivery
}

inline fn Dispatcher.dequeue(edit self, slot: u32, level: Privilege) -> Delivery<P> {
  proved require slot < @threads.size and not @threads[slot].queue(level).is_empty()
  proved require not @ready.has(slot)
  claim identical(self, Dispatcher { ..old self, threads: @threads, pool: @pool })
  claim @threads.size == old @threads.size and every other, was in old @threads {
    state = @threads[other]
    if other == slot {
      identical(state, ThreadState { ..was, queues: state.queues, records: state.records })
    } else {
      identical(state, was)
    }
  }

  spec target = Target { thread_slot: slot, level }
  prove @pool.is_queue_of(target, @threads[slot].queue(level))
  prove @pool.first_target(@threads[slot].queue(level)) == target
  is_discard = @threads[slot].has_exited
  delivery = @pool.pop(edit @threads[slot].queue(level), @now, is_discard)
  is_kept = delivery.timer is some(timer) and @pool.stage(timer) is not none
  if not is_kept { @threads[slot].records -= 1 }
  delivery
}

fn Dispatcher.retire(edit self, slot: u32) {
  proved require slot < @threads.size and @threads[slot].due() == :retire
  proved require not @ready.has(slot)

  @log(slot, :gone)
  @threads[slot] = ThreadState { id: no_thread }
  @vacant.add(slot)
}

inline fn Dispatcher.log(edit self, slot: u32, kind: EventKind) {
  @log_at(slot, @threads[slot].context.depth, kind)
}

inline fn Dispatcher.log_at(edit self, slot: u32, depth: Depth, kind: EventKind) {
  if not @trace.is_on() { return }
  @trace.record(Event { time: @now, thread_id: @threads[slot].id, depth, kind })
}

// The terms that the claims use

pub spec fn Dispatcher.has_same_number(self, other: Dispatcher<P>) -> Bool {
  @number == other.number
}

// Whether each interrupted wait has begun its batch, or has a user procedure to begin it with.
pub spec fn Dispatcher.can_begin_batches(self) -> Bool {
  every state in @threads {
    if state.context.frames[0].wait?.outcome == :interrupted {
      state.is_in_batch or not state.queue(:user).is_empty()
    }
  }
}

// How many more user procedures the thread's interrupted wait will start, once it has started one.
pub spec fn Dispatcher.batch_left(self, thread: Thread) -> Int? {
  if @has(thread) { @threads[thread.slot].batch_left() } else { none }
}
