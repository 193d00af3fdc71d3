// What a dispatcher keeps, and the claims that hold across all of its calls.

part of apc

// It can't be copied, since each copy would deliver the same procedures.
pub unique type Dispatcher<P: Owned> {
  // Each handle carries this, since slots and ids are counted alike in every dispatcher.
  number: Int,
  threads: List<ThreadState>,
  vacant: SlotQueue,

  // The line for `next_ready`. It has just the threads with something due, apart from any that
  // `next_ready` has returned and that are yet to be polled.
  ready: SlotQueue,
  pool: Pool<P>,
  deadlines: Deadlines,
  last_thread_id: Int = no_thread,
  last_wait_id: Int = 0,
  pub readonly now: Ticks = 0,
  pub readonly trace: Trace,
}
  // The parts agree with each other. Each term that these claims use is at the end of its
  // subject's file.
  claim @vacant.limit() == @threads.size and @ready.limit() == @threads.size
  claim @threads.size <= u32.max_value()
    and @deadlines.key_count() == @threads.size * waits_per_thread
  claim @last_thread_id >= no_thread and slots_agree(@threads, @vacant, @last_thread_id)
  claim exits_are_clean(@threads)
  claim batches_agree(@threads)
  claim @pool.dispatcher == @number and pool_agrees(@threads, @pool)
  claim @pool.thread_count() == @threads.size and none_is_early(@threads, @pool, @now)
  claim deadlines_agree(@threads, @deadlines)
  claim every target: Target {
    every waiting in @pool.pending(target) { waiting.due_at <= @now }
  }

  claim every pub method {
    if fails { identical(self, old self) }
  }

  // Only `queue` and timers add a procedure, and only `poll` and `cancel` take one out.
  claim every pub method except [
    queue,
    set_timer,
    rearm,
    move_timer,
    cancel,
    advance_to,
    exit,
    poll,
  ] {
    every other: Thread {
      every level: Privilege {
        identical(@pending(other, level), (old self).pending(other, level))
      }
    }
  }

  // A reservation stays good, for the same thread and level, until it's used.
  claim every pub method except [queue, release, set_timer] {
    still_honors_reservations(old self, self, none)
  }

  // The other calls leave every timer as it is, with its record, its schedule and its procedure.
  claim every pub method except [set_timer, rearm, move_timer, cancel, advance_to, exit, poll] {
    records.keeps_timers(old @pool, @pool, none)
  }

  // No armed timer is left waiting once its tick has come, and none outlives its thread.
  claim every pub method {
    if (old self).heeds_timers() { @heeds_timers() }
  }

  // No record is used up but by a request, so the room that was asked for doesn't leak away.
  claim every pub method except [reserve, release, cancel, exit, poll] {
    @free_records() == (old self).free_records()
  }

  // A procedure counts as in progress, at its own privilege, until it's finished.
  claim every pub method except [finish] {
    every slot, state in old @threads {
      if not state.has_exited {
        context.keeps_procedures(state.context, @threads[slot].context)
      }
    }
  }

  // Only `poll` starts one.
  claim every pub method except [poll, finish] {
    every slot, state in old @threads { @threads[slot].context.depth == state.context.depth }
  }

  // Code keeps its level and its regions until it changes them itself.
  claim every pub method except [set_level, enter, leave] { keeps_protection(old self, self, none) }

  // No call moves a deadline, changes an outcome or drops a wait that's still going on.
  claim every pub method {
    @threads.size == old @threads.size and every slot, state in old @threads {
      if not state.has_exited { context.keeps_waits(state.context, @threads[slot].context) }
    }
  }

  // The other calls leave every wait just as it is.
  claim every pub method except [
    wait,
    signal,
    advance_to,
    queue,
    set_timer,
    rearm,
    move_timer,
    poll,
  ] {
    every other: Wait { @state_of(other) == (old self).state_of(other) }
  }

  claim every pub method except [advance_to] { @now == old @now }
  claim every pub method { @number == old @number }

  // No wait times out early.
  claim every state in @threads {
    every frame in state.context.frames {
      if frame.wait is some(wait) and wait.outcome == :timed_out {
        wait.deadline is some(time) and time <= @now
      }
    }
  }

  // Nor does one time out late. This is true of a new dispatcher, and so between any two calls.
  claim every pub method {
    if (old self).is_on_time() { @is_on_time() }
  }

  // In the same way, no thread sleeps on in a wait that permits a user procedure that it has.
  claim every pub method {
    if (old self).heeds_users() { @heeds_users() }
  }

  // Only canceling can leave an interrupted wait with no user procedure to begin its batch with.
  claim every pub method except [cancel] {
    if (old self).can_begin_batches() { @can_begin_batches() }
  }

  // Only `poll` begins, uses up or ends a batch, and `cancel` only takes from one. So a procedure
  // that's queued late can't join one.
  claim every pub method except [poll, cancel] {
    every other: Thread { @batch_left(other) == (old self).batch_left(other) }
  }

  // `next_ready` keeps track of every thread, apart from one that it returns, until that's polled.
  claim every pub method except [next_ready] {
    every other: Thread {
      if (old self).tracks(other) { @tracks(other) }
    }
  }

  // A thread with nothing due has no place in line, so it can't save one for later.
  claim every slot, state in @threads {
    if @ready.has(slot) { state.has_work() }
  }

  // Only `exit` ends a thread, and nothing brings one back.
  claim every pub method except [exit, spawn] {
    every other: Thread { @is_live(other) == (old self).is_live(other) }
  }

  // A thread keeps its slot until `poll` says that it's gone.
  claim every pub method except [poll] {
    every other: Thread {
      if (old self).has(other) { @has(other) }
    }
  }

  // The trace is only ever added to.
  claim every pub method { @trace.continues(old @trace) }

  // No id is used twice.
  claim every pub method {
    @last_thread_id >= old @last_thread_id
      and @last_wait_id >= old @last_wait_id
      and Int(@pool.last_id) >= Int(old @pool.last_id)
  }

// Allocates room for that many threads and records at once, and for a trace of the latest
// `max_events`. After that, only reading the trace allocates. Give each dispatcher a `number` that
// no other has had, not even one that it replaces, and they'll turn away each other's handles.
pub fn Dispatcher.new(
  max_threads: u32,
  max_records: u32,
  max_events: u32 = 0,
  number: Int = 0,
) -> Dispatcher<P> {
  claim result.number == number
  claim result.threads.size == max_threads and result.free_records() == max_records
  claim result.trace.capacity() == max_events and result.trace.history.size == 0
  claim result.is_on_time() and result.heeds_users() and result.can_begin_batches()
  claim result.heeds_timers() and every timer: Timer { not result.has_timer(timer) }
  claim every thread: Thread { not result.has(thread) }

  Dispatcher {
    number,
    threads: List.filled(max_threads, ThreadState { id: no_thread }),
    vacant: SlotQueue.full(max_threads),
    ready: SlotQueue.empty(max_threads),
    pool: Pool<P>.new(max_records, max_threads, dispatcher: number),
    deadlines: Deadlines.new(Int(max_threads) * waits_per_thread),
    trace: Trace.new(max_events),
  }
}

inline fn Dispatcher.log(edit self, slot: u32, kind: EventKind) {
  @log_at(slot, @threads[slot].context.depth, kind)
}

inline fn Dispatcher.log_at(edit self, slot: u32, depth: Depth, kind: EventKind) {
  if not @trace.is_on() { return }
  @trace.record(Event { time: @now, thread_id: @threads[slot].id, depth, kind })
}

// The terms that the claims use

pub spec fn Dispatcher.has_same_number(self, other: Dispatcher<P>) -> Bool {
  @number == other.number
}
