// Taking a thread's next step, and finishing a procedure.

part of apc

// Takes the thread's next step. Before resuming a thread's code, poll until there's `:nothing`.
pub fn Dispatcher.poll(edit self, thread: Thread) -> Step<P> fails Refusal {
  claim never allocates

  claim if not (old self).has(thread) { fails :no_such_thread }
  claim succeeds == (old self).has(thread)
  claim (succeeds and result is not :nothing) == (old self).has_work(thread)
  claim @tracks(thread)

  // If any queued procedure may start, one of the highest such level does.
  claim if succeeds {
    every level: Privilege {
      if (old self).is_live(thread)
          and (old self).pending(thread, level).size > 0
          and context.may_interrupt(level, (old self).running(thread))
          and (level != :user or (old self).batch_left(thread) != 0) {
        result is :run(call) and not level.is_above(call.level)
      }
    }
  }

  // A procedure that's handed out to run may interrupt everything that's in progress in the thread,
  // and is then on top of it, awake and in no region.
  claim if succeeds and result is :run(call) {
    before = (old @threads)[thread.slot].context
    after = @threads[thread.slot].context
    after.depth == before.depth + 1
      and after.top() == Frame { procedure: call.id, base_level: call.level, level: call.level }
      and every i in 0..=before.depth { context.may_interrupt(after.top().level, before.frames[i]) }
  }

  // No other thread is touched, and nothing starts unless it's handed out to run.
  claim every slot, state in old @threads {
    if slot != thread.slot {
      identical(@threads[slot], state)
    } else {
      (succeeds and result is :run(_)) or @threads[slot].context.depth == state.context.depth
    }
  }

  // Only a live thread runs procedures, and only one that has exited discards them.
  claim if succeeds and result is :run(_) | :discard(_) {
    (result is :discard(_)) == (old @threads)[thread.slot].has_exited
  }

  // What's handed out is the oldest procedure that was queued for this thread at that level.
  claim if succeeds and result is :run(call) | :discard(call) {
    (old self).pending(thread, call.level).first() is some(oldest)
      and call.id == oldest.id
      and call.delay == @now - oldest.due_at
      and identical(call.procedure, oldest.procedure)
      and call.timer == oldest.timer
  }

  // A timer's run is never early, and reports just the ticks that have been reached since its last.
  // Only a repeating timer outlives it. No other timer is touched.
  claim if succeeds and result is :run(call) | :discard(call) and call.timer is some(timer) {
    (old @pool).timer(timer) is some(was)
      and records.is_handed_out(was, @pool.timer(timer), call, @now, result is :discard(_))
      and (result is :discard(_)
        or (was.schedule.next_tick == @now - call.delay and call.ticks > 0))
      and records.keeps_timers(old @pool, @pool, timer)
  } else {
    records.keeps_timers(old @pool, @pool, none)
  }

  claim if succeeds and result is :run(call) | :discard(call) and call.timer is none {
    call.ticks == 0
  }

  // Its record is free again, unless its timer keeps it, and no other record is taken or freed.
  claim @free_records()
    == (old self).free_records() + Int(
      succeeds
        and result is :run(call) | :discard(call)
        and not (call.timer is some(timer) and @has_timer(timer))
    )

  // That one leaves its queue, and no other does, even if the thread is now gone.
  claim every other: Thread {
    every level: Privilege {
      before = (old self).pending(other, level)
      if succeeds
          and result is :run(call) | :discard(call)
          and other == thread
          and level == call.level {
        before.size > 0 and identical(@pending(other, level), before[1..])
      } else {
        identical(@pending(other, level), before)
      }
    }
  }

  // A thread that has exited discards something for as long as it has anything queued.
  claim if succeeds and not (old self).is_live(thread) {
    every level: Privilege {
      if (old self).pending(thread, level).size > 0 { result is :discard(_) }
    }
  }

  // A wait that has an outcome wakes its code as soon as no procedure needs the thread.
  claim if succeeds and result is not :run(_) {
    match result {
      :wake(outcome) => (old self).running(thread).wait?.outcome == outcome and @is_awake(thread)
      else => (old self).running(thread).wait?.outcome is none
    }
  }

  // An interrupted wait's batch is the user procedures that are queued as the first one starts. The
  // wait ends only once it has begun a batch and run all of it, unless canceling left it none.
  claim every other: Thread {
    before = (old self).batch_left(other)
    if succeeds and other == thread and result is :run(call) and call.level == :user {
      @batch_left(other) is some(left)
        and left + 1 == (before else (old self).pending(other, :user).size)
    } else if succeeds and other == thread and result is :wake(:interrupted) {
      (before else (old self).pending(other, :user).size) == 0
        and (before == 0 or not (old self).can_begin_batches())
        and @batch_left(other) is none
    } else {
      @batch_left(other) == before
    }
  }

  // A wait ends only by waking its own thread, with the outcome that it was given.
  claim every wait: Wait {
    before = (old self).state_of(wait)
    @state_of(wait) == before
      or (succeeds
        and @state_of(wait) is none
        and wait.slot == thread.slot
        and wait.depth == @threads[thread.slot].context.depth
        and result is :wake(outcome)
        and before?.outcome == outcome)
  }

  // It's gone once it has exited and has no records left, and no sooner.
  claim if succeeds {
    (result is :gone)
      == (not (old self).is_live(thread) and (old @pool).records_of(thread.slot) == 0)
  }

  claim every other: Thread {
    @has(other)
      == ((old self).has(other) and not (succeeds and result is :gone and other == thread))
  }

  slot = @slot_of(thread)
  due = @threads[slot].due() else return :nothing
  @ready.remove(slot)
  step: Step<P> = match due {
    :start(level) => :run(@start(slot, level))
    :wake(outcome) => {
      @threads[slot].context.end_wait()
      if outcome == :interrupted { @threads[slot].is_in_batch = false }
      @log(slot, :woke(outcome))
      :wake(outcome)
    }
    :discard(level) => :discard(@discard(slot, level))
    :retire => {
      @retire(slot)
      :gone
    }
  }

  @mark_if_ready(slot)
  step
}

// Reports that a procedure has returned, so the thread goes back to what it interrupted.
pub fn Dispatcher.finish(edit self, thread: Thread, id: ProcedureId) fails Refusal {
  claim never allocates

  claim if not (old self).has(thread) { fails :no_such_thread }

  // The running procedure can finish once it has undone its own wait, regions and level.
  claim succeeds
    == ((old self).is_awake(thread)
      and (old @threads)[thread.slot].context.depth > 0
      and (old self).running(thread)
        is Frame { procedure, base_level, level, critical_regions: 0, guarded_regions: 0, .. }
      and procedure == id
      and level == base_level)

  // It takes off just the procedure that was named.
  claim if succeeds {
    before = (old @threads)[thread.slot].context
    after = @threads[thread.slot].context
    before.top().procedure == id
      and after.depth == before.depth - 1
      and after.frames == before.frames
  }

  claim every slot, state in old @threads {
    slot == thread.slot or identical(@threads[slot], state)
  }

  slot = @live_slot(thread)
  @threads[slot].context.finish(id)
  @log(slot, :finished(id))
  if @threads[slot].context.innermost_unsettled_wait() is some(wait) {
    @log(slot, :wait_resumed(wait.deadline))
  }

  @mark_if_ready(slot)
}

inline fn Dispatcher.start(edit self, slot: u32, level: Privilege) -> Delivery<P> {
  proved require slot < @threads.size and @threads[slot].can_deliver(level)
  proved require not @ready.has(slot)

  edit state = @threads[slot]
  if level == :user and not state.is_in_batch {
    state.is_in_batch = true
    state.queue(:user).begin_batch()
  }

  delivery = @dequeue(slot, level)
  prove every other in @threads {
    every frame in other.context.frames {
      if frame.wait is some(wait) and wait.outcome == :timed_out {
        wait.deadline is some(time) and time <= @now
      }
    }
  }

  if @threads[slot].context.innermost_unsettled_wait() is not none { @log(slot, :borrowed) }
  if delivery.timer is none {
    @log(slot, :started(delivery.id, level, delivery.delay))
  } else {
    @log(slot, :timer_started(delivery.id, level, delivery.delay, delivery.ticks))
  }

  @threads[slot].context.start(delivery.id, level)
  delivery
}

fn Dispatcher.discard(edit self, slot: u32, level: Privilege) -> Delivery<P> {
  proved require slot < @threads.size and not @threads[slot].queue(level).is_empty()
  proved require @threads[slot].has_exited and not @ready.has(slot)

  delivery = @dequeue(slot, level)
  @log(slot, :discarded(delivery.id, level, delivery.delay))
  delivery
}

inline fn Dispatcher.dequeue(edit self, slot: u32, level: Privilege) -> Delivery<P> {
  proved require slot < @threads.size and not @threads[slot].queue(level).is_empty()
  proved require not @ready.has(slot)
  claim identical(self, Dispatcher { ..old self, threads: @threads, pool: @pool })
  claim @threads.size == old @threads.size and every other, was in old @threads {
    state = @threads[other]
    if other == slot {
      identical(state, ThreadState { ..was, queues: state.queues, records: state.records })
    } else {
      identical(state, was)
    }
  }

  spec target = Target { thread_slot: slot, level }
  prove @pool.is_queue_of(target, @threads[slot].queue(level))
  prove @pool.first_target(@threads[slot].queue(level)) == target
  is_discard = @threads[slot].has_exited
  delivery = @pool.pop(edit @threads[slot].queue(level), @now, is_discard)
  is_kept = delivery.timer is some(timer) and @pool.stage(timer) is not none
  if not is_kept { @threads[slot].records -= 1 }
  delivery
}

fn Dispatcher.retire(edit self, slot: u32) {
  proved require slot < @threads.size and @threads[slot].due() == :retire
  proved require not @ready.has(slot)

  @log(slot, :gone)
  @threads[slot] = ThreadState { id: no_thread }
  @vacant.add(slot)
}

// The terms that the claims use

// How many more user procedures the thread's interrupted wait will start, once it has started one.
pub spec fn Dispatcher.batch_left(self, thread: Thread) -> Int? {
  if @has(thread) { @threads[thread.slot].batch_left() } else { none }
}

// Whether each interrupted wait has begun its batch, or has a user procedure to begin it with.
pub spec fn Dispatcher.can_begin_batches(self) -> Bool {
  every state in @threads {
    if state.context.frames[0].wait?.outcome == :interrupted {
      state.is_in_batch or not state.queue(:user).is_empty()
    }
  }
}

// Only an interrupted wait has a batch.
spec fn batches_agree(threads: [ThreadState]) -> Bool {
  every state in threads {
    if state.is_in_batch { state.context.frames[0].wait?.outcome == :interrupted }
  }
}
