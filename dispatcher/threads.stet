// Adding a thread, describing it and ending it.

part of apc

// The id in a vacant slot.
const no_thread = 0

// Adds a thread that's running at the normal level.
pub fn Dispatcher.spawn(edit self) -> Thread fails Refusal {
  claim never allocates

  // It takes a vacant slot whenever there is one, and never revives an old handle.
  claim fails == every state in old @threads { state.id != no_thread }
  claim if succeeds {
    @is_awake(result) and @running(result) == Frame {} and old @last_thread_id < result.id
  }

  claim every other: Thread {
    @is_live(other) == ((old self).is_live(other) or (succeeds and other == result))
  }

  slot = @vacant.pop() else fail :out_of_threads
  @last_thread_id += 1
  @threads[slot] = ThreadState { id: @last_thread_id }
  @log(slot, :spawned)
  Thread { dispatcher: @number, slot, id: @last_thread_id }
}

// Ends the thread, which has to be running its own code, and its timers. From then on `poll`
// discards each of its procedures, including those queued later, and returns `:gone` once it has no
// records left.
pub fn Dispatcher.exit(edit self, thread: Thread) fails Refusal {
  claim never allocates

  claim if not (old self).has(thread) { fails :no_such_thread }
  claim succeeds == ((old self).is_awake(thread) and (old @threads)[thread.slot].context.depth == 0)
  claim every other: Thread {
    @is_live(other) == ((old self).is_live(other) and not (succeeds and other == thread))
  }

  // Its idle timers give up their records, and its armed ones are queued. No others are touched.
  claim if succeeds {
    every timer: Timer {
      identical(@pool.timer(timer), after_exit((old @pool).timer(timer), thread.slot, @now))
    }
  }

  claim adds_only_timers(old @pool, @pool)

  // Each record that it frees was the thread's, and it frees none if no timer is idle.
  claim if succeeds { frees_only_idle_timers(old @pool, @pool, thread.slot) }

  slot = @live_slot(thread)
  edit state = @threads[slot]
  if state.context.depth > 0 { fail :in_procedure }
  state.context.check_awake()
  state.has_exited = true
  @log(slot, :exited)
  @mark_if_ready(slot)
  @end_timers(slot)
}

fn Dispatcher.end_timers(edit self, slot: u32) {
  proved require @threads.get(slot)?.has_exited == true
  proved require @threads[slot].has_work() == @ready.has(slot)
  claim only_delivery_changed(old self, self) and only_cleaned_up(old self, self, slot)
  claim every timer: Timer {
    identical(@pool.timer(timer), after_exit((old @pool).timer(timer), slot, @now))
  }

  var next = @pool.first_timer(slot)
  while next is some(timer) {
    decreases (old @pool).turns() - turn_of(old @pool, next)
    invariant @pool.turns() == (old @pool).turns()
    invariant if next is some(first) {
      @pool.timer(first)?.target.thread_slot == slot and turn_of(old @pool, next) < @pool.turns()
    }

    invariant every other: Timer {
      before = (old @pool).timer(other)
      is_done = next is none or turn_of(old @pool, other) < turn_of(old @pool, next)
      identical(@pool.timer(other), if is_done { after_exit(before, slot, @now) } else { before })
    }

    invariant only_delivery_changed(old self, self) and only_cleaned_up(old self, self, slot)

    next = @pool.timer_after(timer)
    match @pool.stage(timer) else never {
      :armed => @queue_timer(timer)
      :queued => {}
      :idle => {
        @log(slot, :released(timer.id))
        @pool.end_timer(timer)
        @threads[slot].records -= 1
        @mark_if_ready(slot)
      }
    }
  }
}

pub fn Dispatcher.status(self, thread: Thread) -> Status fails Refusal {
  claim never allocates

  claim if @has(thread) { succeeds } else { fails :no_such_thread }

  state = @threads[@slot_of(thread)]
  Status {
    level: state.context.top().level,
    procedures_in_progress: state.context.depth,
    is_waiting: state.context.top().wait is not none,
    has_exited: state.has_exited,
    records: state.records,
  }
}

fn Dispatcher.live_slot(self, thread: Thread) -> u32 fails Refusal {
  slot = @slot_of(thread)
  if @threads[slot].has_exited { fail :exited }
  slot
}

fn Dispatcher.slot_of(self, thread: Thread) -> u32 fails Refusal {
  if thread.dispatcher != @number or @threads.get(thread.slot)?.id != thread.id {
    fail :no_such_thread
  }

  thread.slot
}

// The terms that the claims use

// Whether this dispatcher has spawned the thread, and hasn't yet reported it as gone.
pub spec fn Dispatcher.has(self, thread: Thread) -> Bool {
  thread.dispatcher == @number and @threads.get(thread.slot)?.id == thread.id
}

pub spec fn Dispatcher.is_live(self, thread: Thread) -> Bool {
  @has(thread) and not @threads[thread.slot].has_exited
}

// Whether the thread is running code, which can then make calls.
pub spec fn Dispatcher.is_awake(self, thread: Thread) -> Bool {
  @is_live(thread) and @running(thread).wait is none
}

// The thread's innermost code.
spec fn Dispatcher.running(self, thread: Thread) -> Frame {
  require @has(thread)

  @threads[thread.slot].context.top()
}

// `vacant` has just the slots with no thread, and nothing is left in those.
spec fn slots_agree(threads: [ThreadState], vacant: SlotQueue, last_id: Int) -> Bool {
  every slot, state in threads {
    state.id <= last_id
      and vacant.has(slot) == (state.id == no_thread)
      and (state.id != no_thread or identical(state, ThreadState { id: no_thread }))
  }
}

// A thread that has exited is in the middle of nothing.
spec fn exits_are_clean(threads: [ThreadState]) -> Bool {
  every state in threads {
    if state.has_exited {
      state.context.depth == 0 and state.context.frames[0].wait is none
    }
  }
}

// What becomes of a timer when the thread in that slot exits.
spec fn after_exit<P: Owned>(timer: TimerState<P>?, slot: u32, now: Ticks) -> TimerState<P>? {
  state = try timer
  if state.target.thread_slot != slot { return state }
  match state.stage {
    :armed => state.after_queuing(now)
    :queued => state
    :idle => none
  }
}

spec fn frees_only_idle_timers<P: Owned>(before: Pool<P>, after: Pool<P>, slot: u32) -> Bool {
  freed = after.free_count - before.free_count
  freed == before.records_of(slot) - after.records_of(slot)
    and (freed == 0 or any timer: Timer { before.timer(timer)?.stage == :idle })
}

// All that has changed is that some timers of the thread in that slot were queued or released.
spec fn only_cleaned_up<P: Owned>(before: Dispatcher<P>, after: Dispatcher<P>, slot: u32) -> Bool {
  adds_only_timers(before.pool, after.pool)
    and frees_only_idle_timers(before.pool, after.pool, slot)
    and records.keeps_reservations(before.pool, after.pool, none)
    and after.pool.last_id == before.pool.last_id
    and (every key: Int { after.deadlines.get(key) == before.deadlines.get(key) })
    and every other, was in before.threads {
      after.threads.get(other) is some(state)
        and if other == slot {
          identical(state, ThreadState { ..was, queues: state.queues, records: state.records })
            and after.ready.has(slot) == state.has_work()
        } else {
          identical(state, was) and after.ready.has(other) == before.ready.has(other)
        }
    }
}

// No timer comes after all of them.
spec fn turn_of<P: Owned>(pool: Pool<P>, timer: Timer?) -> Int {
  if timer is some(named) and pool.timer(named) is some(state) { state.turn } else { pool.turns() }
}
