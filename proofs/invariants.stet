// How a dispatcher's parts agree with each other. Callers' rules are proved from these.

part of apc

// `vacant` has just the slots with no thread, and nothing is left in those.
spec fn slots_agree(threads: [ThreadState], vacant: SlotQueue, last_id: Int) -> Bool {
  every slot, state in threads {
    state.id <= last_id
      and vacant.has(slot) == (state.id == no_thread)
      and (state.id != no_thread or identical(state, ThreadState { id: no_thread }))
  }
}

// A thread that has exited is in the middle of nothing.
spec fn exits_are_clean(threads: [ThreadState]) -> Bool {
  every state in threads {
    if state.has_exited {
      state.context.depth == 0 and state.context.frames[0].wait is none
    }
  }
}

// Only an interrupted wait has a batch.
spec fn batches_agree(threads: [ThreadState]) -> Bool {
  every state in threads {
    if state.is_in_batch { state.context.frames[0].wait?.outcome == :interrupted }
  }
}

// Each deadline in the heap is the one recorded in a wait that has no outcome yet.
spec fn deadlines_agree(threads: [ThreadState], deadlines: Deadlines) -> Bool {
  every slot, state in threads {
    every depth, frame in state.context.frames {
      if deadlines.get(slot * waits_per_thread + depth) is some(time) {
        frame.wait is some(wait) and wait.outcome is none and wait.deadline == time
      }
    }
  }
}

// The converse, which isn't true in the middle of `wait` or `advance_to`.
spec fn deadlines_are_set(threads: [ThreadState], deadlines: Deadlines) -> Bool {
  every slot, state in threads {
    every depth, frame in state.context.frames {
      if frame.wait is some(wait) and wait.outcome is none and wait.deadline is some(time) {
        deadlines.get(slot * waits_per_thread + depth) == time
      }
    }
  }
}

// All that has changed in the thread is that the wait at that depth got its outcome.
spec fn is_settling(before: ThreadState, after: ThreadState, depth: Int, outcome: Outcome) -> Bool {
  identical(after, ThreadState { ..before, context: after.context })
    and after.context.depth == before.context.depth
    and every i, frame in before.context.frames {
      after.context.frames[i]
        == if i == depth { Frame { ..frame, wait: settled(frame.wait, outcome) } } else { frame }
    }
}

// All that has changed in the thread is that some of its waits may have timed out.
spec fn only_timed_out(before: ThreadState, after: ThreadState) -> Bool {
  identical(after, ThreadState { ..before, context: after.context })
    and after.context.depth == before.context.depth
    and every i, frame in before.context.frames {
      after.context.frames[i] == frame
        or after.context.frames[i] == Frame { ..frame, wait: settled(frame.wait, :timed_out) }
    }
}

// Each thread counts the records that are for it, and has the ends of its own queues.
spec fn pool_agrees<P: Owned>(threads: [ThreadState], pool: Pool<P>) -> Bool {
  (every slot: u32 { pool.records_of(slot) == (threads.get(slot)?.records else 0) })
    and every target: Target {
      if threads.get(target.thread_slot) is some(state) {
        pool.is_queue_of(target, state.queue(target.level))
      }
    }
}
