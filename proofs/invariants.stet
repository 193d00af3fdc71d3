// How a dispatcher's parts agree with each other. Callers' rules are proved from these.

part of apc

// `vacant` has just the slots with no thread, and nothing is left in those.
spec fn slots_agree(threads: [ThreadState], vacant: SlotQueue, last_id: Int) -> Bool {
  every slot, state in threads {
    state.id <= last_id
      and vacant.has(slot) == (state.id == no_thread)
      and (state.id != no_thread or identical(state, ThreadState { id: no_thread }))
  }
}

// Each thread counts the records that are for it, and has the ends of its own queues.
spec fn pool_agrees<P: Owned>(threads: [ThreadState], pool: Pool<P>) -> Bool {
  (every slot: u32 { pool.records_of(slot) == (threads.get(slot)?.records else 0) })
    and every target: Target {
      if threads.get(target.thread_slot) is some(state) {
        pool.is_queue_of(target, state.queue(target.level))
      }
    }
}
