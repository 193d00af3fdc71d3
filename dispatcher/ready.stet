// The line of threads that have something due.

part of apc

// Returns a thread for which `poll` has something, and the host then has to poll it. Threads come
// in the order that they became ready, and one that's polled goes to the back of the line, so a
// busy one can't starve the others.
pub fn Dispatcher.next_ready(edit self) -> Thread? {
  claim never allocates

  claim if result is some(thread) {
    @has_work(thread)
  } else {
    every thread: Thread {
      if (old self).tracks(thread) { not @has_work(thread) }
    }
  }

  claim every other: Thread {
    if (old self).tracks(other) and result != other { @tracks(other) }
  }

  slot = try @ready.pop()
  Thread { dispatcher: @number, slot, id: @threads[slot].id }
}

// Every change that can make something due has to end with this.
fn Dispatcher.mark_if_ready(edit self, slot: u32) {
  proved require slot < @threads.size
  claim identical(self, Dispatcher { ..old self, ready: @ready })
  claim every other, state in @threads {
    @ready.has(other) == ((old @ready).has(other) or (other == slot and state.has_work()))
  }

  if @threads[slot].due() is not none { @ready.add(slot) }
}

// Every change that can leave nothing due has to be followed at once by this. It can't be a method,
// since the dispatcher's claims don't hold while such a thread is in line.
inline fn unmark_unless_ready(edit ready: SlotQueue, slot: u32, state: ThreadState) {
  if state.due() is none { ready.remove(slot) }
}

// The terms that the claims use

// Whether polling the thread would return a step. The claims on `poll` say when that is.
pub spec fn Dispatcher.has_work(self, thread: Thread) -> Bool {
  @has(thread) and @threads[thread.slot].has_work()
}

// Whether the thread is in line for `next_ready` if it has work.
pub spec fn Dispatcher.tracks(self, thread: Thread) -> Bool {
  not @has_work(thread) or @ready.has(thread.slot)
}
