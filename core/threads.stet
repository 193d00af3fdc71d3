// All that's kept for one thread, and the rule for what it does next.

import ./context { Context, Outcome }
import ./levels { Privilege, highest_first }
import ./records { Queue }

pub data ThreadState {
  id: Int,
  context: Context = Context.new(),
  queues: [Queue; 3] = [Queue.new(); 3],
}

pub fn ThreadState.queue(self, level: Privilege) -> edit Queue { @queues[Int(level) - 1] }

pub type Due = start(Privilege) | wake(Outcome)

// What has to happen in the thread before its running code goes on.
pub fn ThreadState.due(self) -> Due? {
  claim if result is some(:start(level)) { @can_deliver(level) }

  // No procedure that may start is left waiting, except behind one of higher privilege.
  claim every level: Privilege {
    if @can_deliver(level) {
      result is some(:start(chosen)) and not level.is_above(chosen)
    }
  }

  for level in highest_first {
    if not @queue(level).is_empty() and @context.can_start(level) { return :start(level) }
  }

  :wake(try @context.outcome())
}

spec fn ThreadState.can_deliver(self, level: Privilege) -> Bool {
  not @queue(level).is_empty() and @context.can_start(level)
}
