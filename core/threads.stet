// All that's kept for one thread, and the rule for what it does next.

import ./context { Context, Hold, Outcome }
import ./levels { Privilege, highest_first }
import ./records { Queue }

pub data ThreadState {
  id: Int,
  context: Context = Context.new(),
  queues: [Queue; 3] = [Queue.new(); 3],

  // Counts each record that's in use for the thread: reserved, queued, or held by a timer that's
  // armed or idle.
  records: u32 = 0,
  has_exited: Bool = false,

  // An interrupted wait runs one batch of user procedures: those that are queued when the first of
  // them starts. This is true from then until the wait ends.
  is_in_batch: Bool = false,
}

pub fn ThreadState.queue(self, level: Privilege) -> edit Queue { @queues[Int(level) - 1] }

// What would hold off a procedure that was queued now. Nothing holds off a discard, and a user
// procedure that's invited interrupts the wait by itself. One that misses the batch needs another
// wait.
pub fn ThreadState.hold(self, level: Privilege) -> Hold? {
  hold = @context.hold(level)
  if hold is none and level == :user and @is_in_batch { return :needs_wait }
  if @has_exited or (hold == :needs_wait and @context.invites_user()) { none } else { hold }
}

pub type Due = start(Privilege) | wake(Outcome) | discard(Privilege) | retire

// What has to happen in the thread before its running code goes on.
pub fn ThreadState.due(self) -> Due? {
  claim (result is not none) == @has_work()
  claim if result is some(:start(level)) { @can_deliver(level) }

  // No procedure that may start is left waiting, except behind one of higher privilege.
  claim every level: Privilege {
    if @can_deliver(level) {
      result is some(:start(chosen)) and not level.is_above(chosen)
    }
  }

  // Nothing is discarded from a live thread, and nothing is left behind in one that's retired.
  claim if result is some(:discard(level)) { @has_exited and not @queue(level).is_empty() }
  claim (result == :retire)
    == (@has_exited and @records == 0 and @queues.all(queue => queue.is_empty()))

  if @has_exited { return @cleanup_due() }

  for level in highest_first {
    if level == :user and @is_in_batch and not @queue(:user).has_batch() { continue }
    if not @queue(level).is_empty() and @context.can_start(level) { return :start(level) }
  }

  :wake(try @context.outcome())
}

// The slot isn't reused while a request is in flight, or its procedure would reach the wrong
// thread.
fn ThreadState.cleanup_due(self) -> Due? {
  for level in highest_first {
    if not @queue(level).is_empty() { return :discard(level) }
  }

  if @records == 0 { :retire } else { none }
}

pub spec fn ThreadState.has_work(self) -> Bool {
  if @has_exited {
    @records == 0 or not @queues.all(queue => queue.is_empty())
  } else {
    @can_deliver(:kernel)
      or @can_deliver(:service)
      or @can_deliver(:user)
      or @context.top().wait?.outcome is not none
  }
}

pub spec fn ThreadState.can_deliver(self, level: Privilege) -> Bool {
  not @has_exited
    and not @queue(level).is_empty()
    and context.may_interrupt(level, @context.top())
    and (level != :user or @batch_left() != 0)
}

// How many of the batch are yet to start, once it has begun.
pub spec fn ThreadState.batch_left(self) -> Int? {
  if @is_in_batch { Int(@queue(:user).batch_size) } else { none }
}
