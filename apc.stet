// Queues procedures to run inside a chosen thread, and says when each may run.
//
// The threads are simulated: a Dispatcher keeps their state, and the host runs their code. The host
// reports what a thread does, and calls `poll` to learn what has to happen in it next. A procedure
// is a value of the host's own type, which the dispatcher stores and hands back.

pub module

// Each part has one subject: its calls, their helpers, and then the terms that the claims use.
part dispatcher/state       // Dispatcher, new, and the claims that hold across calls
part dispatcher/threads     // spawn, exit, status
part dispatcher/requests    // reserve, queue, release, free_records
part dispatcher/timers      // set_timer, rearm, move_timer, cancel
part dispatcher/protection  // set_level, enter, leave
part dispatcher/waits       // wait, signal
part dispatcher/clock       // advance_to, next_deadline
part dispatcher/ready       // next_ready
part dispatcher/delivery    // poll, finish

import ./core/context { Frame, WaitState }
import ./core/deadlines { Deadlines }
import ./core/levels
import ./core/records { Pool, Target, TimerState }
import ./core/refusal
import ./core/schedule { Schedule }
import ./core/slot_queue { SlotQueue }
import ./core/threads { ThreadState }
import ./core/ticks
import ./core/tracing

pub type Delivery<P: Owned> = records.Delivery<P>
pub type Depth = context.Depth
pub type Event = tracing.Event
pub type EventKind = tracing.EventKind
pub type Hold = context.Hold
pub type Level = levels.Level
pub type Outcome = context.Outcome
pub type Period = schedule.Period
pub type Privilege = levels.Privilege
pub type ProcedureId = context.ProcedureId
pub type Queued<P: Owned> = records.Queued<P>
pub type Refusal = refusal.Refusal
pub type Region = levels.Region
pub type Reservation = records.Reservation
pub type Ticks = ticks.Ticks
pub type Timer = records.Timer
pub type Trace = tracing.Trace

// Names a thread of one dispatcher. Ids count up from 1 and aren't reused.
pub type Thread { dispatcher: Int, slot: u32, pub readonly id: Int }
  claim @id != no_thread

Thread is Equal

// Names one wait, so a signal that comes late can't end the thread's next one.
pub type Wait { dispatcher: Int, slot: u32, depth: Depth, id: Int }

Wait is Equal

// What has to happen next in a thread.
pub type Step<P: Owned> =
  | run(Delivery<P>)      // Run this procedure, and then call `finish`.
  | wake(Outcome)         // The wait is over, so resume the code that began it.
  | discard(Delivery<P>)  // The thread has exited, so clean up after this procedure instead.
  | gone                  // The thread has exited, and its last record is free.
  | nothing               // The thread carries on as it was, running or asleep.

// The level and the wait are those of the thread's innermost code.
pub data Status {
  level: Level,
  procedures_in_progress: Int,
  is_waiting: Bool,
  has_exited: Bool,
  records: Int,
}
