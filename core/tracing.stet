// A log of the latest events, in a ring that's allocated once.

import ./context { Depth, Hold, Outcome, ProcedureId }
import ./levels { Level, Privilege, Region }
import ./schedule { Period }
import ./ticks { Ticks }

// `depth` counts the procedures in progress in the thread, apart from one that's starting or
// finishing. For `wait_settled`, it's the depth at which that wait began.
pub data Event { time: Ticks, thread_id: Int, depth: Depth, kind: EventKind }

pub type EventKind =
  | spawned
  | reserved(ProcedureId, Privilege)
  | released(ProcedureId)
  | queued(ProcedureId, Privilege, Hold?)
  | started(ProcedureId, Privilege, Ticks)  // With its delay.
  | finished(ProcedureId)
  | discarded(ProcedureId, Privilege, Ticks)           // With its delay.
  | timer_set(ProcedureId, Ticks, Period?)             // With its first tick.
  | timer_started(ProcedureId, Privilege, Ticks, u64)  // With its delay and its ticks.
  | timer_moved(ProcedureId, Ticks)                    // With its next tick.
  | rearmed(ProcedureId)
  | canceled(ProcedureId)
  | level_set(Level)
  | entered(Region)
  | left(Region)
  | wait_began(Ticks?, Bool)  // With its deadline, and whether it's interruptible.
  | borrowed
  | wait_resumed(Ticks?)  // With its deadline.
  | wait_settled(Outcome)
  | woke(Outcome)
  | exited
  | gone

// `next` is the place to write, which holds the oldest event once the ring is full.
pub type Trace {
  ring: List<Event>,
  next: Size = 0,
  recorded: Int = 0,

  // Every event that has been recorded, oldest first.
  pub readonly history: ProofOnly<List<Event>> = proof_only([]),
}
  claim @recorded == @history.size and (@next < @ring.size or @next == 0)
  claim @recorded >= @ring.size or @next == @recorded
  claim @next <= @recorded

  // Going back from `next`, the ring has the latest events.
  claim every at, event in @ring {
    age = if at < @next { @next - at } else { @next - at + @ring.size }
    age > @recorded or event == @history[@recorded - age]
  }

pub spec fn Trace.capacity(self) -> Int { @ring.size }

// Whether this is the earlier trace, with any number of events added to it.
pub spec fn Trace.continues(self, earlier: Trace) -> Bool {
  @capacity() == earlier.capacity()
    and @history.size >= earlier.history.size
    and every i, event in earlier.history { @history[i] == event }
}

pub fn Trace.new(capacity: u32) -> Trace {
  Trace { ring: List.filled(capacity, Event { time: 0, thread_id: 0, depth: 0, kind: :spawned }) }
}

pub fn Trace.is_on(self) -> Bool { @ring.size > 0 }

pub fn Trace.record(edit self, event: Event) {
  require @is_on()
  claim @history == old @history + [event]

  @history = proof_only(@history + [event])
  @ring[@next] = event
  @next = if @next + 1 < @ring.size { @next + 1 } else { 0 }
  @recorded = @recorded.checked_add(1) else overflow_event_count()
}

// It would take centuries to get here, at an event each nanosecond.
fn overflow_event_count() -> never { panic("more than 2^63 events were traced") }

// How many events have been overwritten by later ones.
pub fn Trace.lost(self) -> Int { max(@recorded - @ring.size, 0) }

// The events that are still kept, oldest first.
pub fn Trace.events(self) -> List<Event> {
  claim result.size == min(@history.size, @ring.size) and result == @history[@lost()..]

  if @recorded < @ring.size { @ring[..@next] } else { @ring[@next..] + @ring[..@next] }
}

// Has a line for each event, which is indented by its depth.
Trace is Shown {
  fn text(self) -> Text {
    var lines = @events().map(event => "{event}")
    if @lost() > 0 {
      lines.insert(0, "({@lost().with_noun("earlier event", "earlier events")} lost)")
    }

    lines.join("\n")
  }
}

Event is Shown {
  fn text(self) -> Text {
    time = "{@time}".pad_start(4)
    "{time} thread {@thread_id}  {"| ".repeat(@depth)}{describe(@kind)}"
  }
}

fn describe(kind: EventKind) -> Text {
  match kind {
    :spawned => "spawn"
    :reserved(id, level) => "reserve {level} #{Int(id)}"
    :released(id) => "release #{Int(id)}"
    :queued(id, level, none) => "queue {level} #{Int(id)}"
    :queued(id, level, some(hold)) => "queue {level} #{Int(id)}, held {hold.reason}"
    :started(id, level, delay) | :timer_started(id, level, delay, 0..=1) => {
      "start {level} #{Int(id)}, delayed {delay}"
    }
    :timer_started(id, level, delay, ticks) => {
      "start {level} #{Int(id)}, delayed {delay}, {ticks} ticks"
    }
    :finished(id) => "finish #{Int(id)}"
    :discarded(id, level, delay) => "discard {level} #{Int(id)}, delayed {delay}"
    :timer_set(id, at, none) => "set timer #{Int(id)} for {at}"
    :timer_set(id, at, some(period)) => "set timer #{Int(id)} for {at}, every {period}"
    :timer_moved(id, at) => "move timer #{Int(id)} to {at}"
    :rearmed(id) => "rearm #{Int(id)}"
    :canceled(id) => "cancel #{Int(id)}"
    :level_set(level) => "set level to {level}"
    :entered(region) => "enter {region} region"
    :left(region) => "leave {region} region"
    :wait_began(deadline, false) => "wait {until(deadline)}"
    :wait_began(deadline, true) => "wait {until(deadline)}, interruptible"
    :borrowed => "borrowed from its wait"
    :wait_resumed(deadline) => "return to wait {until(deadline)}"
    :wait_settled(outcome) => "wait settled: {outcome}"
    :woke(outcome) => "wake: {outcome}"
    :exited => "exit"
    :gone => "gone"
  }
}

fn until(deadline: Ticks?) -> Text {
  if deadline is some(time) { "until {time}" } else { "with no deadline" }
}
