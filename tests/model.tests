// A slow, plain version of the rules, which shares no code with the package. Levels are the numbers
// 0 to 3, things are named by their ids, and each call returns its answer as text. It also writes
// the lines that the trace should have.

const user = 1
const kernel = 3
const level_names: [Str; 4] = ["normal", "user", "service", "kernel"]

pub data Request {
  id: Int,
  thread: Int,
  level: Int,
  procedure: Int = 0,
  due_at: Int = 0,
  is_timer: Bool = false,
}

// A timer that isn't over. It has a request while it's armed and not yet queued.
pub data ModelTimer {
  id: Int,
  thread: Int,
  level: Int,
  at: Int,
  period: Int?,
  ticks_reported: Int = 0,
  armed: Request? = none,
}

fn ModelTimer.first_unreported(self) -> Int { @at + @ticks_reported * (@period else 0) }

fn ModelTimer.ticks_to_report(self, now: Int) -> List<Int> {
  var ticks = List<Int>(), tick = @first_unreported()
  while tick <= now {
    ticks.push(tick)
    tick += @period else break
  }

  ticks
}

pub data Sleep {
  thread: Int,
  depth: Int,
  deadline: Int?,
  permits_user: Bool,
  outcome: Text? = none,

  // The thread's user procedures that were queued when the first one started.
  batch: List<Int>? = none,
}

// A thread's own code has the id 0.
pub data Activity {
  id: Int,
  own_level: Int,
  level: Int,
  regions: List<Text> = [],
  sleep: Int? = none,
}

pub data ModelThread { stack: List<Activity>, has_exited: Bool = false }

pub data Model {
  max_threads: Int,
  max_records: Int,
  now: Int = 0,
  threads: Map<Int, ModelThread> = Map(),
  threads_made: Int = 0,
  requests_made: Int = 0,
  reserved: List<Request> = [],
  queued: List<Request> = [],
  sleeps: List<Sleep> = [],

  // In the order last armed.
  timers: List<ModelTimer> = [],
  lines: List<Text> = [],

  // The threads that have work, starting with the one that has waited longest to be polled for it.
  ready: List<Int> = [],
}

pub fn Model.spawn(edit self) -> Text {
  if @threads.size == @max_threads { return "out_of_threads" }
  @threads_made += 1
  @threads[@threads_made] = ModelThread { stack: [Activity { id: 0, own_level: 0, level: 0 }] }
  @log(@threads_made, "spawn")
  "{@threads_made}"
}

pub fn Model.exit(edit self, thread: Int) -> Text {
  if @threads.has(thread) and @thread(thread).stack.size > 1 { return "in_procedure" }
  if @why_cannot_act(thread) is some(why) { return why }
  @thread(thread).has_exited = true
  @log(thread, "exit")
  @end_timers(thread)
  "ok"
}

fn Model.end_timers(edit self, thread: Int) {
  for position, timer in copy @timers {
    if timer.thread != thread { continue }
    if @is_idle(timer) { @log(thread, "release #{timer.id}") } else { @queue_timer(position) }
  }

  @timers.retain(timer => timer.thread != thread)
}

pub fn Model.reserve(edit self, thread: Int, level: Int) -> Text {
  if @why_dead(thread) is some(why) { return why }
  if @records().size == @max_records { return "out_of_records" }
  @requests_made += 1
  @reserved.push(Request { id: @requests_made, thread, level })
  @log(thread, "reserve {level_names[level]} #{@requests_made}")
  "{@requests_made}"
}

pub fn Model.queue(edit self, position: Int, procedure: Int) {
  @enqueue(Request { ..@reserved.remove(position), procedure, due_at: @now })
}

fn Model.enqueue(edit self, request: Request) {
  @queued.push(request)
  @log(request.thread, "queue {describe(request)}{@why_held(request)}")
  @interrupt_sleeps()
  @update_ready()
}

pub fn Model.set_timer(edit self, position: Int, procedure: Int, at: Int, period: Int?) {
  Request { id, thread, level, .. } = @reserved.remove(position)
  repeats = if period is some(ticks) { ", every {ticks}" } else { "" }
  @log(thread, "set timer #{id} for {at}{repeats}")
  @arm(ModelTimer { id, thread, level, at, period }, procedure)
  if @thread(thread).has_exited { @end_timers(thread) }
}

pub fn Model.rearm(edit self, id: Int, procedure: Int) -> Int? {
  position = @timers.find_where(timer => timer.id == id) else return procedure
  if not @is_idle(@timers[position]) { return procedure }
  @log(@timers[position].thread, "rearm #{id}")
  @arm(@timers.remove(position), procedure)
  none
}

pub fn Model.move_timer(edit self, id: Int, at: Int) -> Bool {
  position = @timers.find_where(timer => timer.id == id) else return false
  timer = @timers[position]
  if @queued.any(request => request.id == id) { return false }
  moved = ModelTimer { ..timer, at, ticks_reported: 0 }
  kept = moved.ticks_to_report(@now)
  if not timer.ticks_to_report(@now).all(tick => kept.has(tick)) { return false }

  @log(timer.thread, "move timer #{id} to {at}")
  if timer.armed is some(request) {
    @timers.remove(position)
    @arm(moved, request.procedure)
  } else {
    @timers[position] = moved
  }

  true
}

pub fn Model.cancel(edit self, id: Int) -> Int? {
  timer = @timers.remove(try @timers.find_where(timer => timer.id == id))
  @log(timer.thread, "cancel #{id}")
  position = @queued.find_where(request => request.id == id) else return timer.armed?.procedure
  @queued.remove(position).procedure
}

fn Model.is_idle(self, timer: ModelTimer) -> Bool {
  timer.armed is none and not @queued.any(request => request.id == timer.id)
}

fn Model.arm(edit self, timer: ModelTimer, procedure: Int) {
  ModelTimer { id, thread, level, .. } = timer
  armed = Request { id, thread, level, procedure, is_timer: true }
  @timers.push(ModelTimer { ..timer, armed })
  @catch_up()
}

fn Model.queue_timer(edit self, position: Int) {
  edit timer = @timers[position]
  request = timer.armed.take() else return
  @enqueue(Request { ..request, due_at: min(timer.first_unreported(), @now) })
}

pub fn Model.release(edit self, position: Int) {
  request = @reserved.remove(position)
  @log(request.thread, "release #{request.id}")
}

pub fn Model.set_level(edit self, thread: Int, level: Int) -> Text {
  if @why_cannot_act(thread) is some(why) { return why }
  if level < @top(thread).own_level { return "below_own_level" }
  @log(thread, "set level to {level_names[level]}")
  "{replace(edit @top(thread).level, level)}"
}

pub fn Model.enter(edit self, thread: Int, region: Str) -> Text {
  if @why_cannot_act(thread) is some(why) { return why }
  @top(thread).regions.push(region)
  @log(thread, "enter {region} region")
  "ok"
}

pub fn Model.leave(edit self, thread: Int, region: Str) -> Text {
  if @why_cannot_act(thread) is some(why) { return why }
  position = @top(thread).regions.find_where(open => open == region) else return "not_in_region"
  @top(thread).regions.remove(position)
  @log(thread, "leave {region} region")
  "ok"
}

pub fn Model.wait(edit self, thread: Int, deadline: Int?, opts_in: Bool) -> Text {
  if @why_cannot_act(thread) is some(why) { return why }
  permits_user = opts_in and @allows(thread, user)
  @sleeps.push(Sleep { thread, depth: @thread(thread).stack.size - 1, deadline, permits_user })
  @log(thread, "wait {until(deadline)}{if opts_in { ", interruptible" } else { "" }}")
  @top(thread).sleep = @sleeps.size - 1
  @interrupt_sleeps()
  @catch_up()
  "ok"
}

pub fn Model.signal(edit self, sleep: Int) -> Bool {
  if @sleeps[sleep].outcome is not none { return false }
  @settle(sleep, "signaled")
  true
}

pub fn Model.advance_to(edit self, time: Int) {
  @now = time
  @catch_up()
}

pub fn Model.next_ready(edit self) -> Int? {
  if @ready.is_empty() { none } else { @ready.remove(0) }
}

// Has to follow each call. Only `advance_to` gives work to several threads, and it does so in turn.
pub fn Model.update_ready(edit self) {
  var ready = @ready.filter(thread => @threads.has(thread) and @has_work(thread))
  for thread in @threads.keys() {
    if @has_work(thread) { ready.push_unique(thread) }
  }

  @ready = ready
}

pub fn Model.poll(edit self, thread: Int) -> Text {
  if not @threads.has(thread) { return "no_such_thread" }
  if not @has_work(thread) { return "nothing" }
  @ready.retain(other => other != thread)

  if @next_request(thread) is some(request) {
    if request.level == user
        and @top(thread).sleep is some(sleep)
        and @sleeps[sleep].batch is none {
      users = @queued.filter(other => other.thread == thread and other.level == user)
      @sleeps[sleep].batch = users.map(other => other.procedure)
    }

    @queued.retain(other => other.id != request.id)
    ticks = @report_ticks(request)
    details = "{request.procedure} as {request.id} at level {request.level}"
      + " after {@now - request.due_at} for {if request.is_timer { "timer" } else { "none" }}"
      + " with ticks={ticks}"
    line = "{describe(request)}, delayed {@now - request.due_at}"
    if @thread(thread).has_exited {
      @log(thread, "discard {line}")
      return "discard {details}"
    }

    if @open_sleep(thread) is not none { @log(thread, "borrowed from its wait") }
    @log(thread, "start {line}{if ticks > 1 { ", {ticks} ticks" } else { "" }}")
    @thread(thread).stack
      .push(Activity { id: request.id, own_level: request.level, level: request.level })
    return "run {details}"
  }

  if @outcome(thread) is some(outcome) {
    @top(thread).sleep = none
    @log(thread, "wake: {outcome}")
    return "wake {outcome}"
  }

  @log(thread, "gone")
  _ = @threads.swap_remove(thread)
  "gone"
}

fn Model.report_ticks(edit self, request: Request) -> Int {
  position = @timers.find_where(timer => timer.id == request.id) else return 0
  if @timers[position].period is none {
    @timers.remove(position)
    return 1
  }

  edit timer = @timers[position]
  before = timer.ticks_reported
  while timer.first_unreported() <= @now { timer.ticks_reported += 1 }
  timer.ticks_reported - before
}

pub fn Model.finish(edit self, thread: Int, id: Int) -> Text {
  if @why_dead(thread) is some(why) { return why }
  top = @top(thread)
  if id == 0 or top.id != id { return "not_running" }
  if top.sleep is not none { return "waiting" }
  if top.level != top.own_level or top.regions != [] { return "still_protected" }
  _ = @thread(thread).stack.pop()
  @log(thread, "finish #{id}")
  if @open_sleep(thread) is some(sleep) { @log(thread, "return to wait {until(sleep.deadline)}") }
  "ok"
}

pub fn Model.has_work(self, thread: Int) -> Bool {
  @next_request(thread) is not none
    or @outcome(thread) is not none
    or (@thread(thread).has_exited and @records_of(thread) == 0)
}

pub fn Model.records_of(self, thread: Int) -> Int {
  @records().count((_, owner) => owner == thread)
}

// The thread that each record in use is for, by its id.
pub fn Model.records(self) -> Map<Int, Int> {
  var records = Map.of(@reserved + @queued, request => (request.id, request.thread))
  for timer in @timers { records[timer.id] = timer.thread }
  records
}

pub fn Model.next_deadline(self) -> Int? { (try @agenda().first()).0 }

// All that's waiting for the clock, in order: its time, whether it's a wait, and its position.
fn Model.agenda(self) -> List<(Int, Bool, Int)> {
  var agenda = List<(Int, Bool, Int)>()
  for position, timer in @timers {
    if timer.armed is not none { agenda.push((timer.first_unreported(), false, position)) }
  }

  for position, sleep in @sleeps {
    if sleep.outcome is none and sleep.deadline is some(time) {
      agenda.push((time, true, position))
    }
  }

  agenda.sorted()
}

fn Model.next_request(self, thread: Int) -> Request? {
  for level in reverse user..=kernel {
    may_run = @allows(thread, level) and (level != user or @outcome(thread) == "interrupted")
    for request in @queued {
      if request.thread == thread
          and request.level == level
          and ((may_run and not @is_too_late(request)) or @thread(thread).has_exited) {
        return request
      }
    }
  }

  none
}

fn Model.is_too_late(self, request: Request) -> Bool {
  request.level == user
    and @top(request.thread).sleep is some(sleep)
    and @sleeps[sleep].batch is some(batch)
    and not batch.has(request.procedure)
}

// This asks everything that's in progress in the thread, where the package asks only the innermost.
fn Model.allows(self, thread: Int, level: Int) -> Bool {
  @thread(thread).stack.all(activity => {
    level > activity.level
      and activity.regions.all(region => region == "critical" and level == kernel)
  })
}

fn Model.interrupt_sleeps(edit self) {
  for request in copy @queued {
    sleep = @thread(request.thread).stack[0].sleep else continue
    if request.level == user and @sleeps[sleep].permits_user and @sleeps[sleep].outcome is none {
      @settle(sleep, "interrupted")
    }
  }
}

fn Model.catch_up(edit self) {
  while @agenda().first() is some((time, is_wait, position)) and time <= @now {
    if is_wait { @settle(position, "timed_out") } else { @queue_timer(position) }
  }
}

fn Model.settle(edit self, sleep: Int, outcome: Str) {
  @sleeps[sleep].outcome = outcome
  @log_at(@sleeps[sleep].thread, @sleeps[sleep].depth, "wait settled: {outcome}")
  @update_ready()
}

fn Model.why_held(self, request: Request) -> Text {
  ModelThread { stack, has_exited } = @thread(request.thread)
  if has_exited { return "" }
  if stack.any(activity => activity.level >= request.level) {
    return ", held by the thread's level"
  }

  regions = stack.flat_map(activity => activity.regions)
  if regions.has("guarded") { return ", held by a guarded region" }
  if regions.has("critical") and request.level != kernel { return ", held by a critical region" }

  is_welcome = (@outcome(request.thread) == "interrupted" and not @is_too_late(request))
    or @open_sleep(request.thread)?.permits_user == true
  if request.level == user and not is_welcome { ", held for an interruptible wait" } else { "" }
}

fn Model.log(edit self, thread: Int, what: Str) {
  @log_at(thread, @thread(thread).stack.size - 1, what)
}

fn Model.log_at(edit self, thread: Int, depth: Int, what: Str) {
  @lines.push("{"{@now}".pad_start(4)} thread {thread}  {"| ".repeat(depth)}{what}")
}

fn describe(request: Request) -> Text { "{level_names[request.level]} #{request.id}" }

fn until(deadline: Int?) -> Text {
  if deadline is some(time) { "until {time}" } else { "with no deadline" }
}

fn Model.why_dead(self, thread: Int) -> Text? {
  if not @threads.has(thread) { return "no_such_thread" }
  if @thread(thread).has_exited { "exited" } else { none }
}

fn Model.why_cannot_act(self, thread: Int) -> Text? {
  if @why_dead(thread) is some(why) { return why }
  if @top(thread).sleep is none { none } else { "waiting" }
}

fn Model.outcome(self, thread: Int) -> Text? { @sleeps[try @top(thread).sleep].outcome }

fn Model.open_sleep(self, thread: Int) -> Sleep? {
  sleep = @sleeps[try @top(thread).sleep]
  if sleep.outcome is none { sleep } else { none }
}

fn Model.thread(self, id: Int) -> edit ModelThread {
  @threads.get(id) else panic("the thread is gone")
}

pub fn Model.top(self, thread: Int) -> edit Activity {
  edit stack = @thread(thread).stack
  stack[stack.size - 1]
}
