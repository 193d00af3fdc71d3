// Several threads make random calls, in a dispatcher and in the plain model, which have to agree.

import apc {
  Delivery, Dispatcher, Hold, Level, Period, Privilege, ProcedureId, Refusal, Region, Reservation,
  Status, Thread, Timer, Wait,
}
import random
import ./model { Model }

const max_threads = 4
const max_records = 12

// The trace wraps many times in a run, but has room for all that one step adds.
const trace_size = 37

// Procedures are numbered as they're handed over. `sent` and `received` list the plain ones by
// thread and level, and `returned` has all that came back. None of those depends on the model.
type Trial {
  rng: random.Rng,
  max_events: u32,
  timer_share: F64,
  kernel: Dispatcher<Int>,
  plain: Model = Model { max_threads, max_records },
  threads: List<Thread> = [],
  reservations: List<Reservation> = [],
  waits: List<Wait> = [],
  timers: Map<Int, Timer> = Map(),
  procedures_made: Int = 0,
  returned: List<Int> = [],
  sent: Map<(Int, Int), List<Int>> = Map(),
  received: Map<(Int, Int), List<Int>> = Map(),
  seen: Set<Text> = Set(),
  lines_compared: Int = 0,

  // For each thread that has work, how many times `next_ready` has returned another one instead,
  // since it was last polled.
  passed_over: Map<Int, Int> = Map(),
}

test "short runs agree with the model" (seed: u32) {
  _ = run(seed, steps: 200, max_events: each(0, trace_size), timer_share: each(0.0, 0.6))
}

test "a long run agrees with the model, and reaches every case" {
  seen = run(1, steps: 20_000, max_events: trace_size, timer_share: 0.0)
  for answer in ["run", "discard", "gone", "signaled", "timed_out", "interrupted", "depth=3"] {
    expect seen.has(answer)
  }

  for refusal in Refusal.all { expect refusal == :time_reversed or seen.has(refusal.name) }
  for hold in Hold.all { expect seen.has("held {hold.reason}") }
  for word in ["borrowed", "return", "release"] { expect seen.has(word) }
}

test "a long run with timers agrees with the model, and reaches their cases" {
  seen = run(1, steps: 20_000, max_events: trace_size, timer_share: 0.4)
  for word in ["timer", "rearm", "cancel", "ticks=2", "discard", "interrupted"] {
    expect seen.has(word)
  }

  expect seen.has("moved=true") and seen.has("moved=false")
}

// Returns the words in the answers and the trace that came up. `timer_share` is the chance that a
// request is completed by setting a timer.
fn run(seed: u32, steps: Int, max_events: u32, timer_share: F64) -> Set<Text> {
  kernel = Dispatcher<Int>.new(max_threads, max_records, max_events)
  var trial = Trial { rng: random.new(seed), max_events, timer_share, kernel }
  trial.spawn()
  for _ in 0..steps {
    trial.step()
    trial.compare_states()
  }

  trial.shut_down()

  // Every procedure came out exactly once, in its own thread, and in order within its level.
  expect trial.returned.sorted() == List.filled_by(trial.procedures_made, i => i + 1)
  expect trial.received == trial.sent
  expect trial.kernel.free_records() == max_records
  trial.seen
}

// What a step can do. Each action's chance is in proportion to its weight.
table Action         | weight: Size {
  exit               | 1
  spawn              | 3
  reserve            | 16
  complete           | 15
  change_protection  | 6
  drop_protection    | 7
  wait               | 10
  signal_recent_wait | 5
  signal_thread      | 3
  advance            | 5
  poll               | 7
  serve_one          | 12
  rearm              | 8
  cancel             | 2
  move_timer         | 8
  finish             | 10
}

// Has each action as many times as its weight.
const weighted_actions: List<Action> =
  Action.all.flat_map(action => List.filled(action.weight, action))

fn Trial.step(edit self) {
  thread = @pick_thread()
  match weighted_actions[@rng.below(weighted_actions.size)] {
    :exit => @compare(@plain.exit(thread.id), done(() => @kernel.exit(thread)))
    :spawn => @spawn()
    :reserve => @reserve(thread)
    :complete => if @reservations.size > 0 { @complete(@rng.below(@reservations.size)) }
    :change_protection => @change_protection(thread)
    :drop_protection => @drop_protection(thread)
    :wait => @wait(thread)
    :signal_recent_wait => if @waits.size > 0 {
      @signal(@waits.size - 1 - @rng.below(min(@waits.size, 8)))
    }
    :signal_thread => if @plain.threads.has(thread.id)
        and @plain.top(thread.id).sleep is some(wait) {
      @signal(wait)
    }
    :advance => {
      @plain.advance_to(@plain.now + @rng.below(4))
      @kernel.advance_to(@plain.now)
    }
    :poll => @poll(thread)
    :serve_one => @serve_one()
    :rearm => if @pick_timer() is some(timer) { @rearm(timer) }
    :cancel => if @pick_timer() is some(timer) { @cancel(timer) }
    :move_timer => if @pick_timer() is some(timer) { @move_timer(timer) }
    :finish => @finish(thread, is_mistaken: @rng.chance(0.1))
  }
}

// Now and then, this picks one that's gone.
fn Trial.pick_thread(edit self) -> Thread {
  if @rng.chance(0.95) and @rng.choice(@plain.threads.keys()) is some(id) {
    return @threads[id - 1]
  }

  @threads[@rng.below(@threads.size)]
}

fn Trial.spawn(edit self) {
  @compare(
    @plain.spawn(),
    answer(() => {
      thread = @kernel.spawn()
      @threads.push(thread)
      "{thread.id}"
    }),
  )
}

fn Trial.reserve(edit self, thread: Thread) {
  level: Privilege = Level.all[1 + @rng.below(3)]
  @compare(
    @plain.reserve(thread.id, Int(level)),
    answer(() => {
      reservation = @kernel.reserve(thread, level)
      id = Int(reservation.id)
      @reservations.push(reservation)
      "{id}"
    }),
  )
}

fn Trial.complete(edit self, position: Int) {
  reservation = @reservations.remove(position)
  if @rng.chance(0.1) {
    @kernel.release(reservation)
    @plain.release(position)
  } else if @rng.chance(@timer_share) {
    procedure = @new_procedure()
    at = @pick_tick()
    period = Period.of(@rng.below(6))
    timer = @kernel.set_timer(reservation, procedure, at, period)
    @timers[Int(timer.id)] = timer
    @plain.set_timer(position, procedure, at, period)
  } else {
    procedure = @new_procedure()
    request = @plain.reserved[position]
    @sent.get_or_insert((request.thread, request.level), []).push(procedure)
    @kernel.queue(reservation, procedure)
    @plain.queue(position, procedure)
  }

  @plain.update_ready()
}

// Now and then, this picks one that's over.
fn Trial.pick_timer(edit self) -> Timer? {
  if @rng.chance(0.8) and @rng.choice(@plain.timers) is some(timer) { return @timers.get(timer.id) }
  @timers.get(try @rng.choice(@timers.keys()))
}

fn Trial.rearm(edit self, timer: Timer) {
  procedure = @new_procedure()
  refused = @kernel.rearm(timer, procedure)
  expect refused == @plain.rearm(Int(timer.id), procedure)
  if refused is some(returned) { @returned.push(returned) }
}

fn Trial.move_timer(edit self, timer: Timer) {
  at = @pick_tick()
  is_moved = @kernel.move_timer(timer, at)
  @compare("moved={@plain.move_timer(Int(timer.id), at)}", "moved={is_moved}")
}

// Some are in the past.
fn Trial.pick_tick(edit self) -> Int { max(0, @plain.now - 3 + @rng.below(12)) }

fn Trial.cancel(edit self, timer: Timer) {
  procedure = @kernel.cancel(timer)
  expect procedure == @plain.cancel(Int(timer.id))
  if procedure is some(returned) { @returned.push(returned) }
  @update_ready()
}

fn Trial.new_procedure(edit self) -> Int {
  @procedures_made += 1
  @procedures_made
}

fn Trial.change_protection(edit self, thread: Thread) {
  region = Region.all[@rng.below(2)]
  match @rng.below(3) {
    0 => @compare(@plain.enter(thread.id, region.name), done(() => @kernel.enter(thread, region)))
    1 => @leave(thread, region)
    else => @set_level(thread, Level.all[@rng.below(4)])
  }
}

fn Trial.drop_protection(edit self, thread: Thread) {
  for region in Region.all { @leave(thread, region) }
  for level in reverse Level.all { @set_level(thread, level) }
}

fn Trial.leave(edit self, thread: Thread, region: Region) {
  @compare(@plain.leave(thread.id, region.name), done(() => @kernel.leave(thread, region)))
}

fn Trial.set_level(edit self, thread: Thread, level: Level) {
  before = answer(() => "{Int(@kernel.set_level(thread, level))}")
  @compare(@plain.set_level(thread.id, Int(level)), before)
}

fn Trial.wait(edit self, thread: Thread) {
  deadline: Int? = if @rng.chance(0.8) { max(0, @plain.now - 1 + @rng.below(10)) } else { none }
  opts_in = @rng.chance(0.6)
  began = done(() => @waits.push(@kernel.wait(thread, deadline, opts_in)))
  @compare(@plain.wait(thread.id, deadline, opts_in), began)
}

fn Trial.signal(edit self, wait: Int) { expect @kernel.signal(@waits[wait]) == @plain.signal(wait) }

fn Trial.serve_one(edit self) {
  chosen = @kernel.next_ready()
  expect chosen?.id == @plain.next_ready()
  if chosen is some(thread) {
    expect @plain.has_work(thread.id)
    @check_turn(thread)
    @poll(thread)
  } else {
    expect @plain.threads.all((id, _) => not @plain.has_work(id))
  }
}

// A thread with work waits for each of the others once at most.
fn Trial.check_turn(edit self, chosen: Thread) {
  for id in @plain.threads.keys() {
    if id != chosen.id and @plain.has_work(id) { @passed_over.increment(id) }
  }

  expect @passed_over.all((_, count) => count < max_threads)
}

fn Trial.poll(edit self, thread: Thread) {
  @passed_over[thread.id] = 0
  step = answer(() => match @kernel.poll(thread) {
    :run(call) => "run {@receive(thread, call)}"
    :discard(call) => "discard {@receive(thread, call)}"
    :wake(outcome) => "wake {outcome}"
    :gone => "gone"
    :nothing => "nothing"
  })

  @compare(@plain.poll(thread.id), step)
}

fn Trial.receive(edit self, thread: Thread, call: Delivery<Int>) -> Text {
  @returned.push(call.procedure)
  expect call.timer == @timers.get(Int(call.id))
  if call.timer is none {
    @received.get_or_insert((thread.id, Int(call.level)), []).push(call.procedure)
  }

  "{call.procedure} as {Int(call.id)} at level {Int(call.level)} after {call.delay}"
    + " for {if call.timer is none { "none" } else { "timer" }} with ticks={call.ticks}"
}

fn Trial.finish(edit self, thread: Thread, is_mistaken: Bool) {
  running = if @plain.threads.has(thread.id) { @plain.top(thread.id).id } else { 0 }
  id = running - Int(is_mistaken)
  @compare(@plain.finish(thread.id, id), done(() => @kernel.finish(thread, ProcedureId(id))))
}

// Brings every thread back to its own code, and has it exit.
fn Trial.shut_down(edit self) {
  for wait in 0..@waits.size { @signal(wait) }
  @compare_traces()
  while @reservations.size > 0 {
    @complete(0)
    @compare_traces()
  }

  while @plain.threads.size > 0 {
    thread = @pick_thread()
    @drop_protection(thread)
    @finish(thread, is_mistaken: false)
    @compare(@plain.exit(thread.id), done(() => @kernel.exit(thread)))
    @serve_one()
    @compare_traces()
  }
}

fn Trial.compare(edit self, expected: Str, actual: Str) {
  expect actual == expected
  for word in actual.words() { @seen.add(word) }
  @update_ready()
}

fn Trial.update_ready(edit self) {
  @plain.update_ready()
  @passed_over.retain((id, _) => @plain.threads.has(id) and @plain.has_work(id))
}

// Compares the events that have been added since the last time.
fn Trial.compare_traces(edit self) {
  events = @kernel.trace.events()
  expect events.size == min(@plain.lines.size, @max_events)
  if @max_events == 0 { return }
  expect @kernel.trace.lost() == @plain.lines.size - events.size

  expected = @plain.lines[@lines_compared..]
  expect events.last_items(expected.size).map(event => "{event}") == expected
  for line in expected {
    for word in line.words() { @seen.add(word) }
    if line.cut_text(", ").1 is some(reason) { @seen.add(reason) }
  }

  @lines_compared = @plain.lines.size
}

fn Trial.compare_states(edit self) {
  @compare_traces()
  expect @kernel.next_deadline() == @plain.next_deadline()
  expect @kernel.free_records() == max_records - @plain.records().size
  for id, thread in @plain.threads {
    @seen.add("depth={thread.stack.size - 1}")
    expect @kernel.status(@threads[id - 1]) == Status {
      level: Level.all[@plain.top(id).level],
      procedures_in_progress: thread.stack.size - 1,
      is_waiting: @plain.top(id).sleep is not none,
      has_exited: thread.has_exited,
      records: @plain.records_of(id),
    }
  }
}

fn answer(call: fn() -> Text fails Refusal) -> Text {
  call() catch refusal { refusal.name }
}

fn done(call: fn() fails Refusal) -> Text {
  call() catch refusal { return refusal.name }
  "ok"
}
