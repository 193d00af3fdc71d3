// Puts the claims about single calls together, into rules about a whole run. This file is only here
// for its proofs, and the package's users can't import it.

// This covers the whole package. It's here and not in apc.stet, where it would fail an importer's
// release, which doesn't use the package's claims to prove its guards.
must only panic explicitly

import ./apc {
  Dispatcher, Level, Period, Privilege, ProcedureId, Queued, Region, Reservation, Step, Thread,
  Ticks, Timer, Wait,
}

// Dispatchers with different numbers never have a handle in common. A dispatcher has each handle as
// it returns it, and turns away any that it doesn't have. The two can be in any states, so this
// covers a handle that was made long ago, and it means that their handles are never equal.
pub proof fn handles_are_not_shared(ours: Dispatcher<Int>, theirs: Dispatcher<Int>) {
  require not ours.has_same_number(theirs)

  claim every thread: Thread { not (ours.has(thread) and theirs.has(thread)) }
  claim every wait: Wait { not (ours.has_wait(wait) and theirs.has_wait(wait)) }
  claim every timer: Timer { not (ours.has_timer(timer) and theirs.has_timer(timer)) }
  claim every reservation: Reservation {
    not (ours.honors(reservation) and theirs.honors(reservation))
  }
}

// Something that a host can do. Its handles can be any at all, even stale or foreign ones.
pub type Call =
  | spawn
  | exit(Thread)
  | reserve(Thread, Privilege)
  | queue(Size, Int)  // With the position of a reservation that the host holds, and a procedure.
  | release(Size)
  | set_timer(Size, Int, Ticks, Period?)
  | rearm(Timer, Int)
  | move_timer(Timer, Ticks)
  | cancel(Timer)
  | set_level(Thread, Level)
  | enter(Thread, Region)
  | leave(Thread, Region)
  | wait(Thread, Ticks?, Bool)
  | signal(Wait)
  | advance_to(Ticks)
  | poll(Thread)
  | poll_next_ready
  | finish(Thread, ProcedureId)

// A host that keeps a diary of one thread's plain procedures of one level, and of one timer.
pub type Host {
  kernel: Dispatcher<Int>,
  reservations: List<Reservation> = [],
  thread: Thread,
  level: Privilege,
  queued: ProofOnly<List<Int>> = proof_only([]),
  handed_out: ProofOnly<List<Int>> = proof_only([]),

  // The diary also follows the thread's user procedures. Whenever a wait starts its first one, all
  // that are pending are added to `users_let_in`, and `is_in_batch` is true until that wait ends.
  // One that's canceled before its turn is struck out.
  users_let_in: ProofOnly<List<Int>> = proof_only([]),
  users_run: ProofOnly<List<Int>> = proof_only([]),
  is_in_batch: ProofOnly<Bool> = proof_only(false),

  // The procedures that the timer has accepted, and those that have come back in any way.
  timer: Timer,
  given: ProofOnly<List<Int>> = proof_only([]),
  returned: ProofOnly<List<Int>> = proof_only([]),
  tally: ProofOnly<Tally> = proof_only(Tally {}),

  // Whether a move has ever left out a tick that had come and hadn't been reported.
  has_lost_tick: ProofOnly<Bool> = proof_only(false),
}

// What the timer was set for or last moved to, the sum of the ticks that its runs have reported
// since then, and when it last ran.
spec data Tally { at: Int = 0, period: Period? = none, reported: Int = 0, last_run: Int = -1 }

spec fn Tally.first_unreported(self) -> Int { @at + @reported * (@period else 0) }

// Whether the ticks that have been reported are just those that had come by the last run.
spec fn Tally.is_exact(self) -> Bool {
  if @last_run < 0 { return @reported == 0 }
  period = @period else return @reported == 1 and @at <= @last_run
  @reported >= 1 and @at + (@reported - 1) * period <= @last_run < @at + @reported * period
}

// Whether the timer's next tick is the first that hasn't been reported, counting from `at`.
spec fn Host.has_no_drift(self) -> Bool {
  next = @tally.first_unreported()
  @kernel.period_of(@timer) == @tally.period
    and (@tally.period is not none or @tally.reported == 0)
    and if next <= Int.max_value() {
      @kernel.next_tick_of(@timer) == next
    } else {
      @kernel.next_tick_of(@timer) is none
    }
}

spec fn Host.timer_is_sound(self) -> Bool {
  @given == @returned + listed(@kernel.procedure_of(@timer))
    and @tally.is_exact()
    and not @has_lost_tick
    and (not @kernel.has_timer(@timer) or @has_no_drift())
}

spec fn listed(procedure: Int?) -> [Int] {
  if procedure is some(value) { [value] } else { [] }
}

spec fn Host.is_sound(self) -> Bool { @is_sound_but_for_line() and @kernel.tracks(@thread) }

spec fn Host.is_sound_but_for_line(self) -> Bool {
  @queued == @handed_out + plain(@kernel.pending(@thread, @level))
    and @is_in_batch == (@kernel.batch_left(@thread) is not none)
    and @users_let_in == @users_run + @rest_of_batch()
    and @kernel.is_on_time()
    and @kernel.heeds_users()
    and @kernel.heeds_timers()
}

// The procedures that aren't a timer's.
spec fn plain(pending: [Queued<Int>]) -> [Int] {
  procedures(pending.filter(waiting => waiting.timer is none))
}

spec fn procedures(pending: [Queued<Int>]) -> [Int] { pending.map(waiting => waiting.procedure) }

spec fn Host.rest_of_batch(self) -> [Int] {
  @pending_users().first_items(@kernel.batch_left(@thread) else 0)
}

spec fn Host.pending_users(self) -> [Int] { procedures(@kernel.pending(@thread, :user)) }

// Makes any calls on a new dispatcher, while it watches any one thread, level and timer.
pub fn run(
  max_threads: u32,
  max_records: u32,
  max_events: u32,
  calls: [Call],
  thread: Thread,
  level: Privilege,
  timer: Timer,
) -> Host {
  // No call hangs.
  claim terminates

  // What has been run or discarded, followed by what's still pending, is just what was queued. So
  // nothing is lost, repeated, made up or out of order.
  claim result.queued == result.handed_out + plain(result.kernel.pending(thread, level))

  // Once the thread is gone, all of it has been handed out.
  claim if not result.kernel.has(thread) { result.handed_out == result.queued }

  // An interrupted wait runs no user procedure but those that were pending when its first one
  // started, and by the time that it ends it has run all of those that weren't canceled.
  claim result.users_run.size <= result.users_let_in.size
    and result.users_run == result.users_let_in[..result.users_run.size]
  claim if not result.is_in_batch { result.users_run == result.users_let_in }

  // No wait has outlasted its deadline or a user procedure that it permits, and `next_ready` won't
  // miss the thread.
  claim result.kernel.is_on_time() and result.kernel.heeds_users() and result.kernel.tracks(thread)

  // No armed timer has outlasted its tick or its thread.
  claim result.kernel.heeds_timers()

  // Each procedure that the timer accepted has come back once, in order, but for one that it holds.
  claim result.given == result.returned + listed(result.kernel.procedure_of(timer))

  // Its runs have reported each tick once, and none early, and the next is still on its schedule.
  claim result.tally.is_exact() and not result.has_lost_tick
  claim if result.kernel.has_timer(timer) { result.has_no_drift() }

  var host = Host {
    kernel: Dispatcher<Int>.new(max_threads, max_records, max_events),
    thread,
    level,
    timer,
  }

  for call in calls {
    invariant host.is_sound() and host.thread == thread and host.level == level
    invariant host.timer_is_sound() and host.timer == timer

    host.make(call) catch _ {}
  }

  host
}

fn Host.make(edit self, call: Call) {
  proved require @is_sound()
  claim @is_sound()
  claim if (old self).timer_is_sound() { @timer_is_sound() }

  match call {
    :spawn => _ = @kernel.spawn()
    :exit(thread) => @exit(thread)
    :reserve(thread, level) => @reservations.push(@kernel.reserve(thread, level))
    :queue(at, procedure) => if at < @reservations.size {
      @queue(@reservations.remove(at), procedure)
    }
    :release(at) => if at < @reservations.size { @kernel.release(@reservations.remove(at)) }
    :set_timer(position, procedure, at, period) => if position < @reservations.size {
      @set_timer(@reservations.remove(position), procedure, at, period)
    }
    :rearm(timer, procedure) => @rearm(timer, procedure)
    :move_timer(timer, at) => @move_timer(timer, at)
    :cancel(timer) => @cancel(timer)
    :set_level(thread, level) => _ = @kernel.set_level(thread, level)
    :enter(thread, region) => @kernel.enter(thread, region)
    :leave(thread, region) => @kernel.leave(thread, region)
    :wait(thread, deadline, opts_in) => _ = @kernel.wait(thread, deadline, opts_in)
    :signal(wait) => _ = @kernel.signal(wait)
    :advance_to(time) => @advance_to(time)
    :poll(thread) => @poll(thread)
    :poll_next_ready => if @kernel.next_ready() is some(thread) { @poll(thread) }
    :finish(thread, id) => @kernel.finish(thread, id)
  }
}

fn Host.queue(edit self, take reservation: Reservation, procedure: Int) {
  proved require @is_sound()
  claim @is_sound()
  claim if (old self).timer_is_sound() { @timer_is_sound() }

  spec is_watched = @kernel.is_reserved_for(reservation, @thread, @level)
  @queued = proof_only(if is_watched { @queued + [procedure] } else { @queued })
  @kernel.queue(reservation, procedure)
}

fn Host.exit(edit self, thread: Thread) {
  proved require @is_sound()
  claim @is_sound()
  claim if (old self).timer_is_sound() { @timer_is_sound() }

  @kernel.exit(thread)
  proof timers_are_not_plain(old self, self)
}

fn Host.advance_to(edit self, time: Ticks) {
  proved require @is_sound()
  claim @is_sound()
  claim if (old self).timer_is_sound() { @timer_is_sound() }

  @kernel.advance_to(time)
  proof timers_are_not_plain(old self, self)
}

fn Host.set_timer(
  edit self,
  take reservation: Reservation,
  procedure: Int,
  at: Ticks,
  period: Period?,
) {
  proved require @is_sound()
  claim @is_sound()
  claim if (old self).timer_is_sound() { @timer_is_sound() }

  timer = @kernel.set_timer(reservation, procedure, at, period)
  proof timers_are_not_plain(old self, self)
  if timer == @timer {
    @given = proof_only(@given + [procedure])
    @tally = proof_only(Tally { at, period })
  }
}

fn Host.rearm(edit self, timer: Timer, procedure: Int) {
  proved require @is_sound()
  claim @is_sound()
  claim if (old self).timer_is_sound() { @timer_is_sound() }

  refused = @kernel.rearm(timer, procedure)
  proof timers_are_not_plain(old self, self)
  if timer == @timer and refused is none { @given = proof_only(@given + [procedure]) }
}

fn Host.move_timer(edit self, timer: Timer, at: Ticks) {
  proved require @is_sound()
  claim @is_sound()
  claim if (old self).timer_is_sound() { @timer_is_sound() }

  is_moved = @kernel.move_timer(timer, at)
  proof timers_are_not_plain(old self, self)
  if timer == @timer and is_moved {
    spec tick = @tally.first_unreported()
    spec is_kept =
      at == tick or (at < tick and @tally.period is some(period) and (tick - at) % period == 0)
    @has_lost_tick = proof_only(@has_lost_tick or (tick <= @kernel.now and not is_kept))
    @tally = proof_only(Tally { at, period: @tally.period })
  }
}

fn Host.cancel(edit self, timer: Timer) {
  proved require @is_sound()
  claim @is_sound()
  claim if (old self).timer_is_sound() { @timer_is_sound() }

  spec pending = @kernel.pending(@thread, @level)
  spec place = @kernel.place_of(timer, @thread, @level)
  spec users = @kernel.pending(@thread, :user)
  spec user_place = @kernel.place_of(timer, @thread, :user)
  spec left = @kernel.batch_left(@thread) else 0
  prove 0 <= left <= users.size
  procedure = @kernel.cancel(timer)
  if timer == @timer { @returned = proof_only(@returned + listed(procedure)) }
  proof if place is some(at) { removing_keeps_plain(pending, at) }
  proof if user_place is some(at) { removing_keeps_batch(@users_run, users, left, at) }
  @users_let_in = proof_only(
    if user_place is some(at) and at < left {
      @users_let_in.without(@users_run.size + at)
    } else {
      @users_let_in
    }
  )
}

proof fn removing_keeps_plain(pending: [Queued<Int>], at: Int) {
  require pending.get(at)?.timer is not none
  claim plain(pending.without(at)) == plain(pending)
}

proof fn removing_keeps_batch(done: [Int], users: [Queued<Int>], left: Int, at: Int) {
  require 0 <= at < users.size and 0 <= left <= users.size

  spec before = procedures(users)
  spec after = procedures(users.without(at))
  claim if at < left {
    (done + before.first_items(left)).without(done.size + at) == done + after.first_items(left - 1)
  } else {
    after.first_items(left) == before.first_items(left)
  }
}

// Adding timers' procedures to the queues changes neither the plain ones nor a batch.
proof fn timers_are_not_plain(before: Host, after: Host) {
  require after.thread == before.thread and after.level == before.level
  require after.kernel.batch_left(before.thread) == before.kernel.batch_left(before.thread)
  require every level: Privilege {
    earlier = before.kernel.pending(before.thread, level)
    later = after.kernel.pending(before.thread, level)
    later.size >= earlier.size and every i, waiting in later {
      if i < earlier.size { identical(waiting, earlier[i]) } else { waiting.timer is not none }
    }
  }

  claim plain(after.kernel.pending(after.thread, after.level))
    == plain(before.kernel.pending(before.thread, before.level))
  claim after.rest_of_batch() == before.rest_of_batch()

  earlier = before.kernel.pending(before.thread, before.level)
  later = after.kernel.pending(before.thread, before.level)
  prove before.pending_users().is_prefix_of(after.pending_users())
  prove (before.kernel.batch_left(before.thread) else 0) <= before.pending_users().size
  prove identical(later, earlier + later[earlier.size..])
  prove later[earlier.size..].filter(waiting => waiting.timer is none).size == 0
}

// `next_ready` may have just taken the thread out of line.
fn Host.poll(edit self, thread: Thread) {
  proved require @is_sound_but_for_line() and (thread == @thread or @kernel.tracks(@thread))
  claim @is_sound()
  claim if (old self).timer_is_sound() { @timer_is_sound() }

  spec users = @pending_users()
  step = @kernel.poll(thread)
  if step is :run(call) | :discard(call) and call.timer == @timer {
    @returned = proof_only(@returned + [call.procedure])
  }

  if step is :run(call) and call.timer == @timer {
    @tally =
      proof_only(Tally { ..@tally, reported: @tally.reported + call.ticks, last_run: @kernel.now })
  }

  if thread != @thread { return }

  if step is :run(call) | :discard(call) and call.level == @level and call.timer is none {
    @handed_out = proof_only(@handed_out + [call.procedure])
  }

  if step is :run(call) and call.level == :user {
    @users_let_in = proof_only(if @is_in_batch { @users_let_in } else { @users_let_in + users })
    @users_run = proof_only(@users_run + [call.procedure])
    @is_in_batch = proof_only(true)
  }

  if step is :wake(:interrupted) { @is_in_batch = proof_only(false) }
}
