// What one thread is in the middle of: its own code, and the procedures that have interrupted it.

import ./levels { Level, Privilege, Region }
import ./refusal { Refusal }
import ./ticks { Ticks }

// Names one procedure, from when its record is reserved. Ids count up from 1 and aren't reused.
pub type ProcedureId = distinct Int

// Why a wait ended.
pub type Outcome = signaled | timed_out | interrupted

// A wait is settled once it has an outcome, but it only ends when no procedure needs the thread.
pub data WaitState { id: Int, deadline: Ticks?, is_interruptible: Bool, outcome: Outcome? = none }

// The thread's own code, or one procedure in progress. Each has its own level, regions and wait, so
// a procedure can't disturb those of the code that it interrupted.
pub data Frame {
  procedure: ProcedureId? = none,
  base_level: Level = :normal,
  level: Level = :normal,
  critical_regions: Int = 0,
  guarded_regions: Int = 0,
  wait: WaitState? = none,
}

// Why a procedure can't start yet.
pub table Hold    | reason: Str {
  level           | "by the thread's level"
  guarded_region  | "by a guarded region"
  critical_region | "by a critical region"
  needs_wait      | "for an interruptible wait"
}

fn Frame.hold(self, level: Privilege) -> Hold? {
  if not level.is_above(@level) { return :level }
  if @guarded_regions != 0 { return :guarded_region }
  if @critical_regions != 0 and level != :kernel { return :critical_region }
  none
}

fn Frame.is_protected(self) -> Bool {
  @level != @base_level or @critical_regions != 0 or @guarded_regions != 0
}

fn Frame.open_regions(self, region: Region) -> edit Int {
  match region {
    :critical => @critical_regions
    :guarded => @guarded_regions
  }
}

// How many procedures are in progress in a thread, which is at most one for each privilege.
pub type Depth = Int where 0 <= it <= 3

// The running code is frames[depth]. The frames above that one are unused.
pub type Context { pub readonly frames: [Frame; 4], pub readonly depth: Depth }
  claim every i in 0..=@depth { i <= Int(@frames[i].base_level) <= Int(@frames[i].level) }

  // No procedure is ever on top of code at its own level or higher, or of a region that holds it
  // off.
  claim every inner in 1..=@depth {
    every outer in 0..inner { may_interrupt(@frames[inner].base_level, @frames[outer]) }
  }

  // Only a wait that opted in is ever interrupted, and then nothing holds user procedures off.
  claim every frame in @frames {
    if frame.wait is some(wait) and wait.outcome == :interrupted { permits_user(frame) }
  }

  claim every i in @depth + 1..4 { @frames[i].wait is none }
  claim every frame in @frames { frame.critical_regions >= 0 and frame.guarded_regions >= 0 }

// Each wait is still there, with its deadline and any outcome that it had. The one exception is
// that a settled wait may have ended, if nothing was on top of it.
pub spec fn keeps_waits(before: Context, after: Context) -> Bool {
  every i in 0..4 {
    if before.frames[i].wait is some(was) {
      if after.frames[i].wait is some(wait) {
        wait.id == was.id
          and wait.deadline == was.deadline
          and (was.outcome is none or wait.outcome == was.outcome)
      } else {
        was.outcome is not none and i == before.depth
      }
    }
  }
}

pub spec fn keeps_procedures(before: Context, after: Context) -> Bool {
  after.depth >= before.depth and every i in 0..=before.depth {
    after.frames[i].procedure == before.frames[i].procedure
      and after.frames[i].base_level == before.frames[i].base_level
  }
}

pub spec fn has_same_protection(a: Frame, b: Frame) -> Bool {
  a.level == b.level
    and a.critical_regions == b.critical_regions
    and a.guarded_regions == b.guarded_regions
}

pub spec fn may_interrupt(level: Level, frame: Frame) -> Bool {
  frame.guarded_regions == 0 and match level {
    :kernel => frame.level != :kernel
    :service => frame.critical_regions == 0 and frame.level is :normal | :user
    :user => frame.critical_regions == 0
      and frame.level == :normal
      and frame.wait is some(wait)
      and wait.is_interruptible
      and wait.outcome == :interrupted
    :normal => false
  }
}

// Whether the code is in a wait that opted in, with nothing that holds user procedures off.
pub spec fn permits_user(frame: Frame) -> Bool {
  frame.wait is some(wait)
    and wait.is_interruptible
    and frame.level == :normal
    and frame.critical_regions == 0
    and frame.guarded_regions == 0
}

pub fn Context.new() -> Context { Context { frames: [Frame {}; 4], depth: 0 } }

pub fn Context.top(self) -> read Frame { @frames[@depth] }

pub fn Context.hold(self, level: Privilege) -> Hold? {
  if @top().hold(level) is some(hold) { return hold }
  if level == :user and @outcome() != :interrupted { :needs_wait } else { none }
}

pub fn Context.can_start(self, level: Privilege) -> Bool {
  claim result == may_interrupt(level, @top())

  @hold(level) is none
}

pub fn Context.start(edit self, procedure: ProcedureId, level: Privilege) {
  proved require @can_start(level)

  @depth += 1
  @frames[@depth] = Frame { procedure, base_level: level, level }
}

pub fn Context.finish(edit self, procedure: ProcedureId) {
  if @depth == 0 or @top().procedure != procedure { fail Refusal.not_running }
  @check_awake()
  if @top().is_protected() { fail Refusal.still_protected }
  @depth -= 1
}

// Returns the level that the running code had before.
pub fn Context.set_level(edit self, level: Level) -> Level {
  @check_awake()
  if @top().base_level.is_above(level) { fail Refusal.below_own_level }
  replace(edit @frames[@depth].level, level)
}

pub fn Context.enter(edit self, region: Region) {
  @check_awake()
  @frames[@depth].open_regions(region) += 1
}

pub fn Context.leave(edit self, region: Region) {
  @check_awake()
  if @top().open_regions(region) == 0 { fail Refusal.not_in_region }
  @frames[@depth].open_regions(region) -= 1
}

pub fn Context.begin_wait(edit self, id: Int, deadline: Ticks?, is_interruptible: Bool) {
  @check_awake()
  @frames[@depth].wait = WaitState { id, deadline, is_interruptible }
}

pub fn Context.unsettled_wait(self, depth: Depth) -> read WaitState? {
  if @frames[depth].wait is some(wait) and wait.outcome is none { wait } else { none }
}

// The wait that the innermost code is asleep in.
pub fn Context.innermost_unsettled_wait(self) -> read WaitState? { @unsettled_wait(@depth) }

// Whether a user procedure would interrupt the wait of the thread's own code. It does so even while
// the thread is borrowed, and then starts once the thread is given back.
pub fn Context.invites_user(self) -> Bool {
  claim result == (@unsettled_wait(0) is not none and permits_user(@frames[0]))

  @unsettled_wait(0) is some(wait) and wait.is_interruptible and @frames[0].hold(:user) is none
}

pub fn Context.settle(edit self, depth: Depth, outcome: Outcome) {
  require @unsettled_wait(depth) is not none
  proved require if outcome == :interrupted { depth == 0 and @invites_user() }

  if edit @frames[depth].wait is some(wait) { wait.outcome = outcome }
}

// The outcome of the innermost code's wait, if it's in one that has been settled.
pub fn Context.outcome(self) -> Outcome? { (try @top().wait).outcome }

pub fn Context.end_wait(edit self) {
  proved require @outcome() is not none

  @frames[@depth].wait = none
}

pub fn Context.check_awake(self) {
  if @top().wait is not none { fail Refusal.waiting }
}
