// What one thread is in the middle of: its own code, and the procedures that have interrupted it.

import ./levels { Level, Privilege, Region }
import ./refusal { Refusal }

// Names one procedure, from when its record is reserved. Ids count up from 1 and aren't reused.
pub type ProcedureId = distinct Int

// The thread's own code, or one procedure in progress. Each has its own level and regions, so a
// procedure can't undo the protection of the code that it interrupted.
pub data Frame {
  procedure: ProcedureId? = none,
  base_level: Level = :normal,
  level: Level = :normal,
  critical_regions: Int = 0,
  guarded_regions: Int = 0,
}

fn Frame.admits(self, level: Privilege) -> Bool {
  level.is_above(@level) and @guarded_regions == 0 and (@critical_regions == 0 or level == :kernel)
}

fn Frame.is_protected(self) -> Bool {
  @level != @base_level or @critical_regions != 0 or @guarded_regions != 0
}

fn Frame.open_regions(self, region: Region) -> edit Int {
  match region {
    :critical => @critical_regions
    :guarded => @guarded_regions
  }
}

// How many procedures are in progress in a thread, which is at most one for each privilege.
pub type Depth = Int where 0 <= it <= 3

// The running code is frames[depth]. The frames above that one mean nothing.
pub type Context { pub readonly frames: [Frame; 4], pub readonly depth: Depth }
  claim every i in 0..=@depth { i <= Int(@frames[i].base_level) <= Int(@frames[i].level) }

  // No procedure is ever on top of code at its own level or higher, or of a region that holds it
  // off.
  claim every inner in 1..=@depth {
    every outer in 0..inner { may_interrupt(@frames[inner].base_level, @frames[outer]) }
  }

pub spec fn may_interrupt(level: Level, frame: Frame) -> Bool {
  frame.guarded_regions == 0 and match level {
    :kernel => frame.level != :kernel
    :service => frame.critical_regions == 0 and frame.level is :normal | :user
    :user => frame.critical_regions == 0 and frame.level == :normal
    :normal => false
  }
}

pub fn Context.new() -> Context { Context { frames: [Frame {}; 4], depth: 0 } }

pub fn Context.top(self) -> read Frame { @frames[@depth] }

pub fn Context.can_start(self, level: Privilege) -> Bool {
  claim result == may_interrupt(level, @top())

  @top().admits(level)
}

pub fn Context.start(edit self, procedure: ProcedureId, level: Privilege) {
  proved require @can_start(level)

  @depth += 1
  @frames[@depth] = Frame { procedure, base_level: level, level }
}

pub fn Context.finish(edit self, procedure: ProcedureId) {
  if @depth == 0 or @top().procedure != procedure { fail Refusal.not_running }
  if @top().is_protected() { fail Refusal.still_protected }
  @depth -= 1
}

// Returns the level that the running code had before.
pub fn Context.set_level(edit self, level: Level) -> Level {
  if @top().base_level.is_above(level) { fail Refusal.below_own_level }
  replace(edit @frames[@depth].level, level)
}

pub fn Context.enter(edit self, region: Region) { @frames[@depth].open_regions(region) += 1 }

pub fn Context.leave(edit self, region: Region) {
  if @top().open_regions(region) == 0 { fail Refusal.not_in_region }
  @frames[@depth].open_regions(region) -= 1
}
