// Levels and regions. These calls apply to the code that's running in the thread, which is its
// innermost procedure if it has one.

part of apc

// Holds off procedures at this level and below. Returns the old level, for the caller to restore.
pub fn Dispatcher.set_level(edit self, thread: Thread, level: Level) -> Level fails Refusal {
  claim never allocates

  claim if not (old self).has(thread) { fails :no_such_thread }
  claim succeeds
    == ((old self).is_awake(thread) and Int(level) >= Int((old self).running(thread).base_level))
  claim keeps_protection(old self, self, thread)
  claim if succeeds {
    result == (old self).running(thread).level
      and @running(thread) == Frame { ..(old self).running(thread), level }
  }

  slot = @live_slot(thread)
  before = @threads[slot].context.set_level(level)
  unmark_unless_ready(edit @ready, slot, @threads[slot])
  @log(slot, :level_set(level))
  @mark_if_ready(slot)
  before
}

// Regions nest, so each `enter` needs its own `leave`.
pub fn Dispatcher.enter(edit self, thread: Thread, region: Region) fails Refusal {
  claim never allocates

  claim if not (old self).has(thread) { fails :no_such_thread }
  claim succeeds == (old self).is_awake(thread)
  claim keeps_protection(old self, self, thread)
  claim if succeeds { opens((old self).running(thread), @running(thread), region) }

  slot = @live_slot(thread)
  @threads[slot].context.enter(region)
  unmark_unless_ready(edit @ready, slot, @threads[slot])
  @log(slot, :entered(region))
}

pub fn Dispatcher.leave(edit self, thread: Thread, region: Region) fails Refusal {
  claim never allocates

  claim if not (old self).has(thread) { fails :no_such_thread }
  claim succeeds == ((old self).is_awake(thread) and is_inside((old self).running(thread), region))
  claim keeps_protection(old self, self, thread)
  claim if succeeds { opens(@running(thread), (old self).running(thread), region) }

  slot = @live_slot(thread)
  @threads[slot].context.leave(region)
  @log(slot, :left(region))
  @mark_if_ready(slot)
}

// The terms that the claims use

// The code that's in progress in live threads keeps its levels and regions, apart from the running
// code of the thread that's `changed`.
spec fn keeps_protection<P: Owned>(
  before: Dispatcher<P>,
  after: Dispatcher<P>,
  changed: Thread?,
) -> Bool {
  after.threads.size == before.threads.size and every slot, state in before.threads {
    every depth in 0..=state.context.depth {
      state.has_exited
        or (changed?.slot == slot and depth == state.context.depth)
        or context.has_same_protection(
          state.context.frames[depth],
          after.threads[slot].context.frames[depth],
        )
    }
  }
}

spec fn is_inside(frame: Frame, region: Region) -> Bool {
  if region == :critical { frame.critical_regions > 0 } else { frame.guarded_regions > 0 }
}

// Whether `inside` is `outside` with one more region of that kind open.
spec fn opens(outside: Frame, inside: Frame, region: Region) -> Bool {
  inside.level == outside.level
    and inside.critical_regions == outside.critical_regions + Int(region == :critical)
    and inside.guarded_regions == outside.guarded_regions + Int(region == :guarded)
}
