// When a timer ticks.

import ./ticks { Ticks }

// The time between a repeating timer's ticks.
pub type Period = Int where it >= 1

// `next_tick` is the first one that hasn't been reported, or none if there will never be another.
pub data Schedule { next_tick: Ticks? = none, period: Period? = none }

pub fn Schedule.is_due(self, now: Ticks) -> Bool { @next_tick is some(tick) and tick <= now }

// Whether starting again from `at` would lose a tick that has come and hasn't been reported.
pub fn Schedule.would_lose_tick(self, at: Ticks, now: Ticks) -> Bool {
  claim never panics
  claim result == not keeps_ticks(self, Schedule { ..self, next_tick: at }, now)

  if not @is_due(now) { return false }
  first = @next_tick else never

  // If any tick is lost, this one is.
  prove @ticks_at(first)
  period = @period else return at != first
  at > first or (first - at) % period != 0
}

// Counts the ticks that the clock has reached, and moves past them. There can be 2^63, which is one
// too many for an Int.
pub fn Schedule.report(edit self, now: Ticks) -> u64 {
  claim never panics
  claim is_report(old self, self, now, result)

  if not @is_due(now) { return 0 }
  first = @next_tick.take() else never
  period = @period else return 1
  missed = (now - first) / period
  latest = first + missed * period
  if latest <= Int.max_value() - period { @next_tick = latest + period }
  u64(missed) + 1
}

// Whether `count` is just the unreported ticks that the clock has reached, and the schedule has
// moved past just those.
pub spec fn is_report(before: Schedule, after: Schedule, now: Ticks, count: Int) -> Bool {
  if before.next_tick is some(first) and first <= now {
    after.period == before.period
      and if before.period is some(period) {
        next = first + count * period
        next - period <= now < next
          and if next <= Int.max_value() {
            after.next_tick == next
          } else {
            after.next_tick is none
          }
      } else {
        count == 1 and after.next_tick is none
      }
  } else {
    count == 0 and after == before
  }
}

// Whether there's a tick at that time that hasn't been reported.
spec fn Schedule.ticks_at(self, time: Int) -> Bool {
  first = @next_tick else return false
  time == first or (time > first and @period is some(period) and (time - first) % period == 0)
}

// Whether each unreported tick that the clock has reached is still there to be reported.
pub spec fn keeps_ticks(before: Schedule, after: Schedule, now: Ticks) -> Bool {
  every time: Int {
    if time <= now and before.ticks_at(time) { after.ticks_at(time) }
  }
}
