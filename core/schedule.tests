const last_time = Int.max_value()

test "a report agrees with counting the ticks one by one" {
  at = each(0..4)
  period: Period = each(1..5)
  var schedule = Schedule { next_tick: at, period }, next = at
  for now in [0, 0, each(0..12), 12, 13, 29] {
    var count = 0
    while next <= now {
      next += period
      count += 1
    }

    expect schedule.report(now) == count and schedule.next_tick == next
  }
}

test "with no period there's just one tick" {
  var schedule = Schedule { next_tick: 5 }
  expect schedule.report(99) == 1 and schedule.report(last_time) == 0
}

test "a tick at the end of the clock's range comes, and one beyond it doesn't" {
  var schedule = Schedule { next_tick: 0, period: last_time }
  expect schedule.report(last_time - 1) == 1 and schedule.next_tick == last_time
  expect schedule.report(last_time) == 1 and schedule.next_tick is none
}

test "every time in the clock's range can be reported at once" {
  var schedule = Schedule { next_tick: 0, period: 1 }
  expect schedule.report(last_time) == u64(1) << 63 and schedule.next_tick is none
}
