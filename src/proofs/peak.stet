part of peak

// Whether `worst` is the first position before `end` with the highest odds.
spec fn leads(schedule: Schedule, filter: Filter, worst: Size, end: Size) -> Bool {
  odds = schedule.odds_at(filter, worst)
  worst < end
    and every other in 0..end { schedule.odds_at(filter, other).is_at_most(odds) }
    and every earlier in 0..worst { not odds.is_at_most(schedule.odds_at(filter, earlier)) }
}

spec fn leader_before(schedule: Schedule, filter: Filter, end: Size) -> Size {
  require end <= schedule.periods.size
  decreases end
  claim if end >= 1 { leads(schedule, filter, result, end) } by {
    if end > 1 {
      lead_passes(schedule, filter, leader_before(schedule, filter, end - 1), end - 1)
    }
  }

  if end <= 1 { return 0 }
  (worst, next) = (leader_before(schedule, filter, end - 1), end - 1)
  is_no_worse = schedule.odds_at(filter, next).is_at_most(schedule.odds_at(filter, worst))
  if is_no_worse { worst } else { next }
}

// The next period takes the lead just if it's worse.
proof fn lead_passes(schedule: Schedule, filter: Filter, worst: Size, next: Size) {
  require next < schedule.periods.size, leads(schedule, filter, worst, next)

  spec is_no_worse = schedule.odds_at(filter, next).is_at_most(schedule.odds_at(filter, worst))
  claim leads(schedule, filter, if is_no_worse { worst } else { next }, next + 1)
}

spec fn peak_position(schedule: Schedule, filter: Filter) -> Size {
  claim leads(schedule, filter, result, schedule.periods.size)

  leader_before(schedule, filter, schedule.periods.size)
}

spec fn is_in_order(positions: [Size], end: Int) -> Bool {
  every at, position in positions {
    position < end and every before in 0..at { positions[before] < position }
  }
}

proof fn peak_is_fullest(schedule: Schedule, filter: Filter, position: Size) {
  require leads(schedule, filter, position, schedule.periods.size)

  spec odds = schedule.odds_at(filter, position)
  claim schedule.is_fullest(filter, position, odds)

  period_end_is_reached(schedule, filter, position)
  prove every earlier in 0..position {
    not odds.is_at_most(schedule.odds_after(filter, schedule.busiest(earlier)))
  } by {
    period_end_is_reached(schedule, filter, earlier)
  }

  prove every run: Run {
    if schedule.allows(run) { schedule.odds_after(filter, run).is_at_most(odds) }
  } by {
    if schedule.allows(run) {
      period_end_is_worst(schedule, filter, run, schedule.last_position(run))
    }
  }
}
