part of rotation

// Each filter holds the messages of one period, or none if it hasn't had its first turn.
proof fn held_by_age(schedule: Schedule, arrivals: [Messages]) {
  decreases arrivals.size
  claim every age, messages in schedule.held_after(arrivals) {
    messages == if age < arrivals.size { arrivals[arrivals.size - 1 - age] } else { 0 }
  }

  if arrivals.size > 0 { held_by_age(schedule, arrivals[..arrivals.size - 1]) }
}

proof fn source_counts_back(schedule: Schedule, turn: Int, age: Age) {
  require age <= turn
  claim schedule.source(turn % schedule.periods.size, age) == (turn - age) % schedule.periods.size
}

// No moment is worse than the end of its period in the busiest run.
proof fn period_end_is_worst(schedule: Schedule, filter: Filter, run: Run, period: Size) {
  require schedule.allows(run), period == max(run.arrivals.size - 1, 0) % schedule.periods.size
  claim schedule.odds_after(filter, run)
    .is_at_most(schedule.combined(schedule.singles(filter), period))

  held = schedule.held_after(run.arrivals)
  now = held.map(messages => filter.false_match_ratio(messages))
  full = schedule.live(schedule.singles(filter), period)
  held_by_age(schedule, run.arrivals)
  prove every age in 0..held.size { now[age].is_at_most(full[age]) } by {
    // A filter that's had a turn holds at most what was planned for the period that `source` names.
    if age < run.arrivals.size { source_counts_back(schedule, run.arrivals.size - 1, age) }
    messages_raise_odds(filter, held[age], schedule.periods[schedule.source(period, age)])
  }

  ratio.any_grows(now, full)
}

proof fn period_end_is_reached(schedule: Schedule, filter: Filter, period: Size) {
  require period < schedule.periods.size
  claim schedule.allows(schedule.busiest(period))
  claim schedule.odds_after(filter, schedule.busiest(period))
    == schedule.combined(schedule.singles(filter), period)

  run = schedule.busiest(period)
  held = schedule.held_after(run.arrivals)
  held_by_age(schedule, run.arrivals)
  prove every age in 0..held.size {
    held[age] == schedule.periods[schedule.source(period, age)]
  } by {
    source_counts_back(schedule, run.arrivals.size - 1, age)
  }

  prove held.map(messages => filter.false_match_ratio(messages))
    == schedule.live(schedule.singles(filter), period)
}

proof fn peak_is_fullest(schedule: Schedule, filter: Filter, peak: Peak) {
  require schedule.is_peak(schedule.singles(filter), peak)
  claim schedule.is_fullest(filter, peak)

  period_end_is_reached(schedule, filter, peak.period)
  prove every earlier in 0..peak.period {
    not peak.chance.ratio().is_at_most(schedule.odds_after(filter, schedule.busiest(earlier)))
  } by {
    period_end_is_reached(schedule, filter, earlier)
  }

  prove every run: Run {
    if schedule.allows(run) {
      schedule.odds_after(filter, run).is_at_most(peak.chance.ratio())
    }
  } by {
    if schedule.allows(run) {
      period = max(run.arrivals.size - 1, 0) % schedule.periods.size
      period_end_is_worst(schedule, filter, run, period)
    }
  }
}

// The older filters are those of a shorter rotation, as it stood that many periods ago.
proof fn generations_split(schedule: Schedule, singles: [Ratio], period: Size, split: Count) {
  require singles.size == schedule.periods.size, split < schedule.generations

  spec newer = schedule.keeping(split)
  spec older = schedule.keeping(schedule.generations - split)
  spec earlier = schedule.source(period, split)
  claim schedule.combined(singles, period)
    == newer.combined(singles, period).either(older.combined(singles, earlier))

  prove every age in 0..older.generations {
    older.source(earlier, age) == schedule.source(period, split + age)
  }

  prove schedule.live(singles, period) == newer.live(singles, period) + older.live(singles, earlier)
  ratio.any_of_joined(newer.live(singles, period), older.live(singles, earlier))
}

// Two periods in a row share all their filters but one.
proof fn refilling_is_no_worse(schedule: Schedule, filter: Filter, period: Size) {
  require period < schedule.periods.size

  spec singles = schedule.singles(filter)
  spec previous = schedule.source(period, 1)
  spec oldest = schedule.source(period, schedule.generations)

  require schedule.periods[period] <= schedule.periods[oldest]

  claim schedule.combined(singles, period).is_at_most(schedule.combined(singles, previous))

  (now, before) = (schedule.live(singles, period), schedule.live(singles, previous))
  kept = before[..before.size - 1]
  prove every age in 0..before.size {
    schedule.source(previous, age) == schedule.source(period, age + 1)
  }

  prove now == [singles[period]] + kept
  prove any_ratio(before) == any_ratio(kept).either(singles[oldest])
  ratio.any_of_joined([singles[period]], kept)
  messages_raise_odds(filter, schedule.periods[period], schedule.periods[oldest])
  ratio.either_grows(any_ratio(kept), singles[period], any_ratio(kept), singles[oldest])
}
