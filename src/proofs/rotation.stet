part of rotation

// Each filter holds the messages of one period, or none if it hasn't had its first turn.
proof fn held_by_age(schedule: Schedule, arrivals: [Messages]) {
  decreases arrivals.size
  claim every age, messages in schedule.held_after(arrivals) {
    messages == if age < arrivals.size { arrivals[arrivals.size - 1 - age] } else { 0 }
  }

  if arrivals.size > 0 { held_by_age(schedule, arrivals[..arrivals.size - 1]) }
}

proof fn source_counts_back(schedule: Schedule, start: Int, turn: Int, age: Age) {
  spec period = (start + turn * schedule.stride).floor_mod(schedule.periods.size)
  claim schedule.periods[schedule.source(period, age)] == schedule.planned(start, turn - age)

  wraps_once(start + turn * schedule.stride, age * schedule.stride, schedule.periods.size)
}

proof fn sources_add(schedule: Schedule, period: Size, age: Age, more: Age) {
  require age + more <= max_count
  claim schedule.source(schedule.source(period, age), more) == schedule.source(period, age + more)

  wraps_once(period - age * schedule.stride, more * schedule.stride, schedule.periods.size)
}

proof fn wraps_once(place: Int, back: Int, size: Int) {
  require size >= 1
  claim (place.floor_mod(size) - back).floor_mod(size) == (place - back).floor_mod(size)
}

proof fn rounds_vanish(place: Int, rounds: Int, size: Int) {
  require size >= 1
  claim (place + rounds * size).floor_mod(size) == place.floor_mod(size)
}

spec fn Schedule.last_period(self, run: Run) -> Size {
  claim result < @periods.size

  (run.start + (run.arrivals.size - 1) * @stride).floor_mod(@periods.size)
}

// No moment is worse than the end of its period in the busiest run.
proof fn period_end_is_worst(schedule: Schedule, filter: Filter, run: Run, period: Size) {
  require schedule.allows(run), period == schedule.last_period(run)
  claim schedule.odds_after(filter, run).is_at_most(schedule.odds_at(filter, period))

  held = schedule.held_after(run.arrivals)
  now = held.map(messages => filter.false_match_ratio(messages))
  full = schedule.live_odds(filter, period)
  held_by_age(schedule, run.arrivals)
  prove every age in 0..held.size { now[age].is_at_most(full[age]) } by {
    // A filter that's had a turn holds at most what was planned for the period that `source` names.
    source_counts_back(schedule, run.start, run.arrivals.size - 1, age)
    messages_raise_odds(filter, held[age], schedule.periods[schedule.source(period, age)])
  }

  ratio.any_grows(now, full)
}

pub proof fn period_end_is_reached(schedule: Schedule, filter: Filter, period: Size) {
  require period < schedule.periods.size
  claim schedule.allows(schedule.busiest(period))
  claim schedule.odds_after(filter, schedule.busiest(period)) == schedule.odds_at(filter, period)

  run = schedule.busiest(period)
  held = schedule.held_after(run.arrivals)
  held_by_age(schedule, run.arrivals)
  rounds_vanish(period, schedule.generations * schedule.stride, schedule.periods.size)
  prove schedule.last_period(run) == period
  prove every age in 0..held.size {
    held[age] == schedule.periods[schedule.source(period, age)]
  } by {
    source_counts_back(schedule, run.start, run.arrivals.size - 1, age)
  }

  prove held.map(messages => filter.false_match_ratio(messages))
    == schedule.live_odds(filter, period)
}

proof fn peak_is_fullest(schedule: Schedule, filter: Filter, peak: Peak) {
  require schedule.is_peak(filter, peak)
  claim schedule.is_fullest(filter, peak)

  period_end_is_reached(schedule, filter, peak.period)
  prove every earlier in 0..peak.period {
    not peak.odds.ratio().is_at_most(schedule.odds_after(filter, schedule.busiest(earlier)))
  } by {
    period_end_is_reached(schedule, filter, earlier)
  }

  prove every run: Run {
    if schedule.allows(run) {
      schedule.odds_after(filter, run).is_at_most(peak.odds.ratio())
    }
  } by {
    if schedule.allows(run) {
      period_end_is_worst(schedule, filter, run, schedule.last_period(run))
    }
  }
}

// The older filters are those of a shorter rotation, as it stood that many periods ago.
proof fn generations_split(schedule: Schedule, filter: Filter, period: Size, split: Count) {
  require split < schedule.generations

  spec newer = schedule.keeping(split)
  spec older = schedule.keeping(schedule.generations - split)
  spec earlier = schedule.source(period, split)
  claim schedule.odds_at(filter, period)
    == newer.odds_at(filter, period).either(older.odds_at(filter, earlier))

  prove every age in 0..older.generations {
    older.source(earlier, age) == schedule.source(period, split + age)
  } by {
    sources_add(schedule, period, split, age)
  }

  prove schedule.live_odds(filter, period)
    == newer.live_odds(filter, period) + older.live_odds(filter, earlier)
  ratio.any_of_joined(newer.live_odds(filter, period), older.live_odds(filter, earlier))
}

// Two periods in a row share all their filters but one.
proof fn refilling_is_no_worse(schedule: Schedule, filter: Filter, period: Size) {
  require period < schedule.periods.size

  spec previous = schedule.source(period, 1)
  spec oldest = schedule.source(period, schedule.generations)

  require schedule.periods[period] <= schedule.periods[oldest]

  claim schedule.odds_at(filter, period).is_at_most(schedule.odds_at(filter, previous))

  (now, before) = (schedule.live_odds(filter, period), schedule.live_odds(filter, previous))
  kept = before[..before.size - 1]
  gained = filter.false_match_ratio(schedule.periods[period])
  lost = filter.false_match_ratio(schedule.periods[oldest])
  prove every age in 0..before.size {
    schedule.source(previous, age) == schedule.source(period, age + 1)
  } by {
    sources_add(schedule, period, 1, age)
  }

  prove now == [gained] + kept
  prove any_ratio(before) == any_ratio(kept).either(lost)
  ratio.any_of_joined([gained], kept)
  messages_raise_odds(filter, schedule.periods[period], schedule.periods[oldest])
  ratio.either_grows(any_ratio(kept), gained, any_ratio(kept), lost)
}

// Whether each is on one side of the chance that no filter matches at the end of its period.
spec fn Schedule.are_misses(self, misses: [Rough], side: Side, filter: Filter) -> Bool {
  misses.size == @periods.size and every period, miss in misses {
    lies(side, miss.ratio(), @odds_at(filter, period).opposite())
  }
}

proof fn below_the_bar(least_miss: Ratio, odds: Ratio, bar: Ratio) {
  require least_miss.is_chance(), odds.is_chance(), bar.is_chance()
  require least_miss.is_at_most(odds.opposite()), not least_miss.is_at_most(bar)
  claim not bar.opposite().is_at_most(odds)
}

// Whether `worst` is the first of the worst periods before `end`, leaving out any below the bar.
spec fn Schedule.leads(self, filter: Filter, bar: Ratio, worst: Size, end: Size) -> Bool {
  worst < end
    and every earlier in 0..end {
      @odds_at(filter, earlier).is_at_most(@odds_at(filter, worst))
        or not bar.is_at_most(@odds_at(filter, earlier))
    }
    and every earlier in 0..worst {
      not @odds_at(filter, worst).is_at_most(@odds_at(filter, earlier))
        or not bar.is_at_most(@odds_at(filter, earlier))
    }
}

// The next period takes the lead just if it's worse.
proof fn lead_passes(schedule: Schedule, filter: Filter, bar: Ratio, worst: Size, next: Size) {
  require next < schedule.periods.size, schedule.leads(filter, bar, worst, next)

  spec is_no_worse = schedule.odds_at(filter, next).is_at_most(schedule.odds_at(filter, worst))
  claim schedule.leads(filter, bar, if is_no_worse { worst } else { next }, next + 1)
}

// The next period can't take the lead if it's no worse than an earlier one.
proof fn lead_survives(
  schedule: Schedule,
  filter: Filter,
  bar: Ratio,
  worst: Size,
  earlier: Size,
  next: Size,
) {
  require earlier < next < schedule.periods.size,
    bar.is_chance(),
    schedule.leads(filter, bar, worst, next)
  require schedule.odds_at(filter, next).is_at_most(schedule.odds_at(filter, earlier))

  claim schedule.leads(filter, bar, worst, next + 1)
}

spec fn Schedule.groups_at(self, period: Size) -> [Group] {
  size = @periods.size
  range_list(0, min(@generations, size)).map(age => Group {
    messages: @periods[@source(period, age)],
    filters: @generations / size + Int(age < @generations % size),
  })
}

// The oldest filter joins the group of the one that's some whole lists newer, if there is one.
proof fn groups_give_odds(schedule: Schedule, period: Size, filter: Filter) {
  decreases schedule.generations
  claim odds_of(schedule.groups_at(period), filter) == schedule.odds_at(filter, period)

  (age, size) = (schedule.generations - 1, schedule.periods.size)
  oldest = Group { messages: schedule.periods[schedule.source(period, age)], filters: 1 }
  prove oldest.odds(filter) == filter.false_match_ratio(oldest.messages)
  if age == 0 {
    prove schedule.groups_at(period) == [oldest]
  } else {
    newer = schedule.keeping(age)
    groups_give_odds(newer, period, filter)
    rounds_vanish(period - age * schedule.stride, age / size * schedule.stride, size)
    prove schedule.source(period, age % size) == schedule.source(period, age)
    one_more_in_rounds(age, size)
    contents.filters_add(
      newer.groups_at(period),
      oldest,
      age % size,
      schedule.groups_at(period),
      filter,
    )
    prove schedule.live_odds(filter, period)[..age] == newer.live_odds(filter, period)
  }
}

proof fn one_more_in_rounds(count: Int, size: Int) {
  require count >= 0, size >= 1
  claim if count % size == size - 1 {
    (count + 1) / size == count / size + 1 and (count + 1) % size == 0
  } else {
    (count + 1) / size == count / size and (count + 1) % size == count % size + 1
  }
}
