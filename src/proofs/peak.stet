part of peak

// Whether `peak` has the odds at the end of its period, and is the first of the highest.
spec fn is_peak(schedule: Schedule, filter: Filter, peak: Peak) -> Bool {
  odds = peak.odds.ratio()
  peak.position < schedule.periods.size
    and odds == schedule.odds_at(filter, peak.position)
    and every position in 0..schedule.periods.size {
      schedule.odds_at(filter, position).is_at_most(odds)
    }
    and every earlier in 0..peak.position { not odds.is_at_most(schedule.odds_at(filter, earlier)) }
}

proof fn peak_is_fullest(schedule: Schedule, filter: Filter, peak: Peak) {
  require is_peak(schedule, filter, peak)
  claim schedule.is_fullest(filter, peak.position, peak.odds.ratio())

  period_end_is_reached(schedule, filter, peak.position)
  prove every earlier in 0..peak.position {
    not peak.odds.ratio().is_at_most(schedule.odds_after(filter, schedule.busiest(earlier)))
  } by {
    period_end_is_reached(schedule, filter, earlier)
  }

  prove every run: Run {
    if schedule.allows(run) {
      schedule.odds_after(filter, run).is_at_most(peak.odds.ratio())
    }
  } by {
    if schedule.allows(run) {
      period_end_is_worst(schedule, filter, run, schedule.last_position(run))
    }
  }
}

// Whether each is on one side of the chance that no filter matches at the end of its period.
spec fn are_misses(schedule: Schedule, misses: [Rough], side: Side, filter: Filter) -> Bool {
  misses.size == schedule.periods.size and every position, miss in misses {
    lies(side, miss.ratio(), schedule.odds_at(filter, position).opposite())
  }
}

proof fn below_the_bar(least_miss: Ratio, odds: Ratio, bar: Ratio) {
  require least_miss.is_chance(), odds.is_chance(), bar.is_chance()
  require least_miss.is_at_most(odds.opposite()), not least_miss.is_at_most(bar)
  claim not bar.opposite().is_at_most(odds)
}

// Whether `worst` is the first of the worst periods before `end`, leaving out any below the bar.
spec fn leads(schedule: Schedule, filter: Filter, bar: Ratio, worst: Size, end: Size) -> Bool {
  worst < end
    and every earlier in 0..end {
      schedule.odds_at(filter, earlier).is_at_most(schedule.odds_at(filter, worst))
        or not bar.is_at_most(schedule.odds_at(filter, earlier))
    }
    and every earlier in 0..worst {
      not schedule.odds_at(filter, worst).is_at_most(schedule.odds_at(filter, earlier))
        or not bar.is_at_most(schedule.odds_at(filter, earlier))
    }
}

// The next period takes the lead just if it's worse.
proof fn lead_passes(schedule: Schedule, filter: Filter, bar: Ratio, worst: Size, next: Size) {
  require next < schedule.periods.size, leads(schedule, filter, bar, worst, next)

  spec is_no_worse = schedule.odds_at(filter, next).is_at_most(schedule.odds_at(filter, worst))
  claim leads(schedule, filter, bar, if is_no_worse { worst } else { next }, next + 1)
}

// The next period can't take the lead if it's no worse than an earlier one.
proof fn lead_survives(
  schedule: Schedule,
  filter: Filter,
  bar: Ratio,
  worst: Size,
  earlier: Size,
  next: Size,
) {
  require earlier < next < schedule.periods.size,
    bar.is_chance(),
    leads(schedule, filter, bar, worst, next)
  require schedule.odds_at(filter, next).is_at_most(schedule.odds_at(filter, earlier))

  claim leads(schedule, filter, bar, worst, next + 1)
}
