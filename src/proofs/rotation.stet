part of rotation

// Each filter holds the messages of one period, or none if it hasn't had its first turn.
proof fn held_by_age(schedule: Schedule, arrivals: [Messages]) {
  decreases arrivals.size
  claim every age, messages in schedule.held_after(arrivals) {
    messages == if age < arrivals.size { arrivals[arrivals.size - 1 - age] } else { 0 }
  }

  if arrivals.size > 0 { held_by_age(schedule, arrivals[..arrivals.size - 1]) }
}

proof fn source_counts_back(schedule: Schedule, start: Int, turn: Int, age: Age) {
  spec position = (start + turn * schedule.stride).floor_mod(schedule.periods.size)
  claim schedule.periods[schedule.source(position, age)] == schedule.planned(start, turn - age)

  wraps_once(start + turn * schedule.stride, age * schedule.stride, schedule.periods.size)
}

proof fn sources_add(schedule: Schedule, position: Size, age: Age, more: Age) {
  require age + more <= max_count
  claim schedule.source(schedule.source(position, age), more)
    == schedule.source(position, age + more)

  wraps_once(position - age * schedule.stride, more * schedule.stride, schedule.periods.size)
}

proof fn wraps_once(place: Int, back: Int, size: Int) {
  require size >= 1
  claim (place.floor_mod(size) - back).floor_mod(size) == (place - back).floor_mod(size)
}

proof fn rounds_vanish(place: Int, rounds: Int, size: Int) {
  require size >= 1
  claim (place + rounds * size).floor_mod(size) == place.floor_mod(size)
}

pub spec fn Schedule.last_position(self, run: Run) -> Size {
  claim result < @periods.size

  (run.start + (run.arrivals.size - 1) * @stride).floor_mod(@periods.size)
}

// No moment is worse than the end of its period in the busiest run.
pub proof fn period_end_is_worst(schedule: Schedule, filter: Filter, run: Run, position: Size) {
  require schedule.allows(run), position == schedule.last_position(run)
  claim schedule.odds_after(filter, run).is_at_most(schedule.odds_at(filter, position))

  held = schedule.held_after(run.arrivals)
  now = held.map(messages => filter.false_match_ratio(messages))
  full = schedule.live_odds(filter, position)
  held_by_age(schedule, run.arrivals)
  prove every age in 0..held.size { now[age].is_at_most(full[age]) } by {
    // A filter that's had a turn holds at most what was planned for the period that `source` names.
    source_counts_back(schedule, run.start, run.arrivals.size - 1, age)
    messages_raise_odds(filter, held[age], schedule.periods[schedule.source(position, age)])
  }

  ratio.any_grows(now, full)
}

pub proof fn period_end_is_reached(schedule: Schedule, filter: Filter, position: Size) {
  require position < schedule.periods.size
  claim schedule.allows(schedule.busiest(position))
  claim schedule.odds_after(filter, schedule.busiest(position))
    == schedule.odds_at(filter, position)

  run = schedule.busiest(position)
  held = schedule.held_after(run.arrivals)
  held_by_age(schedule, run.arrivals)
  rounds_vanish(position, schedule.generations * schedule.stride, schedule.periods.size)
  prove schedule.last_position(run) == position
  prove every age in 0..held.size {
    held[age] == schedule.periods[schedule.source(position, age)]
  } by {
    source_counts_back(schedule, run.start, run.arrivals.size - 1, age)
  }

  prove held.map(messages => filter.false_match_ratio(messages))
    == schedule.live_odds(filter, position)
}

// The older filters are those of a shorter rotation, as it stood that many periods ago.
pub proof fn generations_split(schedule: Schedule, filter: Filter, position: Size, split: Count) {
  require split < schedule.generations

  spec newer = schedule.keeping(split)
  spec older = schedule.keeping(schedule.generations - split)
  spec earlier = schedule.source(position, split)
  claim schedule.odds_at(filter, position)
    == newer.odds_at(filter, position).either(older.odds_at(filter, earlier))

  prove every age in 0..older.generations {
    older.source(earlier, age) == schedule.source(position, split + age)
  } by {
    sources_add(schedule, position, split, age)
  }

  prove schedule.live_odds(filter, position)
    == newer.live_odds(filter, position) + older.live_odds(filter, earlier)
  ratio.any_of_joined(newer.live_odds(filter, position), older.live_odds(filter, earlier))
}

// Two periods in a row share all their filters but one.
pub proof fn refilling_is_no_worse(schedule: Schedule, filter: Filter, position: Size) {
  require position < schedule.periods.size

  spec previous = schedule.source(position, 1)
  spec oldest = schedule.source(position, schedule.generations)

  require schedule.periods[position] <= schedule.periods[oldest]

  claim schedule.odds_at(filter, position).is_at_most(schedule.odds_at(filter, previous))

  (now, before) = (schedule.live_odds(filter, position), schedule.live_odds(filter, previous))
  kept = before[..before.size - 1]
  gained = filter.false_match_ratio(schedule.periods[position])
  lost = filter.false_match_ratio(schedule.periods[oldest])
  prove every age in 0..before.size {
    schedule.source(previous, age) == schedule.source(position, age + 1)
  } by {
    sources_add(schedule, position, 1, age)
  }

  prove now == [gained] + kept
  prove any_ratio(before) == any_ratio(kept).either(lost)
  ratio.any_of_joined([gained], kept)
  messages_raise_odds(filter, schedule.periods[position], schedule.periods[oldest])
  ratio.either_grows(any_ratio(kept), gained, any_ratio(kept), lost)
}

spec fn Schedule.groups_at(self, position: Size) -> [Group] {
  size = @periods.size
  range_list(0, min(@generations, size)).map(age => Group {
    messages: @periods[@source(position, age)],
    filters: @generations / size + Int(age < @generations % size),
  })
}

// The oldest filter joins the group of the one that's some whole lists newer, if there is one.
proof fn groups_give_odds(schedule: Schedule, position: Size, filter: Filter) {
  decreases schedule.generations
  claim odds_of(schedule.groups_at(position), filter) == schedule.odds_at(filter, position)

  (age, size) = (schedule.generations - 1, schedule.periods.size)
  oldest = Group { messages: schedule.periods[schedule.source(position, age)], filters: 1 }
  prove oldest.odds(filter) == filter.false_match_ratio(oldest.messages)
  if age == 0 {
    prove schedule.groups_at(position) == [oldest]
  } else {
    newer = schedule.keeping(age)
    groups_give_odds(newer, position, filter)
    rounds_vanish(position - age * schedule.stride, age / size * schedule.stride, size)
    prove schedule.source(position, age % size) == schedule.source(position, age)
    one_more_in_rounds(age, size)
    contents.filters_add(
      newer.groups_at(position),
      oldest,
      age % size,
      schedule.groups_at(position),
      filter,
    )
    prove schedule.live_odds(filter, position)[..age] == newer.live_odds(filter, position)
  }
}

proof fn one_more_in_rounds(count: Int, size: Int) {
  require count >= 0, size >= 1
  claim if count % size == size - 1 {
    (count + 1) / size == count / size + 1 and (count + 1) % size == 0
  } else {
    (count + 1) / size == count / size and (count + 1) % size == count % size + 1
  }
}
