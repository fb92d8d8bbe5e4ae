// A shortcut to the end of any period, which is when the filters are fullest, with no need to play
// the rotation out. The lemmas here tie it to the definitions in rotation.stet.
part of rotation

pub type Age = Int where 0 <= it <= max_count

// The position of the period that filled the filter which is `age` rotations old at `position`.
pub fn Schedule.source(self, position: Size, age: Age) -> Size {
  claim result < @periods.size

  // That many rotations later, it's `position`.
  claim (result + age * @stride) % @periods.size == position % @periods.size

  (position - age * @stride).floor_mod(@periods.size)
}

// The chance that each filter matches at the end of a period, newest first.
pub spec fn Schedule.live_odds(self, filter: Filter, position: Size) -> [Ratio] {
  claim result.size == @generations
  claim every odds in result { odds.is_chance() }

  range_list(0, @generations).map(age => filter.false_match_ratio(@periods[@source(position, age)]))
}

// The chance that any of them does.
pub spec fn Schedule.odds_at(self, filter: Filter, position: Size) -> Ratio {
  claim result.is_chance()

  any_ratio(@live_odds(filter, position))
}

// Whether these are what the filters hold at the end of the period at `position`, as far as any
// odds can tell.
pub spec fn Schedule.holds(self, held: Contents, position: Size) -> Bool {
  position < @periods.size
    and every filter: Filter { held.odds(filter) == @odds_at(filter, position) }
}

// What the filters hold at the end of the period at `position`. It's quick for any number of
// generations, since those that are a whole list apart hold the same.
pub fn Schedule.contents_at(self, position: Size) -> Contents {
  require position < @periods.size
  claim @holds(result, position)

  (rounds, rest) = (@generations / @periods.size, @generations % @periods.size)
  groups = List.filled_by(min(@generations, @periods.size), age => {
    Group { messages: @periods[@source(position, age)], filters: rounds + Int(age < rest) }
  })

  prove groups == @groups_at(position)
  prove every filter: Filter { odds_of(groups, filter) == @odds_at(filter, position) } by {
    groups_give_odds(self, position, filter)
  }

  Contents(groups)
}

// Given a value for a filter that holds each period's messages, this returns one for all the
// filters at the end of each period. It doubles the generations at each step, so it's quick for any
// number of them.
//
// `join` makes the value of some newer filters and the older ones behind them. For a proof,
// `stands_for` says whether a value is right for that many of the newest filters at a position.
pub fn Schedule.join_filters<T: Copy + Owned>(
  self,
  each_filter: [T],
  join: fn(T, T) -> T,
  stands_for: fn(T, Count, Size) -> ProofOnly<Bool> = anything,
) -> List<T> {
  require each_filter.size == @periods.size
  proved require every position, value in each_filter { stands_for(value, 1, position) }
  proved require every newer: T, older: T, split: Count, rest: Count, position: Size {
    if join(newer, older) returns both {
      if split + rest <= max_count
          and stands_for(newer, split, position)
          and stands_for(older, rest, @source(position, split)) {
        stands_for(both, split + rest, position)
      }
    }
  }

  decreases @generations
  claim result.size == @periods.size
  claim every position, value in result { stands_for(value, @generations, position) }

  if @generations == 1 { return copy each_filter }

  is_even = @generations % 2 == 0
  split = if is_even { @generations / 2 } else { @generations - 1 }
  newer = @keeping(split).join_filters(each_filter, join, stands_for)
  older = if is_even { newer[..] } else { each_filter }
  var joined = List<T>()
  for position in 0..@periods.size {
    invariant every at, made in joined { stands_for(made, @generations, at) }

    earlier = @source(position, split)
    prove stands_for(newer[position], split, position)
    prove stands_for(older[earlier], @generations - split, earlier)
    value = join(newer[position], older[earlier])

    // The caller's promise is about any call of `join` that returns, and this one has.
    prove if join(newer[position], older[earlier]) returns both { identical(both, value) }
    joined.push(value)
  }

  joined
}

// Asks nothing of a value, for a caller with nothing to prove.
pub fn anything<T>(_value: T, _filters: Count, _position: Size) -> ProofOnly<Bool> {
  proof_only(true)
}

// The same rotation with only its newest filters.
pub fn Schedule.keeping(self, generations: Count) -> Schedule { Schedule { ..self, generations } }

pub proof fn period_ends_decide(schedule: Schedule, filter: Filter, target: Chance) {
  spec ends_meet = every position in 0..schedule.periods.size {
    schedule.odds_at(filter, position).is_at_most(target.ratio())
  }

  claim schedule.meets(filter, target) == ends_meet

  if ends_meet {
    prove every run: Run {
      if schedule.allows(run) { schedule.odds_after(filter, run).is_at_most(target.ratio()) }
    } by {
      period_end_is_worst(schedule, filter, run, schedule.last_position(run))
    }
  }

  if schedule.meets(filter, target) {
    prove every position in 0..schedule.periods.size {
      schedule.odds_at(filter, position).is_at_most(target.ratio())
    } by {
      period_end_is_reached(schedule, filter, position)
    }
  }
}

// A filter that meets a target does so at each moment.
pub proof fn moment_meets(
  schedule: Schedule,
  held: Contents,
  position: Size,
  filter: Filter,
  target: Chance,
) {
  require schedule.holds(held, position)
  claim if schedule.meets(filter, target) { held.odds(filter).is_at_most(target.ratio()) }

  period_ends_decide(schedule, filter, target)
}
