// Several equal filters that take turns. Messages are marked in the newest and looked up in all of
// them. At the end of each period, the oldest is cleared and becomes the newest.
import ./chance { Chance, any_of, ratios }
import ./filter { Count, Filter, Messages, messages_raise_odds }
import ./ratio { Ratio, any_ratio }

// `periods` has the number of messages in each period, and repeats forever. `generations` is the
// number of filters.
pub data Schedule { periods: List<Messages>, generations: Count } where periods.size >= 1

// The worst moment of a rotation, which is the end of the period with this index.
pub data Peak { period: Size, chance: Chance }

// A filter, and its fullest moment.
pub data Design { filter: Filter, peak: Peak }

// The period that filled the filter which is `age` rotations old during `period`.
pub fn Schedule.source(self, period: Size, age: Size) -> Size {
  claim result < @periods.size

  (period - age).floor_mod(@periods.size)
}

// The chance that any filter matches at the end of a period, given the chance for a filter that
// holds each period's messages.
pub spec fn Schedule.combined(self, singles: [Ratio], period: Size) -> Ratio {
  require singles.size == @periods.size
  claim if every single in singles { single.is_chance() } { result.is_chance() }

  any_ratio(@live(singles, period))
}

pub spec fn Schedule.live(self, singles: [Ratio], period: Size) -> [Ratio] {
  require singles.size == @periods.size

  range_list(0, @generations).map(age => singles[@source(period, age)])
}

pub spec fn Schedule.singles(self, filter: Filter) -> [Ratio] {
  @periods.map(messages => filter.false_match_ratio(messages))
}

// Whether `peak` has the chance at the end of its period, and no period ends with a higher one.
pub spec fn Schedule.is_peak(self, singles: [Ratio], peak: Peak) -> Bool {
  singles.size == @periods.size
    and peak.period < @periods.size
    and peak.chance.ratio() == @combined(singles, peak.period)
    and every period in 0..@periods.size {
      @combined(singles, period).is_at_most(peak.chance.ratio())
    }
}

// Whether the chance of a false match is within the target at the end of every period.
pub spec fn Schedule.meets(self, filter: Filter, target: Chance) -> Bool {
  every period in 0..@periods.size {
    @combined(@singles(filter), period).is_at_most(target.ratio())
  }
}

// Checking the ends of periods is enough. The target also holds partway through one, just after
// startup, and whenever fewer messages come than were planned for. `held` has the number of
// messages in each filter, newest first.
pub proof fn no_moment_is_worse(
  schedule: Schedule,
  filter: Filter,
  target: Chance,
  period: Size,
  held: [Messages],
) {
  require schedule.meets(filter, target), period < schedule.periods.size
  require held.size == schedule.generations
  require every age, messages in held { messages <= schedule.periods[schedule.source(period, age)] }
  claim any_ratio(held.map(messages => filter.false_match_ratio(messages)))
    .is_at_most(target.ratio())

  now = held.map(messages => filter.false_match_ratio(messages))
  full = schedule.live(schedule.singles(filter), period)
  prove every age in 0..held.size { now[age].is_at_most(full[age]) } by {
    messages_raise_odds(filter, held[age], schedule.periods[schedule.source(period, age)])
  }

  ratio.any_grows(now, full)
}

// The moment at which a new message is likeliest to look like a duplicate.
pub fn Schedule.fullest(self, filter: Filter) -> Peak {
  claim @is_peak(@singles(filter), result)

  singles = @periods.map(messages => filter.false_match(messages))
  @peak(singles)
}

// `singles` has the chance of a match for a filter that holds each period's messages. Of equally
// bad periods, this returns the first.
pub fn Schedule.peak(self, singles: [Chance]) -> Peak {
  require singles.size == @periods.size
  claim @is_peak(ratios(singles), result)

  var worst = Peak { period: 0, chance: @chance_at(singles, 0) }
  for period in 1..@periods.size {
    invariant worst.chance.ratio() == @combined(ratios(singles), worst.period)
    invariant every earlier in 0..period {
      @combined(ratios(singles), earlier).is_at_most(worst.chance.ratio())
    }

    chance = @chance_at(singles, period)
    if not chance.is_at_most(worst.chance) { worst = Peak { period, chance } }
  }

  worst
}

// The chance that any filter matches at the end of `period`.
pub fn Schedule.chance_at(self, singles: [Chance], period: Size) -> Chance {
  require singles.size == @periods.size
  claim result.ratio() == @combined(ratios(singles), period)

  live = List.filled_by(@generations, age => singles[@source(period, age)])
  prove ratios(live) == @live(ratios(singles), period)
  any_of(live)
}

// If a filter meets the target, then so do any floors under its odds.
pub proof fn floors_meet(
  schedule: Schedule,
  filter: Filter,
  target: Chance,
  floors: [Ratio],
  period: Size,
) {
  require schedule.meets(filter, target), period < floors.size, floors.size == schedule.periods.size
  require every at, floor in floors {
    floor.is_chance() and floor.is_at_most(filter.false_match_ratio(schedule.periods[at]))
  }

  claim schedule.combined(floors, period).is_at_most(target.ratio())

  (low, high) = (schedule.live(floors, period), schedule.live(schedule.singles(filter), period))
  ratio.any_grows(low, high)
  ratio.order_is_transitive(any_ratio(low), any_ratio(high), target.ratio())
}
