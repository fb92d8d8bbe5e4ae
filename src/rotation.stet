// Several equal filters that take turns. Messages are marked in the newest and looked up in all of
// them. At the end of each period, the oldest is cleared and becomes the newest.
part proofs/rotation

import ./chance { Chance }
import ./contents { Contents, Group, odds_of }
import ./filter { Count, Filter, Messages, max_count, messages_raise_odds }
import ./odds { Odds }
import ./ratio { Ratio, any_ratio }
import ./rounding { Digits, Rough, Side, lies }
import ./cache { OddsCache }

// `periods` has the number of messages in each period, and repeats forever. `generations` is the
// number of filters. A rotation moves `stride` positions along the list, and may start at any of
// the first `stride`, so one schedule can cover several ways for the periods to fall. A *position*
// is an index in `periods`.
pub data Schedule { periods: List<Messages>, generations: Count, stride: Count = 1 }
  where periods.size >= 1

// The worst moment of a rotation, which is the end of the period at `position`.
pub data Peak { position: Size, odds: Odds }

// A filter, and its fullest moment.
pub data Design { filter: Filter, peak: Peak }

// A rotation from its start, with empty filters, up to some moment. `arrivals` has the number of
// messages that came in each period so far, and the last period needn't be over. `start` is the
// position of its first period in the schedule.
pub spec data Run { start: Int, arrivals: [Messages] }

// The number of messages in each filter, newest first.
pub spec fn Schedule.held_after(self, arrivals: [Messages]) -> [Messages] {
  claim result.size == @generations

  newest = arrivals.last() else return range_list(0, @generations).map(_ => Messages(0))
  earlier = @held_after(arrivals[..arrivals.size - 1])
  [newest] + earlier[..@generations - 1]
}

// The chance that the next message looks like a duplicate.
pub spec fn Schedule.odds_after(self, filter: Filter, run: Run) -> Ratio {
  claim result.is_chance()

  any_ratio(@held_after(run.arrivals).map(messages => filter.false_match_ratio(messages)))
}

// Whether no period brought more messages than were planned for.
pub spec fn Schedule.allows(self, run: Run) -> Bool {
  0 <= run.start < @stride
    and every turn, messages in run.arrivals { messages <= @planned(run.start, turn) }
}

pub spec fn Schedule.planned(self, start: Int, turn: Int) -> Messages {
  @periods[(start + turn * @stride).floor_mod(@periods.size)]
}

// A run in which every planned message came, for long enough that all the filters are in use, up
// to the end of the period at `position`.
pub spec fn Schedule.busiest(self, position: Size) -> Run {
  start = position % @stride
  turns = @generations * @periods.size + position / @stride + 1
  Run { start, arrivals: range_list(0, turns).map(turn => @planned(start, turn)) }
}

// Whether the chance of a false match is within the target at every moment of every run.
pub spec fn Schedule.meets(self, filter: Filter, target: Chance) -> Bool {
  every run: Run {
    if @allows(run) { @odds_after(filter, run).is_at_most(target.ratio()) }
  }
}

// Whether a run reaches the peak's odds at the end of its period and of no earlier one, and no
// run ever goes above it.
pub spec fn Schedule.is_fullest(self, filter: Filter, peak: Peak) -> Bool {
  odds = peak.odds.ratio()
  peak.position < @periods.size
    and @allows(@busiest(peak.position))
    and odds == @odds_after(filter, @busiest(peak.position))
    and every run: Run {
      if @allows(run) { @odds_after(filter, run).is_at_most(odds) }
    }
    and every earlier in 0..peak.position {
      not odds.is_at_most(@odds_after(filter, @busiest(earlier)))
    }
}

// The definitions above play a rotation out. The rest of this file takes a shortcut through
// `source`, which they mustn't use, or a slip in it would change the claims along with the code.

pub type Age = Int where 0 <= it <= max_count

// The position of the period that filled the filter which is `age` rotations old at `position`.
pub fn Schedule.source(self, position: Size, age: Age) -> Size {
  claim result < @periods.size

  // That many rotations later, it's `position`.
  claim (result + age * @stride) % @periods.size == position % @periods.size

  (position - age * @stride).floor_mod(@periods.size)
}

// The chance that each filter matches at the end of a period, newest first.
pub spec fn Schedule.live_odds(self, filter: Filter, position: Size) -> [Ratio] {
  claim result.size == @generations
  claim every odds in result { odds.is_chance() }

  range_list(0, @generations).map(age => filter.false_match_ratio(@periods[@source(position, age)]))
}

// The chance that any of them does.
pub spec fn Schedule.odds_at(self, filter: Filter, position: Size) -> Ratio {
  claim result.is_chance()

  any_ratio(@live_odds(filter, position))
}

// Whether these are what the filters hold at the end of the period at `position`, as far as any
// odds can tell.
pub spec fn Schedule.holds(self, held: Contents, position: Size) -> Bool {
  position < @periods.size
    and every filter: Filter { held.odds(filter) == @odds_at(filter, position) }
}

// Whether `peak` has the odds at the end of its period, and is the first of the highest.
pub spec fn Schedule.is_peak(self, filter: Filter, peak: Peak) -> Bool {
  odds = peak.odds.ratio()
  peak.position < @periods.size
    and odds == @odds_at(filter, peak.position)
    and every position in 0..@periods.size { @odds_at(filter, position).is_at_most(odds) }
    and every earlier in 0..peak.position { not odds.is_at_most(@odds_at(filter, earlier)) }
}

// The moment at which a new message is likeliest to look like a duplicate. Of equally bad periods,
// this returns the first.
pub fn Schedule.fullest(self, filter: Filter) -> Peak {
  claim terminates
  claim never panics except ["deep recursion"]
  claim @is_fullest(filter, result)
  claim @holds(result.odds.contents, result.position)
  claim result.odds.contents.odds(filter) == result.odds.ratio()

  peak = @peak(filter)
  proof peak_is_fullest(self, filter, peak)
  peak
}

fn Schedule.peak(self, filter: Filter) -> Peak {
  claim @is_peak(filter, result)
  claim @holds(result.odds.contents, result.position)

  // Bounds pick out the periods that may be the worst, where a new message is least likely to miss.
  var cache = OddsCache(filter)
  most = @periods.max() else panic("a schedule has a period")
  digits = contents.digits_for(filter, most)
  least_misses = @close_misses(edit cache, :below, digits)
  most_misses = @close_misses(edit cache, :above, digits)
  likeliest = rounding.find_least(most_misses)
  bar = most_misses[likeliest]
  spec least_odds = bar.ratio().opposite()
  prove least_odds.is_at_most(@odds_at(filter, likeliest))

  var worst: (Size, Contents)? = none
  for position in 0..@periods.size {
    invariant cache.filter == filter
    invariant if worst is some((at, fullest)) {
      @holds(fullest, at) and @leads(filter, least_odds, at, position)
    }

    invariant if worst is none {
      every earlier in 0..position { not least_odds.is_at_most(@odds_at(filter, earlier)) }
    }

    if not least_misses[position].is_at_most(bar) {
      proof below_the_bar(least_misses[position].ratio(), @odds_at(filter, position), bar.ratio())
      continue
    }

    if @only_refills(position) {
      proof refilling_is_no_worse(self, filter, position)
      proof if worst is some((at, _)) {
        lead_survives(self, filter, least_odds, at, @source(position, 1), position)
      }

      continue
    }

    held = @contents_at(position)
    if worst is some((at, fullest)) {
      proof lead_passes(self, filter, least_odds, at, position)
      if held.is_no_worse(fullest, edit cache) { continue }
    }

    worst = (position, held)
  }

  (position, held) = worst else panic("some period reaches the bar")
  (floor, ceiling) =
    (most_misses[position].chance().opposite(), least_misses[position].chance().opposite())
  Peak { position, odds: Odds(floor, ceiling, held, cache) }
}

// The chance that no filter matches at the end of each period, on one side of the exact one.
fn Schedule.close_misses(self, edit cache: OddsCache, side: Side, digits: Digits) -> List<Rough> {
  claim cache.filter == old cache.filter
  claim @are_misses(result, side, cache.filter)

  var each_filter = List<Rough>()
  for messages in @periods { each_filter.push(cache.miss(messages, side, digits)) }
  @misses(each_filter, side, digits, proof_only(cache.filter))
}

// Combines the misses of single filters. It doubles the generations at each step, so it's quick for
// any number of them.
fn Schedule.misses(
  self,
  each_filter: [Rough],
  side: Side,
  digits: Digits,
  filter: ProofOnly<Filter>,
) -> List<Rough> {
  proved require @keeping(1).are_misses(each_filter, side, filter)
  decreases @generations
  claim @are_misses(result, side, filter)

  if @generations == 1 { return copy each_filter }

  is_even = @generations % 2 == 0
  split = if is_even { @generations / 2 } else { @generations - 1 }
  newer = @keeping(split).misses(each_filter, side, digits, filter)
  older = if is_even { newer[..] } else { each_filter }
  var misses = List<Rough>()
  for position in 0..@periods.size {
    earlier = @source(position, split)
    miss = newer[position].both(older[earlier], side, digits)
    proof generations_split(self, filter, position, split)
    proof rounding.both_keep_side(
      side,
      newer[position].ratio(),
      older[earlier].ratio(),
      @keeping(split).odds_at(filter, position).opposite(),
      @keeping(@generations - split).odds_at(filter, earlier).opposite(),
      miss.ratio(),
    )
    misses.push(miss)
  }

  misses
}

// Whether a period follows one that's earlier in the list, and puts back no more than its rotation
// cleared. It's then no worse than that one.
fn Schedule.only_refills(self, position: Size) -> Bool {
  require position < @periods.size

  @source(position, 1) < position
    and @periods[position] <= @periods[@source(position, @generations)]
}

// What the filters hold at the end of the period at `position`. It's quick for any number of
// generations, since those that are a whole list apart hold the same.
pub fn Schedule.contents_at(self, position: Size) -> Contents {
  require position < @periods.size
  claim @holds(result, position)

  (rounds, rest) = (@generations / @periods.size, @generations % @periods.size)
  groups = List.filled_by(min(@generations, @periods.size), age => {
    Group { messages: @periods[@source(position, age)], filters: rounds + Int(age < rest) }
  })

  prove groups == @groups_at(position)
  prove every filter: Filter { odds_of(groups, filter) == @odds_at(filter, position) } by {
    groups_give_odds(self, position, filter)
  }

  Contents(groups)
}

fn Schedule.keeping(self, generations: Count) -> Schedule { Schedule { ..self, generations } }

pub proof fn period_ends_decide(schedule: Schedule, filter: Filter, target: Chance) {
  spec ends_meet = every position in 0..schedule.periods.size {
    schedule.odds_at(filter, position).is_at_most(target.ratio())
  }

  claim schedule.meets(filter, target) == ends_meet

  if ends_meet {
    prove every run: Run {
      if schedule.allows(run) { schedule.odds_after(filter, run).is_at_most(target.ratio()) }
    } by {
      period_end_is_worst(schedule, filter, run, schedule.last_position(run))
    }
  }

  if schedule.meets(filter, target) {
    prove every position in 0..schedule.periods.size {
      schedule.odds_at(filter, position).is_at_most(target.ratio())
    } by {
      period_end_is_reached(schedule, filter, position)
    }
  }
}

// A filter that meets a target does so at each moment.
pub proof fn moment_meets(
  schedule: Schedule,
  held: Contents,
  position: Size,
  filter: Filter,
  target: Chance,
) {
  require schedule.holds(held, position)
  claim if schedule.meets(filter, target) { held.odds(filter).is_at_most(target.ratio()) }

  period_ends_decide(schedule, filter, target)
}

// The fullest moment alone decides whether a filter meets a target.
pub proof fn peak_decides(schedule: Schedule, filter: Filter, peak: Peak, target: Chance) {
  require schedule.is_fullest(filter, peak)
  claim schedule.meets(filter, target) == peak.odds.ratio().is_at_most(target.ratio())
}
