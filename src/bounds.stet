// A close floor and ceiling for the odds at the end of every period of a schedule.
import ./cache { OddsCache }
import ./chance { Chance }
import ./contents
import ./filter { Filter }
import ./ratio
import ./rotation { Schedule, generations_split }
import ./rounding { Digits, Rough, Side, lies }

// They're kept as the chance that no filter matches, which tells even flooded moments apart.
pub type Bounds {
  pub readonly schedule: ProofOnly<Schedule>,
  pub readonly filter: ProofOnly<Filter>,
  least_misses: List<Rough>,
  most_misses: List<Rough>,
}
  claim are_misses(@schedule, @least_misses, :below, @filter)
  claim are_misses(@schedule, @most_misses, :above, @filter)

// Whether each is on one side of the chance that no filter matches at the end of its period.
spec fn are_misses(schedule: Schedule, misses: [Rough], side: Side, filter: Filter) -> Bool {
  misses.size == schedule.periods.size and every position, miss in misses {
    lies(side, miss.ratio(), schedule.odds_at(filter, position).opposite())
  }
}

pub fn Bounds.new(schedule: Schedule, edit cache: OddsCache) -> Bounds {
  claim cache.filter == old cache.filter
  claim result.schedule == schedule and result.filter == cache.filter

  most = schedule.periods.max() else panic("a schedule has a period")
  digits = contents.digits_for(cache.filter, most)
  Bounds {
    schedule: proof_only(schedule),
    filter: proof_only(cache.filter),
    least_misses: close_misses(schedule, edit cache, :below, digits),
    most_misses: close_misses(schedule, edit cache, :above, digits),
  }
}

// Returns a floor and a ceiling for the odds at `position`.
pub fn Bounds.at(self, position: Size) -> (Chance, Chance) {
  proved require position < @schedule.periods.size

  spec odds = @schedule.odds_at(@filter, position)
  claim result.0.ratio().is_at_most(odds) and odds.is_at_most(result.1.ratio())

  (most_miss, least_miss) = (@most_misses[position], @least_misses[position])
  proof ratio.opposite_shrinks(odds.opposite(), most_miss.ratio())
  proof ratio.opposite_shrinks(least_miss.ratio(), odds.opposite())
  (most_miss.chance().opposite(), least_miss.chance().opposite())
}

// Whether the bounds alone show that the odds at `position` are below those at `other`.
pub fn Bounds.is_below(self, position: Size, other: Size) -> Bool {
  proved require max(position, other) < @schedule.periods.size

  spec odds = @schedule.odds_at(@filter, position)
  spec other_odds = @schedule.odds_at(@filter, other)
  claim if result { not other_odds.is_at_most(odds) }

  (least_miss, most_miss) = (@least_misses[position], @most_misses[other])
  proof ratio.order_widens(
    least_miss.ratio(),
    odds.opposite(),
    other_odds.opposite(),
    most_miss.ratio(),
  )
  not least_miss.is_at_most(most_miss)
}

// The position with the highest floor.
pub fn Bounds.likeliest(self) -> Size {
  claim result < @schedule.periods.size

  rounding.find_least(@most_misses)
}

// The chance that no filter matches at the end of each period, on one side of the exact one.
fn close_misses(
  schedule: Schedule,
  edit cache: OddsCache,
  side: Side,
  digits: Digits,
) -> List<Rough> {
  claim cache.filter == old cache.filter
  claim are_misses(schedule, result, side, cache.filter)

  var each_filter = List<Rough>()
  for messages in schedule.periods { each_filter.push(cache.miss(messages, side, digits)) }
  join_misses(schedule, each_filter, side, digits, proof_only(cache.filter))
}

// Combines the misses of single filters. It doubles the generations at each step, so it's quick for
// any number of them.
fn join_misses(
  schedule: Schedule,
  each_filter: [Rough],
  side: Side,
  digits: Digits,
  filter: ProofOnly<Filter>,
) -> List<Rough> {
  proved require are_misses(schedule.keeping(1), each_filter, side, filter)
  decreases schedule.generations
  claim are_misses(schedule, result, side, filter)

  if schedule.generations == 1 { return copy each_filter }

  is_even = schedule.generations % 2 == 0
  split = if is_even { schedule.generations / 2 } else { schedule.generations - 1 }
  newer = join_misses(schedule.keeping(split), each_filter, side, digits, filter)
  older = if is_even { newer[..] } else { each_filter }
  var misses = List<Rough>()
  for position in 0..schedule.periods.size {
    earlier = schedule.source(position, split)
    miss = newer[position].both(older[earlier], side, digits)
    proof generations_split(schedule, filter, position, split)
    proof rounding.both_keep_side(
      side,
      newer[position].ratio(),
      older[earlier].ratio(),
      schedule.keeping(split).odds_at(filter, position).opposite(),
      schedule.keeping(schedule.generations - split).odds_at(filter, earlier).opposite(),
      miss.ratio(),
    )
    misses.push(miss)
  }

  misses
}
