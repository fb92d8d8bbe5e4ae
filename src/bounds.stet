// A close floor and ceiling for the odds at the end of every period of a schedule.
part proofs/bounds

import ./cache { OddsCache }
import ./chance { Chance }
import ./contents
import ./filter { Count, Filter, max_count }
import ./ratio { Ratio }
import ./rotation { Schedule, generations_split }
import ./rounding { Digits, Rough, Side, lies }

// They're kept as the chance that no filter matches, which tells even flooded moments apart.
pub type Bounds {
  pub readonly schedule: ProofOnly<Schedule>,
  pub readonly filter: ProofOnly<Filter>,
  least_misses: List<Rough>,
  most_misses: List<Rough>,
}
  claim are_misses(@schedule, @least_misses, :below, @filter)
  claim are_misses(@schedule, @most_misses, :above, @filter)

pub fn Bounds.new(schedule: Schedule, edit cache: OddsCache) -> Bounds {
  claim cache.filter == old cache.filter
  claim result.schedule == schedule and result.filter == cache.filter

  most = schedule.periods.max() else panic("a schedule has a period")
  digits = contents.digits_for(cache.filter, most)
  Bounds {
    schedule: proof_only(schedule),
    filter: proof_only(cache.filter),
    least_misses: close_misses(schedule, edit cache, :below, digits),
    most_misses: close_misses(schedule, edit cache, :above, digits),
  }
}

// Returns a floor and a ceiling for the odds at `position`.
pub fn Bounds.at(self, position: Size) -> (Chance, Chance) {
  proved require position < @schedule.periods.size

  spec odds = @schedule.odds_at(@filter, position)
  claim result.0.ratio().is_at_most(odds) and odds.is_at_most(result.1.ratio())

  (most_miss, least_miss) = (@most_misses[position], @least_misses[position])

  // A ceiling on the misses is a floor under the odds, and the other way round.
  proof ratio.opposite_shrinks(odds.opposite(), most_miss.ratio())
  proof ratio.opposite_shrinks(least_miss.ratio(), odds.opposite())
  (most_miss.chance().opposite(), least_miss.chance().opposite())
}

// Whether the bounds alone show that the odds at `position` are below those at `other`.
pub fn Bounds.is_below(self, position: Size, other: Size) -> Bool {
  proved require max(position, other) < @schedule.periods.size

  spec odds = @schedule.odds_at(@filter, position)
  spec other_odds = @schedule.odds_at(@filter, other)
  claim if result { not other_odds.is_at_most(odds) }

  (least_miss, most_miss) = (@least_misses[position], @most_misses[other])
  proof ratio.order_widens(
    least_miss.ratio(),
    odds.opposite(),
    other_odds.opposite(),
    most_miss.ratio(),
  )
  not least_miss.is_at_most(most_miss)
}

// The position with the highest floor.
pub fn Bounds.likeliest(self) -> Size {
  claim result < @schedule.periods.size

  rounding.find_least(@most_misses)
}

// The chance that no filter matches at the end of each period, on one side of the exact one.
fn close_misses(
  schedule: Schedule,
  edit cache: OddsCache,
  side: Side,
  digits: Digits,
) -> List<Rough> {
  claim cache.filter == old cache.filter
  claim are_misses(schedule, result, side, cache.filter)

  var each_filter = List<Rough>()
  for messages in schedule.periods { each_filter.push(cache.miss(messages, side, digits)) }
  filter = cache.filter
  proof every_join_keeps_side(schedule, filter, side, digits)
  schedule.join_filters(
    each_filter,
    (newer, older) => newer.both(older, side, digits),
    (miss, filters, position) => is_miss(schedule, filter, side, miss, filters, position),
  )
}
