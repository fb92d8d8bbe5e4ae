// Finds the fullest moment of a rotation, seldom working out any exact odds.
part proofs/peak

import ./cache { OddsCache }
import ./chance { Chance }
import ./contents { Contents }
import ./filter { Filter }
import ./odds { Odds }
import ./ratio { Ratio }
import ./rotation {
  Run, Schedule, generations_split, period_end_is_reached, period_end_is_worst,
  refilling_is_no_worse,
}
import ./rounding { Digits, Rough, Side, lies }

// The worst moment of a rotation, which is the end of the period at `position`.
pub data Peak { position: Size, odds: Odds }

// A filter, and its fullest moment.
pub data Design { filter: Filter, peak: Peak }

// The moment at which a new message is likeliest to look like a duplicate. Of equally bad periods,
// this returns the first.
pub fn fullest(schedule: Schedule, filter: Filter) -> Peak {
  claim terminates
  claim never panics except ["deep recursion"]
  claim schedule.is_fullest(filter, result.position, result.odds.ratio())
  claim schedule.holds(result.odds.contents, result.position)
  claim result.odds.contents.odds(filter) == result.odds.ratio()

  peak = find_peak(schedule, filter)
  proof peak_is_fullest(schedule, filter, peak)
  peak
}

fn find_peak(schedule: Schedule, filter: Filter) -> Peak {
  claim is_peak(schedule, filter, result)
  claim schedule.holds(result.odds.contents, result.position)

  // Bounds pick out the periods that may be the worst, where a new message is least likely to miss.
  var cache = OddsCache(filter)
  most = schedule.periods.max() else panic("a schedule has a period")
  digits = contents.digits_for(filter, most)
  least_misses = close_misses(schedule, edit cache, :below, digits)
  most_misses = close_misses(schedule, edit cache, :above, digits)
  likeliest = rounding.find_least(most_misses)
  bar = most_misses[likeliest]
  spec least_odds = bar.ratio().opposite()
  prove least_odds.is_at_most(schedule.odds_at(filter, likeliest))

  var worst: (Size, Contents)? = none
  for position in 0..schedule.periods.size {
    invariant cache.filter == filter
    invariant if worst is some((at, leader)) {
      schedule.holds(leader, at) and leads(schedule, filter, least_odds, at, position)
    }

    invariant if worst is none {
      every earlier in 0..position { not least_odds.is_at_most(schedule.odds_at(filter, earlier)) }
    }

    if not least_misses[position].is_at_most(bar) {
      proof below_the_bar(
        least_misses[position].ratio(),
        schedule.odds_at(filter, position),
        bar.ratio(),
      )
      continue
    }

    if only_refills(schedule, position) {
      proof refilling_is_no_worse(schedule, filter, position)
      proof if worst is some((at, _)) {
        lead_survives(schedule, filter, least_odds, at, schedule.source(position, 1), position)
      }

      continue
    }

    held = schedule.contents_at(position)
    if worst is some((at, leader)) {
      proof lead_passes(schedule, filter, least_odds, at, position)
      if held.is_no_worse(leader, edit cache) { continue }
    }

    worst = (position, held)
  }

  (position, held) = worst else panic("some period reaches the bar")
  (floor, ceiling) =
    (most_misses[position].chance().opposite(), least_misses[position].chance().opposite())
  Peak { position, odds: Odds(floor, ceiling, held, cache) }
}

// The chance that no filter matches at the end of each period, on one side of the exact one.
fn close_misses(
  schedule: Schedule,
  edit cache: OddsCache,
  side: Side,
  digits: Digits,
) -> List<Rough> {
  claim cache.filter == old cache.filter
  claim are_misses(schedule, result, side, cache.filter)

  var each_filter = List<Rough>()
  for messages in schedule.periods { each_filter.push(cache.miss(messages, side, digits)) }
  join_misses(schedule, each_filter, side, digits, proof_only(cache.filter))
}

// Combines the misses of single filters. It doubles the generations at each step, so it's quick for
// any number of them.
fn join_misses(
  schedule: Schedule,
  each_filter: [Rough],
  side: Side,
  digits: Digits,
  filter: ProofOnly<Filter>,
) -> List<Rough> {
  proved require are_misses(schedule.keeping(1), each_filter, side, filter)
  decreases schedule.generations
  claim are_misses(schedule, result, side, filter)

  if schedule.generations == 1 { return copy each_filter }

  is_even = schedule.generations % 2 == 0
  split = if is_even { schedule.generations / 2 } else { schedule.generations - 1 }
  newer = join_misses(schedule.keeping(split), each_filter, side, digits, filter)
  older = if is_even { newer[..] } else { each_filter }
  var misses = List<Rough>()
  for position in 0..schedule.periods.size {
    earlier = schedule.source(position, split)
    miss = newer[position].both(older[earlier], side, digits)
    proof generations_split(schedule, filter, position, split)
    proof rounding.both_keep_side(
      side,
      newer[position].ratio(),
      older[earlier].ratio(),
      schedule.keeping(split).odds_at(filter, position).opposite(),
      schedule.keeping(schedule.generations - split).odds_at(filter, earlier).opposite(),
      miss.ratio(),
    )
    misses.push(miss)
  }

  misses
}

// Whether a period follows one that's earlier in the list, and puts back no more than its rotation
// cleared. It's then no worse than that one.
fn only_refills(schedule: Schedule, position: Size) -> Bool {
  require position < schedule.periods.size

  schedule.source(position, 1) < position
    and schedule.periods[position]
      <= schedule.periods[schedule.source(position, schedule.generations)]
}

// The fullest moment alone decides whether a filter meets a target.
pub proof fn peak_decides(schedule: Schedule, filter: Filter, peak: Peak, target: Chance) {
  require schedule.is_fullest(filter, peak.position, peak.odds.ratio())
  claim schedule.meets(filter, target) == peak.odds.ratio().is_at_most(target.ratio())
}
