// Finds the fullest moment of a rotation, seldom working out any exact odds.
part proofs/peak

import ./bounds { Bounds }
import ./cache { OddsCache }
import ./chance { Chance }
import ./contents { Contents }
import ./filter { Filter }
import ./odds { Odds }
import ./rotation {
  Run, Schedule, period_end_is_reached, period_end_is_worst, refilling_is_no_worse,
}

// The worst moment of a rotation, which is the end of the period at `position`.
pub data Peak { position: Size, odds: Odds }

// The moment at which a new message is likeliest to look like a duplicate. Of equally bad periods,
// this returns the first.
pub fn fullest(schedule: Schedule, filter: Filter) -> Peak {
  claim terminates
  claim never panics except ["deep recursion"]
  claim schedule.is_fullest(filter, result.position, result.odds.ratio())
  claim schedule.holds(result.odds.contents, result.position)
  claim result.odds.contents.odds(filter) == result.odds.ratio()

  var cache = OddsCache(filter)
  bounds = Bounds(schedule, edit cache)
  (position, held) = worst_of(schedule, contenders(schedule, bounds), edit cache)
  (floor, ceiling) = bounds.at(position)
  proof peak_is_fullest(schedule, filter, position)
  Peak { position, odds: Odds(floor, ceiling, held, cache) }
}

// The positions that may be the peak's, in order. It's quick to see that the others aren't.
fn contenders(schedule: Schedule, bounds: Bounds) -> List<Size> {
  proved require bounds.schedule == schedule

  spec peak = peak_position(schedule, bounds.filter)
  claim is_in_order(result, schedule.periods.size) and result.has(peak)

  likeliest = bounds.likeliest()
  var found = List<Size>()
  for position in 0..schedule.periods.size {
    invariant is_in_order(found, position)
    invariant if peak < position { found.has(peak) }

    if bounds.is_below(position, likeliest) { continue }
    if only_refills(schedule, position) {
      proof refilling_is_no_worse(schedule, bounds.filter, position)
      continue
    }

    found.push(position)
  }

  found
}

// Whether a period follows one that's earlier in the list, and puts back no more than its rotation
// cleared. It's then no worse than that one.
fn only_refills(schedule: Schedule, position: Size) -> Bool {
  require position < schedule.periods.size

  schedule.source(position, 1) < position
    and schedule.periods[position]
      <= schedule.periods[schedule.source(position, schedule.generations)]
}

// Compares the contenders exactly, and returns the first of the worst, with what its filters hold.
fn worst_of(schedule: Schedule, positions: [Size], edit cache: OddsCache) -> (Size, Contents) {
  proved require is_in_order(positions, schedule.periods.size)
  proved require positions.has(peak_position(schedule, cache.filter))

  spec filter = old cache.filter
  spec peak = peak_position(schedule, filter)
  claim cache.filter == filter
  claim result.0 == peak and schedule.holds(result.1, peak)

  var leader = positions[0]
  var held = schedule.contents_at(leader)
  for at in 1..positions.size {
    invariant cache.filter == filter and schedule.holds(held, leader)
    invariant if peak <= positions[at - 1] { leader == peak } else { leader < peak }

    rival = schedule.contents_at(positions[at])
    if not rival.is_no_worse(held, edit cache) { (leader, held) = (positions[at], rival) }
  }

  (leader, held)
}

// The fullest moment alone decides whether a filter meets a target.
pub proof fn peak_decides(schedule: Schedule, filter: Filter, peak: Peak, target: Chance) {
  require schedule.is_fullest(filter, peak.position, peak.odds.ratio())
  claim schedule.meets(filter, target) == peak.odds.ratio().is_at_most(target.ratio())
}
