// Ideal placement, spelled out on an array of bits: try every bit for the first mark, then every
// bit for the next, and count. It has no formula to get wrong, and the lemmas here tie those in
// src/occupancy to it. Nothing here is built.
part proofs/placement

import ./occupancy { match_ratio, matches_below, ways }
import ./ratio { Ratio }

pub spec fn clear_bits(bits: Int) -> [Bool] { range_list(0, bits).map(_ => false) }

pub spec fn occupancy_of(array: [Bool]) -> Int { array.count(is_set => is_set) }

// The number of ways to add the marks that leave exactly `set` bits set.
pub spec fn placements_leaving(array: [Bool], marks: Int, set: Int) -> Int {
  decreases marks

  if marks <= 0 { return Int(occupancy_of(array) == set) }
  range_list(0, array.size)
    .sum(bit => placements_leaving(array.with_item_at(bit, true), marks - 1, set))
}

// The number of ways to probe the array that find only set bits.
pub spec fn matching_lookups(array: [Bool], probes: Int) -> Int {
  decreases probes

  if probes <= 0 { return 1 }
  range_list(0, array.size)
    .sum(bit => if array[bit] { matching_lookups(array, probes - 1) } else { 0 })
}

// The number of ways to add the marks and then probe that find only set bits.
pub spec fn false_matches(array: [Bool], marks: Int, probes: Int) -> Int {
  decreases marks

  if marks <= 0 { return matching_lookups(array, probes) }
  range_list(0, array.size)
    .sum(bit => false_matches(array.with_item_at(bit, true), marks - 1, probes))
}

// Those ways, from an empty array, out of all the ways to mark and probe it.
pub spec fn tried_ratio(bits: Int, marks: Int, probes: Int) -> Ratio {
  Ratio { hits: false_matches(clear_bits(bits), marks, probes), total: bits.power(marks + probes) }
}

pub proof fn occupancies_are_exact(bits: Int, marks: Int, set: Int) {
  require bits >= 0, marks >= 0
  claim ways(bits, marks, set) == placements_leaving(clear_bits(bits), marks, set)

  only_occupancy_matters(clear_bits(bits), marks, set)
  ways_start_from_none(bits, marks, set)
}

pub proof fn odds_are_exact(bits: Int, marks: Int, probes: Int) {
  require bits >= 0, marks >= 0, probes >= 0
  claim match_ratio(bits, marks, probes) == tried_ratio(bits, marks, probes)

  matches_follow_occupancy(clear_bits(bits), marks, probes)
  matches_start_from_none(bits, marks, probes, bits + 1)
}
