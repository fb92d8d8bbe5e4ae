// How marks fill one array of bits, when each mark lands on any bit with the same chance, whatever
// the others did. A *placement* is a choice of a bit for each mark, in order.
part proofs/occupancy

import big { Nat }
import ./chance { Chance, nat, power }
import ./ratio { Ratio }

// The number of placements of `marks` marks that leave exactly `set` bits set. The last mark either
// landed on one of the bits that were set already, or on one of those that were still clear.
pub spec fn ways(bits: Int, marks: Int, set: Int) -> Int {
  decreases marks
  claim if set < 0 or set > max(marks, 0) { result == 0 }
  claim if bits >= 0 { result >= 0 and (set <= bits or result == 0) }

  if marks <= 0 {
    return if set == 0 { 1 } else { 0 }
  }

  set * ways(bits, marks - 1, set) + (bits - set + 1) * ways(bits, marks - 1, set - 1)
}

// Returns the number of placements that leave 0 bits set, then 1, and so on up to the most
// that can be.
pub fn count_placements(bits: Size, marks: Size) -> List<Nat> {
  claim terminates
  claim never panics except ["deep recursion"]
  claim result.size == min(bits, marks) + 1
  claim every set, count in result { count.value() == ways(bits, marks, set) }

  // Every placement is counted once, so the chances of the occupancies total exactly one.
  claim result.sum(count => count.value()) == bits.power(marks)

  var counts = List.filled(min(bits, marks) + 1, Nat.zero())
  counts[0] = nat(1)
  for placed in 0..marks { add_mark(edit counts, bits, placed) }

  proof ways_total(bits, marks)
  proof values_sum(counts, bits, marks)
  proof none_above_marks(bits, marks, bits + 1)
  counts
}

const most_quick_work = 100_000_000_000

// Whether `count_placements` may take minutes. Each mark goes over every occupancy, and each of
// their counts grows as long as the marks.
pub fn is_long_count(bits: Size, marks: Size) -> Bool {
  require bits >= 1
  claim result == (marks * marks * min(bits, marks) > most_quick_work)

  // The product itself could overflow.
  marks > 0 and min(bits, marks) > most_quick_work / marks / marks
}

fn add_mark(edit counts: [Nat], bits: Size, placed: Size) {
  require min(placed + 1, bits) < counts.size <= bits + 1
  proved require every set, count in counts { count.value() == ways(bits, placed, set) }
  claim every set, count in counts { count.value() == ways(bits, placed + 1, set) }

  // Going downward reads each count before it's replaced.
  for set in reverse 1..min(placed + 1, bits) + 1 {
    invariant every at in 1..counts.size {
      counts[at].value() == ways(bits, if at >= set { placed + 1 } else { placed }, at)
    }

    invariant counts[0].value() == ways(bits, placed, 0)

    on_set_bit = counts[set].mul(nat(set))
    on_clear_bit = counts[set - 1].mul(nat(bits - set + 1))
    counts[set] = on_set_bit.add(on_clear_bit)
  }

  counts[0] = Nat.zero()
}

// The number of ways to place the marks and then probe some bits, so that every probe finds a set
// bit and fewer than `end` bits are set. Probes land as marks do, so two may pick the same bit.
pub spec fn matches_below(bits: Int, marks: Int, probes: Int, end: Int) -> Int {
  decreases end
  claim if bits >= 0 { result >= 0 } by {
    if end > 0 { power_grows_with_base(0, end - 1, probes) }
  }

  if end <= 0 { return 0 }
  set = end - 1
  matches_below(bits, marks, probes, set) + ways(bits, marks, set) * set.power(probes)
}

pub spec fn matches(bits: Int, marks: Int, probes: Int) -> Int {
  matches_below(bits, marks, probes, bits + 1)
}

pub spec fn match_ratio(bits: Int, marks: Int, probes: Int) -> Ratio {
  claim if bits >= 1 and marks >= 0 and probes >= 0 { result.is_chance() } by {
    if bits >= 1 and marks >= 0 and probes >= 0 { matches_fit(bits, marks, probes) }
  }

  Ratio { hits: matches(bits, marks, probes), total: bits.power(marks + probes) }
}

// The chance that a given bit is set.
pub spec fn fill_ratio(bits: Int, marks: Int) -> Ratio {
  claim if bits >= 1 { result.is_chance() }

  ratio.one_in(bits).opposite().repeated(marks).opposite()
}

// The chance that every probe finds a set bit.
//
// Counting each occupancy would take `bits * marks` steps, and this takes about `probes * probes`.
// Wherever the last probe lands, it finds a set bit unless all the marks avoided that bit, and then
// the marks and the earlier probes matched within an array that's one bit shorter.
pub fn match_chance(bits: Size, marks: Size, probes: Size) -> Chance {
  require bits >= 1, probes <= bits
  claim result.ratio() == match_ratio(bits, marks, probes)

  // Each is the number of matches in an array that's shorter by its index.
  var counts = List<Nat>()
  for fewer in 0..probes + 1 {
    invariant every at, count in counts { count.value() == matches(bits - at, marks, 0) }

    // With no probes, every placement matches.
    proof ways_total(bits - fewer, marks)
    counts.push(power(nat(bits - fewer), marks))
  }

  total = counts[0].mul(power(nat(bits), probes))
  proof power_of_sum(bits, marks, probes)
  proof ways_total(bits, marks)
  for done in 0..probes {
    invariant every at, count in counts { count.value() == matches(bits - at, marks, done) }

    add_probe(edit counts, bits, proof_only(marks), proof_only(done))
  }

  Chance(counts[0], total)
}

fn add_probe(edit counts: List<Nat>, bits: Size, marks: ProofOnly<Size>, done: ProofOnly<Size>) {
  require 1 <= counts.size <= bits + 1
  proved require every at, count in counts { count.value() == matches(bits - at, marks, done) }
  claim counts.size == old counts.size - 1
  claim every at, count in counts { count.value() == matches(bits - at, marks, done + 1) }

  for fewer in 0..counts.size - 1 {
    invariant every at, count in counts {
      count.value() == matches(bits - at, marks, if at < fewer { done + 1 } else { done })
    }

    proof one_more_probe(bits - fewer, marks, done)
    proof shorter_array_has_fewer_matches(bits - fewer, marks, done)
    on_one_bit =
      counts[fewer].checked_sub(counts[fewer + 1]) else panic("a shorter array has no more matches")
    counts[fewer] = on_one_bit.mul(nat(bits - fewer))
  }

  _ = counts.pop()
}
