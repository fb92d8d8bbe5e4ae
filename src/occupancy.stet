// How marks fill one array of bits, when each mark lands on any bit with the same chance, whatever
// the others did. A *placement* is a choice of a bit for each mark, in order.
part proofs/occupancy

import big { Nat }
import ./chance { nat }

// The number of placements of `marks` marks that leave exactly `set` bits set. The last mark either
// landed on one of the bits that were set already, or on one of those that were still clear.
pub spec fn ways(bits: Int, marks: Int, set: Int) -> Int {
  decreases marks
  claim if set < 0 or set > max(marks, 0) { result == 0 }
  claim if bits >= 0 { result >= 0 and (set <= bits or result == 0) }

  if marks <= 0 {
    return if set == 0 { 1 } else { 0 }
  }

  set * ways(bits, marks - 1, set) + (bits - set + 1) * ways(bits, marks - 1, set - 1)
}

// Returns the number of placements that leave 0 bits set, then 1, and so on up to all of them.
pub fn count_placements(bits: Size, marks: Size) -> List<Nat> {
  claim result.size == bits + 1
  claim every set, count in result { count.value() == ways(bits, marks, set) }

  // Every placement is counted once, so the chances of the occupancies total exactly one.
  claim result.sum(count => count.value()) == bits.power(marks)

  var counts = List.filled(bits + 1, Nat.zero())
  counts[0] = nat(1)
  for placed in 0..marks {
    invariant counts.size == bits + 1
    invariant every set, count in counts { count.value() == ways(bits, placed, set) }

    add_mark(edit counts, bits, placed)
  }

  proof ways_total(bits, marks)
  proof values_sum(counts, bits, marks)
  counts
}

fn add_mark(edit counts: [Nat], bits: Size, placed: Size) {
  proved require counts.size == bits + 1
  proved require every set, count in counts { count.value() == ways(bits, placed, set) }
  claim every set, count in counts { count.value() == ways(bits, placed + 1, set) }

  // Going downward reads each count before it's replaced.
  for set in reverse 1..min(placed + 1, bits) + 1 {
    invariant every at in 1..counts.size {
      counts[at].value() == ways(bits, if at >= set { placed + 1 } else { placed }, at)
    }

    invariant counts[0].value() == ways(bits, placed, 0)

    on_set_bit = counts[set].mul(nat(set))
    on_clear_bit = counts[set - 1].mul(nat(bits - set + 1))
    counts[set] = on_set_bit.add(on_clear_bit)
  }

  counts[0] = Nat.zero()
}
