part of occupancy

// The sum of `ways * set^probes` over the occupancies below `end`.
spec fn moment(bits: Int, marks: Int, probes: Int, end: Int) -> Int {
  decreases end

  if end <= 0 { return 0 }
  moment(bits, marks, probes, end - 1) + ways(bits, marks, end - 1) * (end - 1).power(probes)
}

// A mark gives each placement `bits` successors. Only those that leave the range are lost.
proof fn mark_multiplies_total(bits: Int, marks: Int, end: Int) {
  require marks >= 0, end >= 0
  decreases end
  claim moment(bits, marks + 1, 0, end)
    == bits * moment(bits, marks, 0, end) - (bits - end + 1) * ways(bits, marks, end - 1)

  if end > 0 { mark_multiplies_total(bits, marks, end - 1) }
}

proof fn no_marks_total(bits: Int, end: Int) {
  require end >= 1
  claim moment(bits, 0, 0, end) == 1
}

proof fn ways_total(bits: Int, marks: Int) {
  require bits >= 0, marks >= 0
  decreases marks
  claim moment(bits, marks, 0, bits + 1) == bits.power(marks)

  if marks == 0 {
    no_marks_total(bits, bits + 1)
  } else {
    ways_total(bits, marks - 1)
    mark_multiplies_total(bits, marks - 1, bits + 1)
  }
}

proof fn values_sum(counts: [Nat], bits: Int, marks: Int) {
  require every set, count in counts { count.value() == ways(bits, marks, set) }
  decreases counts.size
  claim counts.sum(count => count.value()) == moment(bits, marks, 0, counts.size)

  if counts.size > 0 { values_sum(counts[..counts.size - 1], bits, marks) }
}
