part of placement

// Like `ways`, but `start` bits are set already, and it goes by the first mark and not the last.
spec fn ways_from(bits: Int, start: Int, marks: Int, set: Int) -> Int {
  decreases marks

  if marks <= 0 { return Int(start == set) }
  start * ways_from(bits, start, marks - 1, set)
    + (bits - start) * ways_from(bits, start + 1, marks - 1, set)
}

// The same for `matches_below`.
spec fn matches_from(bits: Int, start: Int, marks: Int, probes: Int, end: Int) -> Int {
  decreases end

  if end <= 0 { return 0 }
  set = end - 1
  matches_from(bits, start, marks, probes, set)
    + ways_from(bits, start, marks, set) * set.power(probes)
}

proof fn sum_by_kind_of_bit(array: [Bool], terms: [Int], on_set: Int, on_clear: Int) {
  require terms.size == array.size
  require every bit, term in terms {
    term == if array[bit] { on_set } else { on_clear }
  }

  decreases array.size
  claim terms.sum() == occupancy_of(array) * on_set + (array.size - occupancy_of(array)) * on_clear

  if array.size > 0 {
    last = array.size - 1
    sum_by_kind_of_bit(array[..last], terms[..last], on_set, on_clear)
  }
}

proof fn only_occupancy_matters(array: [Bool], marks: Int, set: Int) {
  decreases marks
  claim placements_leaving(array, marks, set)
    == ways_from(array.size, occupancy_of(array), marks, set)

  if marks > 0 {
    on_set = ways_from(array.size, occupancy_of(array), marks - 1, set)
    on_clear = ways_from(array.size, occupancy_of(array) + 1, marks - 1, set)
    prove every bit in 0..array.size {
      placements_leaving(array.with_item_at(bit, true), marks - 1, set)
        == if array[bit] { on_set } else { on_clear }
    } by {
      only_occupancy_matters(array.with_item_at(bit, true), marks - 1, set)
    }

    terms = range_list(0, array.size)
      .map(bit => placements_leaving(array.with_item_at(bit, true), marks - 1, set))
    sum_by_kind_of_bit(array, terms, on_set, on_clear)
  }
}

proof fn last_mark_adds_alike(bits: Int, start: Int, marks: Int, set: Int) {
  require marks >= 0
  decreases marks
  claim ways_from(bits, start, marks + 1, set)
    == set * ways_from(bits, start, marks, set)
      + (bits - set + 1) * ways_from(bits, start, marks, set - 1)

  if marks > 0 {
    last_mark_adds_alike(bits, start, marks - 1, set)
    last_mark_adds_alike(bits, start + 1, marks - 1, set)
  }
}

proof fn ways_start_from_none(bits: Int, marks: Int, set: Int) {
  decreases marks
  claim ways(bits, marks, set) == ways_from(bits, 0, marks, set)

  if marks > 0 {
    ways_start_from_none(bits, marks - 1, set)
    ways_start_from_none(bits, marks - 1, set - 1)
    last_mark_adds_alike(bits, 0, marks - 1, set)
  }
}

proof fn lookups_are_a_power(array: [Bool], probes: Int) {
  require probes >= 0
  decreases probes
  claim matching_lookups(array, probes) == occupancy_of(array).power(probes)

  if probes > 0 { lookups_are_a_power(array, probes - 1) }
}

proof fn matches_without_marks(bits: Int, start: Int, probes: Int, end: Int) {
  require start >= 0
  decreases end
  claim matches_from(bits, start, 0, probes, end)
    == if start < end { start.power(probes) } else { 0 }

  if end > 0 { matches_without_marks(bits, start, probes, end - 1) }
}

proof fn matches_by_first_mark(bits: Int, start: Int, marks: Int, probes: Int, end: Int) {
  require marks > 0
  decreases end
  claim matches_from(bits, start, marks, probes, end)
    == start * matches_from(bits, start, marks - 1, probes, end)
      + (bits - start) * matches_from(bits, start + 1, marks - 1, probes, end)

  if end > 0 { matches_by_first_mark(bits, start, marks, probes, end - 1) }
}

proof fn matches_follow_occupancy(array: [Bool], marks: Int, probes: Int) {
  require marks >= 0, probes >= 0
  decreases marks
  claim false_matches(array, marks, probes)
    == matches_from(array.size, occupancy_of(array), marks, probes, array.size + 1)

  (bits, start) = (array.size, occupancy_of(array))
  if marks == 0 {
    lookups_are_a_power(array, probes)
    matches_without_marks(bits, start, probes, bits + 1)
  } else {
    on_set = matches_from(bits, start, marks - 1, probes, bits + 1)
    on_clear = matches_from(bits, start + 1, marks - 1, probes, bits + 1)
    prove every bit in 0..bits {
      false_matches(array.with_item_at(bit, true), marks - 1, probes)
        == if array[bit] { on_set } else { on_clear }
    } by {
      matches_follow_occupancy(array.with_item_at(bit, true), marks - 1, probes)
    }

    terms = range_list(0, array.size)
      .map(bit => false_matches(array.with_item_at(bit, true), marks - 1, probes))
    sum_by_kind_of_bit(array, terms, on_set, on_clear)
    matches_by_first_mark(bits, start, marks, probes, bits + 1)
  }
}

proof fn matches_start_from_none(bits: Int, marks: Int, probes: Int, end: Int) {
  decreases end
  claim matches_below(bits, marks, probes, end) == matches_from(bits, 0, marks, probes, end)

  if end > 0 {
    matches_start_from_none(bits, marks, probes, end - 1)
    ways_start_from_none(bits, marks, end - 1)
  }
}
