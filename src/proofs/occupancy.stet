part of occupancy

// A mark gives each placement `bits` successors. Only those that leave the range are lost.
proof fn mark_multiplies_total(bits: Int, marks: Int, end: Int) {
  require marks >= 0, end >= 0
  decreases end
  claim matches_below(bits, marks + 1, 0, end)
    == bits * matches_below(bits, marks, 0, end) - (bits - end + 1) * ways(bits, marks, end - 1)

  if end > 0 { mark_multiplies_total(bits, marks, end - 1) }
}

proof fn no_marks_total(bits: Int, end: Int) {
  require end >= 1
  claim matches_below(bits, 0, 0, end) == 1
}

pub proof fn ways_total(bits: Int, marks: Int) {
  require bits >= 0, marks >= 0
  decreases marks
  claim matches_below(bits, marks, 0, bits + 1) == bits.power(marks)

  if marks == 0 {
    no_marks_total(bits, bits + 1)
  } else {
    ways_total(bits, marks - 1)
    mark_multiplies_total(bits, marks - 1, bits + 1)
  }
}

proof fn none_above_marks(bits: Int, marks: Int, end: Int) {
  require marks >= 0
  claim matches_below(bits, marks, 0, end) == matches_below(bits, marks, 0, min(end, marks + 1))
}

proof fn values_sum(counts: [Nat], bits: Int, marks: Int) {
  require every set, count in counts { count.value() == ways(bits, marks, set) }
  decreases counts.size
  claim counts.sum(count => count.value()) == matches_below(bits, marks, 0, counts.size)

  if counts.size > 0 { values_sum(counts[..counts.size - 1], bits, marks) }
}

// Both sides count a placement together with one bit that it leaves clear.
proof fn ways_with_a_clear_bit(bits: Int, marks: Int, set: Int) {
  decreases marks
  claim ways(bits, marks, set) * (bits - set) == bits * ways(bits - 1, marks, set)

  if marks > 0 {
    ways_with_a_clear_bit(bits, marks - 1, set)
    ways_with_a_clear_bit(bits, marks - 1, set - 1)
  }
}

proof fn one_more_probe_below(bits: Int, marks: Int, probes: Int, end: Int) {
  require probes >= 0
  decreases end
  claim matches_below(bits, marks, probes + 1, end)
    == bits
      * (matches_below(bits, marks, probes, end) - matches_below(bits - 1, marks, probes, end))

  if end > 0 {
    one_more_probe_below(bits, marks, probes, end - 1)
    ways_with_a_clear_bit(bits, marks, end - 1)
  }
}

pub proof fn one_more_probe(bits: Int, marks: Int, probes: Int) {
  require bits >= 1, probes >= 0
  claim matches(bits, marks, probes + 1)
    == bits * (matches(bits, marks, probes) - matches(bits - 1, marks, probes))

  one_more_probe_below(bits, marks, probes, bits + 1)
}

proof fn shorter_array_has_fewer_matches(bits: Int, marks: Int, probes: Int) {
  require bits >= 1, probes >= 0
  claim matches(bits - 1, marks, probes) <= matches(bits, marks, probes)

  one_more_probe(bits, marks, probes)
}

proof fn matches_fit(bits: Int, marks: Int, probes: Int) {
  require bits >= 1, marks >= 0, probes >= 0
  decreases probes
  claim matches(bits, marks, probes) <= bits.power(marks + probes)

  if probes == 0 {
    ways_total(bits, marks)
  } else {
    matches_fit(bits, marks, probes - 1)
    one_more_probe(bits, marks, probes - 1)
  }
}

proof fn one_more_mark_below(bits: Int, marks: Int, probes: Int, end: Int) {
  require marks >= 0, 1 <= end <= bits + 1
  decreases end
  claim matches_below(bits, marks + 1, probes, end)
    >= bits * matches_below(bits, marks, probes, end)
      - (bits - end + 1) * ways(bits, marks, end - 1) * (end - 1).power(probes)

  if end > 1 {
    set = end - 1
    moved = (bits - set + 1) * ways(bits, marks, set - 1)
    one_more_mark_below(bits, marks, probes, set)
    power_grows_with_base(set - 1, set, probes)
    ratio.product_grows(moved, (set - 1).power(probes), moved, set.power(probes))
  }
}

pub proof fn marks_raise_odds(bits: Int, fewer: Int, more: Int, probes: Int) {
  require bits >= 1, 0 <= fewer <= more, probes >= 0
  decreases more
  claim match_ratio(bits, fewer, probes).is_at_most(match_ratio(bits, more, probes))

  if fewer < more {
    marks_raise_odds(bits, fewer, more - 1, probes)
    one_more_mark_below(bits, more - 1, probes, bits + 1)
    ratio.order_is_transitive(
      match_ratio(bits, fewer, probes),
      match_ratio(bits, more - 1, probes),
      match_ratio(bits, more, probes),
    )
  }
}

proof fn one_probe_finds_fill(bits: Int, marks: Int) {
  require bits >= 1, marks >= 0
  claim fill_ratio(bits, marks).is_at_most(match_ratio(bits, marks, 1))

  one_more_probe(bits, marks, 0)
  ways_total(bits, marks)
}

// This is Chebyshev's sum inequality, term by term. With `sum / count` as the mean occupancy, an
// occupancy and its power are both above those of the mean, or both below.
proof fn probes_agree_below(bits: Int, marks: Int, probes: Int, sum: Int, count: Int, end: Int) {
  require bits >= 0, probes >= 0, sum >= 0, count >= 1
  decreases end
  claim count * matches_below(bits, marks, probes + 1, end)
      - sum * matches_below(bits, marks, probes, end)
    >= (sum / count).power(probes)
      * (count * matches_below(bits, marks, 1, end) - sum * matches_below(bits, marks, 0, end))

  if end > 0 {
    set = end - 1
    mean = sum / count
    probes_agree_below(bits, marks, probes, sum, count, set)
    if set <= mean {
      power_grows_with_base(set, mean, probes)
    } else {
      power_grows_with_base(mean, set, probes)
    }

    term = (count * set - sum) * (set.power(probes) - mean.power(probes))
    prove ways(bits, marks, set) * term >= 0
  }
}

// When earlier probes have found set bits, the next is no less likely to.
proof fn probes_agree(bits: Int, marks: Int, probes: Int) {
  require bits >= 1, marks >= 0, probes >= 0
  claim match_ratio(bits, marks, probes)
    .both(match_ratio(bits, marks, 1))
    .is_at_most(match_ratio(bits, marks, probes + 1))

  (sum, count) = (matches(bits, marks, 1), matches(bits, marks, 0))
  ways_total(bits, marks)
  probes_agree_below(bits, marks, probes, sum, count, bits + 1)
  prove matches(bits, marks, probes) * sum <= count * matches(bits, marks, probes + 1)
  prove bits.power(marks + 1) == bits * count
  prove bits.power(marks + probes + 1) == bits * bits.power(marks + probes)
  scale = bits.power(marks + probes + 1)
  ratio.product_grows(
    matches(bits, marks, probes) * sum,
    scale,
    count * matches(bits, marks, probes + 1),
    scale,
  )
}

// Treating the probes as independent never overstates the odds.
pub proof fn fill_understates(bits: Int, marks: Int, probes: Int) {
  require bits >= 1, marks >= 0, probes >= 0
  decreases probes
  claim fill_ratio(bits, marks).repeated(probes).is_at_most(match_ratio(bits, marks, probes))

  fill = fill_ratio(bits, marks)
  if probes == 0 {
    ways_total(bits, marks)
  } else {
    (earlier, last) = (match_ratio(bits, marks, probes - 1), match_ratio(bits, marks, 1))
    fill_understates(bits, marks, probes - 1)
    one_probe_finds_fill(bits, marks)
    ratio.both_grows(fill.repeated(probes - 1), fill, earlier, last)
    prove fill.repeated(probes) == fill.repeated(probes - 1).both(fill)
    probes_agree(bits, marks, probes - 1)
  }
}

pub proof fn crowding_raises_fill(wide: Int, few: Int, narrow: Int, many: Int) {
  require 1 <= narrow <= wide, 0 <= few <= many
  claim fill_ratio(wide, few).is_at_most(fill_ratio(narrow, many))

  (miss_narrow, miss_wide) = (ratio.one_in(narrow).opposite(), ratio.one_in(wide).opposite())
  ratio.trials_lower_odds(miss_narrow, many, miss_wide, few)
}
