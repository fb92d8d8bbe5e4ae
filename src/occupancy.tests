import ./helpers { every_placement }

test "two marks on four bits land together in 4 placements of 16" {
  expect count_placements(4, 2).map(count => count.decimal()) == ["0", "4", "12"]
}

test "the counts match a list of every placement" {
  bits = each(1..6)
  marks = each(0..7)
  placements = every_placement(bits, marks)
  counts = count_placements(bits, marks)
  expect counts.size == min(bits, marks) + 1
  for set, count in counts {
    expect count == nat(placements.count(mask => u64(mask).count_ones() == set))
  }
}

test "a count is long from just above the limit, up to the most marks that can be asked for" {
  expect not is_long_count(10, 100_000) and is_long_count(11, 100_000)
  expect not is_long_count(100_000_000, 4641) and is_long_count(100_000_000, 4642)
  expect not is_long_count(1, 0) and is_long_count(100_000_000, 100_000_000 * 100_000_000)
}
