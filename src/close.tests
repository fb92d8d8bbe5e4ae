import ./filter { Layout }

fn close_odds(filter: Filter, messages: Messages, side: Side) -> Chance {
  miss(filter, messages, side.other(), 64).chance().opposite()
}

type Few = Int where 0 <= it <= 30
type Small = Int where 1 <= it <= 30

// A floor of zero would be true as well, but a search couldn't skip anything.
test "the floor is just below the exact odds" (
  layout: Layout,
  width: Small,
  marks: Small,
  messages: Few,
) {
  filter = Filter { layout, bits: width * marks, marks }
  (floor, exact) = (close_odds(filter, messages, :below), filter.false_match(messages))
  expect floor.is_at_most(exact)

  gap = exact.hits.mul(floor.total).checked_sub(floor.hits.mul(exact.total))
    else panic("it's below")
  expect gap.shl(50).compare(exact.total.mul(floor.total)) < 0
}

test "the ceiling is just above the exact odds" (
  layout: Layout,
  width: Small,
  marks: Small,
  messages: Few,
) {
  filter = Filter { layout, bits: width * marks, marks }
  (ceiling, exact) = (close_odds(filter, messages, :above), filter.false_match(messages))
  gap = ceiling.hits.mul(exact.total).checked_sub(exact.hits.mul(ceiling.total))
    else panic("it's below")
  expect gap.shl(50).compare(exact.total.mul(ceiling.total)) < 0
}

test "with too few digits, the ceiling of a flooded filter is one" {
  ceiling = match_chance(7, 3000, 3, :above, 64)
  expect ceiling.hits == ceiling.total
}

test "one bound on a filter with many marks comes from short numbers, even for a few messages" {
  // These are the smallest plain filters for three messages at 1e-39, and at 1e-6.
  expect is_quicker(Filter { layout: :plain, bits: 587, marks: 116 }, 3, 226, :one_side)
  expect not is_quicker(Filter { layout: :plain, bits: 91, marks: 17 }, 3, 116, :one_side)
}
