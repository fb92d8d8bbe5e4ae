import ./filter { Layout }

fn close_odds(filter: Filter, messages: Messages, side: Side) -> Chance {
  miss(filter, messages, side.other(), 64).chance().opposite()
}

type Few = Int where 0 <= it <= 30
type Small = Int where 1 <= it <= 30

// A floor of zero would be true as well, but a search couldn't skip anything.
test "the floor is just below the exact odds" (
  layout: Layout,
  width: Small,
  marks: Small,
  messages: Few,
) {
  filter = Filter { layout, bits: width * marks, marks }
  (floor, exact) = (close_odds(filter, messages, :below), filter.false_match(messages))
  expect floor.is_at_most(exact)

  gap = exact.hits.mul(floor.total).checked_sub(floor.hits.mul(exact.total))
    else panic("it's below")
  expect gap.shl(50).compare(exact.total.mul(floor.total)) < 0
}

test "the ceiling is just above the exact odds" (
  layout: Layout,
  width: Small,
  marks: Small,
  messages: Few,
) {
  filter = Filter { layout, bits: width * marks, marks }
  (ceiling, exact) = (close_odds(filter, messages, :above), filter.false_match(messages))
  gap = ceiling.hits.mul(exact.total).checked_sub(exact.hits.mul(ceiling.total))
    else panic("it's below")
  expect gap.shl(50).compare(exact.total.mul(ceiling.total)) < 0
}

test "with too few digits, the ceiling of a flooded filter is one" {
  ceiling = match_chance(7, 3000, 3, :above, 64)
  expect ceiling.hits == ceiling.total
}
