import ./filter { Layout }

type Few = Int where 0 <= it <= 30
type Small = Int where 1 <= it <= 30

// A floor of zero would be true as well, but a search couldn't skip anything.
test "the floor is just below the exact odds" (
  layout: Layout,
  width: Small,
  marks: Small,
  messages: Few,
) {
  filter = Filter { layout, bits: width * marks, marks }
  (floor, exact) = (false_match(filter, messages, :below, 64), filter.false_match(messages))
  expect floor.is_at_most(exact)

  gap = exact.hits.mul(floor.total).checked_sub(floor.hits.mul(exact.total))
    else panic("it's below")
  expect gap.shl(50).compare(exact.total.mul(floor.total)) < 0
}

test "the ceiling is just above the exact odds" (
  layout: Layout,
  width: Small,
  marks: Small,
  messages: Few,
) {
  filter = Filter { layout, bits: width * marks, marks }
  (ceiling, exact) = (false_match(filter, messages, :above, 64), filter.false_match(messages))
  gap = ceiling.hits.mul(exact.total).checked_sub(exact.hits.mul(ceiling.total))
    else panic("it's below")
  expect gap.shl(50).compare(exact.total.mul(ceiling.total)) < 0
}

test "the ceiling of a flooded filter is one" {
  ceiling = false_match(Filter { layout: :plain, bits: 7, marks: 3 }, 1000, :above, 64)
  expect ceiling.hits == ceiling.total
}
