import ./helpers { fraction, is_same }

test "a third lies between 5/16 and 6/16" {
  expect is_same(round(fraction(1, 3), :below, 4), fraction(5, 16))
  expect is_same(round(fraction(1, 3), :above, 4), fraction(6, 16))
}

test "a rough power is close to the exact one, on the side that was asked for" (
  hits: u8,
  misses: u8,
  trials: u8,
) {
  chance = fraction(hits, Int(hits) + misses + 1)
  (low, high) = (repeated(chance, trials, :below, 64), repeated(chance, trials, :above, 64))
  exact = chance.repeated(trials)
  expect low.is_at_most(exact) and exact.is_at_most(high)
  expect high.is_at_most(low.either(fraction(1, 1 << 40)))
}
