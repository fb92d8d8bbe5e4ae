import ./helpers { fraction, is_same }
import ./notation

test "a third lies between 5/16 and 6/16" {
  expect is_same(Rough.of(fraction(1, 3), :below, 4).round(:below, 4), fraction(5, 16))
  expect is_same(Rough.of(fraction(1, 3), :above, 4).round(:above, 4), fraction(6, 16))
}

test "a rough power is close to the exact one, on the side that was asked for" (
  hits: u8,
  misses: u8,
  trials: u8,
) {
  chance = fraction(hits, Int(hits) + misses + 1)
  (low, high) = (repeated(chance, trials, :below, 64), repeated(chance, trials, :above, 64))
  exact = chance.repeated(trials)
  expect low.is_at_most(exact) and exact.is_at_most(high)
  expect high.is_at_most(low.either(fraction(1, 1 << 40)))
}

test "a rough opposite is close to the exact one, however near that is to 0 or to 1" (
  hits: u8,
  misses: u8,
  trials: u8,
  is_likely: Bool,
) {
  small = fraction(hits, Int(hits) + misses + 1).repeated(trials)
  rough = Rough.of(if is_likely { small.opposite() } else { small }, :below, 3000)
  exact = rough.chance().opposite()
  (low, high) = (rough.opposite(:below, 64).chance(), rough.opposite(:above, 64).chance())
  expect low.is_at_most(exact) and exact.is_at_most(high)
  expect high.both(fraction((1 << 56) - 1, 1 << 56)).is_at_most(low)
}

test "a rough chance keeps its digits however small it gets" {
  side = each(Side.all)
  tiny = Rough.of(fraction(1, 3), side, 64).repeated(1000, side, 64)
  expect tiny.hits.bit_length() <= 65
  expect notation.rounded(tiny.round(side, 2000)) == "7.56389e-478"
}

test "a power too small for any number of places is still on its side" {
  trials = 1 << 56
  expect repeated(fraction(1, 4), trials, :below, 8) == fraction(0, 256)
  expect repeated(fraction(1, 4), trials, :above, 8) == fraction(1, 256)
}
