import ./helpers { fraction }
import ./notation

test "a third lies between 5/16 and 6/16" {
  expect Rough.of(fraction(1, 3), :below, 4).parts(:below, 4) == nat(5)
  expect Rough.of(fraction(1, 3), :above, 4).parts(:above, 4) == nat(6)
}

fn rough_power(chance: Chance, trials: Size, side: Side, digits: Digits) -> Rough {
  Rough.of(chance, side, digits).repeated(trials, side, digits)
}

test "a rough power is close to the exact one, on the side that was asked for" (
  hits: u8,
  misses: u8,
  trials: u8,
) {
  chance = fraction(hits, Int(hits) + misses + 1)
  low = rough_power(chance, trials, :below, 64).chance()
  high = rough_power(chance, trials, :above, 64).chance()
  exact = chance.repeated(trials)
  expect low.is_at_most(exact) and exact.is_at_most(high)
  expect high.is_at_most(low.either(fraction(1, 1 << 40)))
}

test "a rough opposite is close to the exact one, however near that is to 0 or to 1" (
  hits: u8,
  misses: u8,
  trials: u8,
  is_likely: Bool,
) {
  small = fraction(hits, Int(hits) + misses + 1).repeated(trials)
  rough = Rough.of(if is_likely { small.opposite() } else { small }, :below, 3000)
  exact = rough.chance().opposite()
  (low, high) = (rough.opposite(:below, 64).chance(), rough.opposite(:above, 64).chance())
  expect low.is_at_most(exact) and exact.is_at_most(high)
  expect high.both(fraction((1 << 56) - 1, 1 << 56)).is_at_most(low)
}

test "a rough chance keeps its digits however small it gets" {
  side = each(Side.all)
  tiny = rough_power(fraction(1, 3), 1000, side, 64)
  expect tiny.hits.bit_length() <= 65
  expect notation.rounded(Chance(tiny.parts(side, 2000), one.shl(2000))) == "7.56389e-478"
}

test "a power too small for any number of places is still on its side" {
  trials = 1 << 56
  expect rough_power(fraction(1, 4), trials, :below, 8).parts(:below, 8) == nat(0)
  expect rough_power(fraction(1, 4), trials, :above, 8).parts(:above, 8) == nat(1)
}
