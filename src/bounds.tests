import ./filter { Messages }
import ./helpers { every_period_odds, fraction }

type Stride = Int where 1 <= it <= 5
type ManyGenerations = Int where 1 <= it <= 100
type Counts = List<u8> where 1 <= it.size <= 8

test "the bounds of each period are close to its chance, on the side that was asked for" (
  counts: Counts,
  generations: ManyGenerations,
  stride: Stride,
) {
  filter = Filter { layout: :plain, bits: 3000, marks: 1 }
  schedule = Schedule { periods: counts.map(count => Messages(count)), generations, stride }
  var cache = OddsCache(filter)
  low = close_misses(schedule, edit cache, :above, 64).map(miss => miss.chance().opposite())
  high = close_misses(schedule, edit cache, :below, 64).map(miss => miss.chance().opposite())
  for position, exact in every_period_odds(schedule, filter) {
    expect low[position].is_at_most(exact) and exact.is_at_most(high[position])
    expect high[position].is_at_most(low[position].either(fraction(1, 1 << 40)))
  }
}
