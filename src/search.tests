import random
import ./filter { Messages }
import ./helpers { first_worst, fraction }

fn goal(
  take periods: List<Messages>,
  generations: Count,
  take target: Chance,
  max_bits: Count,
) -> Goal {
  Goal { schedule: Schedule { periods, generations }, target, max_bits }
}

fn size_of(found: Design?) -> (Int, Int)? {
  design = try found
  (design.filter.bits, design.filter.marks)
}

test "odds that equal the target meet it, and any above it don't" {
  expect size_of(goal([1], 1, fraction(13, 64), 100).smallest(:plain)) == (4, 2)
  just_below = fraction(13, 64).both(fraction(1, 2).repeated(300).opposite())
  expect size_of(goal([1], 1, just_below, 100).smallest(:plain)) == (5, 1)
}

test "the memory limit covers every generation, to the bit" {
  expect size_of(goal([1], 3, fraction(7, 8), 6).advise().recommended) == (2, 1)
  expect goal([1], 3, fraction(7, 8), 5).advise().recommended is none
  expect goal([0], 3, fraction(7, 8), 2).advise().recommended is none
}

test "a tie goes to the plain filter" {
  advice = goal([1], 1, fraction(1, 2), 100).advise()
  expect size_of(advice.plain) == size_of(advice.sectioned)
  expect advice.recommended?.filter.layout == :plain
}

type Few = Int where 0 <= it <= 4
type Generations = Int where 1 <= it <= 3
type Periods = List<Few> where 1 <= it.size <= 3

fn first_by_scanning(wanted: Goal, layout: Layout) -> (Int, Int)? {
  for bits in 1..=wanted.max_bits / wanted.schedule.generations {
    for marks in 1..=bits {
      // This doesn't ask `can_build`, so that a filter which it wrongly refuses fails the test.
      if layout is :sectioned and bits % marks != 0 { continue }
      filter = Filter { layout, bits, marks }
      odds = fullest(wanted.schedule, filter).odds.exact()
      if odds.is_at_most(wanted.target) { return (bits, marks) }
    }
  }

  none
}

type WordBits = Int where 1 <= it <= 200
type Many = Int where 0 <= it <= 60

test "a plain filter of whole words is the smallest one, rounded up, with no more marks" (
  word_bits: WordBits,
  messages: Many,
  generations: Generations,
  odds_against: u16,
) {
  wanted = goal([messages], generations, fraction(1, Int(odds_against) + 2), 100_000)
  exact = wanted.smallest(:plain)?.filter else panic("there's room")
  rounded = Goal { ..wanted, word_bits }.smallest(:plain)?.filter else panic("there's room")
  expect rounded.bits == exact.bits.round_up(word_bits) and rounded.marks <= exact.marks
}

test "the search finds what a scan of every filter does" (
  layout: Layout,
  periods: Periods,
  generations: Generations,
  odds_against: u8,
) {
  target = fraction(1, Int(odds_against) + 2)
  wanted = goal(periods.map(count => Messages(count)), generations, target, 30 * generations)
  expect size_of(wanted.smallest(layout)) == first_by_scanning(wanted, layout)
}

test "a filter that's sized for the guessed moment grows if another is fuller" {
  wanted = goal([10, 10, 0, 13, 0], 2, fraction(1, 2), 100)
  layout = each(Layout.all)
  found = wanted.smallest(layout)
  expect wanted.first_demand().smallest(layout) != found?.filter
  expect found is not none and size_of(found) == first_by_scanning(wanted, layout)
}

type Seed = Int where 0 <= it <= 1000
type ManyGenerations = Int where 1 <= it <= 12

test "on a long list, a design is kept at a tie with the target, and replaced a hair below it" (
  layout: Layout,
  seed: Seed,
  generations: ManyGenerations,
  odds_against: u8,
) {
  set_time_limit(120s)
  var rng = random.new(seed)
  periods = List.filled_by(60, _ => Messages(rng.below(30)))
  wanted = goal(periods, generations, fraction(1, Int(odds_against) + 2), 100_000)
  design = wanted.smallest(layout) else panic("there's room")

  (_, worst) = first_worst(wanted.schedule, design.filter)
  just_below = worst.both(fraction(1, 2).repeated(3000).opposite())
  expect Goal { ..wanted, target: worst }.smallest(layout)?.filter == design.filter
  larger = Goal { ..wanted, target: just_below }.smallest(layout) else panic("there's room")
  expect (larger.filter.bits, larger.filter.marks) > (design.filter.bits, design.filter.marks)
}
