import ./filter { Layout, Messages }
import ./helpers { enumerated_false_match, every_moment, first_worst, fraction, is_same }

test "every generation is looked up" {
  filter = Filter { layout: :plain, bits: 2, marks: 1 }
  peak = fullest(Schedule { periods: [1], generations: 3 }, filter)
  expect is_same(peak.odds.exact(), fraction(7, 8))
}

test "the fullest moment may span the end of the schedule" {
  filter = Filter { layout: :plain, bits: 64, marks: 2 }
  expect fullest(Schedule { periods: [9, 1, 1, 9], generations: 2 }, filter).position == 0
}

test "one crowded filter can be worse than more messages spread over two" {
  schedule = Schedule { periods: [10, 10, 0, 16, 0], generations: 2 }
  expect fullest(schedule, Filter { layout: :plain, bits: 256, marks: 4 }).position == 3
  expect fullest(schedule, Filter { layout: :plain, bits: 256, marks: 1 }).position == 1
}

test "with a stride, the filters hold periods that are that far apart in the list" {
  filter = Filter { layout: :plain, bits: 64, marks: 2 }
  expect fullest(Schedule { periods: [1, 9, 1, 9], generations: 2, stride: 2 }, filter).position
    == 1
  expect fullest(Schedule { periods: [9, 1, 1, 9], generations: 2, stride: 3 }, filter).position
    == 3
}

type Stride = Int where 1 <= it <= 5
type Few = Int where 0 <= it <= 2
type Generations = Int where 1 <= it <= 5
type Periods = List<Few> where 1 <= it.size <= 4

test "the fullest moment is the worst of a rotation that's played out" (
  layout: Layout,
  periods: Periods,
  generations: Generations,
  stride: Stride,
) {
  filter = Filter { layout, bits: 4, marks: 2 }
  schedule = Schedule { periods: periods.map(count => Messages(count)), generations, stride }
  alone = List.filled_by(3, messages => enumerated_false_match(filter, messages))
  var worst = fraction(0, 1)
  for held in every_moment(schedule) {
    var chance = fraction(0, 1)
    for messages in held { chance = chance.either(alone[messages]) }
    if worst.is_at_most(chance) { worst = chance }
  }

  expect is_same(fullest(schedule, filter).odds.exact(), worst)
}

test "the worst period is found even when rounding can't tell it from the others" {
  // Beside 60 messages, one or two add less than 2^-150 of the odds.
  filter = Filter { layout: :plain, bits: 4000, marks: 40 }
  expect fullest(Schedule { periods: [1, 60, 1, 60, 2], generations: 2 }, filter).position == 4
}

fn expect_first_worst(schedule: Schedule, filter: Filter) {
  peak = fullest(schedule, filter)
  expect (peak.position, peak.odds.exact()) == first_worst(schedule, filter)
}

type Crowd = Int where 0 <= it <= 9
type Crowds = List<Crowd> where 1 <= it.size <= 6

test "skipping periods by close odds finds what the exact odds of every period do" (
  layout: Layout,
  crowds: Crowds,
  generations: Generations,
  stride: Stride,
) {
  filter = Filter { layout, bits: 900, marks: 3 }
  schedule = Schedule { periods: crowds.map(crowd => Messages(crowd * 30)), generations, stride }
  expect_first_worst(schedule, filter)
}

test "the worst period of a flooded filter is the first that exact odds find" (
  layout: Layout,
  crowds: Crowds,
  generations: Generations,
  has_one_mark: Bool,
) {
  // The counts are so close that many periods have as many messages in all.
  filter = Filter { layout, bits: 12, marks: if has_one_mark { 1 } else { 3 } }
  schedule = Schedule { periods: crowds.map(crowd => Messages(900 + crowd % 3)), generations }
  expect_first_worst(schedule, filter)
}

type Marks = Int where 1 <= it <= 4
type Width = Int where 1 <= it <= 40

test "a peak's floor and ceiling are just to either side of its exact odds" (
  layout: Layout,
  width: Width,
  marks: Marks,
  scale: u8,
  periods: Periods,
  generations: Generations,
) {
  schedule = Schedule { periods: periods.map(count => Messages(2 * count * scale)), generations }
  odds = fullest(schedule, Filter { layout, bits: width * marks, marks }).odds
  exact = odds.exact()
  expect odds.floor.is_at_most(exact) and exact.is_at_most(odds.ceiling)

  // A ceiling of 1 would be true as well, but then the exact odds would have to be worked out.
  expect (odds.ceiling.hits == odds.ceiling.total) == (exact.hits == exact.total)
  expect odds.ceiling.both(fraction((1 << 40) - 1, 1 << 40)).is_at_most(odds.floor)
}
