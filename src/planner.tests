import ./filter { Filter, Messages }
import ./helpers { fraction }

fn request(take steps: List<Messages>, remember: Count, odds_against: Size) -> Request {
  Request {
    traffic: Traffic { steps },
    remember,
    target: fraction(1, odds_against),
    max_bits: max_count,
    max_generations: max_count,
  }
}

// The generations, the period and the total bits of each plan.
fn outline(wanted: Request) -> List<(Int, Int, Int)> {
  wanted.plans().map(plan => (Int(plan.generations), Int(plan.period), plan.total_bits()))
}

test "a plan is listed only if it saves bits" {
  expect outline(request([1], 24, 1000))
    == [(2, 24, 766), (3, 12, 609), (4, 8, 564), (5, 6, 550), (7, 4, 539)]
}

test "the limits are kept, to the bit and to the generation" {
  wanted = request([1], 24, 1000)
  expect outline(Request { ..wanted, max_bits: 539 }) == [(7, 4, 539)]
  expect outline(Request { ..wanted, max_bits: 538 }) == []
  expect outline(Request { ..wanted, max_bits: 608, max_generations: 6 })
    == [(4, 8, 564), (5, 6, 550)]
}

test "whole words can change which rotation is best" {
  // The 7 filters of 77 bits would round up to 896 in all, and 4 of 141 bits only tie with 2.
  expect outline(Request { ..request([1], 24, 1000), word_bits: 64 })
    == [(2, 24, 768), (5, 6, 640), (9, 3, 576)]
}

test "traffic with no messages needs two filters of a bit" {
  expect outline(request([0, 0], max_count, 1000)) == [(2, max_count, 2)]
}

test "a longer period than remembering needs can take fewer bits" {
  // Periods of 3 can catch two bursts whole, in 69 bits each. Periods of 4 split every other one.
  expect request([2, 2, 2, 0, 0, 0], 6, 100).best_with(3, max_count)
    == Plan { filter: Filter { layout: :plain, bits: 61, marks: 7 }, generations: 3, period: 4 }
}

test "a tie goes to the shorter period" {
  // Periods of 7 need the same filter.
  expect request([1, 1, 1, 1, 1, 0, 0, 0, 0, 0], 10, 100).best_with(3, max_count)?.period == 6
}

type Few = Int where 0 <= it <= 3
type Steps = List<Few> where 1 <= it.size <= 4
type Remember = Int where 1 <= it <= 40
type WordBits = Int where 1 <= it <= 64

fn plans_by_scanning(wanted: Request) -> List<Plan> {
  var scanned = List<Plan>()
  for generations in 2..=wanted.remember + 1 {
    best = wanted.best_with(generations, max_count) else continue
    if scanned.all(plan => best.total_bits() < plan.total_bits()) { scanned.push(best) }
  }

  scanned
}

test "ruling out many generations at once loses no plan" (
  steps: Steps,
  remember: Remember,
  word_bits: WordBits,
) {
  set_time_limit(120s)
  wanted = request(steps.map(count => Messages(count)), remember, 100)
  expect wanted.plans() == plans_by_scanning(wanted)

  in_words = Request { ..wanted, word_bits }
  expect in_words.plans() == plans_by_scanning(in_words)
}

type Length = Int where 1 <= it <= 8
type Stretches = List<(Length, Few)> where 1 <= it.size <= 4
type FewGenerations = Int where 3 <= it <= 5

test "ruling out many periods at once loses no plan" (
  stretches: Stretches,
  remember: Remember,
  generations: FewGenerations,
  word_bits: WordBits,
) {
  set_time_limit(120s)
  steps = stretches.flat_map(((length, count)) => List.filled(length, Messages(count)))
  wanted = Request { ..request(steps, 20 + remember, 100), word_bits }
  var scanned: Plan? = none
  for period in wanted.shortest_period(generations)..=wanted.longest_period(generations) {
    scanned = better(scanned, wanted.best_at(generations, period, max_count))
  }

  expect wanted.best_with(generations, max_count) == scanned
}
