// What the commands should answer, worked out slowly from the spec. It shares no code with the
// program, and counts by another formula.
import big { Nat }
import ./fractions { Fraction, whole }

pub data Shape { layout: Text, bits: Int, marks: Int }

pub fn Shape.exists(self) -> Bool { @layout == "plain" or @bits % @marks == 0 }

const most_marks = 150

// The number of ways to split some marks into some groups, by marks and then groups.
const groupings: List<List<Nat>> = stirling_numbers()

fn stirling_numbers() -> List<List<Nat>> {
  var rows: List<List<Nat>> = [[whole(1)]]
  for marks in 1..=most_marks {
    above = rows[marks - 1] + [whole(0)]
    rows.push(List.filled_by(marks + 1, groups => {
      if groups == 0 { whole(0) } else { above[groups].mul(whole(groups)).add(above[groups - 1]) }
    }))
  }

  rows
}

// The number of placements that set 0 bits, then 1, and so on. Each splits the marks into groups,
// and gives every group a bit of its own.
pub fn placements(bits: Int, marks: Int) -> List<Nat> {
  var counts = List<Nat>(), choices = whole(1)
  for set in 0..=min(bits, marks) {
    counts.push(groupings[marks][set].mul(choices))
    choices = choices.mul(whole(bits - set))
  }

  counts
}

fn all_probes_hit(bits: Int, marks: Int, probes: Int) -> Fraction {
  var top = whole(0)
  for set, count in placements(bits, marks) { top = top.add(count.mul(whole(set).pow(probes))) }
  Fraction { top, bottom: whole(bits).pow(marks + probes) }
}

pub fn Shape.odds(self, messages: Int) -> Fraction {
  if @layout == "plain" { return all_probes_hit(@bits, messages * @marks, @marks) }
  section = all_probes_hit(@bits / @marks, messages, 1)
  Fraction { top: section.top.pow(@marks), bottom: section.bottom.pow(@marks) }
}

pub type Few = Int where 0 <= it <= 3
pub type Periods = List<Few> where 1 <= it.size <= 4
pub type Generations = Int where 1 <= it <= 4
pub data Traffic { periods: Periods, generations: Generations }

pub fn Traffic.options(self) -> Text {
  "--messages {@periods.map(count => "{count}").join(",")} --generations {@generations}"
}

// The end of a period, which counts from 1, with the number of messages in each filter.
pub data Instant { period: Int, held: List<Int>, odds: Fraction }

// Rotates until the start is forgotten, and returns the first of the next round's worst moments.
pub fn Traffic.worst(self, shape: Shape) -> Instant {
  singles = List.filled_by((@periods.max() else 0) + 1, messages => shape.odds(messages))
  var held = List.filled(@generations, 0), worst: Instant? = none
  for round in 0..=@generations {
    for index, messages in @periods {
      _ = held.remove(0)
      held.push(messages)
      if round < @generations { continue }

      odds = any_hit(held.map(count => singles[count]))
      if worst is some(earlier) and odds.is_at_most(earlier.odds) { continue }
      worst = Instant { period: index + 1, held, odds }
    }
  }

  worst else panic("there's a period")
}

fn any_hit(singles: [Fraction]) -> Fraction {
  var misses = whole(1), bottom = whole(1)
  for single in singles {
    misses = misses.mul(single.bottom.checked_sub(single.top) else panic("it's a chance"))
    bottom = bottom.mul(single.bottom)
  }

  Fraction { top: bottom.checked_sub(misses) else panic("it's a chance"), bottom }
}

// The familiar formula, for filters that hold these messages.
pub fn Shape.approximation(self, held: [Int]) -> F64 {
  var chance = 0.0
  for messages in held {
    single = (1.0 - (-F64(@marks * messages) / F64(@bits)).exp()).powi(@marks)
    chance += (1.0 - chance) * single
  }

  chance
}

// Tries every filter that fits, smallest first. That includes plain ones with a few more marks than
// bits, which the program doesn't consider.
pub fn Traffic.smallest(self, layout: Str, target: Fraction, max_bits: Int) -> Shape? {
  for bits in 1..=max_bits / @generations {
    for marks in 1..=bits + 3 {
      shape = Shape { layout, bits, marks }
      if shape.exists() and @worst(shape).odds.is_at_most(target) { return shape }
    }
  }

  none
}
