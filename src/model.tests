// What the commands should answer, worked out slowly from the spec. It shares no code with the
// program, and counts by another formula.
import big { Nat }
import ./fractions { Fraction, whole }

pub data Shape { layout: Text, bits: Int, marks: Int }

pub fn Shape.exists(self) -> Bool { @layout == "plain" or @bits % @marks == 0 }

const most_marks = 150

// The number of ways to split some marks into some groups, by marks and then groups.
const groupings: List<List<Nat>> = stirling_numbers()

fn stirling_numbers() -> List<List<Nat>> {
  var rows: List<List<Nat>> = [[whole(1)]]
  for marks in 1..=most_marks {
    above = rows[marks - 1] + [whole(0)]
    rows.push(List.filled_by(marks + 1, groups => {
      if groups == 0 { whole(0) } else { above[groups].mul(whole(groups)).add(above[groups - 1]) }
    }))
  }

  rows
}

// The number of placements that set 0 bits, then 1, and so on. Each splits the marks into groups,
// and gives every group a bit of its own.
pub fn placements(bits: Int, marks: Int) -> List<Nat> {
  var counts = List<Nat>(), choices = whole(1)
  for set in 0..=min(bits, marks) {
    counts.push(groupings[marks][set].mul(choices))
    choices = choices.mul(whole(bits - set))
  }

  counts
}

fn all_probes_hit(bits: Int, marks: Int, probes: Int) -> Fraction {
  var top = whole(0)
  for set, count in placements(bits, marks) { top = top.add(count.mul(whole(set).pow(probes))) }
  Fraction { top, bottom: whole(bits).pow(marks + probes) }
}

pub fn Shape.odds(self, messages: Int) -> Fraction {
  if @layout == "plain" { return all_probes_hit(@bits, messages * @marks, @marks) }
  section = all_probes_hit(@bits / @marks, messages, 1)
  Fraction { top: section.top.pow(@marks), bottom: section.bottom.pow(@marks) }
}

pub type Few = Int where 0 <= it <= 3
pub type Periods = List<Few> where 1 <= it.size <= 4
pub type Generations = Int where 1 <= it <= 4
pub data Schedule { periods: Periods, generations: Generations }

pub fn Schedule.options(self) -> Text {
  "--messages {@periods.map(count => "{count}").join(",")} --generations {@generations}"
}

// The end of a period or of a step, with the number of messages in each filter. `number` is its
// place in the list of messages, which counts from 1.
pub data Instant { number: Int, held: List<Int>, odds: Fraction }

// Rotates until the start is forgotten, and returns the first of the next round's worst moments.
pub fn Schedule.worst(self, shape: Shape) -> Instant {
  by_count = List.filled_by((@periods.max() else 0) + 1, messages => shape.odds(messages))
  var held = List.filled(@generations, 0), worst: Instant? = none
  for round in 0..=@generations {
    for index, messages in @periods {
      _ = held.remove(0)
      held.push(messages)
      if round < @generations { continue }

      odds = any_hit(held.map(count => by_count[count]))
      if worst is some(earlier) and odds.is_at_most(earlier.odds) { continue }
      worst = Instant { number: index + 1, held, odds }
    }
  }

  worst else panic("there's a period")
}

fn any_hit(chances: [Fraction]) -> Fraction {
  var misses = whole(1), bottom = whole(1)
  for chance in chances {
    misses = misses.mul(chance.bottom.checked_sub(chance.top) else panic("it's a chance"))
    bottom = bottom.mul(chance.bottom)
  }

  Fraction { top: bottom.checked_sub(misses) else panic("it's a chance"), bottom }
}

// The familiar formula, for filters that hold these messages.
pub fn Shape.approximation(self, held: [Int]) -> F64 {
  var chance = 0.0
  for messages in held {
    single = (1.0 - (-F64(@marks * messages) / F64(@bits)).exp()).powi(@marks)
    chance += (1.0 - chance) * single
  }

  chance
}

// The sizes up to `most_bits` that can be built, adding a word at a time if there are words.
fn sizes(most_bits: Int, word_bits: Int?) -> List<Int> {
  step = word_bits else 1
  var found = List<Int>(), bits = step
  while bits <= most_bits {
    found.push(bits)
    bits += step
  }

  found
}

// Tries every filter that fits, smallest first. That includes plain ones with a few more marks than
// bits, which the program doesn't consider.
pub fn Schedule.smallest(
  self,
  layout: Str,
  target: Fraction,
  max_bits: Int,
  word_bits: Int?,
) -> Shape? {
  for bits in sizes(max_bits / @generations, word_bits) {
    for marks in 1..=bits + 3 {
      shape = Shape { layout, bits, marks }
      if shape.exists() and @worst(shape).odds.is_at_most(target) { return shape }
    }
  }

  none
}

// A way to rotate, for traffic that comes in steps.
pub data Rotation { generations: Int, period: Int }

// The end of a step, which counts from 1, with the number of messages in each filter.
pub data StepEnd { step: Int, held: List<Int> }

// Plays the rotation from each start, with empty filters, for long enough that it repeats.
pub fn Rotation.step_ends(self, steps: [Int]) -> List<StepEnd> {
  var ends = Set<StepEnd>()
  for start in 0..steps.size {
    var held = List.filled(@generations, 0)
    for time in 0..(@generations + steps.size) * @period {
      if time % @period == 0 {
        _ = held.pop()
        held.insert(0, 0)
      }

      step = (start + time) % steps.size
      held[0] += steps[step]
      ends.add(StepEnd { step: step + 1, held })
    }
  }

  ends.keys()
}

// Follows a message from each step of a period to the rotation that clears it, and returns the
// fewest steps after its own that any lasts through.
pub fn Rotation.remembers(self) -> Int {
  lives = List.filled_by(@period, arrived => {
    var time = arrived, rotations = 0
    while rotations < @generations {
      time += 1
      if time % @period == 0 { rotations += 1 }
    }

    time - 1 - arrived
  })

  lives.min() else panic("a period has a step")
}

// The first of the worst moments.
pub fn Shape.worst_of(self, ends: [StepEnd]) -> Instant {
  var worst: Instant? = none
  for end in ends.sorted_by(each_end => each_end.step) {
    odds = any_hit(end.held.map(count => @odds(count)))
    if worst is some(earlier) and odds.is_at_most(earlier.odds) { continue }
    worst = Instant { number: end.step, held: end.held, odds }
  }

  worst else panic("there's a step")
}

pub data Choice { shape: Shape, rotation: Rotation }

pub data Wish {
  steps: List<Int>,
  target: Fraction,
  max_bits: Int,
  max_generations: Int,
  word_bits: Int? = none,
}

// The rows of plan's table.
pub fn Wish.choices(self, remember: Int) -> List<Choice> {
  var rows = List<Choice>(), limit = @max_bits
  for generations in 2..=@max_generations {
    row = @best(generations, remember, limit) else continue
    limit = row.shape.bits * generations - 1
    rows.push(row)
  }

  rows
}

// Tries every filter in order, with every period up to well past those that the program tries.
fn Wish.best(self, generations: Int, remember: Int, limit: Int) -> Choice? {
  rotations = List
    .filled_by(remember + @steps.size, at => Rotation { generations, period: at + 1 })
    .filter(rotation => rotation.remembers() >= remember)
  played = rotations.map(rotation => rotation.step_ends(@steps))
  for bits in sizes(limit / generations, @word_bits) {
    for marks in 1..=bits {
      for layout in ["plain", "sectioned"] {
        shape = Shape { layout, bits, marks }
        if not shape.exists() { continue }
        by_count = shape.odds_up_to(@target)
        if played.find_where(ends => ends.all(end => @is_met(by_count, end))) is some(at) {
          return Choice { shape, rotation: rotations[at] }
        }
      }
    }
  }

  none
}

// The odds with no messages, then one, and so on for as long as they meet the target.
fn Shape.odds_up_to(self, target: Fraction) -> List<Fraction> {
  var by_count = List<Fraction>()
  loop {
    odds = @odds(by_count.size)
    if not odds.is_at_most(target) { return by_count }
    by_count.push(odds)
  }
}

fn Wish.is_met(self, by_count: [Fraction], end: StepEnd) -> Bool {
  end.held.all(count => count < by_count.size)
    and any_hit(end.held.map(count => by_count[count])).is_at_most(@target)
}
