// What the tests of several modules share.
import ./chance { Chance, any_of, nat }
import ./filter { Filter }
import ./rotation { Schedule }

pub fn fraction(hits: Size, total: Size) -> Chance { Chance(nat(hits), nat(total)) }

pub fn is_same(a: Chance, b: Chance) -> Bool { a.hits.mul(b.total) == b.hits.mul(a.total) }

// Lists every placement of some marks, each as the mask of the bits that it sets.
pub fn every_placement(bits: Int, marks: Int) -> List<Int> {
  var masks: List<Int> = [0]
  for _ in 0..marks {
    masks = masks.flat_map(mask => List.filled_by(bits, bit => mask | (1 << bit)))
  }

  masks
}

// Lists every way that some messages can mark a filter, each as the mask of the bits that it sets.
pub fn every_state(filter: Filter, messages: Int) -> List<Int> {
  width = if filter.layout is :plain { filter.bits } else { filter.bits / filter.marks }
  var masks: List<Int> = [0]
  for _ in 0..messages {
    for mark in 0..filter.marks {
      start = if filter.layout is :plain { 0 } else { mark * width }
      masks = masks.flat_map(mask => List.filled_by(width, bit => mask | (1 << (start + bit))))
    }
  }

  masks
}

// Tries every new message against every state of the filter.
pub fn enumerated_false_match(filter: Filter, messages: Int) -> Chance {
  states = every_state(filter, messages)
  lookups = every_state(filter, 1)
  hits = states.sum(state => lookups.count(lookup => (state & lookup) == lookup))
  fraction(hits, states.size * lookups.size)
}

// Plays a rotation from each start, one message at a time, for long enough that it repeats.
// Returns the number of messages in each filter at every moment.
pub fn every_moment(schedule: Schedule) -> List<List<Int>> {
  var moments = List<List<Int>>()
  size = schedule.periods.size
  for start in 0..schedule.stride {
    var held = List.filled(schedule.generations, 0)
    for turn in 0..(schedule.generations + 1) * size {
      messages = schedule.periods[(start + turn * schedule.stride) % size]
      _ = held.pop()
      held.insert(0, 0)
      moments.push(held)
      for _ in 0..messages {
        held[0] += 1
        moments.push(held)
      }
    }
  }

  moments
}

// The exact odds at the end of every period, with no bounds or guesses.
pub fn every_period_odds(schedule: Schedule, filter: Filter) -> List<Chance> {
  alone = schedule.periods.map(messages => filter.false_match(messages))
  List.filled_by(alone.size, newest => {
    any_of(List.filled_by(schedule.generations, age => {
      alone[(newest - age * schedule.stride).floor_mod(alone.size)]
    }))
  })
}

// The position of the first period that ends with the worst odds, and those odds.
pub fn first_worst(schedule: Schedule, filter: Filter) -> (Size, Chance) {
  odds = every_period_odds(schedule, filter)
  var worst = 0
  for position, chance in odds {
    if not chance.is_at_most(odds[worst]) { worst = position }
  }

  (worst, odds[worst])
}
