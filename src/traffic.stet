// Messages that arrive step by step, and the periods that they make.
part proofs/traffic

import ./filter { Count, Messages, max_count }
import ./rotation { Age, Schedule }

// `steps` has the most messages that arrive in each step, and repeats forever.
pub data Traffic { steps: List<Messages> } where steps.size >= 1

pub spec fn Traffic.at(self, step: Int) -> Messages { @steps[step.floor_mod(@steps.size)] }

// The most messages in the `length` steps that end with `last`.
pub spec fn Traffic.window(self, length: Int, last: Int) -> Int {
  decreases length
  claim result >= 0

  if length <= 0 { 0 } else { @window(length - 1, last) + @at(last - length + 1) }
}

pub spec fn Traffic.has_periods(self, periods: [Messages], length: Int) -> Bool {
  periods.size == @steps.size
    and every last, messages in periods { messages == @window(length, last) }
}

// Whether the messages of any `length` steps in a row are few enough to count.
pub fn can_count(steps: [Messages], length: Count) -> Bool {
  steps.all(messages => length * messages <= max_count)
}

// The schedule of a rotation that may start on any step. Each of its periods is the one that ends
// with the step at that position.
pub fn Traffic.schedule(self, generations: Count, period: Count) -> Schedule {
  require can_count(@steps, period)
  claim result.generations == generations and result.stride == period
  claim @has_periods(result.periods, period)

  // Each period is the one before, with a step gained and a step lost.
  var periods: List<Messages> = [@messages_in(period, 0)]
  for last in 1..@steps.size {
    invariant every at, messages in periods { messages == @window(period, at) }

    proof window_slides(self, period, last)
    proof windows_fit(self, period, last)
    periods.push(periods[last - 1] + @steps[last] - @steps[(last - period).floor_mod(@steps.size)])
  }

  Schedule { periods, generations, stride: period }
}

// Some messages that a filter of this age holds when a period ends with step `last`, whatever the
// period from `shortest` to `longest`. They come after the shortest one's begins, and before the
// longest one's ends.
pub fn Traffic.always_held(
  self,
  shortest: Count,
  longest: Count,
  last: Size,
  age: Age,
) -> Messages {
  require shortest <= longest, can_count(@steps, shortest)
  claim every period in shortest..longest + 1 { result <= @window(period, last - age * period) }

  length = Count.of(shortest - age * (longest - shortest)) else return 0
  prove every period in shortest..longest + 1 {
    @window(length, last - age * longest) <= @window(period, last - age * period)
  } by {
    window_is_inside(self, length, age * (longest - period), period, last - age * period)
  }

  proof windows_wrap(self, length, last - age * longest, 0)
  @messages_in(length, (last - age * longest).floor_mod(@steps.size))
}

fn Traffic.messages_in(self, length: Count, last: Size) -> Messages {
  require can_count(@steps, length)
  claim result == @window(length, last)

  proof windows_fit(self, length, last)
  if length <= @steps.size { return @add_up(length, last) }

  (rounds, rest) = (length / @steps.size, length % @steps.size)
  proof rounds_add_up(self, rounds, rest, last)
  rounds * @add_up(@steps.size, last) + @add_up(rest, last)
}

fn Traffic.add_up(self, length: Size, last: Size) -> Messages {
  proved require @window(length, last) <= max_count
  claim result == @window(length, last)

  var total: Messages = 0
  for back in 0..length {
    invariant total == @window(back, last)

    proof windows_join(self, back + 1, length - back - 1, last)
    total += @steps[(last - back).floor_mod(@steps.size)]
  }

  total
}

// The first step of the list whose end finds the filters as full as the period that ends with
// `last` leaves them. Steps with no messages change nothing, so it may be earlier in that period.
pub fn Traffic.first_as_full(self, period: Count, last: Size) -> Size {
  require last < @steps.size

  var step = last
  while step > max(last - period + 1, 0) and @steps[step] == 0 { step -= 1 }
  step
}
