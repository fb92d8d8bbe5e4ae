// Messages that arrive step by step, and the periods that they make.
import ./filter { Count, Messages, max_count }
import ./rotation { Schedule }

// `steps` has the most messages that arrive in each step, and repeats forever.
pub data Traffic { steps: List<Messages> } where steps.size >= 1

// Whether the messages of any `length` steps in a row are few enough to count.
pub fn can_count(steps: [Messages], length: Count) -> Bool {
  steps.all(messages => length * messages <= max_count)
}

// The schedule of a rotation that may start on any step. Each of its periods is the one that ends
// with the step at that index.
pub fn Traffic.schedule(self, generations: Count, period: Count) -> Schedule {
  require can_count(@steps, period)

  periods = List.filled_by(@steps.size, last => @messages_in(period, last))
  Schedule { periods, generations, stride: period }
}

// The messages in the `length` steps that end with `last`.
fn Traffic.messages_in(self, length: Count, last: Size) -> Messages {
  require can_count(@steps, length)

  if length <= @steps.size { return @add_up(length, last) }
  length / @steps.size * @add_up(@steps.size, last) + @add_up(length % @steps.size, last)
}

fn Traffic.add_up(self, length: Size, last: Size) -> Messages {
  var total: Messages = 0
  for back in 0..length { total += @steps[(last - back).floor_mod(@steps.size)] }
  total
}

// The first step of the list whose end finds the filters as full as the period that ends with
// `last` leaves them. Steps with no messages change nothing, so it may be earlier in that period.
pub fn Traffic.first_as_full(self, period: Count, last: Size) -> Size {
  require last < @steps.size

  var step = last
  while step > max(last - period + 1, 0) and @steps[step] == 0 { step -= 1 }
  step
}
