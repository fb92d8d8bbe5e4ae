// A quick floor under the exact odds of many filters at once, so that a search can skip them all.
import ./chance { Chance }
import ./filter { Count, Filter, Layout, Messages, can_build }
import ./occupancy { fill_ratio }
import ./ratio { Ratio }
import ./rounding { Digits, Rough }

// The filters of one layout that have at most `most_bits` bits, and marks in a range.
pub data Family { layout: Layout, most_bits: Count, fewest_marks: Count, most_marks: Count }
  where fewest_marks <= most_marks <= most_bits

pub spec fn Family.has(self, filter: Filter) -> Bool {
  filter.layout == @layout
    and filter.bits <= @most_bits
    and @fewest_marks <= filter.marks <= @most_marks
}

// Splits the range of marks in two, unless it's a single number. A floor is as close as the ends of
// its range are in ratio, so that's what the halves share.
pub fn Family.halves(self) -> (Family, Family)? {
  if @fewest_marks == @most_marks { return none }
  middle = (@fewest_marks * @most_marks).isqrt()
  (Family { ..self, most_marks: middle }, Family { ..self, fewest_marks: middle + 1 })
}

// Whether a member has all of the family's bits, which takes marks that cut them into equal
// sections.
pub fn Family.can_use_all_bits(self) -> Bool {
  claim if not result {
    every filter: Filter { not (@has(filter) and filter.bits == @most_bits) }
  }

  claim if result and @fewest_marks == @most_marks { can_build(@layout, @most_bits, @most_marks) }

  if @layout is :plain { return true }

  // The number of sections and their width both divide the bits, so try whichever has fewer values.
  (narrowest, widest) = (@most_bits.ceil_div(@most_marks), @most_bits / @fewest_marks)
  prove every filter: Filter {
    if @has(filter) and filter.bits == @most_bits {
      narrowest <= filter.width() <= widest
        and @most_bits % filter.width() == 0
        and @most_bits % filter.marks == 0
    }
  }

  if widest - narrowest < @most_marks - @fewest_marks {
    has_divisor(@most_bits, narrowest, widest)
  } else {
    has_divisor(@most_bits, @fewest_marks, @most_marks)
  }
}

fn has_divisor(number: Count, low: Count, high: Count) -> Bool {
  claim result == any divisor in low..high + 1 { number % divisor == 0 }

  for divisor in low..high + 1 {
    if number % divisor == 0 { return true }
  }

  false
}

// Every filter of the family has at least these odds, when it holds this many messages.
fn Family.floor(self, messages: Messages, digits: Digits) -> Rough {
  claim every filter: Filter {
    if @has(filter) {
      result.ratio().is_at_most(filter.false_match_ratio(messages))
    }
  }

  // No member is emptier than one with the most bits and the fewest marks, and none asks more of a
  // new message than one with the most marks.
  (width, load) = match @layout {
    :plain => (@most_bits, messages * @fewest_marks)
    :sectioned => (@most_bits / @fewest_marks, messages)
  }

  fill = least_fill(width, load, digits)
  floor = fill.repeated(@most_marks, :below, digits)
  prove every filter: Filter {
    if @has(filter) { floor.ratio().is_at_most(filter.false_match_ratio(messages)) }
  } by {
    if @has(filter) {
      occupancy.crowding_raises_fill(width, load, filter.width(), filter.load(messages))
      below_member(
        filter,
        messages,
        fill.ratio(),
        fill_ratio(width, load),
        @most_marks,
        floor.ratio(),
      )
    }
  }

  floor
}

// A floor under the chance that a given bit is set.
fn least_fill(bits: Count, marks: Size, digits: Digits) -> Rough {
  claim result.ratio().is_at_most(fill_ratio(bits, marks))

  avoided = Chance.one_in(bits).opposite()
  once = Rough.of(avoided, :above, digits)
  clear = once.repeated(marks, :above, digits)
  fill = clear.opposite(:below, digits)
  proof rounding.power_keeps_side(:above, once.ratio(), avoided.ratio(), marks, clear.ratio())
  proof rounding.side_is_kept(
    :below,
    fill.ratio(),
    clear.ratio().opposite(),
    fill_ratio(bits, marks),
  )
  fill
}

// No filter of the family is likelier than this not to match.
pub fn Family.most_miss(self, messages: Messages, digits: Digits) -> Rough {
  claim every filter: Filter {
    if @has(filter) {
      filter.false_match_ratio(messages).opposite().is_at_most(result.ratio())
    }
  }

  @floor(messages, digits).opposite(:above, digits)
}

proof fn below_member(
  filter: Filter,
  messages: Messages,
  rough_fill: Ratio,
  exact_fill: Ratio,
  most_marks: Int,
  floor: Ratio,
) {
  require rough_fill.is_chance(),
    exact_fill.is_chance(),
    floor.is_chance(),
    filter.marks <= most_marks
  require rough_fill.is_at_most(exact_fill), floor.is_at_most(rough_fill.repeated(most_marks))
  require exact_fill.is_at_most(fill_ratio(filter.width(), filter.load(messages)))
  claim floor.is_at_most(filter.false_match_ratio(messages))

  fill = fill_ratio(filter.width(), filter.load(messages))
  ratio.trials_lower_odds(rough_fill, most_marks, fill, filter.marks)
  fill_understates_odds(filter, messages)
}

proof fn fill_understates_odds(filter: Filter, messages: Messages) {
  claim fill_ratio(filter.width(), filter.load(messages))
    .repeated(filter.marks)
    .is_at_most(filter.false_match_ratio(messages))

  (width, load) = (filter.width(), filter.load(messages))
  if filter.layout is :plain {
    occupancy.fill_understates(width, load, filter.marks)
  } else {
    // Each section is a plain filter with one probe.
    occupancy.fill_understates(width, load, 1)
    ratio.repeated_grows(
      fill_ratio(width, load),
      occupancy.match_ratio(width, load, 1),
      filter.marks,
    )
  }
}
