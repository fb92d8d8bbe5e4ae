// The two kinds of Bloom filter, and the exact chance that one of them mistakes a new message for
// one that it has seen.
import ./chance { Chance }
import ./occupancy { match_chance, match_ratio }
import ./placement { tried_ratio }
import ./ratio { Ratio }

// This keeps the product of two counts inside a Size. It's far above what can be computed.
pub const max_count = 100_000_000

pub type Count = Int where 1 <= it <= max_count
pub type Messages = Int where 0 <= it <= max_count

pub type Layout =
  | plain      // each mark may land anywhere
  | sectioned  // each mark has a section of its own

// `marks` is the number of marks for each message.
pub data Filter { layout: Layout, bits: Count, marks: Count } where can_build(layout, bits, marks)

pub fn can_build(layout: Layout, bits: Count, marks: Count) -> Bool {
  // Only a shortage of bits, or sections of unequal size, rule a filter out.
  claim if layout is :plain { result == (marks <= bits) }
  claim if layout is :sectioned { result == (bits / marks * marks == bits) }

  marks <= bits and (layout is :plain or bits % marks == 0)
}

// The number of bits that one mark may land on.
pub fn Filter.width(self) -> Count {
  claim @bits == if @layout is :plain { result } else { result * @marks }

  if @layout is :plain { @bits } else { @bits / @marks }
}

// The number of marks that these messages put among those bits.
pub fn Filter.load(self, messages: Messages) -> Size {
  // Every part of the filter gets an equal share of all the marks.
  claim result * @bits == messages * @marks * @width()

  if @layout is :plain { messages * @marks } else { messages }
}

// About how many binary digits the exact odds take. It only ever decides how to work them out.
pub fn Filter.exact_length(self, messages: Messages) -> Int {
  messages * @marks * (@width() - 1).bit_width()
}

// About how many binary places come before the first 1 of the odds, or somewhat more.
pub fn Filter.leading_zeros(self, messages: Messages) -> Size {
  // Each mark adds an Int's bit width, which is at most 64, and one more. This limit is only here
  // to show callers that the result is far too small to overflow.
  claim result <= (64 + 1) * max_count

  @marks * ((@width() / max(@load(messages), 1)).bit_width() + 1)
}

pub spec fn Filter.false_match_ratio(self, messages: Int) -> Ratio {
  claim if messages >= 0 { result.is_chance() }

  match @layout {
    :plain => match_ratio(@bits, messages * @marks, @marks)
    :sectioned => match_ratio(@bits / @marks, messages, 1).repeated(@marks)
  }
}

// The chance that a new message finds all its bits set, after this many others were marked.
pub fn Filter.false_match(self, messages: Messages) -> Chance {
  claim result.ratio() == @false_match_ratio(messages)

  // It's what trying every bit for every mark would find, in the whole filter or in each section.
  claim result.ratio() == match @layout {
    :plain => tried_ratio(@bits, messages * @marks, @marks)
    :sectioned => tried_ratio(@bits / @marks, messages, 1).repeated(@marks)
  }

  proof placement.odds_are_exact(@bits, messages * @marks, @marks)

  // Each section is a plain filter with one probe.
  proof placement.odds_are_exact(@bits / @marks, messages, 1)
  match @layout {
    :plain => match_chance(@bits, messages * @marks, @marks)
    :sectioned => match_chance(@bits / @marks, messages, 1).repeated(@marks)
  }
}

pub proof fn messages_raise_odds(filter: Filter, fewer: Int, more: Int) {
  require 0 <= fewer <= more
  claim filter.false_match_ratio(fewer).is_at_most(filter.false_match_ratio(more))

  if filter.layout is :plain {
    occupancy.marks_raise_odds(filter.bits, fewer * filter.marks, more * filter.marks, filter.marks)
  } else {
    width = filter.bits / filter.marks

    // Each section is a plain filter with one probe.
    occupancy.marks_raise_odds(width, fewer, more, 1)
    ratio.repeated_grows(match_ratio(width, fewer, 1), match_ratio(width, more, 1), filter.marks)
  }
}
