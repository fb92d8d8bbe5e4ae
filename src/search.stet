// Finds the smallest filter that meets a target. A filter is accepted by its exact odds, or a
// proved ceiling over them. Others are skipped only when a proved floor is already above the
// target.
import ./chance { Chance, ratios }
import ./close
import ./family { Family }
import ./filter { Count, Filter, Layout }
import ./rotation { Design, Schedule }
import ./rounding

// `max_bits` is for all the generations together, and each is a whole number of words.
pub data Goal { schedule: Schedule, target: Chance, max_bits: Count, word_bits: Count = 1 }

// The smallest design of each layout, and the smaller of those.
pub data Advice { plain: Design?, sectioned: Design?, recommended: Design? }

pub fn Advice.of_layout(self, layout: Layout) -> Design? {
  claim result == if layout is :plain { @plain } else { @sectioned }

  match layout {
    :plain => @plain
    :sectioned => @sectioned
  }
}

pub spec fn Goal.accepts(self, filter: Filter) -> Bool {
  filter.bits % @word_bits == 0
    and filter.bits * @schedule.generations <= @max_bits
    and @schedule.meets(filter, @target)
}

// Whether the goal accepts the design's filter, and its peak is the true one.
pub spec fn Goal.is_met_by(self, design: Design) -> Bool {
  @accepts(design.filter) and @schedule.is_fullest(design.filter, design.peak)
}

// Whether there's a design, and it has fewer bits than `other`, or as many and no more marks.
pub spec fn is_as_small(found: Design?, other: Filter) -> Bool {
  found is some(design) and is_no_larger(design.filter, other)
}

pub spec fn is_no_larger(filter: Filter, other: Filter) -> Bool {
  filter.bits < other.bits or (filter.bits == other.bits and filter.marks <= other.marks)
}

// Whether `found` is the smallest design of this layout that meets the goal, or none if none does.
pub spec fn Goal.is_smallest(self, layout: Layout, found: Design?) -> Bool {
  if found is some(design) and not (design.filter.layout == layout and @is_met_by(design)) {
    return false
  }

  every other: Filter {
    if other.layout == layout and @accepts(other) { is_as_small(found, other) }
  }
}

pub fn Goal.advise(self) -> Advice {
  claim terminates
  claim never panics except ["deep recursion"]
  claim if result.recommended is some(design) { @is_met_by(design) }
  claim every other: Filter {
    if @accepts(other) { is_as_small(result.recommended, other) }
  }

  claim @is_smallest(:plain, result.plain) and @is_smallest(:sectioned, result.sectioned)

  // Whatever is accepted, nothing is shown that can't be allocated.
  claim every shown in [result.plain, result.sectioned, result.recommended] {
    if shown is some(design) { design.filter.bits % @word_bits == 0 }
  }

  // A tie goes to the plain filter, which leaves just one right answer.
  claim if result.sectioned is some(rival) and not is_as_small(result.plain, rival.filter) {
    result.recommended == result.sectioned
  } else {
    result.recommended == result.plain
  }

  plain = @smallest(:plain)
  sectioned = @smallest(:sectioned)
  Advice { plain, sectioned, recommended: smaller(plain, sectioned) }
}

// The claims above range over the values of `Filter`, so they'd still hold if that type, or
// `can_build`, left a filter out. These two start from bare numbers, and would not.
pub proof fn no_plain_filter_is_missed(goal: Goal, bits: Int, marks: Int) {
  require 1 <= marks <= bits, bits * goal.schedule.generations <= goal.max_bits
  require bits % goal.word_bits == 0
  claim if goal.advise() returns advice {
    goal.is_answered(advice, Filter { layout: :plain, bits, marks })
  }
}

pub proof fn no_sectioned_filter_is_missed(goal: Goal, sections: Int, width: Int) {
  require sections >= 1, width >= 1, sections * width * goal.schedule.generations <= goal.max_bits
  require sections * width % goal.word_bits == 0
  claim if goal.advise() returns advice {
    goal.is_answered(advice, Filter { layout: :sectioned, bits: sections * width, marks: sections })
  }
}

// Whether `other` misses the target, or else is no smaller than the recommendation and the design
// that's shown for its layout.
pub spec fn Goal.is_answered(self, advice: Advice, other: Filter) -> Bool {
  not @schedule.meets(other, @target)
    or (is_as_small(advice.recommended, other)
      and is_as_small(advice.of_layout(other.layout), other))
}

// A tie goes to the first.
fn smaller(take first: Design?, take second: Design?) -> Design? {
  a = first else return second
  b = second else return a
  if (b.filter.bits, b.filter.marks) < (a.filter.bits, a.filter.marks) { b } else { a }
}

pub fn Goal.smallest(self, layout: Layout) -> Design? {
  claim @is_smallest(layout, result)

  filter = try @smallest_filter(layout)
  Design { filter, peak: @schedule.fullest(filter) }
}

// This is far quicker than `smallest`, as it seldom needs exact odds.
pub fn Goal.smallest_filter(self, layout: Layout) -> Filter? {
  claim if result is some(filter) { filter.layout == layout and @accepts(filter) }
  claim every other: Filter {
    if other.layout == layout and @accepts(other) {
      result is some(filter) and is_no_larger(filter, other)
    }
  }

  @fewest_words(layout, 1, try @most_words())
}

// The most words that each filter has room for, or none if there's no room for one.
fn Goal.most_words(self) -> Count? { Count.of(@max_bits / @schedule.generations / @word_bits) }

// Whether floors alone show that no filter meets the goal. It's far quicker than a search.
pub fn Goal.is_ruled_out(self) -> Bool {
  claim if result {
    every filter: Filter { not @accepts(filter) }
  }

  most_words = @most_words() else return true
  most_bits = most_words * @word_bits
  Layout.all.all(layout => {
    @is_hopeless(Family { layout, most_bits, fewest_marks: 1, most_marks: most_bits })
  })
}

// Searches the sizes from `low` to `high` words.
fn Goal.fewest_words(self, layout: Layout, low: Count, high: Count) -> Filter? {
  require low <= high, high * @word_bits * @schedule.generations <= @max_bits
  decreases high - low
  claim if result is some(filter) {
    filter.layout == layout and filter.bits <= high * @word_bits and @accepts(filter)
  }

  claim every other: Filter {
    if other.layout == layout and low <= other.bits / @word_bits <= high and @accepts(other) {
      result is some(filter) and is_no_larger(filter, other)
    }
  }

  most_bits = high * @word_bits
  family = Family { layout, most_bits, fewest_marks: 1, most_marks: most_bits }
  if low == high { return @fewest_marks(family) }
  if @is_hopeless(family) { return none }

  middle = (low + high) / 2
  @fewest_words(layout, low, middle) else @fewest_words(layout, middle + 1, high)
}

// Searches the members that have all of the family's bits.
fn Goal.fewest_marks(self, family: Family) -> Filter? {
  require family.most_bits % @word_bits == 0, family.most_bits * @schedule.generations <= @max_bits
  decreases family.most_marks - family.fewest_marks
  claim if result is some(filter) { family.has(filter) and @accepts(filter) }
  claim every other: Filter {
    if family.has(other) and other.bits == family.most_bits and @accepts(other) {
      result is some(filter) and is_no_larger(filter, other)
    }
  }

  claim if result is some(filter) { filter.bits == family.most_bits }

  // In a large word, millions of numbers of marks may pass the floor, but make no equal sections.
  if not family.can_use_all_bits() or @floor_is_too_high(family) { return none }
  if family.halves() is some((fewer, more)) { return @fewest_marks(fewer) else @fewest_marks(more) }

  filter = Filter { layout: family.layout, bits: family.most_bits, marks: family.most_marks }
  if @check(filter) { filter } else { none }
}

// Whether the filter's exact odds meet the target.
fn Goal.check(self, filter: Filter) -> Bool {
  require filter.bits % @word_bits == 0, filter.bits * @schedule.generations <= @max_bits
  claim result == @accepts(filter)

  // Exact odds are slow, and a floor that's this close turns away nearly all that would fail.
  floors = @schedule.periods.map(messages => close.false_match(filter, messages, :below, @places()))
  if @period_above_target(floors) is some(period) {
    prove not @accepts(filter) by {
      if @accepts(filter) {
        rotation.floors_meet(@schedule, filter, @target, ratios(floors), period)
      }
    }

    return false
  }

  // A ceiling that's as close lets through nearly all that would pass.
  ceilings =
    @schedule.periods.map(messages => close.false_match(filter, messages, :above, @places()))
  if @schedule.bounds(ceilings, :above, @places()).all(bound => bound.is_at_most(@target)) {
    proof rotation.ceilings_meet(@schedule, filter, @target, ratios(ceilings))
    return true
  }

  peak = @schedule.fullest(filter)

  // Checking this one moment is checking them all.
  proof rotation.peak_decides(@schedule, filter, peak, @target)
  peak.contents.exact_odds(filter).is_at_most(@target)
}

// Whether floors alone rule out the whole family. A narrower family has a closer floor.
fn Goal.is_hopeless(self, family: Family) -> Bool {
  decreases family.most_marks - family.fewest_marks
  claim if result {
    every filter: Filter { not (family.has(filter) and @accepts(filter)) }
  }

  if @floor_is_too_high(family) { return true }
  (fewer, more) = family.halves() else return false
  @is_hopeless(fewer) and @is_hopeless(more)
}

fn Goal.floor_is_too_high(self, family: Family) -> Bool {
  claim if result {
    every filter: Filter { not (family.has(filter) and @accepts(filter)) }
  }

  floors = @schedule.periods.map(messages => family.floor(messages, @places()))
  period = @period_above_target(floors) else return false

  prove every filter: Filter { not (family.has(filter) and @accepts(filter)) } by {
    if family.has(filter) and @accepts(filter) {
      rotation.floors_meet(@schedule, filter, @target, ratios(floors), period)
    }
  }

  true
}

// Looks for a period that ends above the target, when each filter has the odds in `singles`.
fn Goal.period_above_target(self, singles: [Chance]) -> Size? {
  require singles.size == @schedule.periods.size
  claim if result is some(period) {
    period < singles.size
      and not @schedule.combined(ratios(singles), period).is_at_most(@target.ratio())
  }

  @schedule.bounds(singles, :below, @places()).find_where(bound => not bound.is_at_most(@target))
}

// Rounding has to stay far below the target. Too few places would cost time, and nothing else.
fn Goal.places(self) -> rounding.Places { @target.total.bit_length() + rounding.spare_places }
