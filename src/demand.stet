// Finds the smallest filter that meets a target at a few given moments. A filter is accepted by its
// exact odds, or a proved ceiling over them. Others are skipped only when a proved floor is already
// above the target.
import ./chance { Chance }
import ./contents { Contents }
import ./family { Family }
import ./filter { Count, Filter, Layout, max_count }

// Each filter is a whole number of words.
pub data Demand { moments: List<Contents>, target: Chance, max_filter_bits: Room, word_bits: Count }

// A limit on memory may leave no room for a filter at all.
pub type Room = Int where 0 <= it <= max_count

pub spec fn Demand.accepts(self, filter: Filter) -> Bool {
  filter.bits % @word_bits == 0
    and filter.bits <= @max_filter_bits
    and every moment in @moments { moment.odds(filter).is_at_most(@target.ratio()) }
}

pub spec fn is_no_larger(filter: Filter, other: Filter) -> Bool {
  filter.bits < other.bits or (filter.bits == other.bits and filter.marks <= other.marks)
}

pub fn Demand.smallest(self, layout: Layout) -> Filter? {
  claim if result is some(filter) { filter.layout == layout and @accepts(filter) }
  claim every other: Filter {
    if other.layout == layout and @accepts(other) {
      result is some(filter) and is_no_larger(filter, other)
    }
  }

  @fewest_words(layout, 1, try @most_words())
}

// The most words that each filter has room for, or none if there's no room for one.
fn Demand.most_words(self) -> Count? { Count.of(@max_filter_bits / @word_bits) }

// Whether floors alone show that no filter is accepted. It's far quicker than a search.
pub fn Demand.is_ruled_out(self) -> Bool {
  claim if result {
    every filter: Filter { not @accepts(filter) }
  }

  most_words = @most_words() else return true
  most_bits = most_words * @word_bits
  Layout.all.all(layout => {
    @is_hopeless(Family { layout, most_bits, fewest_marks: 1, most_marks: most_bits })
  })
}

// Searches the sizes from `low` to `high` words.
fn Demand.fewest_words(self, layout: Layout, low: Count, high: Count) -> Filter? {
  require low <= high, high * @word_bits <= @max_filter_bits
  decreases high - low
  claim if result is some(filter) {
    filter.layout == layout and filter.bits <= high * @word_bits and @accepts(filter)
  }

  claim every other: Filter {
    if other.layout == layout and low <= other.bits / @word_bits <= high and @accepts(other) {
      result is some(filter) and is_no_larger(filter, other)
    }
  }

  most_bits = high * @word_bits
  family = Family { layout, most_bits, fewest_marks: 1, most_marks: most_bits }
  if low == high { return @fewest_marks(family) }
  if @is_hopeless(family) { return none }

  middle = (low + high) / 2
  @fewest_words(layout, low, middle) else @fewest_words(layout, middle + 1, high)
}

// Searches the members that have all of the family's bits.
fn Demand.fewest_marks(self, family: Family) -> Filter? {
  require family.most_bits % @word_bits == 0, family.most_bits <= @max_filter_bits
  decreases family.most_marks - family.fewest_marks
  claim if result is some(filter) { family.has(filter) and @accepts(filter) }
  claim every other: Filter {
    if family.has(other) and other.bits == family.most_bits and @accepts(other) {
      result is some(filter) and is_no_larger(filter, other)
    }
  }

  claim if result is some(filter) { filter.bits == family.most_bits }

  // In a large word, millions of numbers of marks may pass the floor, but make no equal sections.
  if not family.can_use_all_bits() or @floor_is_too_high(family) { return none }
  if family.halves() is some((fewer, more)) { return @fewest_marks(fewer) else @fewest_marks(more) }

  filter = Filter { layout: family.layout, bits: family.most_bits, marks: family.most_marks }
  if @moments.all(moment => moment.meets(filter, @target)) { filter } else { none }
}

// Whether floors alone rule out the whole family. A narrower family has a closer floor.
fn Demand.is_hopeless(self, family: Family) -> Bool {
  decreases family.most_marks - family.fewest_marks
  claim if result {
    every filter: Filter { not (family.has(filter) and @accepts(filter)) }
  }

  if @floor_is_too_high(family) { return true }
  (fewer, more) = family.halves() else return false
  @is_hopeless(fewer) and @is_hopeless(more)
}

fn Demand.floor_is_too_high(self, family: Family) -> Bool {
  claim if result {
    every filter: Filter { not (family.has(filter) and @accepts(filter)) }
  }

  @moments.any(moment => moment.rules_out(family, @target))
}
