// Finds the smallest filter that meets a target at every moment of a rotation.
import ./chance { Chance }
import ./demand { Demand, is_no_larger }
import ./design { Design }
import ./filter { Count, Filter, Layout }
import ./guess
import ./peak { fullest, peak_decides }
import ./rotation { Schedule }

// `max_bits` is for all the generations together, and each is a whole number of words.
pub data Goal { schedule: Schedule, target: Chance, max_bits: Count, word_bits: Count = 1 }

// The smallest design of each layout, and the smaller of those.
pub data Advice { plain: Design?, sectioned: Design?, recommended: Design? }

pub fn Advice.of_layout(self, layout: Layout) -> Design? {
  claim result == if layout is :plain { @plain } else { @sectioned }

  match layout {
    :plain => @plain
    :sectioned => @sectioned
  }
}

pub spec fn Goal.accepts(self, filter: Filter) -> Bool {
  filter.bits % @word_bits == 0
    and filter.bits * @schedule.generations <= @max_bits
    and @schedule.meets(filter, @target)
}

// Whether the goal accepts the design's filter, and its schedule and peak are the true ones.
pub spec fn Goal.is_met_by(self, design: Design) -> Bool {
  Design { filter, schedule, peak } = design
  @accepts(filter)
    and schedule == @schedule
    and @schedule.is_fullest(filter, peak.position, peak.odds.ratio())
}

// Whether there's a design, and it has fewer bits than `other`, or as many and no more marks.
pub spec fn is_as_small(found: Design?, other: Filter) -> Bool {
  found is some(design) and is_no_larger(design.filter, other)
}

// Whether `found` is the smallest design of this layout that meets the goal, or none if none does.
pub spec fn Goal.is_smallest(self, layout: Layout, found: Design?) -> Bool {
  if found is some(design) and not (design.filter.layout == layout and @is_met_by(design)) {
    return false
  }

  every other: Filter {
    if other.layout == layout and @accepts(other) { is_as_small(found, other) }
  }
}

pub fn Goal.advise(self) -> Advice {
  claim terminates
  claim never panics except ["deep recursion"]
  claim if result.recommended is some(design) { @is_met_by(design) }
  claim every other: Filter {
    if @accepts(other) { is_as_small(result.recommended, other) }
  }

  claim @is_smallest(:plain, result.plain) and @is_smallest(:sectioned, result.sectioned)

  // Whatever is accepted, nothing is shown that can't be allocated.
  claim every shown in [result.plain, result.sectioned, result.recommended] {
    if shown is some(design) { design.filter.bits % @word_bits == 0 }
  }

  // A tie goes to the plain filter, which leaves just one right answer.
  claim if result.sectioned is some(rival) and not is_as_small(result.plain, rival.filter) {
    result.recommended == result.sectioned
  } else {
    result.recommended == result.plain
  }

  plain = @smallest(:plain)
  sectioned = @smallest(:sectioned)
  Advice { plain, sectioned, recommended: smaller(plain, sectioned) }
}

// The claims above range over the values of `Filter`, so they'd still hold if that type, or
// `can_build`, left a filter out. These two start from bare numbers, and would not.
pub proof fn no_plain_filter_is_missed(goal: Goal, bits: Int, marks: Int) {
  require 1 <= marks <= bits, bits * goal.schedule.generations <= goal.max_bits
  require bits % goal.word_bits == 0
  claim if goal.advise() returns advice {
    goal.is_answered(advice, Filter { layout: :plain, bits, marks })
  }
}

pub proof fn no_sectioned_filter_is_missed(goal: Goal, sections: Int, width: Int) {
  require sections >= 1, width >= 1, sections * width * goal.schedule.generations <= goal.max_bits
  require sections * width % goal.word_bits == 0
  claim if goal.advise() returns advice {
    goal.is_answered(advice, Filter { layout: :sectioned, bits: sections * width, marks: sections })
  }
}

// Whether `other` misses the target, or else is no smaller than the recommendation and the design
// that's shown for its layout.
pub spec fn Goal.is_answered(self, advice: Advice, other: Filter) -> Bool {
  not @schedule.meets(other, @target)
    or (is_as_small(advice.recommended, other)
      and is_as_small(advice.of_layout(other.layout), other))
}

// A tie goes to the first.
fn smaller(take first: Design?, take second: Design?) -> Design? {
  a = first else return second
  b = second else return a
  if (b.filter.bits, b.filter.marks) < (a.filter.bits, a.filter.marks) { b } else { a }
}

// A long schedule has too many moments to try each filter on, and few of them matter. So this sizes
// a filter for one, and adds that filter's fullest moment to the demand for as long as it fails.
pub fn Goal.smallest(self, layout: Layout) -> Design? {
  claim @is_smallest(layout, result)

  var demand = @first_demand()
  var filter = try demand.smallest(layout)
  loop {
    invariant @needs(demand) and filter.layout == layout and demand.accepts(filter)
    invariant every other: Filter {
      if other.layout == layout and demand.accepts(other) { is_no_larger(filter, other) }
    }

    decreases (@max_bits - filter.bits, filter.bits - filter.marks)

    peak = fullest(@schedule, filter)
    held = peak.odds.contents

    // Checking this one moment is checking them all.
    proof peak_decides(@schedule, filter, peak, @target)

    // The filter was sized to meet the target at every moment of the demand. So if the fullest is
    // one of those, there's no need to check it again, which at a tie would take the exact odds.
    if demand.moments.has(held) or held.meets(filter, @target) {
      return Design { filter, schedule: @schedule, peak }
    }

    demand.moments.push(held)
    prove every other: Filter {
      if @accepts(other) { demand.accepts(other) }
    } by {
      rotation.moment_meets(@schedule, held, peak.position, other, @target)
    }

    filter = try demand.smallest(layout)
  }
}

// Whether the demand has the goal's limits, and asks nothing that the goal doesn't.
spec fn Goal.needs(self, demand: Demand) -> Bool {
  demand.target == @target
    and demand.word_bits == @word_bits
    and demand.max_filter_bits == @max_bits / @schedule.generations
    and every filter: Filter {
      if @accepts(filter) { demand.accepts(filter) }
    }
}

// The goal at just one moment, which is likely to be its fullest.
fn Goal.first_demand(self) -> Demand {
  claim @needs(result)

  position = guess.fullest_position(@schedule, @target)
  held = @schedule.contents_at(position)
  prove every filter: Filter {
    if @accepts(filter) { held.odds(filter).is_at_most(@target.ratio()) }
  } by {
    rotation.moment_meets(@schedule, held, position, filter, @target)
  }

  Demand {
    moments: [held],
    target: @target,
    max_filter_bits: @max_bits / @schedule.generations,
    word_bits: @word_bits,
  }
}
