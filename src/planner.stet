// Chooses a rotation, by sizing a filter for each one that could be the best.
part proofs/planner

import ./chance { Chance }
import ./contents { Contents, Group, odds_of }
import ./demand { Demand, Room }
import ./design { Design }
import ./filter { Count, Layout, max_count }
import ./guess
import ./plan {
  Plan, emptier_groups_meet, quieter_group_meets, reach_is_remembered, schedule_decides,
  shorter_pair_meets, trimmed_meets,
}
import ./search { Goal }
import ./traffic { Traffic, can_count }

// A plan with one filter forgets everything at each rotation.
pub type Generations = Int where 2 <= it <= max_count

// `remember` is a number of steps. `max_bits` is for all the generations together, and each is a
// whole number of words.
pub data Request {
  traffic: Traffic,
  remember: Count,
  target: Chance,
  max_bits: Count,
  max_generations: Generations,
  word_bits: Count = 1,
} where can_count(traffic.steps, remember)

// Whether the plan keeps the limits and meets the target, however long it remembers.
pub spec fn Request.allows(self, plan: Plan) -> Bool {
  plan.filter.bits % @word_bits == 0
    and plan.filter.bits * plan.generations <= @max_bits
    and plan.generations <= @max_generations
    and plan.meets(@traffic, @target)
}

pub spec fn Request.qualifies(self, plan: Plan) -> Bool {
  @allows(plan) and plan.reach() >= @remember
}

// Whether `plan` is `other`, or is to be recommended over it.
pub spec fn is_as_good(plan: Plan, other: Plan) -> Bool {
  (total, other_total) =
    (plan.filter.bits * plan.generations, other.filter.bits * other.generations)
  if total != other_total { return total < other_total }
  if plan.generations != other.generations { return plan.generations < other.generations }
  if plan.filter.marks != other.filter.marks { return plan.filter.marks < other.filter.marks }
  if plan.filter.layout != other.filter.layout { return plan.filter.layout is :plain }
  plan.period <= other.period
}

// Whether one of the plans is as good as `other`, and has no more generations.
pub spec fn covers(plans: [Plan], other: Plan) -> Bool {
  any plan in plans {
    plan.generations <= other.generations and is_as_good(plan, other)
  }
}

// Whether each plan has more generations and fewer total bits than those before it.
pub spec fn each_saves_bits(plans: [Plan]) -> Bool {
  every at, plan in plans {
    every before, earlier in plans {
      if before < at {
        earlier.generations < plan.generations
          and plan.filter.bits * plan.generations < earlier.filter.bits * earlier.generations
      }
    }
  }
}

// The best plan for each number of generations, if it needs fewer bits than those before it.
pub fn Request.plans(self) -> List<Plan> {
  claim terminates
  claim never panics except ["deep recursion"]
  claim every plan in result { @qualifies(plan) }
  claim every plan in result { plan.remembers(@remember) }
  claim every plan in result { plan.filter.bits % @word_bits == 0 }
  claim each_saves_bits(result)
  claim every other: Plan {
    if @qualifies(other) { covers(result, other) }
  }

  // So the last is the best of all, and there's one if any plan qualifies.
  claim every other: Plan {
    if @qualifies(other) { result.last() is some(best) and is_as_good(best, other) }
  }

  plans = @plans_between(2, @max_generations, @max_bits)
  prove every plan in plans { plan.remembers(@remember) } by {
    reach_is_remembered(plan, @remember)
  }

  prove every other: Plan {
    if @qualifies(other) { covers(plans, other) }
  } by {
    tried_plans_cover_all(self, plans, other)
  }

  plans
}

// For a request that no plan qualifies for, the most steps that one could remember, or else 0.
pub fn Request.most_that_fits(self) -> Size {
  proved require every plan: Plan { not @qualifies(plan) }
  claim terminates
  claim never panics except ["deep recursion"]
  claim result == 0 or any plan: Plan { @allows(plan) and plan.reach() >= result }
  claim every plan: Plan {
    if @allows(plan) { plan.reach() <= result }
  }

  var fits = 0, too_many = @remember
  while too_many - fits > 1 {
    decreases too_many - fits

    remember = (fits + too_many) / 2
    if Request { ..self, remember }.plans().is_empty() {
      too_many = remember
    } else {
      fits = remember
    }
  }

  fits
}

// Searches from `fewest` to `most` generations, for plans of at most `limit` bits.
fn Request.plans_between(self, fewest: Generations, most: Generations, limit: Count) -> List<Plan> {
  require fewest <= most <= @max_generations, limit <= @max_bits
  decreases most - fewest
  claim every plan in result { @is_candidate(plan, fewest, most, limit) }
  claim each_saves_bits(result)
  claim every other: Plan {
    if @is_candidate(other, fewest, most, limit) { covers(result, other) }
  }

  prove every other: Plan {
    if @is_candidate(other, fewest, most, limit) {
      @shortest_period(most) <= other.period <= @longest_period(fewest)
    }
  } by {
    // More generations take shorter periods.
    periods_shrink(self, fewest, other.generations)

    // So the most generations take the shortest of all.
    periods_shrink(self, other.generations, most)
  }

  if @shortest_period(most) > @longest_period(fewest) { return [] }
  if fewest == most {
    best = @best_with(fewest, limit) else return []
    return [best]
  }

  if @quietest_demand(fewest, @shortest_period(most), limit).is_ruled_out() { return [] }

  middle = (fewest + most) / 2
  earlier = @plans_between(fewest, middle, limit)
  to_beat = if earlier.last() is some(plan) { plan.total_bits() - 1 } else { limit }
  earlier + @plans_between(middle + 1, most, to_beat)
}

// The shortest period is usually the best, but a longer one can spread bursts over the filters more
// evenly, or catch fewer of them whole.
fn Request.best_with(self, generations: Generations, limit: Count) -> Plan? {
  require generations <= @max_generations, limit <= @max_bits
  claim if result is some(plan) { @is_candidate(plan, generations, generations, limit) }
  claim every other: Plan {
    if @is_candidate(other, generations, generations, limit) {
      result is some(plan) and is_as_good(plan, other)
    }
  }

  (shortest, longest) = (@shortest_period(generations), @longest_period(generations))
  if shortest > longest { return none }
  usual = @best_at(generations, shortest, limit)
  better(usual, @best_between(generations, shortest + 1, longest, to_match(usual, limit)))
}

// The best plan with a period from `shortest` to `longest`, which may be an empty range.
fn Request.best_between(
  self,
  generations: Generations,
  shortest: Size,
  longest: Size,
  limit: Count,
) -> Plan? {
  proved require @may_search(generations, shortest, longest, limit)
  decreases longest + 1 - shortest
  claim @is_best(result, generations, shortest, longest, limit)

  if shortest > longest { return none }
  if shortest < longest and @shared_demand(generations, shortest, longest, limit).is_ruled_out() {
    return none
  }

  // Hundreds of periods in a row may each beat the one before, so start in the middle.
  middle = (shortest + longest) / 2
  var best = @best_at(generations, middle, limit)
  best = better(best, @best_between(generations, shortest, middle - 1, to_match(best, limit)))
  prove @is_best(best, generations, shortest, middle, limit)
  better(best, @best_between(generations, middle + 1, longest, to_match(best, limit)))
}

// The best plan with this period, of either layout.
fn Request.best_at(self, generations: Generations, period: Count, limit: Count) -> Plan? {
  proved require @may_search(generations, period, period, limit)
  claim @is_best(result, generations, period, period, limit)

  schedule = @traffic.schedule(generations, period)
  prove every other: Plan {
    if other.generations == generations and other.period == period {
      schedule.meets(other.filter, @target) == other.meets(@traffic, @target)
    }
  } by {
    schedule_decides(other, @traffic, schedule, @target)
  }

  goal = Goal { schedule, target: @target, max_bits: limit, word_bits: @word_bits }
  plain = smallest_plan(goal, :plain)
  better(plain, smallest_plan(Goal { ..goal, max_bits: to_match(plain, limit) }, :sectioned))
}

fn smallest_plan(goal: Goal, layout: Layout) -> Plan? {
  Design { filter, schedule, .. } = try goal.smallest(layout)
  Plan { filter, generations: schedule.generations, period: schedule.stride }
}

// The most total bits that a rival to `best` may have. With as many, it may still win the tie.
fn to_match(best: Plan?, limit: Count) -> Int {
  if best is some(plan) { plan.total_bits() } else { limit }
}

fn better(first: Plan?, second: Plan?) -> Plan? {
  claim if first is some(a) and second is some(b) and a.generations == b.generations {
    result is some(plan) and is_as_good(plan, a) and is_as_good(plan, b)
  }

  a = first else return second
  b = second else return a
  if rank(a) <= rank(b) { a } else { b }
}

// Orders plans that have the same number of generations.
fn rank(plan: Plan) -> (Int, Int, Bool, Int) {
  (plan.filter.bits, plan.filter.marks, plan.filter.layout is :sectioned, plan.period)
}

// A demand that every plan has to meet, if it has this many generations or more, and this period or
// a longer one. Each of its filters comes to hold at least the messages of the quietest such
// period.
fn Request.quietest_demand(self, generations: Count, period: Count, limit: Count) -> Demand {
  require period <= @remember
  claim every plan: Plan {
    if plan.generations >= generations
        and plan.period >= period
        and plan.total_bits() <= limit
        and @allows(plan) {
      result.accepts(plan.filter)
    }
  }

  periods = @traffic.schedule(generations, period).periods
  quietest = periods.min() else panic("a schedule has a period")
  group = Group { messages: quietest, filters: generations }
  prove every plan: Plan {
    if plan.generations >= generations and plan.period >= period and @allows(plan) {
      odds_of([group], plan.filter).is_at_most(@target.ratio())
    }
  } by {
    quieter_group_meets(plan, @traffic, @target, group, period)
  }

  @demand([group], limit / generations)
}

// A demand that every plan with a period from `shortest` to `longest` has to meet. If all of those
// rotate on the same step, each filter has a stretch of steps that it holds whatever the period.
fn Request.shared_demand(
  self,
  generations: Count,
  shortest: Count,
  longest: Count,
  limit: Count,
) -> Demand {
  require shortest <= longest, shortest <= @remember
  claim every plan: Plan {
    if plan.generations == generations
        and shortest <= plan.period <= longest
        and plan.total_bits() <= limit
        and @allows(plan) {
      result.accepts(plan.filter)
    }
  }

  last = guess.fullest_position(@traffic.schedule(generations, shortest), @target)
  groups = List.filled_by(generations, age => {
    Group { messages: @traffic.always_held(shortest, longest, last, age), filters: 1 }
  })

  prove every plan: Plan {
    if plan.generations == generations and shortest <= plan.period <= longest and @allows(plan) {
      odds_of(groups, plan.filter).is_at_most(@target.ratio())
    }
  } by {
    emptier_groups_meet(plan, @traffic, last, @target, groups)
  }

  @demand(groups, limit / generations)
}

// Asks for a filter of whole words that meets the target when the filters hold these groups.
fn Request.demand(self, groups: [Group], max_filter_bits: Room) -> Demand {
  require 1 <= groups.size <= max_count
  proved require every group in groups { group.filters <= max_count }

  Demand { moments: [Contents(groups)], target: @target, max_filter_bits, word_bits: @word_bits }
}

// The shortest period that remembers for long enough.
fn Request.shortest_period(self, generations: Generations) -> Count {
  claim (result - 1) * (generations - 1) < @remember <= result * (generations - 1)
  claim result <= @remember

  @remember.ceil_div(generations - 1)
}

// The longest period that's worth trying. With a longer one, either a generation is spare, or every
// filter just holds more messages than it would with a shorter one.
fn Request.longest_period(self, generations: Generations) -> Int {
  if generations == 2 { return @remember }
  min(@shortest_period(generations - 1), @shortest_period(generations) + @traffic.steps.size) - 1
}
