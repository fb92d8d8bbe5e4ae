part of planner

// Whether the plan qualifies, is in this part of the search, and has a period that's tried.
spec fn Request.is_candidate(self, plan: Plan, fewest: Int, most: Int, limit: Int) -> Bool {
  @qualifies(plan)
    and 2 <= fewest <= plan.generations <= most
    and plan.total_bits() <= limit
    and @shortest_period(plan.generations) <= plan.period <= @longest_period(plan.generations)
}

proof fn shorter_periods_count(request: Request, period: Count) {
  require period <= request.remember
  claim can_count(request.traffic.steps, period)
}

proof fn periods_shrink(request: Request, fewer: Generations, more: Generations) {
  require fewer <= more
  claim request.shortest_period(more) <= request.shortest_period(fewer)
  claim request.longest_period(more) <= request.longest_period(fewer)

  shortest_shrinks(request, fewer, more)
  if fewer > 2 { shortest_shrinks(request, fewer - 1, more - 1) }
}

proof fn shortest_shrinks(request: Request, fewer: Generations, more: Generations) {
  require fewer <= more
  claim request.shortest_period(more) <= request.shortest_period(fewer)
}

proof fn halves_join(
  request: Request,
  earlier: [Plan],
  later: [Plan],
  fewest: Int,
  middle: Int,
  most: Int,
  limit: Int,
  to_beat: Int,
) {
  require 2 <= fewest <= middle < most, each_saves_bits(earlier), each_saves_bits(later)
  require to_beat == if earlier.last() is some(plan) { plan.total_bits() - 1 } else { limit }
  require every plan in earlier { request.is_candidate(plan, fewest, middle, limit) }
  require every plan in later { request.is_candidate(plan, middle + 1, most, to_beat) }
  require every other: Plan {
    if request.is_candidate(other, fewest, middle, limit) { covers(earlier, other) }
  }

  require every other: Plan {
    if request.is_candidate(other, middle + 1, most, to_beat) { covers(later, other) }
  }

  claim each_saves_bits(earlier + later)
  claim every other: Plan {
    if request.is_candidate(other, fewest, most, limit) { covers(earlier + later, other) }
  }

  savings_join(earlier, later, middle, to_beat)
  prove every other: Plan {
    if request.is_candidate(other, fewest, most, limit) { covers(earlier + later, other) }
  } by {
    covers_join(earlier, later, other)
    if other.generations <= middle {
      prove request.is_candidate(other, fewest, middle, limit)
    } else if other.total_bits() <= to_beat {
      prove request.is_candidate(other, middle + 1, most, to_beat)
    } else {
      prove is_as_good(earlier[earlier.size - 1], other)
      prove covers(earlier, other)
    }
  }
}

proof fn savings_join(earlier: [Plan], later: [Plan], middle: Int, to_beat: Int) {
  require each_saves_bits(earlier), each_saves_bits(later)
  require if earlier.last() is some(plan) { to_beat < plan.total_bits() }
  require every plan in earlier { plan.generations <= middle }
  require every plan in later { plan.generations > middle and plan.total_bits() <= to_beat }
  claim each_saves_bits(earlier + later)

  prove every plan in earlier { to_beat < plan.total_bits() }
}

proof fn covers_join(earlier: [Plan], later: [Plan], other: Plan) {
  claim if covers(earlier, other) or covers(later, other) { covers(earlier + later, other) }
}

proof fn last_is_best(plans: [Plan], other: Plan) {
  require each_saves_bits(plans), covers(plans, other)
  claim plans.last() is some(best) and is_as_good(best, other)
}

// The same filter, with no generation or round of the traffic that it could do without.
spec fn Request.trim(self, plan: Plan) -> Plan {
  period = min(plan.period, @remember)
  generations = min(@remember.ceil_div(period) + 1, max_count)
  shortest = @shortest_period(generations)
  Plan { ..plan, generations, period: shortest + max(period - shortest, 0) % @traffic.steps.size }
}

proof fn trimmed_is_tried(request: Request, plan: Plan) {
  require request.qualifies(plan)

  spec trimmed = request.trim(plan)
  claim request.is_candidate(trimmed, 2, request.max_generations, request.max_bits)
  claim trimmed.generations <= plan.generations and is_as_good(trimmed, plan)

  period = min(plan.period, request.remember)
  needed = request.remember.ceil_div(period) + 1
  prove 2 <= needed <= plan.generations
  shortest = request.shortest_period(needed)
  prove shortest <= period
  prove trimmed.generations == needed and shortest <= trimmed.period <= period
  if needed == 2 {
    shorter_pair_meets(trimmed, plan, request.traffic, request.target)
  } else {
    prove period == plan.period
    prove period < request.shortest_period(needed - 1)
    rounds = (period - shortest) / request.traffic.steps.size
    trimmed_meets(trimmed, plan, request.traffic, request.target, rounds)
  }

  prove trimmed.reach() >= request.remember
}

proof fn tried_plans_cover_all(request: Request, plans: [Plan], other: Plan) {
  require request.qualifies(other)
  require every tried: Plan {
    if request.is_candidate(tried, 2, request.max_generations, request.max_bits) {
      covers(plans, tried)
    }
  }

  claim covers(plans, other)

  trimmed_is_tried(request, other)
  prove covers(plans, request.trim(other))
}
