part of planner

// Whether the plan qualifies, is in this part of the search, and has a period that's tried.
spec fn Request.is_candidate(self, plan: Plan, fewest: Int, most: Int, limit: Int) -> Bool {
  @qualifies(plan)
    and 2 <= fewest <= plan.generations <= most
    and plan.total_bits() <= limit
    and @shortest_period(plan.generations) <= plan.period <= @longest_period(plan.generations)
}

// Whether this part of the search keeps the request's limits, and has only periods that are tried.
spec fn Request.may_search(
  self,
  generations: Generations,
  shortest: Int,
  longest: Int,
  limit: Int,
) -> Bool {
  generations <= @max_generations
    and limit <= @max_bits
    and @shortest_period(generations) <= shortest <= longest + 1
    and longest <= @longest_period(generations)
}

// Whether `found` is as good as every candidate with a period in the range, or none if there's
// none.
spec fn Request.is_best(
  self,
  found: Plan?,
  generations: Int,
  shortest: Int,
  longest: Int,
  limit: Int,
) -> Bool {
  if found is some(plan) and not @is_candidate(plan, generations, generations, limit) {
    return false
  }

  every other: Plan {
    if @is_candidate(other, generations, generations, limit)
        and shortest <= other.period <= longest {
      found is some(plan) and is_as_good(plan, other)
    }
  }
}

proof fn periods_shrink(request: Request, fewer: Generations, more: Generations) {
  require fewer <= more
  claim request.shortest_period(more) <= request.shortest_period(fewer)
  claim request.longest_period(more) <= request.longest_period(fewer)

  if fewer > 2 { shortest_shrinks(request, fewer - 1, more - 1) }
}

proof fn shortest_shrinks(request: Request, fewer: Generations, more: Generations) {
  require fewer <= more
  claim request.shortest_period(more) <= request.shortest_period(fewer)
}

// The same filter, with no generation or round of the traffic that it could do without.
spec fn Request.trim(self, plan: Plan) -> Plan {
  period = min(plan.period, @remember)
  generations = min(@remember.ceil_div(period) + 1, max_count)
  shortest = @shortest_period(generations)
  Plan { ..plan, generations, period: shortest + max(period - shortest, 0) % @traffic.steps.size }
}

proof fn trimmed_is_tried(request: Request, plan: Plan) {
  require request.qualifies(plan)

  spec trimmed = request.trim(plan)
  claim request.is_candidate(trimmed, 2, request.max_generations, request.max_bits)
  claim trimmed.generations <= plan.generations and is_as_good(trimmed, plan)

  period = min(plan.period, request.remember)
  needed = request.remember.ceil_div(period) + 1
  prove 2 <= needed <= plan.generations
  shortest = request.shortest_period(needed)
  prove shortest <= period
  if needed == 2 {
    shorter_pair_meets(trimmed, plan, request.traffic, request.target)
  } else {
    prove period < request.shortest_period(needed - 1)
    rounds = (period - shortest) / request.traffic.steps.size
    trimmed_meets(trimmed, plan, request.traffic, request.target, rounds)
  }
}

proof fn tried_plans_cover_all(request: Request, plans: [Plan], other: Plan) {
  require request.qualifies(other)
  require every tried: Plan {
    if request.is_candidate(tried, 2, request.max_generations, request.max_bits) {
      covers(plans, tried)
    }
  }

  claim covers(plans, other)

  trimmed_is_tried(request, other)
}
