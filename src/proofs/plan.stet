part of plan

// The messages that came before this step.
spec fn came_before(arrivals: [Int], step: Int) -> Int {
  arrivals[..max(min(step, arrivals.size), 0)].sum()
}

// The step after the period that's now running.
spec fn Plan.next_rotation(self, steps: Int) -> Int {
  claim steps <= result < steps + @period

  ((steps - 1).floor_div(@period) + 1) * @period
}

// Each filter holds the messages of one period.
proof fn held_by_age(plan: Plan, arrivals: [Int], age: Int) {
  require 0 <= age < plan.generations
  decreases arrivals.size

  spec end = plan.next_rotation(arrivals.size) - age * plan.period
  claim plan.held_after(arrivals)[age]
    == came_before(arrivals, end) - came_before(arrivals, end - plan.period)

  if arrivals.size > 0 {
    earlier = arrivals[..arrivals.size - 1]
    last_step_adds(arrivals, end)
    last_step_adds(arrivals, end - plan.period)
    if earlier.size % plan.period != 0 {
      held_by_age(plan, earlier, age)
    } else if age > 0 {
      held_by_age(plan, earlier, age - 1)
    }
  }
}

proof fn last_step_adds(arrivals: [Int], step: Int) {
  require arrivals.size > 0

  spec last = arrivals.size - 1
  claim came_before(arrivals, step)
    == came_before(arrivals[..last], step) + if step > last { arrivals[last] } else { 0 }
}

proof fn newest_add_up(plan: Plan, arrivals: [Int], count: Int) {
  require 0 <= count <= plan.generations
  decreases count
  claim plan.held_after(arrivals)[..count].sum()
    == arrivals.sum()
      - came_before(arrivals, plan.next_rotation(arrivals.size) - count * plan.period)

  if count > 0 {
    newest_add_up(plan, arrivals, count - 1)
    held_by_age(plan, arrivals, count - 1)
  }
}

pub proof fn reach_is_remembered(plan: Plan, steps: Size) {
  require steps <= plan.reach()
  claim plan.remembers(steps)

  prove every history: History {
    if every messages in history.arrivals { messages >= 0 } {
      history.arrivals[max(history.arrivals.size - 1 - steps, 0)..].sum()
        <= plan.held_after(history.arrivals).sum()
    }
  } by {
    recent_are_held(plan, history.arrivals, steps)
  }
}

proof fn recent_are_held(plan: Plan, arrivals: [Int], steps: Int) {
  require 0 <= steps <= (plan.generations - 1) * plan.period
  require every messages in arrivals { messages >= 0 }

  spec first = max(arrivals.size - 1 - steps, 0)
  claim arrivals[first..].sum() <= plan.held_after(arrivals).sum()

  newest_add_up(plan, arrivals, plan.generations)
}

proof fn arrivals_fit_window(history: History, traffic: Traffic, length: Int, end: Int) {
  require history.follows(traffic), length >= 0
  decreases length

  spec came = came_before(history.arrivals, end) - came_before(history.arrivals, end - length)
  claim 0 <= came <= traffic.window(length, history.start + end - 1)

  if length > 0 { arrivals_fit_window(history, traffic, length - 1, end) }
}

proof fn arrivals_fill_window(history: History, traffic: Traffic, length: Int, end: Int) {
  require 0 <= length <= end <= history.arrivals.size
  require every step, messages in history.arrivals { messages == traffic.at(history.start + step) }
  decreases length
  claim came_before(history.arrivals, end) - came_before(history.arrivals, end - length)
    == traffic.window(length, history.start + end - 1)

  if length > 0 { arrivals_fill_window(history, traffic, length - 1, end) }
}

// The most messages that a filter of this age can hold, when a period ends with step `last`.
spec fn Plan.most_held(self, traffic: Traffic, last: Int, age: Int) -> Int {
  claim result >= 0

  traffic.window(@period, last - age * @period)
}

spec fn Plan.full_odds(self, traffic: Traffic, last: Int) -> [Ratio] {
  claim result.size == @generations
  claim every odds in result { odds.is_chance() }

  range_list(0, @generations).map(age => @filter.false_match_ratio(@most_held(traffic, last, age)))
}

spec fn Plan.end_meets(self, traffic: Traffic, last: Int, target: Chance) -> Bool {
  any_ratio(@full_odds(traffic, last)).is_at_most(target.ratio())
}

// Fewer filters, each with no more messages, meet a target that a period's end does.
proof fn emptier_meets(plan: Plan, traffic: Traffic, last: Int, target: Chance, held: [Int]) {
  require plan.end_meets(traffic, last, target), held.size <= plan.generations
  require every age, messages in held { 0 <= messages <= plan.most_held(traffic, last, age) }

  spec held_odds = held.map(messages => plan.filter.false_match_ratio(messages))
  claim any_ratio(held_odds).is_at_most(target.ratio())

  full = plan.full_odds(traffic, last)
  prove every age in 0..held.size {
    held_odds[age].is_chance() and held_odds[age].is_at_most(full[age])
  } by {
    messages_raise_odds(plan.filter, held[age], plan.most_held(traffic, last, age))
  }

  ratio.any_grows(held_odds, full[..held.size])
  ratio.more_events_are_likelier(full, held.size)
}

// The step that will end the period that's now running.
spec fn Plan.period_end(self, history: History) -> Int {
  history.start + @next_rotation(history.arrivals.size) - 1
}

proof fn period_end_is_worst(plan: Plan, traffic: Traffic, history: History, target: Chance) {
  require history.follows(traffic), plan.end_meets(traffic, plan.period_end(history), target)
  claim plan.odds_after(history).is_at_most(target.ratio())

  (held, last) = (plan.held_after(history.arrivals), plan.period_end(history))
  prove every age in 0..held.size { 0 <= held[age] <= plan.most_held(traffic, last, age) } by {
    held_by_age(plan, history.arrivals, age)
    end = plan.next_rotation(history.arrivals.size) - age * plan.period
    arrivals_fit_window(history, traffic, plan.period, end)
  }

  emptier_meets(plan, traffic, last, target, held)
}

proof fn period_end_is_reached(plan: Plan, traffic: Traffic, last: Int) {
  spec history = plan.busiest(traffic, last)
  claim history.follows(traffic)
  claim plan.odds_after(history) == any_ratio(plan.full_odds(traffic, last))

  held = plan.held_after(history.arrivals)
  prove every age in 0..held.size { held[age] == plan.most_held(traffic, last, age) } by {
    held_by_age(plan, history.arrivals, age)
    arrivals_fill_window(history, traffic, plan.period, (plan.generations - age) * plan.period)
  }
}

proof fn every_end_meets(plan: Plan, traffic: Traffic, last: Int, target: Chance) {
  require plan.meets(traffic, target)
  claim plan.end_meets(traffic, last, target)

  period_end_is_reached(plan, traffic, last)
}

proof fn listed_ends_decide(plan: Plan, traffic: Traffic, target: Chance) {
  require every last in 0..traffic.steps.size { plan.end_meets(traffic, last, target) }
  claim plan.meets(traffic, target)

  prove every history: History {
    if history.follows(traffic) { plan.odds_after(history).is_at_most(target.ratio()) }
  } by {
    ends_wrap(plan, traffic, plan.period_end(history))
    period_end_is_worst(plan, traffic, history, target)
  }
}

proof fn ends_wrap(plan: Plan, traffic: Traffic, last: Int) {
  spec listed = last.floor_mod(traffic.steps.size)
  claim plan.full_odds(traffic, listed) == plan.full_odds(traffic, last)

  prove every age in 0..plan.generations {
    plan.most_held(traffic, listed, age) == plan.most_held(traffic, last, age)
  } by {
    windows_wrap(traffic, plan.period, last, age * plan.period)
  }
}

pub spec fn Plan.has_schedule(self, traffic: Traffic, schedule: Schedule) -> Bool {
  schedule.generations == @generations
    and schedule.stride == @period
    and traffic.has_periods(schedule.periods, @period)
}

proof fn schedule_agrees(plan: Plan, traffic: Traffic, schedule: Schedule, last: Size) {
  require plan.has_schedule(traffic, schedule)
  claim schedule.live_odds(plan.filter, last) == plan.full_odds(traffic, last)

  prove every age in 0..plan.generations {
    schedule.periods[schedule.source(last, age)] == plan.most_held(traffic, last, age)
  } by {
    windows_wrap(traffic, plan.period, last - age * plan.period, 0)
  }
}

pub proof fn schedule_decides(plan: Plan, traffic: Traffic, schedule: Schedule, target: Chance) {
  require plan.has_schedule(traffic, schedule)
  claim schedule.meets(plan.filter, target) == plan.meets(traffic, target)

  rotation.period_ends_decide(schedule, plan.filter, target)
  if schedule.meets(plan.filter, target) {
    prove every last in 0..traffic.steps.size { plan.end_meets(traffic, last, target) } by {
      schedule_agrees(plan, traffic, schedule, last)
    }

    listed_ends_decide(plan, traffic, target)
  } else if plan.meets(traffic, target) {
    prove every last in 0..traffic.steps.size {
      schedule.odds_at(plan.filter, last).is_at_most(target.ratio())
    } by {
      every_end_meets(plan, traffic, last, target)
    }
  }
}

// Whether every filter of `lighter` holds no more than that of `plan` does, `shift` steps later.
spec fn is_lighter(lighter: Plan, plan: Plan, traffic: Traffic, last: Int, shift: Int) -> Bool {
  every age in 0..lighter.generations {
    lighter.most_held(traffic, last, age) <= plan.most_held(traffic, last + shift, age)
  }
}

proof fn lighter_meets(lighter: Plan, plan: Plan, traffic: Traffic, target: Chance, shift: Int) {
  require lighter.filter == plan.filter, lighter.generations <= plan.generations
  require plan.meets(traffic, target)
  require every last in 0..traffic.steps.size { is_lighter(lighter, plan, traffic, last, shift) }
  claim lighter.meets(traffic, target)

  prove every last in 0..traffic.steps.size { lighter.end_meets(traffic, last, target) } by {
    held = range_list(0, lighter.generations).map(age => lighter.most_held(traffic, last, age))
    every_end_meets(plan, traffic, last + shift, target)
    emptier_meets(plan, traffic, last + shift, target, held)
    prove held.map(messages => plan.filter.false_match_ratio(messages))
      == lighter.full_odds(traffic, last)
  }

  listed_ends_decide(lighter, traffic, target)
}

// Dropping generations, or whole rounds of the traffic from the period, never raises the odds.
pub proof fn trimmed_meets(
  trimmed: Plan,
  plan: Plan,
  traffic: Traffic,
  target: Chance,
  rounds: Int,
) {
  require trimmed.filter == plan.filter, trimmed.generations <= plan.generations
  require rounds >= 0, plan.period == trimmed.period + rounds * traffic.steps.size
  require plan.meets(traffic, target)
  claim trimmed.meets(traffic, target)

  prove every last in 0..traffic.steps.size { is_lighter(trimmed, plan, traffic, last, 0) } by {
    prove every age in 0..trimmed.generations {
      trimmed.most_held(traffic, last, age) <= plan.most_held(traffic, last, age)
    } by {
      windows_repeat(traffic, trimmed.period, last - age * plan.period, age * rounds)
    }
  }

  lighter_meets(trimmed, plan, traffic, target, 0)
}

// Two short periods fit inside two longer ones that share their rotation. Three needn't.
pub proof fn shorter_pair_meets(pair: Plan, plan: Plan, traffic: Traffic, target: Chance) {
  require pair.filter == plan.filter, 2 == pair.generations <= plan.generations
  require pair.period <= plan.period, plan.meets(traffic, target)
  claim pair.meets(traffic, target)

  extra = plan.period - pair.period
  prove every last in 0..traffic.steps.size { is_lighter(pair, plan, traffic, last, extra) } by {
    // The newer period ends later.
    windows_join(traffic, extra, pair.period, last + extra)

    // The older one begins earlier.
    windows_join(traffic, pair.period, extra, last - pair.period)
  }

  lighter_meets(pair, plan, traffic, target, extra)
}

// A plan's filter also meets the target when fewer filters each hold less than any `length` steps.
pub proof fn quieter_group_meets(
  plan: Plan,
  traffic: Traffic,
  target: Chance,
  group: Group,
  length: Int,
) {
  require plan.meets(traffic, target), 0 <= length <= plan.period, group.filters <= plan.generations
  require every last in 0..traffic.steps.size { group.messages <= traffic.window(length, last) }
  claim odds_of([group], plan.filter).is_at_most(target.ratio())

  held = range_list(0, group.filters).map(_ => Int(group.messages))
  prove every age in 0..held.size { held[age] <= plan.most_held(traffic, 0, age) } by {
    windows_wrap(traffic, length, -age * plan.period, 0)
  }

  every_end_meets(plan, traffic, 0, target)
  emptier_meets(plan, traffic, 0, target, held)
  ratio.any_of_equals(
    held.map(messages => plan.filter.false_match_ratio(messages)),
    plan.filter.false_match_ratio(group.messages),
  )
}

// A plan's filter also meets the target when its filters hold less than at the end of a period.
pub proof fn emptier_groups_meet(
  plan: Plan,
  traffic: Traffic,
  last: Int,
  target: Chance,
  groups: [Group],
) {
  require plan.meets(traffic, target), groups.size == plan.generations
  require every age, group in groups {
    group.filters == 1 and group.messages <= traffic.window(plan.period, last - age * plan.period)
  }

  claim odds_of(groups, plan.filter).is_at_most(target.ratio())

  held = groups.map(group => Int(group.messages))
  every_end_meets(plan, traffic, last, target)
  emptier_meets(plan, traffic, last, target, held)
  prove held.map(messages => plan.filter.false_match_ratio(messages))
    == groups.map(group => group.odds(plan.filter))
}
