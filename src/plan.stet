// A filter and a way to rotate it, and what they do as the steps of some traffic go by.
part proofs/plan

import ./chance { Chance }
import ./contents { Group, odds_of }
import ./design { Design }
import ./filter { Count, Filter, max_count, messages_raise_odds }
import ./peak { fullest }
import ./ratio { Ratio, any_ratio }
import ./rotation { Schedule }
import ./traffic { Traffic, can_count, windows_join, windows_repeat, windows_wrap }

// A number of steps between rotations. It has no upper limit, so that claims cover every one.
pub type Period = Int where it >= 1

pub data Plan { filter: Filter, generations: Count, period: Period }

pub fn Plan.total_bits(self) -> Int { @filter.bits * @generations }

// The number of steps after its own that a message is sure to be remembered for.
pub spec fn Plan.reach(self) -> Int { (@generations - 1) * @period }

// An app from its start, with empty filters, up to some moment. It began at step `start` of the
// traffic, `arrivals` has the messages of each step so far, and the last step needn't be over.
pub spec data History { start: Int, arrivals: [Int] }

// Whether no step brought more messages than the traffic says.
pub spec fn History.follows(self, traffic: Traffic) -> Bool {
  every step, messages in @arrivals {
    0 <= messages <= traffic.steps[(@start + step).floor_mod(traffic.steps.size)]
  }
}

// The number of messages in each filter, newest first.
pub spec fn Plan.held_after(self, arrivals: [Int]) -> [Int] {
  claim result.size == @generations

  latest = arrivals.last() else return range_list(0, @generations).map(_ => 0)
  before = @held_after(arrivals[..arrivals.size - 1])
  begins_period = (arrivals.size - 1) % @period == 0
  if begins_period {
    [latest] + before[..@generations - 1]
  } else {
    [before[0] + latest] + before[1..]
  }
}

// The chance that the next message looks like a duplicate.
pub spec fn Plan.odds_after(self, history: History) -> Ratio {
  any_ratio(@held_after(history.arrivals).map(messages => @filter.false_match_ratio(messages)))
}

// Whether the chance of a false match is within the target at every moment, from every start.
pub spec fn Plan.meets(self, traffic: Traffic, target: Chance) -> Bool {
  every history: History {
    if history.follows(traffic) { @odds_after(history).is_at_most(target.ratio()) }
  }
}

// Whether, at every moment, the filters still have all the messages of the current step and of this
// many before it. Messages are only counted, but the arrivals may be just one, in any step.
pub spec fn Plan.remembers(self, steps: Size) -> Bool {
  every history: History {
    if every messages in history.arrivals { messages >= 0 } {
      recent = history.arrivals[max(history.arrivals.size - 1 - steps, 0)..]
      recent.sum() <= @held_after(history.arrivals).sum()
    }
  }
}

// Every message came, for just long enough to fill all the filters by the end of step `last`.
pub spec fn Plan.busiest(self, traffic: Traffic, last: Int) -> History {
  length = @generations * @period
  start = last - length + 1
  History { start, arrivals: range_list(0, length).map(step => Int(traffic.at(start + step))) }
}

// A plan at its worst moment over all starts. `fullest_step` is the position of the first step
// whose end can have those odds.
pub data Assessment { plan: Plan, design: Design, fullest_step: Size }

pub fn Plan.assess(self, traffic: Traffic) -> Assessment {
  require @period <= max_count, can_count(traffic.steps, @period)
  claim terminates
  claim never panics except ["deep recursion"]

  claim result.plan == self and result.design.filter == @filter
  claim @has_schedule(traffic, result.design.schedule)

  // The plan meets just the targets that this moment does.
  spec odds = result.design.peak.odds.ratio()
  claim every target: Chance { @meets(traffic, target) == odds.is_at_most(target.ratio()) }

  spec worst = @busiest(traffic, result.design.peak.position)
  claim worst.follows(traffic) and odds == @odds_after(worst)

  schedule = traffic.schedule(@generations, @period)
  peak = fullest(schedule, @filter)
  prove every target: Chance {
    @meets(traffic, target) == peak.odds.ratio().is_at_most(target.ratio())
  } by {
    schedule_decides(self, traffic, schedule, target)
  }

  proof schedule_agrees(self, traffic, schedule, peak.position)
  proof period_end_is_reached(self, traffic, peak.position)
  fullest_step = traffic.first_as_full(@period, peak.position)
  Assessment { plan: self, design: Design { filter: @filter, schedule, peak }, fullest_step }
}
