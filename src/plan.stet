// A filter and a way to rotate it, and what they do as the steps of some traffic go by.
import ./chance { Chance }
import ./filter { Count, Filter }
import ./ratio { Ratio, any_ratio }
import ./traffic { Traffic }

// A number of steps between rotations. It has no upper limit, so that claims cover every one.
pub type Period = Int where it >= 1

pub data Plan { filter: Filter, generations: Count, period: Period }

pub fn Plan.total_bits(self) -> Int { @filter.bits * @generations }

// The number of steps after its own that a message is sure to be remembered for.
pub fn Plan.reach(self) -> Int { (@generations - 1) * @period }

// An app from its start, with empty filters, up to some moment. It began at step `start` of the
// traffic, `arrivals` has the messages of each step so far, and the last step needn't be over.
pub spec data History { start: Int, arrivals: [Int] }

// Whether no step brought more messages than the traffic says.
pub spec fn History.follows(self, traffic: Traffic) -> Bool {
  every step, messages in @arrivals {
    0 <= messages <= traffic.steps[(@start + step).floor_mod(traffic.steps.size)]
  }
}

// The number of messages in each filter, newest first.
pub spec fn Plan.held_after(self, arrivals: [Int]) -> [Int] {
  claim result.size == @generations

  latest = arrivals.last() else return range_list(0, @generations).map(_ => 0)
  before = @held_after(arrivals[..arrivals.size - 1])
  begins_period = (arrivals.size - 1) % @period == 0
  if begins_period {
    [latest] + before[..@generations - 1]
  } else {
    [before[0] + latest] + before[1..]
  }
}

// The chance that the next message looks like a duplicate.
pub spec fn Plan.odds_after(self, history: History) -> Ratio {
  any_ratio(@held_after(history.arrivals).map(messages => @filter.false_match_ratio(messages)))
}

// Whether the chance of a false match is within the target at every moment, from every start.
pub spec fn Plan.meets(self, traffic: Traffic, target: Chance) -> Bool {
  every history: History {
    if history.follows(traffic) { @odds_after(history).is_at_most(target.ratio()) }
  }
}
