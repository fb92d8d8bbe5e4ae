// Several equal filters that take turns. Messages are marked in the newest and looked up in all of
// them. At the end of each period, the oldest is cleared and becomes the newest.
//
// This file defines what that means, by playing a rotation out. Its definitions mustn't use the
// shortcut in period_ends.stet, or a slip there would change the claims along with the code.
part period_ends, proofs/rotation

import ./chance { Chance }
import ./contents { Contents, Group, odds_of }
import ./filter { Count, Filter, Messages, max_count, messages_raise_odds }
import ./ratio { Ratio, any_ratio }

// `periods` has the number of messages in each period, and repeats forever. `generations` is the
// number of filters. A rotation moves `stride` positions along the list, and may start at any of
// the first `stride`, so one schedule can cover several ways for the periods to fall. A *position*
// is an index in `periods`.
pub data Schedule { periods: List<Messages>, generations: Count, stride: Count = 1 }
  where periods.size >= 1

// A rotation from its start, with empty filters, up to some moment. `arrivals` has the number of
// messages that came in each period so far, and the last period needn't be over. `start` is the
// position of its first period in the schedule.
pub spec data Run { start: Int, arrivals: [Messages] }

// The number of messages in each filter, newest first.
pub spec fn Schedule.held_after(self, arrivals: [Messages]) -> [Messages] {
  claim result.size == @generations

  newest = arrivals.last() else return range_list(0, @generations).map(_ => Messages(0))
  earlier = @held_after(arrivals[..arrivals.size - 1])
  [newest] + earlier[..@generations - 1]
}

// The chance that the next message looks like a duplicate.
pub spec fn Schedule.odds_after(self, filter: Filter, run: Run) -> Ratio {
  claim result.is_chance()

  any_ratio(@held_after(run.arrivals).map(messages => filter.false_match_ratio(messages)))
}

// Whether no period brought more messages than were planned for.
pub spec fn Schedule.allows(self, run: Run) -> Bool {
  0 <= run.start < @stride
    and every turn, messages in run.arrivals { messages <= @planned(run.start, turn) }
}

pub spec fn Schedule.planned(self, start: Int, turn: Int) -> Messages {
  @periods[(start + turn * @stride).floor_mod(@periods.size)]
}

// A run in which every planned message came, for long enough that all the filters are in use, up
// to the end of the period at `position`.
pub spec fn Schedule.busiest(self, position: Size) -> Run {
  start = position % @stride
  turns = @generations * @periods.size + position / @stride + 1
  Run { start, arrivals: range_list(0, turns).map(turn => @planned(start, turn)) }
}

// Whether the chance of a false match is within the target at every moment of every run.
pub spec fn Schedule.meets(self, filter: Filter, target: Chance) -> Bool {
  every run: Run {
    if @allows(run) { @odds_after(filter, run).is_at_most(target.ratio()) }
  }
}

// Whether a run reaches these odds at the end of the period at `position` and of no earlier one,
// and no run ever goes above them.
pub spec fn Schedule.is_fullest(self, filter: Filter, position: Size, odds: Ratio) -> Bool {
  position < @periods.size
    and @allows(@busiest(position))
    and odds == @odds_after(filter, @busiest(position))
    and every run: Run {
      if @allows(run) { @odds_after(filter, run).is_at_most(odds) }
    }
    and every earlier in 0..position { not odds.is_at_most(@odds_after(filter, @busiest(earlier))) }
}
