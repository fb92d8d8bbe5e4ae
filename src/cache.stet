// The odds of one filter for various numbers of messages. They're slow to work out, so the
// bounds are kept, along with any exact odds that they came from.
import ./chance { Chance }
import ./close { Needed }
import ./filter { Filter, Messages }
import ./rounding { Digits, Rough, Side, lies }

data Question { messages: Messages, side: Side, digits: Digits }

pub type OddsCache {
  pub readonly filter: Filter,
  needed: Needed,
  known: Map<Messages, Chance>,
  misses: Map<Question, Rough>,
}
  claim every messages, chance in @known { chance.ratio() == @filter.false_match_ratio(messages) }
  claim every asked, miss in @misses {
    lies(asked.side, miss.ratio(), @filter.false_match_ratio(asked.messages).opposite())
  }

pub fn OddsCache.new(filter: Filter, needed: Needed = :both_sides) -> OddsCache {
  claim result.filter == filter

  OddsCache { filter, needed, known: Map(), misses: Map() }
}

pub fn OddsCache.exact(self, messages: Messages) -> Chance {
  claim result.ratio() == @filter.false_match_ratio(messages)

  if @known.get(messages) is some(found) { return found }
  @filter.false_match(messages)
}

// The chance that the filter doesn't match, on one side of the exact one. More binary `digits`
// bring it closer, however flooded the filter is.
pub fn OddsCache.miss(edit self, messages: Messages, side: Side, digits: Digits) -> Rough {
  claim @filter == old @filter
  claim lies(side, result.ratio(), @filter.false_match_ratio(messages).opposite())

  asked = Question { messages, side, digits }
  if @misses.get(asked) is some(found) { return found }

  miss = if close.is_quicker(@filter, messages, digits, @needed) {
    close.miss(@filter, messages, side, digits)
  } else {
    exact = @exact(messages)
    @known[messages] = exact
    Rough.of(exact.opposite(), side, digits)
  }

  @misses[asked] = miss
  miss
}
