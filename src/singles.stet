// The odds of a single filter for various numbers of messages. Exact odds are slow, so each is
// worked out only when it's needed, and only once.
import ./chance { Chance, ratios }
import ./close
import ./filter { Filter, Messages }
import ./rounding { Places, Side, lies }

pub type Singles { pub readonly filter: Filter, known: Map<Messages, Chance> }
  claim every messages, chance in @known { chance.ratio() == @filter.false_match_ratio(messages) }

pub fn Singles.new(filter: Filter) -> Singles {
  claim result.filter == filter

  Singles { filter, known: Map() }
}

pub fn Singles.exact(edit self, messages: Messages) -> Chance {
  claim @filter == old @filter
  claim result.ratio() == @filter.false_match_ratio(messages)

  if @known.get(messages) is some(found) { return found }
  chance = @filter.false_match(messages)
  @known[messages] = chance
  chance
}

pub fn Singles.exact_for_each(edit self, counts: [Messages]) -> List<Chance> {
  claim @filter == old @filter
  claim ratios(result) == counts.map(messages => @filter.false_match_ratio(messages))

  var chances = List<Chance>()
  for messages in counts { chances.push(@exact(messages)) }
  chances
}

// Up to about this many messages, exact odds are as quick as close ones.
const few_messages = 50

// A chance for each count, on one side of its exact odds. More binary `places` bring it closer.
pub fn Singles.close_for_each(
  edit self,
  counts: [Messages],
  side: Side,
  places: Places,
) -> List<Chance> {
  claim @filter == old @filter
  claim result.size == counts.size
  claim every at, chance in result {
    lies(side, chance.ratio(), @filter.false_match_ratio(counts[at]))
  }

  var chances = List<Chance>()
  for messages in counts {
    if messages <= few_messages {
      chances.push(@exact(messages))
    } else {
      chances.push(close.false_match(@filter, messages, side, places))
    }
  }

  chances
}
