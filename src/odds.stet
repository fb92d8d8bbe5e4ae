// The odds of a false match at one moment, of which the exact fraction is worked out only if it's
// asked for.
import ./chance { Chance }
import ./contents { Contents }
import ./ratio { Ratio }
import ./cache { OddsCache }

// `floor` and `ceiling` are short, and close however near the odds are to 0 or to 1.
pub type Odds {
  pub readonly floor: Chance,
  pub readonly ceiling: Chance,
  pub readonly contents: Contents,
  cache: OddsCache,
}
  claim @floor.ratio().is_at_most(@contents.odds(@cache.filter))
  claim @contents.odds(@cache.filter).is_at_most(@ceiling.ratio())

pub spec fn Odds.ratio(self) -> Ratio {
  claim result.is_chance()
  claim @floor.ratio().is_at_most(result) and result.is_at_most(@ceiling.ratio())

  @contents.odds(@cache.filter)
}

pub fn Odds.new(
  take floor: Chance,
  take ceiling: Chance,
  take contents: Contents,
  take cache: OddsCache,
) -> Odds {
  spec exact = (old contents).odds(old cache.filter)
  proved require floor.ratio().is_at_most(contents.odds(cache.filter))
  proved require contents.odds(cache.filter).is_at_most(ceiling.ratio())
  claim result.ratio() == exact and result.contents == old contents

  Odds { floor, ceiling, contents, cache }
}

// Its numbers grow with all the marks in all the filters, so it can take minutes.
pub fn Odds.exact(self) -> Chance {
  claim terminates
  claim never panics except ["deep recursion"]
  claim result.ratio() == @ratio()

  @contents.exact_odds(@cache)
}
