// The odds of a false match at one moment, of which the exact fraction is worked out only if it's
// asked for.
import ./chance { Chance }
import ./contents { Contents }
import ./ratio { Ratio }
import ./singles { Singles }

// `floor` and `ceiling` are short, and close however near the odds are to 0 or to 1.
pub type Odds {
  pub readonly floor: Chance,
  pub readonly ceiling: Chance,
  pub readonly contents: Contents,
  singles: Singles,
}
  claim @floor.ratio().is_at_most(@contents.odds(@singles.filter))
  claim @contents.odds(@singles.filter).is_at_most(@ceiling.ratio())

pub spec fn Odds.ratio(self) -> Ratio {
  claim result.is_chance()
  claim @floor.ratio().is_at_most(result) and result.is_at_most(@ceiling.ratio())

  @contents.odds(@singles.filter)
}

pub fn Odds.new(
  take floor: Chance,
  take ceiling: Chance,
  take contents: Contents,
  take singles: Singles,
) -> Odds {
  spec exact = (old contents).odds(old singles.filter)
  proved require floor.ratio().is_at_most(contents.odds(singles.filter))
  proved require contents.odds(singles.filter).is_at_most(ceiling.ratio())
  claim result.ratio() == exact and result.contents == old contents

  Odds { floor, ceiling, contents, singles }
}

// Its numbers grow with all the marks in all the filters, so it can take minutes.
pub fn Odds.exact(self) -> Chance {
  claim terminates
  claim never panics except ["deep recursion"]
  claim result.ratio() == @ratio()

  @contents.exact_odds(@singles)
}
