// Short stand-ins for long chances, each known to lie on one side of the real one.
import big
import ./chance { Chance, nat }
import ./ratio { Ratio }

pub type Side = below | above

// The binary places to keep beyond those of the chance that a stand-in is compared with.
pub const spare_places = 96

pub spec fn lies(side: Side, rough: Ratio, exact: Ratio) -> Bool {
  if side is :below { rough.is_at_most(exact) } else { exact.is_at_most(rough) }
}

// Rounds to this many binary places.
pub fn round(exact: Chance, side: Side, places: Size) -> Chance {
  claim lies(side, result.ratio(), exact.ratio())
  claim result.total.value() == big.power(2, places)

  match side {
    :below => round_down(exact, places)
    :above => round_down(exact.opposite(), places).opposite()
  }
}

fn round_down(exact: Chance, places: Size) -> Chance {
  claim result.ratio().is_at_most(exact.ratio())

  total = nat(1).shl(places)
  division = exact.hits.mul(total).div_rem(exact.total) else panic("a total is never zero")
  Chance(division.quotient, total)
}

// Like `Chance.repeated`, but it rounds at each step, so it's quick for any number of trials.
pub fn repeated(chance: Chance, trials: Size, side: Side, places: Size) -> Chance {
  claim lies(side, result.ratio(), chance.ratio().repeated(trials))

  if trials <= 1 { return chance.repeated(trials) }

  half = repeated(chance, trials / 2, side, places)
  whole = half.both(half).both(chance.repeated(trials % 2))
  rounded = round(whole, side, places)
  proof doubling_keeps_side(chance.ratio(), trials, side, half.ratio(), rounded.ratio())
  rounded
}

proof fn doubling_keeps_side(chance: Ratio, trials: Int, side: Side, half: Ratio, rounded: Ratio) {
  require chance.is_chance(), half.is_chance(), rounded.is_chance(), trials >= 0
  require lies(side, half, chance.repeated(trials / 2))
  require lies(side, rounded, half.both(half).both(chance.repeated(trials % 2)))
  claim lies(side, rounded, chance.repeated(trials))

  exact = chance.repeated(trials / 2)
  odd = chance.repeated(trials % 2)

  // The trials are two halves, and perhaps one more.
  ratio.trials_add(chance, trials / 2, trials / 2)
  ratio.trials_add(chance, trials / 2 + trials / 2, trials % 2)
  if side is :below {
    ratio.both_grows(half.both(half), odd, exact.both(exact), odd)
  } else {
    ratio.both_grows(exact.both(exact), odd, half.both(half), odd)
  }
}

pub proof fn either_keeps_side(
  side: Side,
  rough_a: Ratio,
  rough_b: Ratio,
  a: Ratio,
  b: Ratio,
  rounded: Ratio,
) {
  require rough_a.is_chance(),
    rough_b.is_chance(),
    a.is_chance(),
    b.is_chance(),
    rounded.is_chance()
  require lies(side, rough_a, a),
    lies(side, rough_b, b),
    lies(side, rounded, rough_a.either(rough_b))
  claim lies(side, rounded, a.either(b))

  // On both sides, likelier events make it likelier that one of them happens.
  if side is :below {
    ratio.either_grows(rough_a, rough_b, a, b)
  } else {
    ratio.either_grows(a, b, rough_a, rough_b)
  }
}
