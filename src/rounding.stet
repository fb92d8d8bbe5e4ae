// Short stand-ins for long chances, each known to lie on one side of the real one. Use a Chance
// where the answer has to be exact, and a Rough where a floor or a ceiling will do.
import big { Nat }
import ./chance { Chance, nat }
import ./ratio { Ratio }

pub type Side = below | above

pub fn Side.other(self) -> Side {
  if self is :below { :above } else { :below }
}

// Half of a Size's range, which leaves room to add two.
const max_places = 1 << 55
pub const max_digits = max_places

// A number of binary places after the point.
type Places = Int where 0 <= it <= max_places

// A number of binary digits to keep, from the first 1 on. More of them bring a bound closer.
pub type Digits = Int where 0 <= it <= max_digits

// The digits to keep beyond those of the chance that a stand-in is compared with.
pub const spare_digits = 96

pub spec fn lies(side: Side, rough: Ratio, exact: Ratio) -> Bool {
  if side is :below { rough.is_at_most(exact) } else { exact.is_at_most(rough) }
}

// A chance of `hits` in `2^places`. Like a float, it stays short however small it gets.
pub type Rough { hits: Nat, places: Places }
  claim @hits.value() <= big.power(2, @places)

pub spec fn Rough.ratio(self) -> Ratio {
  claim result.is_chance()

  Ratio { hits: @hits.value(), total: big.power(2, @places) }
}

pub fn Rough.chance(self) -> Chance {
  claim result.ratio() == @ratio()

  Chance(@hits, one.shl(@places))
}

pub fn Rough.certain() -> Rough {
  claim result.ratio() == Ratio { hits: 1, total: 1 }

  Rough { hits: nat(1), places: 0 }
}

pub fn Rough.of(exact: Chance, side: Side, digits: Digits) -> Rough {
  claim lies(side, result.ratio(), exact.ratio())

  places = min(exact.leading_zeros() + digits, max_places)
  division = exact.hits.shl(places).div_rem(exact.total) else panic("a total is never zero")
  goes_up = side is :above and not division.remainder.is_zero()
  Rough { hits: if goes_up { division.quotient.add(one) } else { division.quotient }, places }
}

const one: Nat = nat(1)

// The chance that this and an independent event both happen.
pub fn Rough.both(self, other: Rough, side: Side, digits: Digits) -> Rough {
  claim lies(side, result.ratio(), @ratio().both(other.ratio()))

  proof big.exponents_add(2, @places, other.places)
  keep_digits(@hits.mul(other.hits), @places + other.places, side, digits)
}

// The chance that this doesn't happen.
pub fn Rough.opposite(self, side: Side, digits: Digits) -> Rough {
  claim lies(side, result.ratio(), @ratio().opposite())

  // A tiny chance may have vastly more places than its opposite has any use for.
  places = min(@places, max(@hits.bit_length(), digits))
  short = shorten(@hits, @places, side.other(), places)
  misses = one.shl(places).checked_sub(short.hits) else panic("a chance is at most 1")
  rounded = keep_digits(misses, places, side, digits)
  proof side_is_kept(side, rounded.ratio(), short.ratio().opposite(), @ratio().opposite())
  rounded
}

// Like `Chance.repeated`, but it rounds at each step, so it's quick for any number of trials.
pub fn Rough.repeated(self, trials: Size, side: Side, digits: Digits) -> Rough {
  decreases trials
  claim lies(side, result.ratio(), @ratio().repeated(trials))

  if trials == 0 { return Rough.certain() }
  if trials == 1 { return copy self }

  half = @repeated(trials / 2, side, digits)
  even = half.both(half, side, digits)
  proof trials_keep_side(
    side,
    @ratio(),
    half.ratio(),
    trials / 2,
    half.ratio(),
    trials / 2,
    even.ratio(),
  )
  if trials % 2 == 0 { return even }

  odd = even.both(self, side, digits)
  proof trials_keep_side(side, @ratio(), even.ratio(), trials - 1, @ratio(), 1, odd.ratio())
  odd
}

pub fn Rough.is_at_most(self, other: Rough) -> Bool {
  claim result == @ratio().is_at_most(other.ratio())

  // This drops places and adds none, since one may have vastly more than the other.
  if @places >= other.places {
    proof places_cancel(@hits.value(), @places, other.hits.value(), other.places)
    shorten(@hits, @places, :above, other.places).hits.compare(other.hits) <= 0
  } else {
    proof places_cancel(other.hits.value(), other.places, @hits.value(), @places)
    @hits.compare(shorten(other.hits, other.places, :below, @places).hits) <= 0
  }
}

// Returns the position of the lowest chance.
pub fn find_least(chances: [Rough]) -> Size {
  require chances.size >= 1
  claim result < chances.size

  var least = 0
  for at, chance in chances {
    if not chances[least].is_at_most(chance) { least = at }
  }

  least
}

// The chance as a whole number of parts in `2^places`, for taking exact differences.
pub fn Rough.parts(self, side: Side, places: Size) -> Nat {
  claim lies(side, Ratio { hits: result.value(), total: big.power(2, places) }, @ratio())
  claim result.value() <= big.power(2, places)

  if places < @places { return shorten(@hits, @places, side, places).hits }

  proof big.exponents_add(2, @places, places - @places)
  @hits.shl(places - @places)
}

// Rounds `hits / 2^places` to this many digits, if it has more.
fn keep_digits(hits: Nat, places: Size, side: Side, digits: Digits) -> Rough {
  proved require hits.value() <= big.power(2, places)
  claim lies(side, result.ratio(), Ratio { hits: hits.value(), total: big.power(2, places) })

  kept = (places - hits.bit_length() + digits).clamp(0, min(places, max_places))
  shorten(hits, places, side, kept)
}

// Rounds `hits / 2^places` to fewer places.
fn shorten(hits: Nat, places: Size, side: Side, kept: Places) -> Rough {
  require kept <= places
  proved require hits.value() <= big.power(2, places)
  claim result.places == kept

  spec unit = big.power(2, places - kept)
  claim result.hits.value()
    == if side is :below { hits.value() / unit } else { hits.value().ceil_div(unit) }
  claim lies(side, result.ratio(), Ratio { hits: hits.value(), total: big.power(2, places) })

  proof big.exponents_add(2, kept, places - kept)
  if side is :above and hits.checked_sub(one) is some(fewer) {
    return Rough { hits: fewer.shr(places - kept).add(one), places: kept }
  }

  Rough { hits: hits.shr(places - kept), places: kept }
}

proof fn places_cancel(long: Int, more: Int, short: Int, fewer: Int) {
  require long >= 0, short >= 0, 0 <= fewer <= more

  spec unit = big.power(2, more - fewer)
  spec gap = long * big.power(2, fewer) - short * big.power(2, more)
  claim (gap <= 0) == (long.ceil_div(unit) <= short)
  claim (gap >= 0) == (long / unit >= short)
}

pub proof fn side_is_kept(side: Side, rougher: Ratio, rough: Ratio, exact: Ratio) {
  require rougher.is_chance(), rough.is_chance(), exact.is_chance()
  require lies(side, rougher, rough), lies(side, rough, exact)
  claim lies(side, rougher, exact)
}

pub proof fn both_keep_side(
  side: Side,
  rough_a: Ratio,
  rough_b: Ratio,
  a: Ratio,
  b: Ratio,
  rounded: Ratio,
) {
  require rough_a.is_chance(), rough_b.is_chance(), a.is_chance(), b.is_chance()
  require lies(side, rough_a, a), lies(side, rough_b, b)
  require rounded.is_chance(), lies(side, rounded, rough_a.both(rough_b))
  claim lies(side, rounded, a.both(b))

  // On both sides, likelier events make it likelier that both happen.
  if side is :below {
    ratio.both_grows(rough_a, rough_b, a, b)
  } else {
    ratio.both_grows(a, b, rough_a, rough_b)
  }
}

pub proof fn power_keeps_side(side: Side, rough: Ratio, exact: Ratio, trials: Int, rounded: Ratio) {
  require rough.is_chance(), exact.is_chance(), rounded.is_chance()
  require lies(side, rough, exact), lies(side, rounded, rough.repeated(trials))
  claim lies(side, rounded, exact.repeated(trials))

  // On both sides, a likelier event is likelier to happen every time.
  if side is :below {
    ratio.repeated_grows(rough, exact, trials)
  } else {
    ratio.repeated_grows(exact, rough, trials)
  }
}

proof fn trials_keep_side(
  side: Side,
  chance: Ratio,
  first: Ratio,
  first_trials: Int,
  second: Ratio,
  second_trials: Int,
  rounded: Ratio,
) {
  require chance.is_chance(), first.is_chance(), second.is_chance(), rounded.is_chance()
  require first_trials >= 0, lies(side, first, chance.repeated(first_trials))
  require second_trials >= 0, lies(side, second, chance.repeated(second_trials))
  require lies(side, rounded, first.both(second))
  claim lies(side, rounded, chance.repeated(first_trials + second_trials))

  ratio.trials_add(chance, first_trials, second_trials)
  both_keep_side(
    side,
    first,
    second,
    chance.repeated(first_trials),
    chance.repeated(second_trials),
    rounded,
  )
}
