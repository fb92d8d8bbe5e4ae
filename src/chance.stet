// Probabilities as exact fractions.
import big { Nat }
import ./ratio { Ratio, any_ratio }

// `hits` out of `total` equally likely outcomes. It isn't kept in lowest terms, so compare chances
// with `is_at_most` and not with `==`.
pub type Chance { pub readonly hits: Nat, pub readonly total: Nat }
  claim @hits.value() <= @total.value() and @total.value() > 0

pub spec fn Chance.ratio(self) -> Ratio {
  claim result.is_chance()

  Ratio { hits: @hits.value(), total: @total.value() }
}

pub fn Chance.new(take hits: Nat, take total: Nat) -> Chance {
  proved require hits.value() <= total.value() and total.value() > 0
  claim result.ratio() == Ratio { hits: old hits.value(), total: old total.value() }

  Chance { hits, total }
}

// Returns none unless the fraction is from 0 to 1.
pub fn Chance.checked(take hits: Nat, take total: Nat) -> Chance? {
  spec given = Ratio { hits: old hits.value(), total: old total.value() }
  claim (result is not none) == given.is_chance()
  claim if result is some(chance) { chance.ratio() == given }

  if total.is_zero() or hits.compare(total) > 0 { return none }
  Chance { hits, total }
}

pub fn Chance.one_in(outcomes: Size) -> Chance {
  require outcomes >= 1
  claim result.ratio() == ratio.one_in(outcomes)

  Chance { hits: nat(1), total: nat(outcomes) }
}

// The chance that this doesn't happen.
pub fn Chance.opposite(self) -> Chance {
  claim result.ratio() == @ratio().opposite()

  misses = @total.checked_sub(@hits) else panic("a chance is at most 1")
  Chance { hits: misses, total: @total }
}

// The chance that this and an independent event both happen.
pub fn Chance.both(self, other: Chance) -> Chance {
  claim result.ratio() == @ratio().both(other.ratio())

  Chance { hits: @hits.mul(other.hits), total: @total.mul(other.total) }
}

// The chance that this or an independent event happens.
pub fn Chance.either(self, other: Chance) -> Chance {
  claim result.ratio() == @ratio().either(other.ratio())

  @opposite().both(other.opposite()).opposite()
}

// The chance that this happens in every one of some independent trials.
pub fn Chance.repeated(self, trials: Size) -> Chance {
  claim result.ratio() == @ratio().repeated(trials)

  proof power_grows_with_base(@hits.value(), @total.value(), trials)
  Chance { hits: power(@hits, trials), total: power(@total, trials) }
}

pub fn Chance.is_at_most(self, other: Chance) -> Bool {
  claim result == @ratio().is_at_most(other.ratio())

  @hits.mul(other.total).compare(other.hits.mul(@total)) <= 0
}

// About how many binary places come before the first 1.
pub fn Chance.leading_zeros(self) -> Int {
  claim 0 <= result <= @total.bit_length()

  proof big.bit_size_at_most(@hits.value(), @total.bit_length())
  @total.bit_length() - @hits.bit_length()
}

pub spec fn ratios(chances: [Chance]) -> [Ratio] { chances.map(chance => chance.ratio()) }

// The chance that at least one of some independent events happens.
pub fn any_of(chances: [Chance]) -> Chance {
  require chances.size >= 1
  claim result.ratio() == any_ratio(ratios(chances))

  if chances.size == 1 { return chances[0] }

  // Long numbers multiply much faster when they're of similar length.
  half = chances.size / 2
  prove ratios(chances) == ratios(chances[..half]) + ratios(chances[half..])
  proof ratio.any_of_joined(ratios(chances[..half]), ratios(chances[half..]))
  any_of(chances[..half]).either(any_of(chances[half..]))
}

pub fn nat(number: Size) -> Nat {
  claim result.value() == number

  Nat.from_u64(u64(number))
}

// `Nat.pow`, with its result stated as `Int.power`, which has more lemmas.
pub fn power(base: Nat, exponent: Size) -> Nat {
  claim result.value() == base.value().power(exponent)

  proof powers_agree(base.value(), exponent)
  base.pow(exponent)
}

proof fn powers_agree(base: Int, exponent: Int) {
  claim big.power(base, exponent) == base.power(exponent)
}
