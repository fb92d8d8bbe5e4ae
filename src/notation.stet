// Chances as people write them. A float would underflow on the small ones, so none is used.
import big { Nat }
import ./chance { Chance, nat }

type Digits = Int where 2 <= it <= 18

// Reads a chance exactly from a form such as 0.001, 1e-3, 0.1% or 1/1000.
pub fn parse(text: Str) -> Chance? {
  if text.cut('/') is (top, some(bottom)) {
    return Chance.checked(try Nat.parse_decimal(top), try Nat.parse_decimal(bottom))
  }

  (number, percent_places) = if text.strip_suffix("%") is some(rest) {
    (rest, 2)
  } else {
    (text, 0)
  }

  lower = number.lower_ascii()
  (figures, exponent_text) = lower.cut('e')
  exponent = try (exponent_text else "0").to_int()
  if not (-big.max_decimal_digits <= exponent <= big.max_decimal_digits) { return none }

  (whole, after_point) = figures.cut('.')
  decimals = after_point else ""
  top = try Nat.parse_decimal(whole + decimals)
  places = decimals.size + percent_places - exponent
  Chance.checked(top.mul(nat(10).pow(max(-places, 0))), nat(10).pow(max(places, 0)))
}

const chance_digits = 6

pub fn rounded(chance: Chance) -> Text {
  // Only an exact 0 or 1 is written as one.
  claim (result == "0") == (chance.hits.value() == 0)
  claim (result == "1") == (chance.hits.value() == chance.total.value())

  if chance.hits.is_zero() { return "0" }
  if chance.hits.compare(chance.total) == 0 { return "1" }
  quotient(chance.hits, chance.total, chance_digits)
}

// Every prime that divides the chance's total has to divide `base`. The gcd of two long numbers
// takes minutes, and a short base gets to it in a few divisions.
pub fn in_lowest_terms(chance: Chance, base: Nat) -> Text {
  var top = chance.hits, bottom = chance.total, common = base.gcd(top).gcd(bottom)
  while common != nat(1) {
    top = divide(top, common)
    bottom = divide(bottom, common)

    // Any prime that they still share was in `common`. Squaring it takes more of each next time.
    common = common.mul(common).gcd(top).gcd(bottom)
  }

  "{top}/{bottom}"
}

// The decimal digits in a billion binary ones, which is log10(2) times a billion, rounded up.
const digits_per_billion_bits = 301_029_996

// Writes `top / bottom` to the nearest `digits` significant digits, as in 0.0123 or 1.23e-7.
pub fn quotient(top: Nat, bottom: Nat, digits: Digits) -> Text {
  require not top.is_zero(), not bottom.is_zero()
  claim result.size > 1

  // The lengths give the leading digit's place to within one or two, so start above that.
  extra_bits = top.bit_length() - bottom.bit_length()
  var exponent = (extra_bits * digits_per_billion_bits).floor_div(1_000_000_000) + 2
  while shifted(top, bottom, -exponent).is_zero() { exponent -= 1 }

  with_extra_digit = shifted(top, bottom, digits - exponent)
  figures = divide(with_extra_digit.add(nat(5)), nat(10)).decimal()
  if figures.size > digits { exponent += 1 }  // As when 9.9996 becomes 10.00.
  place_point(figures[..digits], exponent)
}

// `top / bottom * 10^places`, rounded down.
fn shifted(top: Nat, bottom: Nat, places: Int) -> Nat {
  scale = nat(10).pow(places.abs())
  if places >= 0 { divide(top.mul(scale), bottom) } else { divide(top, bottom.mul(scale)) }
}

// The first of the figures stands for 10^exponent.
fn place_point(figures: Str, exponent: Int) -> Text {
  if -4 <= exponent < 0 { return "0." + "0".repeat(-exponent - 1) + figures }
  if 0 <= exponent < figures.size - 1 {
    return "{figures[..exponent + 1]}.{figures[exponent + 1..]}"
  }

  "{figures[..1]}.{figures[1..]}e{exponent}"
}

fn divide(top: Nat, bottom: Nat) -> Nat {
  division = top.div_rem(bottom) else panic("a divisor is never zero")
  division.quotient
}
