// Exact arithmetic for checking what's read and printed. It shares no code with the program.
import big { Nat }

pub data Fraction { top: Nat, bottom: Nat }

pub fn whole(number: Size) -> Nat { Nat.from_u64(u64(number)) }

pub fn Fraction.is_at_most(self, other: Fraction) -> Bool {
  @top.mul(other.bottom).compare(other.top.mul(@bottom)) <= 0
}

pub fn Fraction.equals(self, other: Fraction) -> Bool {
  @is_at_most(other) and other.is_at_most(self)
}

pub fn Fraction.times_ten_to(self, exponent: Int) -> Fraction {
  scale = whole(10).pow(exponent.abs())
  if exponent < 0 { return Fraction { top: @top, bottom: @bottom.mul(scale) } }
  Fraction { top: @top.mul(scale), bottom: @bottom }
}

// The nearest number with this many significant digits. A tie goes up.
fn Fraction.nearest(self, digits: Size) -> Fraction {
  least = Fraction { top: whole(10).pow(digits - 1), bottom: whole(1) }
  var shift = 0
  while not least.is_at_most(@times_ten_to(shift)) { shift += 1 }
  while least.is_at_most(@times_ten_to(shift - 1)) { shift -= 1 }

  scaled = @times_ten_to(shift)
  division = scaled.top.div_rem(scaled.bottom) else panic("a fraction has a bottom")
  goes_up = division.remainder.shl(1).compare(scaled.bottom) >= 0
  figures = division.quotient.add(whole(Int(goes_up)))
  Fraction { top: figures, bottom: whole(1) }.times_ten_to(-shift)
}

// Whether a text such as 0.0123 or 1.23e-7 is the nearest to this with that many digits.
pub fn Fraction.rounds_to(self, text: Str, digits: Size) -> Bool {
  (mantissa, exponent_text) = text.cut('e')
  (units, some(decimals)) = mantissa.cut('.') else return false
  figures = Nat.parse_decimal(units + decimals) else return false
  exponent = (exponent_text else "0").to_int() else return false
  written = Fraction { top: figures, bottom: whole(1) }.times_ten_to(exponent - decimals.size)
  figures.decimal().size == digits and written.equals(@nearest(digits))
}

// Whether the text is how this chance should be printed.
pub fn Fraction.is_printed_as(self, text: Str) -> Bool {
  if @top.is_zero() { return text == "0" }
  if @top == @bottom { return text == "1" }
  @rounds_to(text, 6)
}

// Reads a text such as 13/64.
pub fn read_fraction(text: Str) -> Fraction? {
  (top, bottom) = text.cut('/')
  Fraction { top: try Nat.parse_decimal(top), bottom: try Nat.parse_decimal(try bottom) }
}

pub type Form = decimal | bare_point | exponent | capital_exponent | percentage | over_power

// Writes `figures / 10^places` in one of the ways that a user may.
pub fn Form.write(self, figures: Nat, places: Size) -> Text {
  match self {
    :decimal => with_point(figures, places)
    :bare_point => with_point(figures.mul(whole(10)), places + 1).trim_prefix("0")
    :exponent => "{figures}e-{places}"
    :capital_exponent => "{with_point(figures, places + 3)}E+3"
    :percentage => "{with_point(figures.mul(whole(100)), places)}%"
    :over_power => "{figures}/1{"0".repeat(places)}"
  }
}

fn with_point(figures: Nat, places: Size) -> Text {
  digits = figures.decimal().pad_start(places + 1, '0')
  "{digits[..digits.size - places]}.{digits[digits.size - places..]}"
}
