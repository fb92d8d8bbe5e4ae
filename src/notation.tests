import ./fractions { Form, Fraction, whole }
import ./helpers { fraction, is_same }

test "a chance is rounded to six digits" {
  expect rounded(fraction(2, 3)) == "0.666667"
  expect rounded(fraction(1, 10_000)) == "0.000100000"
  expect rounded(fraction(1, 30_000)) == "3.33333e-5"
  expect rounded(fraction(999_996, 10_000_000)) == "0.0999996"
  expect rounded(fraction(9_999_996, 100_000_000)) == "0.100000"
}

test "only certainty is written as 0 or 1" {
  tiny = fraction(1, 10).repeated(5000)
  expect rounded(fraction(0, 7)) == "0" and rounded(fraction(7, 7)) == "1"
  expect rounded(tiny) == "1.00000e-5000" and rounded(tiny.opposite()) == "1.00000"
}

test "a quotient may be above one" {
  expect quotient(nat(100), nat(3), 4) == "33.33"
  expect quotient(nat(10_000), nat(3), 4) == "3.333e3"
  expect quotient(nat(3), nat(3), 4) == "1.000"
}

test "what's written is within half a digit of the quotient" (top: u32, bottom: u32) {
  if bottom == 0 { return }
  text = if top == 0 { rounded(fraction(0, bottom)) } else { quotient(nat(top), nat(bottom), 6) }
  written = text.to_float() else panic("it isn't a number")
  actual = F64(top) / F64(bottom)
  expect (written - actual).abs() <= actual * 0.000005
}

type Length = Int where 0 <= it <= 1200

test "a long quotient is written with exactly the nearest digits" (
  top: u64,
  bottom: u64,
  top_length: Length,
  bottom_length: Length,
) {
  exact = Fraction {
    top: Nat.from_u64(top).shl(top_length).add(whole(1)),
    bottom: Nat.from_u64(bottom).shl(bottom_length).add(whole(1)),
  }

  for digits in [4, 6] {
    expect exact.rounds_to(quotient(exact.top, exact.bottom, digits), digits)
  }
}

test "rounding turns exactly halfway between two answers, at any size" {
  halfway = whole(each(1_000_005, 1_234_565, 9_999_995)).mul(whole(10).pow(40))
  top = halfway.add(whole(each(0..3))).checked_sub(whole(1)) else panic("it's large")
  bottom = whole(10).pow(each(38..55))
  expect Fraction { top, bottom }.rounds_to(quotient(top, bottom, 6), 6)
}

test "a fraction is written in lowest terms" {
  expect in_lowest_terms(fraction(52, 256), nat(4)) == "13/64"
  expect in_lowest_terms(fraction(0, 9), nat(3)) == "0/1"
}

type Base = Int where 1 <= it <= 60

test "a fraction over a power is reduced as its gcd would reduce it" (
  base: Base,
  length: u8,
  factor: Base,
  repeats: u8,
  rest: u8,
) {
  total = nat(base).pow(length)
  chance = Chance.checked(nat(factor).pow(repeats).mul(nat(rest)), total) else Chance(total, total)
  common = chance.hits.gcd(total)
  expect in_lowest_terms(chance, nat(base))
    == "{divide(chance.hits, common)}/{divide(total, common)}"
}

test "each way of writing a chance is read exactly" {
  text = each("0.001", ".001", "1e-3", "1E-3", "0.1%", "1e-1%", "0.00001e+2", "1/1000", "0.0010")
  expect parse(text) is some(chance) and is_same(chance, fraction(1, 1000))
}

test "any decimal is read exactly, in each form" (form: Form, figures: u64, places: Length) {
  typed = Fraction { top: Nat.from_u64(figures), bottom: whole(10).pow(places) }
  found = parse(form.write(typed.top, places))
  if typed.top.compare(typed.bottom) > 0 {
    expect found is none
  } else {
    expect found is some(chance)
      and Fraction { top: chance.hits, bottom: chance.total }.equals(typed)
  }
}

test "a number may have 5,000 digits, and no more" {
  expect parse("1e-5000") is not none
  for digits in [5000, 5001] {
    nines = "9".repeat(digits)
    for text in [".{nines}", "1/{nines}"] { expect (parse(text) is not none) == (digits == 5000) }
  }
}

test "what isn't a chance is refused" {
  text = each(
    "",
    ".",
    "%",
    "e",
    "1e",
    "-0.1",
    "0.-1",
    "0.1.2",
    "1.5",
    "101%",
    "1e1",
    "1/0",
    "0/0",
    "3/2",
    "1/2%",
    "1/2/3",
    "0,1",
    " 0.1",
    "nan",
    "1e-5001",
    "1e-9223372036854775808",
  )
  expect parse(text) is none
}

test "what's written reads back" (hits: u16, misses: u16) {
  chance = fraction(hits, Int(hits) + misses + 1)
  expect parse(in_lowest_terms(chance, chance.total)) is some(read_back)
    and is_same(read_back, chance)
  expect parse(rounded(chance)) is some(near) and rounded(near) == rounded(chance)
}

test "no text makes the reader panic" (text: Text) { _ = parse(text) }
