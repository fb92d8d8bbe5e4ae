import ./helpers { fraction, is_same }

test "chances combine as two dice do" {
  six = Chance.one_in(6)
  expect is_same(six.opposite(), fraction(5, 6))
  expect is_same(six.both(six), fraction(1, 36))
  expect is_same(six.either(six), fraction(11, 36))
  expect is_same(six.repeated(3), fraction(1, 216))
  expect is_same(six.repeated(0), fraction(1, 1))
}

test "equal chances in different terms are at most each other" {
  expect fraction(1, 2).is_at_most(fraction(3, 6)) and fraction(3, 6).is_at_most(fraction(1, 2))
}

test "a difference that a float would lose still counts" {
  half = fraction(1, 2)
  a_little_more = half.either(half.repeated(2000))
  expect half.is_at_most(a_little_more) and not a_little_more.is_at_most(half)
}
