import ./notation { rounded }

test "no member's odds are below the floor" {
  family = Family {
    layout: each(Layout.all),
    most_bits: 24,
    fewest_marks: each(1..5),
    most_marks: each(4..7),
  }

  messages = each(0, 1, 5)
  floor = family.floor(messages, 64).chance()
  for bits in 1..=family.most_bits {
    for marks in family.fewest_marks..=family.most_marks {
      if not can_build(family.layout, bits, marks) { continue }
      expect floor.is_at_most(Filter { layout: family.layout, bits, marks }.false_match(messages))
    }
  }
}

test "a family can use all its bits just if some number of its marks makes equal sections" {
  most_bits = each(1..=40)
  for most_marks in 1..=most_bits {
    for fewest_marks in 1..=most_marks {
      family = Family { layout: :sectioned, most_bits, fewest_marks, most_marks }
      var divisors = 0
      for marks in fewest_marks..=most_marks { divisors += Int(most_bits % marks == 0) }
      expect family.can_use_all_bits() == (divisors > 0)
      expect Family { ..family, layout: :plain }.can_use_all_bits()
    }
  }
}

// A floor of zero would be true as well, but a search couldn't skip anything.
test "the floor is close to the odds of the best member" {
  plain = Family { layout: :plain, most_bits: 64, fewest_marks: 4, most_marks: 4 }
  expect rounded(plain.floor(11, 64).chance()) == "0.0624451"  // The exact odds are 0.0642325.
  expect rounded(Family { ..plain, layout: :sectioned }.floor(11, 64).chance()) == "0.0667641"
}
