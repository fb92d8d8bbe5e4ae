import ./helpers { enumerated_false_match, fraction, is_same }

test "two marks on the same bit are counted" {
  // One message sets 1 bit of 2 half of the time, so the odds are (1/4 + 1) / 2. Squaring the
  // average fill would give 9/16.
  expect is_same(Filter { layout: :plain, bits: 2, marks: 2 }.false_match(1), fraction(5, 8))
}

test "the odds match a trial of every placement" {
  layout = each(Layout.all)
  bits = each(1..7)
  marks = each(1..4)
  messages = each(0..4)
  if not can_build(layout, bits, marks) or marks * messages > 6 { return }
  filter = Filter { layout, bits, marks }
  expect is_same(filter.false_match(messages), enumerated_false_match(filter, messages))
}

test "a filter needs a bit for each mark, and equal sections" {
  expect can_build(:plain, 10, 3) and can_build(:sectioned, 9, 3) and can_build(:plain, 3, 3)
  expect not can_build(:sectioned, 10, 3) and not can_build(:plain, 2, 3)
}
