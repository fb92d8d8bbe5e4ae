import ./helpers { fraction }

test "a strict target is hurt most by one crowded filter, and a loose one by many messages" {
  schedule = Schedule { periods: [10, 10, 0, 12, 0], generations: 2 }
  expect fullest_position(schedule, fraction(1, 1_000_000)) == 3
  expect fullest_position(schedule, fraction(1, 2)) == 1
}

test "a schedule with no messages has a guess too" {
  expect fullest_position(Schedule { periods: [0, 0], generations: 5 }, fraction(1, 9)) == 0
}
