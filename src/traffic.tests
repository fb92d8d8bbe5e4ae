test "a period holds the steps that lead up to its last, around the end of the list" {
  traffic = Traffic { steps: [5, 0, 1, 5, 3, 2] }
  expect traffic.schedule(3, 1).periods == traffic.steps
  expect traffic.schedule(3, 2)
    == Schedule { periods: [7, 5, 1, 6, 8, 5], generations: 3, stride: 2 }
  expect traffic.schedule(3, 14).periods == [39, 37, 33, 38, 40, 37]
}

test "a period may be as long as its messages can be counted" {
  traffic = Traffic { steps: [4, 1] }
  expect can_count(traffic.steps, 25_000_000) and not can_count(traffic.steps, 25_000_001)
  expect traffic.schedule(2, 24_999_999).periods == [62_499_999, 62_499_996]
}

test "the filters are already full before the empty steps that end a period" {
  traffic = Traffic { steps: [0, 0, 7, 0, 0, 0] }
  expect traffic.first_as_full(4, 2) == 2
  expect traffic.first_as_full(4, 5) == 2

  // It goes back no further than the period, or the list.
  expect traffic.first_as_full(2, 5) == 4
  expect traffic.first_as_full(6, 1) == 0
}

test "an older filter has fewer steps that it holds whatever the period" {
  // With periods of 3 or 4 that end on the last step, these are steps 7 to 9, 4 and 5, and 1.
  traffic = Traffic { steps: [1, 2, 4, 8, 16, 32, 64, 128, 256] }
  expect List.filled_by(4, age => Int(traffic.always_held(3, 4, 8, age))) == [448, 24, 1, 0]
}
