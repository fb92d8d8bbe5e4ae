import ./notation { rounded }

fn shown(bits: Int, marks: Int, take periods: List<Messages>) -> Text {
  schedule = Schedule { generations: periods.size, periods }
  rounded(estimate(Filter { layout: :plain, bits, marks }, schedule, 0))
}

test "it's the textbook formula" {
  expect shown(64, 4, [11]) == "0.0610962"
  expect shown(64, 4, [11, 5]) == "0.0659675"
}

test "it holds for an empty filter, a flooded one and odds too small for a float" {
  expect shown(64, 4, [0]) == "0"
  expect shown(1, 1, [100_000_000]) == "1.00000"
  expect shown(8, 8, [0, 1000, 1000]) == "1.00000"
  expect shown(1_000_000, 200, [1]) == "1.57512e-740"
}
