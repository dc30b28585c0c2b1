test "shares are in proportion, and what rounding leaves goes to the last" {
  expect divide(100, [1, 0, 3]) == [25, 0, 75]
  expect divide(10, [1, 1, 1, 0]) == [3.333333, 3.333333, 3.333334, 0]
}

test "the heaviest haul can be divided" {
  expect divide(max_weight, [250_000, 250_000]) == [500_000, 500_000]
}
