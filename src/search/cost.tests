test "the search's measure is zero right up to a limit, and not a ton past it" {
  expect overshoot(Profile.new([6000, 6000, 6000, 6000, 6000, 144, 0, 0])) == 0
  expect overshoot(Profile.new([6000, 6000, 6000, 6000, 6000, 145, 0, 0])) == 1
}

test "the search's measure sees bending that's past the limit only between two whole meters" {
  expect overshoot(Profile.new([0, 0, 5943, 2095, 0, 2000, 4000, 1000])) == 1
}
