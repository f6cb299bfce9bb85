fn extreme_of(from: Int, to: Int, lift: Int, twist: Int) -> (Int, Int) {
  Extreme { along, height } = Arc { from, to, lift, twist }.extreme()
  (100 * along.part / along.parts, height)
}

// Each result is how many centimeters along the meter it is, and its height.
test extreme_of {
  0, 0, 0, 0          => (0, 0)
  10, 50, 40, 0       => (100, 50)
  10, -50, 0, 0       => (100, -50)
  100, 100, 400, 0    => (50, 200)
  -100, -300, -400, 0 => (75, -325)
  0, 0, 1, 0          => (50, 1)
  0, 0, 400, 40       => (50, 110)
}
