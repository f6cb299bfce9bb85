fn ballast(hours: Hours, aft: Move, mid: Move, fore: Move) -> Stage {
  Stage { hours, moves: [9999, 0, 0, 0, -9999, aft, mid, fore] }
}

test "a pump moves its rate times the hours, in or out" {
  sign = each(1, -1)
  expect outrun_pumps(Stage { hours: 2, moves: [6000, 0, 0, 0, 0, sign * 600, sign * 800, 0] })
    == []
  expect outrun_pumps(Stage { hours: 2, moves: [0, 0, 0, 0, 0, 0, 0, sign * 601] }) == [:fore_tank]
}

test "an entry is cut to the pump's time, the tank's room or the tank's water" {
  start: ship.Load = [0, 0, 0, 0, 0, 0, 3900, 150]
  wanted = Plan { start, stages: [ballast(2, 700, 500, -500), ballast(1, -200, -9999, -1)] }
  expect as_far_as_possible(wanted).stages
    == [ballast(2, 600, 100, -150), ballast(1, -200, -400, 0)]
}

test "what's already possible is left alone" (stages: List<Stage>) {
  possible = as_far_as_possible(Plan { stages })
  expect as_far_as_possible(possible) == possible
}
