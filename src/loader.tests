import ./plan { Move }

fn moving(place: Compartment, tons: Move) -> Stage {
  var stage = Stage {}
  stage.moves[Int(place)] = tons
  stage
}

test "the loader moves 2000 t an hour, in or out" {
  sign = each(1, -1)
  for (tons, hours) in [(0, 0), (1, 1), (2000, 1), (2001, 2), (6000, 3), (9999, 5)] {
    expect hours_needed(none, moving(:hold_3, sign * tons)) == hours
  }
}

test "it takes an hour more only if the stage before moved grain, and none in this hold" {
  pour = moving(:hold_3, 2000)
  expect hours_needed(moving(:hold_4, each(1, -1)), pour) == 2
  expect hours_needed(moving(:hold_3, -1), pour) == 1
  expect hours_needed(moving(:mid_tank, -400), pour) == 1
  expect hours_needed(Stage { moves: [1, 1, 0, 0, 0, 0, 0, 0] }, pour) == 2
  expect hours_needed(Stage { moves: [1, 0, 1, 0, 0, 0, 0, 0] }, pour) == 1
  expect hours_needed(pour, moving(:mid_tank, -400)) == 0
}

test "no time is enough for two holds, even if their tons cancel out" {
  expect hours_needed(none, Stage { moves: [1, 0, 0, 0, each(1, -1), 0, 0, 0] }) is none
}
