fn problems_with(contents: Contents) -> List<Problem> { condition_of(contents).problems }

const in_ballast: Load = [0, 0, 0, 0, 0, 2500, 4000, 2500]

test "the ship passes in ballast, and when full of grain" {
  expect problems_with(in_ballast) == []
  expect problems_with([6000, 6000, 6000, 6000, 6000, 0, 0, 0]) == []
}

test "each limit is flagged" {
  expect problems_with(ship.no_load) == [:too_shallow(:aft), :too_shallow(:fore)]
  expect problems_with([0, 0, 0, 6000, 6000, 2500, 4000, 2500])
    == [:too_shallow(:aft), :too_deep(:fore)]
  expect problems_with([6000, 6000, 0, 0, 0, 0, 0, 2500]) == [:too_shallow(:fore)]
  expect problems_with([6000, 6000, 6000, 6000, 6000, 500, 0, 0]) == [:too_deep(:aft)]
  expect problems_with([6000, 0, 0, 0, 6000, 0, 0, 0]) == [:bends_too_hard]
  expect problems_with([0, 6000, 6000, 6000, 0, 0, 0, 0]) == [:bends_too_hard]
}

// By hand: 8.00 m is 7,970,400 units. Full of grain the stern is at 7,886,160, and each ton in the
// aft tank adds 585, so 144 t reach the limit exactly.
test "a limit may be reached, but not passed by a single ton" {
  expect problems_with([6000, 6000, 6000, 6000, 6000, 144, 0, 0]) == []
  expect problems_with([6000, 6000, 6000, 6000, 6000, 145, 0, 0]) == [:too_deep(:aft)]
}

// By exact fractions, this sags by 100,005 t·m at 98.27 m, and by 99,987 with a ton less in hold 3.
test "bending past the limit is flagged, though it's within it at every whole meter" {
  sagging: Load = [0, 0, 5943, 2095, 0, 2000, 4000, 1000]
  for station in 0..=180 {
    expect hull.bending_at(sagging, station).abs() <= max_bending
  }

  expect problems_with(sagging) == [:bends_too_hard] and overshoot(Profile.new(sagging)) == 1
  expect problems_with([0, 0, 5942, 2095, 0, 2000, 4000, 1000]) == []

  peak = Profile.new(sagging).peak()
  expect peak.moment / moment_units_per_ton_meter == -100_005 and peak.nearest_station() == 98
}

test "the search's measure is zero right up to a limit, and not a ton past it" {
  expect overshoot(Profile.new([6000, 6000, 6000, 6000, 6000, 144, 0, 0])) == 0
  expect overshoot(Profile.new([6000, 6000, 6000, 6000, 6000, 145, 0, 0])) == 1
}

test "contents that can't be carried have no depth" {
  condition = condition_of([6001, 0, 0, 0, 0, 0, -1, 0])
  expect condition.problems == [:does_not_fit(:hold_5), :does_not_fit(:mid_tank)]
  expect condition.afloat is none
}

test "a pump moves its rate times the hours, in or out" {
  sign = each(1, -1)
  expect pump_problems(Stage { hours: 2, moves: [6000, 0, 0, 0, 0, sign * 600, sign * 800, 0] })
    == []
  expect pump_problems(Stage { hours: 2, moves: [0, 0, 0, 0, 0, 0, 0, sign * 601] })
    == [:outruns_pump(:fore_tank)]
}

test "a bad stage fails a plan that starts and ends well" {
  there = Stage { moves: [0, 0, 0, 0, 6000, 0, 0, 0] }
  back = Stage { moves: [0, 0, 0, 0, -6000, 0, 0, 0] }
  expect flagged_rows(conditions(Plan { start: in_ballast, stages: [there, back] })) == [1]
  expect flagged_rows(conditions(Plan { start: in_ballast, stages: [Stage {}] })) == []
}

test "the start has to meet the limits too" { expect flagged_rows(conditions(Plan {})) == [0] }
