// Every problem of a load that fits is a broken limit.
fn breaches_of(load: Load) -> List<Breach> {
  condition_of(load).problems.map(found => {
    :breaks_limit(breach) = found else panic("that isn't a broken limit")
    breach
  })
}

const in_ballast: Load = [0, 0, 0, 0, 0, 2500, 4000, 2500]

test "the ship passes in ballast, and when full of grain" {
  expect breaches_of(in_ballast) == []
  expect breaches_of([6000, 6000, 6000, 6000, 6000, 0, 0, 0]) == []
}

test "each limit is flagged" {
  expect breaches_of(ship.no_load) == [:too_shallow(:aft), :too_shallow(:fore)]
  expect breaches_of([0, 0, 0, 6000, 6000, 2500, 4000, 2500])
    == [:too_shallow(:aft), :too_deep(:fore)]
  expect breaches_of([6000, 6000, 0, 0, 0, 0, 0, 2500]) == [:too_shallow(:fore)]
  expect breaches_of([6000, 6000, 6000, 6000, 6000, 500, 0, 0]) == [:too_deep(:aft)]
  expect breaches_of([6000, 0, 0, 0, 6000, 0, 0, 0]) == [:bends_too_hard]
  expect breaches_of([0, 6000, 6000, 6000, 0, 0, 0, 0]) == [:bends_too_hard]
}

// By hand: 8.00 m is 7,970,400 units. Full of grain the stern is at 7,886,160, and each ton in the
// aft tank adds 585, so 144 t reach the limit exactly.
test "a limit may be reached, but not passed by a single ton" {
  expect breaches_of([6000, 6000, 6000, 6000, 6000, 144, 0, 0]) == []
  expect breaches_of([6000, 6000, 6000, 6000, 6000, 145, 0, 0]) == [:too_deep(:aft)]
}

// By exact fractions, this sags by 100,005 t·m at 98.27 m, and by 99,987 with a ton less in hold 3.
test "bending past the limit is flagged, though it's within it at every whole meter" {
  sagging: Load = [0, 0, 5943, 2095, 0, 2000, 4000, 1000]
  for station in 0..=180 {
    expect hull.bending_at(sagging, station).abs() <= max_bending
  }

  expect breaches_of(sagging) == [:bends_too_hard]
  expect breaches_of([0, 0, 5942, 2095, 0, 2000, 4000, 1000]) == []

  peak = Profile.new(sagging).peak()
  expect peak.moment / moment_units_per_ton_meter == -100_005 and peak.nearest_station() == 98
}

test "contents that can't be carried have no depth" {
  condition = condition_of([6001, 0, 0, 0, 0, 0, -1, 0])
  expect condition.problems == [:does_not_fit(:hold_5), :does_not_fit(:mid_tank)]
  expect condition.afloat is none
}

test "a bad stage fails a plan that starts and ends well" {
  there = Stage { moves: [0, 0, 0, 0, 6000, 0, 0, 0] }
  back = Stage { moves: [0, 0, 0, 0, -6000, 0, 0, 0] }
  expect flagged_rows(conditions(Plan { start: in_ballast, stages: [there, back] })) == [1]
  expect flagged_rows(conditions(Plan { start: in_ballast, stages: [Stage {}] })) == []
}

test "the start has to meet the limits too" { expect flagged_rows(conditions(Plan {})) == [0] }

// Stage 2 ends within the limits, but its Aft pump has to start while the loader changes holds.
const hurried = Plan {
  start: [0, 0, 6000, 0, 6000, 1000, 1200, 400],
  stages: [
    Stage { moves: [0, 0, -1, 0, 0, 0, 0, 0] },
    Stage { hours: 4, moves: [0, 6000, 0, 0, 0, -1000, -1200, -400] },
  ],
}

fn load_in_failed_hour(checked: Plan) -> Contents? {
  for found in conditions(checked)[2].problems {
    if found is :while_changing_holds(during) { return during.load }
  }

  none
}

test "the hour of changing holds is judged with no grain moved, even if the loader is outrun" {
  expect load_in_failed_hour(hurried) == [0, 0, 5999, 0, 6000, 900, 1200, 400]

  var shortest = hurried
  shortest.stages[1] = Stage { hours: 1, moves: [0, 6000, 0, 0, 0, -300, 7, 300] }
  expect load_in_failed_hour(shortest) == [0, 0, 5999, 0, 6000, 700, 1207, 700]
}

test "that hour isn't judged in a stage that has none, or that can't be carried out" {
  var other = hurried
  match each(0..7) {
    0 => other.stages[0].moves[2] = 0        // The loader was idle.
    1 => other.stages[0].moves[1] = 1        // It was at this hold already.
    2 => other.stages[1].moves[1] = 0        // No grain moves.
    3 => other.stages[1].moves[0] = 1        // Several holds are worked.
    4 => other.stages[1].moves[6] = 1601     // A pump is outrun.
    5 => other.stages[1].moves[7] = -401     // The contents don't fit after the stage.
    else => other.stages[0].moves[7] = 2101  // They don't fit before it.
  }

  // Hold 4 still fits, so each case has just the one reason.
  other.stages[1].moves[1] -= other.stages[0].moves[1]
  expect load_in_failed_hour(other) is none
}
