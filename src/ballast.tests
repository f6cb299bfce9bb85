import ./plan { Hours, Move }
import ./practice { exercises }

fn flagged(checked: Plan) -> List<Size> { limits.flagged_rows(limits.conditions(checked)) }

test "a better order of holds is rescued, and filling from the bow can't be" {
  expect flagged(exercises[1].plan) == [2] and flagged(propose(exercises[1].plan)) == []
  expect flagged(exercises[0].plan) == [1, 2, 3, 4]
  expect flagged(propose(exercises[0].plan)) == [4]
}

test "a plan that passes is left as it is" {
  passing = propose(exercises[1].plan)
  expect propose(passing) == passing
}

test "pumping starts early when a later stage needs it" {
  // The last stage is too short to pump out the water that would put a full ship too deep.
  late = Plan {
    start: [4000, 4000, 4000, 4000, 4000, 0, 4000, 0],
    stages: [
      Stage { hours: 9 },
      Stage { hours: 1, moves: [2000, 2000, 2000, 2000, 2000, 0, 0, 0] },
    ],
  }

  expect flagged(late) == [2] and flagged(propose(late)) == []
  expect propose(late).stages[0].moves[Int(Compartment.mid_tank)] < -3000
}

test "ballast that overfills a tank or outruns a pump is corrected" {
  careless = Plan {
    start: [3000, 3000, 3000, 3000, 3000, 2437, 0, 1000],
    stages: [Stage { hours: 1, moves: [0, 0, 0, 0, 0, 200, 999, 17] }],
  }

  expect propose(careless).stages[0].moves == [0, 0, 0, 0, 0, 63, 400, 17]
}

test "grain that doesn't fit has to be corrected first" {
  overfilled = Plan { stages: [Stage {}, Stage { moves: [each(6001, -1), 0, 0, 0, 0, 0, 0, 0] }] }
  expect propose(overfilled) fails GrainDoesNotFit { row: 2 }
}

test "a plan with no stages has nothing to change" { expect propose(Plan {}) == Plan {} }

const coarse_step = 500

data Sketch { hours: Hours, holds: [u8; 5], ballast: [Move; 3] }

// Makes a plan whose grain fits. Its ballast may be anything, in whole coarse steps.
fn plan_from(sketches: [Sketch]) -> Plan {
  var drawn = Plan { start: [0, 0, 0, 0, 0, 2500, 4000, 2500] }, grain = [0; 5]
  for sketch in sketches {
    var stage = Stage { hours: (sketch.hours - 1) % 10 + 1 }
    for at in 0..5 {
      tons = Int(sketch.holds[at] % 5) * 1500
      stage.moves[at] = tons - replace(edit grain[at], tons)
    }

    for at in 0..3 { stage.moves[5 + at] = sketch.ballast[at] % 7 * coarse_step }
    drawn.stages.push(stage)
  }

  drawn
}

// How many stages fail, and then how many tons differ from the wanted ballast.
fn score(candidate: Plan, wanted: Plan) -> (Int, Int) {
  var tons = 0
  for at, stage in candidate.stages {
    for place in 5..8 {
      tons += (stage.moves[place] - wanted.stages[at].moves[place]).abs()
    }
  }

  (flagged(candidate).size, tons)
}

// A plain model for two stages, which tries every pair of tank levels in whole coarse steps.
fn best_score(wanted: Plan) -> (Int, Int) {
  var levels = List<[Int; 3]>()
  for aft in 0..=2500 by coarse_step {
    for mid in 0..=4000 by coarse_step {
      for fore in 0..=2500 by coarse_step { levels.push([aft, mid, fore]) }
    }
  }

  failures = wanted.contents_by_row()[1..].map(contents => levels.map(water => {
    var start = contents
    for at in 0..3 { start[5 + at] = water[at] }
    flagged(Plan { start }).size
  }))

  var best = (Int.max_value(), 0)
  for i, first in levels {
    for j, second in levels {
      path = [[2500, 4000, 2500], first, second]
      var tons = 0, is_pumpable = true
      for at, stage in wanted.stages {
        for tank, rate in [300, 400, 300] {
          moved = path[at + 1][tank] - path[at][tank]
          is_pumpable = is_pumpable and moved.abs() <= rate * stage.hours
          tons += (moved - stage.moves[5 + tank]).abs()
        }
      }

      if is_pumpable { best = min(best, (failures[0][i] + failures[1][j], tons)) }
    }
  }

  best
}

test "no ballast on the grid does better than the proposal" (sketches: [Sketch; 2]) {
  var wanted = plan_from(sketches)

  // In these hours every pump moves whole steps, so the search's grid is the model's.
  for edit stage in wanted.stages { stage.hours = stage.hours.round_up(5) }

  wanted = pumping.as_far_as_possible(wanted)
  (failed, tons) = score(propose(wanted, coarse_step), wanted)
  (fewest_failed, fewest_tons) = best_score(wanted)
  expect failed == fewest_failed
  expect failed > 0 or tons == fewest_tons
}

test "the search's own answer is pumpable, and no worse than the plan" (sketches: [Sketch; 4]) {
  planned = pumping.as_far_as_possible(plan_from(sketches))
  found = search(planned, coarse_step)
  expect pumping.as_far_as_possible(found) == found
  expect flagged(found).size <= flagged(planned).size
}
