import ./practice { exercises }
import ./ship { Compartment }
import ./test_helpers/ballast_models {
  best_rank, best_rank_of_pairs, coarse_step, failure_count, flagged, rank_of,
}
import ./test_helpers/random_plans {
  Filling, Pour, Pumped, Sketch, Turn, Water, plan_near_limits, plan_of_fillings, plan_of_sketches,
  plan_of_turns,
}

// No plan's cargo is exact for this job, since the ship can't hold it.
const unmet_job = Job { cargo: 30_001, hours: 19 }

fn job_for(entered: Plan, is_cargo_exact: Bool) -> Job {
  cargo = entered.stages.sum(stage => stage.moves[..5].sum(tons => Int(tons)))
  if is_cargo_exact { Job { cargo, hours: 19 } } else { unmet_job }
}

// What's asked of a pump in an hour, which is then cut to what it can do.
table Pump | tons: Pumped {
  emptying | -700
  idle     | 0
  filling  | 700
}

type Brief = Int where 1 <= it <= 2

// Plans whose answers are known.

test "a better order of holds is rescued, and filling from the bow can't be" {
  expect flagged(exercises[1].plan) == [2] and flagged(propose(exercises[1].plan, unmet_job)) == []
  expect flagged(exercises[0].plan) == [1, 2, 3, 4]
  expect flagged(propose(exercises[0].plan, unmet_job)) == [4]
}

test "a plan that passes is left as it is, until its cargo is exact" {
  passing = propose(exercises[1].plan, unmet_job)
  expect Totals.new(passing).ballast == 1100
  expect propose(passing, Job { cargo: each(29_999, 30_001), hours: 19 }) == passing

  emptied = propose(passing, exercises[1].job)
  expect limits.passes(emptied) and Totals.new(emptied).ballast == 0
  expect propose(emptied, exercises[1].job) == emptied
}

test "ballast that the ship needs, or that there's no time to pump, stays aboard" {
  idle = Plan { start: [0, 0, 0, 0, 0, 2500, 4000, 2500], stages: [Stage { hours: each(1, 99) }] }
  lighter = propose(idle, job_for(idle, true))
  expect limits.passes(lighter) and 0 < Totals.new(lighter).ballast < 9000
  expect propose(lighter, job_for(idle, true)) == lighter
}

test "pumping starts early when a later stage needs it" {
  // The last stage is too short to pump out the water that would put a full ship too deep.
  late = Plan {
    start: [4000, 4000, 4000, 4000, 4000, 0, 4000, 0],
    stages: [
      Stage { hours: 9 },
      Stage { hours: 1, moves: [2000, 2000, 2000, 2000, 2000, 0, 0, 0] },
    ],
  }

  expect flagged(late) == [2] and flagged(propose(late, unmet_job)) == []
  expect propose(late, unmet_job).stages[0].moves[Int(Compartment.mid_tank)] < -3000
}

test "entries that aren't whole hundreds don't hide ballast that passes" {
  var hurried = exercises[1].plan
  for at, hours in [2, 2, 2, 3, 6] {
    hurried.stages[at].hours = hours
    for tank in 5..8 { hurried.stages[at].moves[tank] = -250 }
  }

  expect flagged(propose(hurried, unmet_job)) == []
}

test "a pump can run flat out from the odd level that the earlier stages leave" {
  odd = Plan {
    start: [3000, 3000, 3000, 3000, 3000, 1000, 2000, 1000],
    stages: [
      Stage { hours: 1, moves: [0, 0, 0, 0, 0, -37, -37, -37] },
      Stage { hours: 1, moves: [0, 0, 0, 0, 0, -11, -11, -11] },
    ],
  }

  expect propose(odd, job_for(odd, true), 2).stages.map(stage => stage.moves)
    == [[0, 0, 0, 0, 0, -37, -37, -37], [0, 0, 0, 0, 0, -300, -400, -300]]
}

test "ballast that overfills a tank or outruns a pump is corrected" {
  careless = Plan {
    start: [3000, 3000, 3000, 3000, 3000, 2437, 0, 1000],
    stages: [Stage { hours: 1, moves: [0, 0, 0, 0, 0, 200, 999, 17] }],
  }

  expect propose(careless, unmet_job).stages[0].moves == [0, 0, 0, 0, 0, 63, 400, 17]
}

test "impossible ballast is corrected where a proposal begins, and refused before that" {
  // Stage 2 overfills a tank, overdraws one or outruns a pump, and stage 3 puts the level back.
  (tank, tons) = each((5, 1), (6, -1), (7, 301), (7, -301))
  var careless = Plan {
    start: [3000, 3000, 3000, 3000, 3000, 2500, 0, 1000],
    stages: [Stage {}, Stage { hours: 1 }, Stage {}, Stage {}],
  }

  careless.stages[1].moves[tank] = tons
  careless.stages[2].moves[tank] = -tons
  expect propose(careless, unmet_job, 2).stages[1].moves[tank] == tons - tons.sign()
  expect propose(careless, unmet_job, each(3, 4)) fails :earlier_ballast_is_impossible(2)
}

test "grain that doesn't fit has to be corrected first" {
  overfilled = Plan { stages: [Stage {}, Stage { moves: [each(6001, -1), 0, 0, 0, 0, 0, 0, 0] }] }
  expect propose(overfilled, unmet_job) fails :grain_does_not_fit(2)
}

test "grain that doesn't fit is refused, wherever a proposal begins" {
  (pour, unload) =
    (Stage { moves: [6001, 0, 0, 0, 0, 0, 0, 0] }, Stage { moves: [-1, 0, 0, 0, 0, 0, 0, 0] })
  overfilled = Plan { stages: [Stage {}, Stage {}, pour, unload, Stage {}] }
  expect propose(overfilled, unmet_job, each(2..=5)) fails :grain_does_not_fit(3)
}

test "a plan with no stages has nothing to change" {
  expect propose(Plan {}, job_for(Plan {}, each(false, true))) == Plan {}
}

// What holds of any plan.

test "the search's own answer is pumpable, and no worse than the plan" (sketches: [Sketch; 4]) {
  planned = pumping.as_far_as_possible(plan_of_sketches(sketches))
  found = search(planned, none, each(false, true), coarse_step)
  expect pumping.as_far_as_possible(found) == found
  expect failure_count(found) <= failure_count(planned)
}

test "the search leaves a plan that's right at its limits" (water: Water, pours: [Pour; 3]) {
  at_limits = plan_near_limits(water, pours.map(pour => Pour { ..pour, beyond: 0 }), 1)
  if flagged(at_limits).all(row => row == 0) {
    expect search(at_limits, none, false, step_tons) == at_limits
  }
}

test "whatever ballast was entered, a proposal does as well as pumps that run flat out" (
  water: Water,
  pours: [Pour; 2],
  pumps: [Pump; 3],
) {
  // This grain is as much as those pumps can make up for.
  flat_out = [pumps[0].tons, pumps[1].tons, pumps[2].tons]
  known =
    plan_near_limits(water, pours.map(pour => Pour { ..pour, beyond: 0, ballast: flat_out }), 1)

  var entered = copy known
  for at, pour in pours {
    for tank in 0..3 { entered.stages[at].moves[5 + tank] = pour.ballast[tank] }
  }

  expect failure_count(propose(entered, unmet_job)) <= failure_count(known)
}

// Comparisons with the slow models.

test "no ballast in steps of 100 t ranks above the proposal, over two stages" (
  water: Water,
  pours: [Pour; 2],
) {
  set_time_limit(120s)
  wanted = plan_near_limits(water, pours, 1)
  is_exact = each(false, true)
  proposal = propose(wanted, job_for(wanted, is_exact))
  expect rank_of(proposal, wanted, is_exact) == best_rank(wanted, is_exact)
}

test "no ballast in steps of 100 t ranks above the proposal, with time to fill any tank" {
  set_time_limit(120s)

  // The first can be mended, and the second can't.
  (pour, failures) = each(
    (Pour { toward: [0, 6000, 6000, 0, 0], beyond: 700, ballast: [-149, 633, 12] }, 0),
    (Pour { toward: [0, 6000, 6000, 6000, 0], beyond: 6000, ballast: [0, -7, 0] }, 1),
  )
  wanted = plan_near_limits(Water { aft: 1237, mid: 911, fore: 2463 }, [pour], 10)
  is_exact = each(false, true)
  rank = rank_of(propose(wanted, job_for(wanted, is_exact)), wanted, is_exact)
  expect flagged(wanted) == [1] and rank.failures == failures
  expect rank == best_rank(wanted, is_exact)
}

test "from a later stage on, no ballast in steps of 100 t ranks above the proposal" (
  water: Water,
  pours: [Pour; 3],
) {
  set_time_limit(120s)
  wanted = plan_near_limits(water, pours, 1)
  (first_stage, is_exact) = (each(2, 3), each(false, true))
  proposal = propose(wanted, job_for(wanted, is_exact), first_stage)
  expect proposal.stages[..first_stage - 1] == wanted.stages[..first_stage - 1]
  expect rank_of(proposal, wanted, is_exact) == best_rank(wanted, is_exact, first_stage)
}

test "no ballast in steps of 100 t ranks above the proposal, when the loader changes holds" (
  water: Water,
  opening: Pour,
  turns: [Turn; 2],
  hours: Brief,
) {
  set_time_limit(120s)
  (first_stage, is_exact) = (each(1, 2), each(false, true))

  // The model can afford a longer stage only if the one before it has no choices.
  wanted = plan_of_turns(water, opening, turns, [1, if first_stage == 1 { 1 } else { hours }])
  proposal = propose(wanted, job_for(wanted, is_exact), first_stage)
  expect rank_of(proposal, wanted, is_exact) == best_rank(wanted, is_exact, first_stage)
}

test "no ballast in steps of 500 t ranks above the proposal, over two long stages" (
  sketches: [Sketch; 2],
) {
  var wanted = plan_of_sketches(sketches)

  // In these hours every pump moves whole steps, so the search's grid is the model's.
  for edit stage in wanted.stages { stage.hours = stage.hours.round_up(5) }

  wanted = pumping.as_far_as_possible(wanted)
  (proposal, best) = (propose(wanted, unmet_job, step: coarse_step), best_rank_of_pairs(wanted))
  expect rank_of(proposal, wanted, false) == best
  expect failure_count(proposal) == best.failures
}

test "no ballast in steps of 500 t ranks above the proposal, when full holds are poured in a hurry" (
  fillings: [Filling; 3],
  is_exact: Bool,
) {
  set_time_limit(120s)
  wanted = plan_of_fillings(fillings)
  proposal = propose(wanted, job_for(wanted, is_exact), step: coarse_step)
  expect rank_of(proposal, wanted, is_exact) == best_rank(wanted, is_exact, step: coarse_step)
}
