// Proposes ballast for a plan.
//
// Pumps are slow, so the cure for one stage may have to start several stages earlier. The search
// therefore looks at the whole plan. It lays a grid over the three tanks' levels, and keeps the
// best route to each point of that grid, one stage after another. Where the loader changes holds,
// the routes first pass through the levels after that hour. Its parts are in search/.
import ./job { Job, Totals }
import ./limits
import ./loader
import ./plan { Plan, Stage, StageNumber, is_same_before }
import ./pumping {
  grain_fits, has_same_grain_and_hours, is_possible_through, is_sound_ballast, tanks_fit,
}
import ./search/cost { Cost }
import ./search/frontier { Frontier }
import ./search/grid { Grid }
import ./ship { Contents, tanks }

pub const step_tons = 100

// Why there can be no proposal.
pub type Obstacle =
  // Ballast can't mend a hold that's over full or below empty.
  | grain_does_not_fit(row: Size)
  // This stage asks too much of a tank or a pump, so no proposal may have it, but it's too early to
  // be changed.
  | earlier_ballast_is_impossible(row: Size)

// What a grid's steps are counted from.
type Anchor = planned_levels | starting_levels

data Candidate { plan: Plan, cost: Cost }

// The plan, with the ballast moves that take its tanks through the levels in these rows.
fn with_tank_levels(planned: Plan, rows: [Contents]) -> Plan {
  claim result.start == planned.start and result.stages.size == planned.stages.size
  claim every at, stage in result.stages { has_same_grain_and_hours(stage, planned.stages[at]) }

  var found = planned
  for at in 0..found.stages.size {
    for tank in tanks {
      found.stages[at].moves[Int(tank)] = rows[at + 1][Int(tank)] - rows[at][Int(tank)]
    }
  }

  found
}

fn best_on_grid(
  planned: Plan,
  previous: Stage?,
  is_cargo_exact: Bool,
  anchor: Anchor,
  step: Int,
) -> Candidate {
  claim result.plan.start == planned.start and result.plan.stages.size == planned.stages.size
  claim every at, stage in result.plan.stages {
    has_same_grain_and_hours(stage, planned.stages[at])
  }

  var rows = planned.contents_by_row(), frontier = Frontier.new(planned.start)
  for at, stage in planned.stages {
    changes_holds = loader.changes_holds(planned.stages.get(at - 1) else previous, stage)
    anchor_row = if anchor is :planned_levels { at + 1 } else { 0 }
    frontier.advance(stage, changes_holds, rows[at], Grid.around(rows[anchor_row], step))
  }

  (cost, end) = frontier.best_end(counts_ballast_left: is_cargo_exact)
  frontier.trace_back(end, edit rows)
  Candidate { plan: with_tank_levels(planned, rows), cost }
}

// Steps from the planned levels keep the trainee's odd tons, but only steps from the starting
// levels let a pump run at its full rate. Without odd tons, the two grids are the same.
//
// Every row of this plan has to fit, and its pumps have to keep up. `previous` is the stage before
// its first, if loading has begun.
fn search(planned: Plan, previous: Stage?, is_cargo_exact: Bool, step: Int) -> Plan {
  claim result.start == planned.start and result.stages.size == planned.stages.size
  claim every at, stage in result.stages { has_same_grain_and_hours(stage, planned.stages[at]) }

  best = best_on_grid(planned, previous, is_cargo_exact, :planned_levels, step)
  if planned.stages.any(stage => tanks.any(tank => stage.moves[Int(tank)] % step != 0)) {
    rival = best_on_grid(planned, previous, is_cargo_exact, :starting_levels, step)
    if rival.cost < best.cost { return rival.plan }
  }

  best.plan
}

// Returns the plan with the ballast that fails the fewest stages, then passes the limits by least,
// then leaves the least aboard if the cargo is exact, and then changes the fewest tons. The loader
// is taken to keep up, and its hour to change holds counts as a stage of its own. It may be the
// same plan. The stages before `first_stage` stay as they are.
pub fn propose(
  current: Plan,
  wanted: Job,
  first_stage: StageNumber = 1,
  step: Int = step_tons,
) -> Plan {
  require first_stage - 1 <= current.stages.size
  claim if succeeds { is_same_before(first_stage, result, current) }
  claim if succeeds { is_sound_ballast(result, current) }
  claim if succeeds {
    every contents in result.contents_by_row() { tanks_fit(contents) }
  }

  claim if limits.passes(current)
      and Totals.new(current) returns own
      and (own.cargo != wanted.cargo or own.ballast == 0) {
    succeeds and result == current
  }

  claim succeeds == (grain_fits(current) and is_possible_through(current, first_stage - 1))

  totals = Totals.new(current)
  is_cargo_exact = totals.cargo == wanted.cargo
  if limits.passes(current) and (not is_cargo_exact or totals.ballast == 0) {
    proof pumping.a_safe_plan_is_sound(current)
    proof pumping.a_plan_that_fits_has_grain_that_does(current)
    return current
  }

  planned = pumping.as_far_as_possible(current)
  proof pumping.same_grain_fits_alike(planned, current)
  if planned.contents_by_row().find_where(contents => not ship.fits(contents)) is some(row) {
    fail Obstacle.grain_does_not_fit(row)
  }

  proof pumping.a_plan_that_fits_has_grain_that_does(planned)
  kept = first_stage - 1
  for at in 0..kept {
    if planned.stages[at] != current.stages[at] {
      fail Obstacle.earlier_ballast_is_impossible(at + 1)
    }
  }

  // The remaining stages are a plan of their own, which starts with what the others leave aboard.
  rest = Plan { start: planned.contents_by_row()[kept], stages: planned.stages[kept..] }
  found = Plan {
    start: current.start,
    stages: current.stages[..kept]
      + search(rest, current.stages.get(kept - 1), is_cargo_exact, step).stages,
  }

  prove every at, stage in found.stages { has_same_grain_and_hours(stage, current.stages[at]) }
  possible = pumping.as_far_as_possible(found)
  if possible != found { panic("the search keeps within the tanks and pumps") }
  possible
}
