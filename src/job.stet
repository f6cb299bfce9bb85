// The job that a plan is for, and whether the plan has done it.
import ./limits { Condition }
import ./plan { Plan }
import ./ship { Compartment, Contents }

// The tons of grain to load, and the time allowed.
pub data Job { cargo: Int, hours: Int }

// What a whole plan comes to: the grain gained, the water left and the time taken.
pub data Totals { cargo: Int, ballast: Int, hours: Int }

// The rules again, for the claims. The first five compartments are the holds.
pub spec fn cargo_loaded(start: Contents, end: Contents) -> Int {
  end[..5].sum() - start[..5].sum()
}

pub spec fn Job.is_done(self, plan: Plan, end: Contents) -> Bool {
  cargo_loaded(plan.start, end) == @cargo
    and (every tank in 5..8 { end[tank] == 0 })
    and plan.stages.sum(stage => stage.hours) <= @hours
}

fn grain_in(contents: Contents) -> Int {
  claim result == contents[..5].sum()

  Compartment.all.sum(place => if place.is_tank() { 0 } else { contents[Int(place)] })
}

pub fn ballast_in(contents: Contents) -> Int {
  claim result == contents[5..].sum()

  Compartment.all.sum(place => if place.is_tank() { contents[Int(place)] } else { 0 })
}

pub fn Totals.new(plan: Plan) -> Totals {
  spec end = plan.contents_by_row()[plan.stages.size]
  claim result.cargo == cargo_loaded(plan.start, end) and result.ballast == end[5..].sum()
  claim result.hours == plan.stages.sum(stage => stage.hours)

  aboard = plan.contents_by_row()[plan.stages.size]
  Totals {
    cargo: grain_in(aboard) - grain_in(plan.start),
    ballast: ballast_in(aboard),
    hours: plan.stages.sum(stage => Int(stage.hours)),
  }
}

pub fn Job.is_ready(self, plan: Plan, rows: [Condition]) -> Bool {
  proved require rows == limits.conditions(plan)
  claim result == (limits.passes(plan) and @is_done(plan, plan.contents_by_row()[plan.stages.size]))

  // No tank is below empty in a plan that passes, so with no ballast left, each one is empty.
  totals = Totals.new(plan)
  limits.flagged_rows(rows).is_empty()
    and totals.cargo == @cargo
    and totals.ballast == 0
    and totals.hours <= @hours
}
