// What the pumps and tanks can really do. Every ballast proposal is checked against this.
import ./plan { Hours, Move, Plan, Stage, added, removed, same_moves_add_up_alike }
import ./ship { Compartment, Contents, compartment_count }
import ./specs/passing { pumps_keep_up }

// The most that a tank's pump moves in this time, in or out. It's none for a hold.
pub fn pump_limit(place: Compartment, hours: Hours) -> Int? { (try place.pump_rate) * hours }

// The tanks whose pumps can't make this stage's moves in its hours.
pub fn outrun_pumps(stage: Stage) -> List<Compartment> {
  claim result.is_empty() == pumps_keep_up(stage)

  Compartment.all.filter(
    place => pump_limit(place, stage.hours) is some(limit) and stage.moves[Int(place)].abs() > limit
  )
}

pub spec fn tanks_fit(contents: Contents) -> Bool {
  every place in Compartment.all {
    if place.is_tank() { 0 <= contents[Int(place)] <= place.capacity }
  }
}

pub spec fn has_same_grain_and_hours(stage: Stage, other: Stage) -> Bool {
  stage.hours == other.hours and every place in Compartment.all {
    place.is_tank() or stage.moves[Int(place)] == other.moves[Int(place)]
  }
}

// A pump runs until it has moved what's wanted, its time is up, or its tank is full or empty.
fn possible_move(place: Compartment, level: Int, hours: Hours, wanted: Move) -> Move {
  limit = pump_limit(place, hours) else return wanted
  wanted.clamp(max(-limit, -level), min(limit, place.capacity - level))
}

fn possible_stage(before: Contents, wanted: Stage) -> Stage {
  proved require tanks_fit(before)
  claim has_same_grain_and_hours(result, wanted) and pumps_keep_up(result)
  claim every place in Compartment.all {
    if place.is_tank() {
      0 <= before[Int(place)] + result.moves[Int(place)] <= place.capacity
    }
  }

  var stage = wanted
  for at, place in Compartment.all {
    stage.moves[at] = possible_move(place, before[at], wanted.hours, wanted.moves[at])
  }

  stage
}

spec fn tons_after(start: Contents, stages: [Stage], at: Int) -> Int {
  (start.get(at) else 0) + added(stages, at) - removed(stages, at)
}

spec fn tanks_fit_after(start: Contents, stages: [Stage]) -> Bool {
  every place in Compartment.all {
    if place.is_tank() { 0 <= tons_after(start, stages, Int(place)) <= place.capacity }
  }
}

// All that a proposal promises: only the ballast differs, and the tanks and pumps can manage it.
pub spec fn is_sound_ballast(proposal: Plan, own: Plan) -> Bool {
  proposal.start == own.start
    and proposal.stages.size == own.stages.size
    and (every at, stage in proposal.stages {
      has_same_grain_and_hours(stage, own.stages[at]) and pumps_keep_up(stage)
    })
    and every row in 0..=proposal.stages.size {
      tanks_fit_after(proposal.start, proposal.stages[..row])
    }
}

// The tanks and pumps can manage this many of the plan's stages, as they were entered.
pub spec fn is_possible_through(plan: Plan, count: Int) -> Bool {
  every at, stage in plan.stages {
    if at < count {
      pumps_keep_up(stage) and tanks_fit_after(plan.start, plan.stages[..at + 1])
    }
  }
}

pub proof fn a_safe_plan_is_sound(plan: Plan) {
  require every contents in plan.contents_by_row() { tanks_fit(contents) }
  require every stage in plan.stages { pumps_keep_up(stage) }
  claim is_sound_ballast(plan, plan)
}

spec fn holds_fit_after(start: Contents, stages: [Stage]) -> Bool {
  every place in Compartment.all {
    place.is_tank() or 0 <= tons_after(start, stages, Int(place)) <= place.capacity
  }
}

pub spec fn grain_fits(plan: Plan) -> Bool {
  every row in 0..=plan.stages.size { holds_fit_after(plan.start, plan.stages[..row]) }
}

pub proof fn a_plan_that_fits_has_grain_that_does(plan: Plan) {
  require every contents in plan.contents_by_row() { ship.fits(contents) }
  claim grain_fits(plan)
}

pub proof fn same_grain_fits_alike(a: Plan, b: Plan) {
  require a.start == b.start, a.stages.size == b.stages.size
  require every at, stage in a.stages { has_same_grain_and_hours(stage, b.stages[at]) }
  claim grain_fits(a) == grain_fits(b)

  prove every row in 0..=a.stages.size {
    holds_fit_after(a.start, a.stages[..row]) == holds_fit_after(b.start, b.stages[..row])
  } by {
    prove every at in 0..5 {
      tons_after(a.start, a.stages[..row], at) == tons_after(b.start, b.stages[..row], at)
    } by {
      same_moves_add_up_alike(a.stages[..row], b.stages[..row], at)
    }
  }
}

// Cuts each ballast entry down to what its pump and its tank allow.
pub fn as_far_as_possible(wanted: Plan) -> Plan {
  claim is_sound_ballast(result, wanted)
  claim every contents in result.contents_by_row() { tanks_fit(contents) }
  claim every at, stage in result.stages {
    if is_possible_through(wanted, at + 1) { stage == wanted.stages[at] }
  }

  var stages = List<Stage>(), contents: Contents = wanted.start
  for stage in wanted.stages {
    invariant every at in 0..compartment_count {
      contents[at] == tons_after(wanted.start, stages, at)
    }

    invariant every row in 0..=stages.size { tanks_fit_after(wanted.start, stages[..row]) }
    invariant if is_possible_through(wanted, stages.size) { stages == wanted.stages[..stages.size] }
    invariant every at, done in stages {
      if is_possible_through(wanted, at + 1) { done == wanted.stages[at] }
    }

    possible = possible_stage(contents, stage)

    // If nothing has been cut yet, the levels are those entered, so a possible stage isn't cut
    // either.
    prove if is_possible_through(wanted, stages.size + 1) { possible == stage } by {
      prove is_possible_through(wanted, stages.size)
      prove wanted.stages[..stages.size + 1] == stages + [stage]
    }

    contents = possible.applied_to(contents)
    stages.push(possible)
  }

  Plan { start: wanted.start, stages }
}
