// Proposes ballast for a plan.
//
// Pumps are slow, so the cure for one stage may have to start several stages earlier. The search
// therefore looks at the whole plan. It lays a grid over the three tanks' levels, and keeps the
// best route to each point of that grid, one stage after another.
import ./job { Job, Totals }
import ./limits { pump_limit }
import ./plan { Plan, Stage, StageNumber, is_same_before }
import ./profile { Profile }
import ./pumping {
  grain_fits, has_same_grain_and_hours, is_possible_through, is_sound_ballast, tanks_fit,
}
import ./ship { Compartment, Contents }

pub const step_tons = 100

const tanks: List<Compartment> = Compartment.all.filter(place => place.is_tank())

// Ballast can't mend a hold that's over full or below empty.
pub data GrainDoesNotFit { row: Size }

// This stage asks too much of a tank or a pump, so no proposal may have it, but it's too early to
// be changed.
pub data EarlierBallastIsImpossible { row: Size }

// Routes are compared by these fields in order, and less is better.
data Cost {
  failed_stages: Int = 0,
  overshoot: Int = 0,
  ballast_left: Int = 0,
  tons_changed: Int = 0,
}

Cost is Ordered

// `origin` is the point of the previous stage's grid that the route came through.
data Route { cost: Cost, origin: Size }

// The levels to try in each tank. A point is a choice of one for each, numbered like the digits of
// a number whose last digit is the last tank's.
data Grid { levels: List<List<Int>> }

// Each tank may be empty, full, or a whole number of steps from its level in `anchor`.
fn Grid.around(anchor: Contents, step: Int) -> Grid {
  levels = tanks.map(tank => {
    var choices: List<Int> = [0]
    for level in anchor[Int(tank)] % step..=tank.capacity by step { choices.push_unique(level) }
    choices.push_unique(tank.capacity)
    choices
  })

  Grid { levels }
}

// Puts a point's levels in the tanks.
fn Grid.fill_tanks(self, point: Size, edit contents: Contents) {
  var rest = point
  for axis, choices in reverse @levels {
    contents[Int(tanks[axis])] = choices[rest % choices.size]
    rest /= choices.size
  }
}

// Extends each route by running one tank's pump through a stage. Each pump is independent of the
// others, so doing this for each tank in turn tries every combination of them.
fn run_pump(
  edit grid: Grid,
  routes: [Route?],
  axis: Size,
  targets: [Int],
  stage: Stage,
) -> List<Route?> {
  limit = pump_limit(tanks[axis], stage.hours) else panic("a tank has a pump")
  planned_move = stage.moves[Int(tanks[axis])]
  sources = replace(edit grid.levels[axis], copy targets)
  var stride = 1
  for choices in grid.levels[axis + 1..] { stride *= choices.size }

  List.filled_by(routes.size / sources.size * targets.size, point => {
    target = targets[point / stride % targets.size]
    first_source = point / (stride * targets.size) * (stride * sources.size) + point % stride
    var best: Route? = none
    for at, source in sources {
      if (target - source).abs() > limit { continue }
      var route = routes[first_source + at * stride] else continue
      route.cost.tons_changed += (target - source - planned_move).abs()
      if best is not some(rival) or route.cost < rival.cost { best = route }
    }

    best
  })
}

// Adds to each route the cost of ending a stage at its point.
fn charge_for_limits(edit routes: List<Route?>, grid: Grid, planned: Contents) {
  var contents = planned
  var profile = Profile.new(planned)
  for point in 0..routes.size {
    edit route = routes[point] else continue
    grid.fill_tanks(point, edit contents)
    profile.reload(contents)
    overshoot = limits.overshoot(profile)
    route.cost.overshoot += overshoot
    if overshoot > 0 { route.cost.failed_stages += 1 }
  }
}

// Adds to each route the cost of ending the plan at its point.
fn charge_for_ballast_left(edit routes: List<Route?>, grid: Grid) {
  var contents: Contents = ship.no_load
  for point in 0..routes.size {
    edit route = routes[point] else continue
    grid.fill_tanks(point, edit contents)
    route.cost.ballast_left = job.ballast_in(contents)
  }
}

// A stage's grid, and for each of its points, where the best route to it came from.
data Trail { grid: Grid, origins: List<u32?> }

// What a grid's steps are counted from.
type Anchor = planned_levels | starting_levels

data Candidate { plan: Plan, cost: Cost }

fn best_on_grid(planned: Plan, is_cargo_exact: Bool, anchor: Anchor, step: Int) -> Candidate {
  claim result.plan.start == planned.start and result.plan.stages.size == planned.stages.size
  claim every at, stage in result.plan.stages {
    has_same_grain_and_hours(stage, planned.stages[at])
  }

  var rows = planned.contents_by_row(), trails = List<Trail>()
  var grid = Grid { levels: tanks.map(tank => [planned.start[Int(tank)]]) }
  var routes: List<Route?> = [Route { cost: Cost {}, origin: 0 }]
  for at, stage in planned.stages {
    for point in 0..routes.size {
      if edit routes[point] is some(route) { route.origin = point }
    }

    anchor_row = if anchor is :planned_levels { at + 1 } else { 0 }
    for axis, targets in Grid.around(rows[anchor_row], step).levels {
      routes = run_pump(edit grid, routes, axis, targets, stage)
    }

    charge_for_limits(edit routes, grid, rows[at + 1])
    trails.push(Trail { grid, origins: routes.map(found => found.map(route => u32(route.origin))) })
  }

  if is_cargo_exact { charge_for_ballast_left(edit routes, grid) }

  // Follow the best route back to the start.
  best =
    routes.filter_map(found => found?.cost).min() else panic("the plan, or idle pumps, is a route")
  var point = routes.find_where(found => found?.cost == best) else panic("that cost is a route's")
  for at, trail in reverse trails {
    trail.grid.fill_tanks(point, edit rows[at + 1])
    point = trail.origins[point] else panic("a route only passes through points that it can reach")
  }

  var found = planned
  for at in 0..found.stages.size {
    for tank in tanks {
      found.stages[at].moves[Int(tank)] = rows[at + 1][Int(tank)] - rows[at][Int(tank)]
    }
  }

  Candidate { plan: found, cost: best }
}

// Steps from the planned levels keep the trainee's odd tons, but only steps from the starting
// levels let a pump run at its full rate. Without odd tons, the two grids are the same.
//
// Every row of this plan has to fit, and its pumps have to keep up.
fn search(planned: Plan, is_cargo_exact: Bool, step: Int) -> Plan {
  claim result.start == planned.start and result.stages.size == planned.stages.size
  claim every at, stage in result.stages { has_same_grain_and_hours(stage, planned.stages[at]) }

  best = best_on_grid(planned, is_cargo_exact, :planned_levels, step)
  if planned.stages.any(stage => tanks.any(tank => stage.moves[Int(tank)] % step != 0)) {
    rival = best_on_grid(planned, is_cargo_exact, :starting_levels, step)
    if rival.cost < best.cost { return rival.plan }
  }

  best.plan
}

// Returns the plan with the ballast that fails the fewest stages, then passes the limits by least,
// then leaves the least aboard if the cargo is exact, and then changes the fewest tons. The loader
// is taken to keep up. It may be the same plan. The stages before `first_stage` stay as they are.
pub fn propose(
  current: Plan,
  wanted: Job,
  first_stage: StageNumber = 1,
  step: Int = step_tons,
) -> Plan {
  require first_stage - 1 <= current.stages.size
  claim if succeeds { is_same_before(first_stage, result, current) }
  claim if succeeds { is_sound_ballast(result, current) }
  claim if succeeds {
    every contents in result.contents_by_row() { tanks_fit(contents) }
  }

  claim if limits.passes(current)
      and Totals.new(current) returns own
      and (own.cargo != wanted.cargo or own.ballast == 0) {
    succeeds and result == current
  }

  claim succeeds == (grain_fits(current) and is_possible_through(current, first_stage - 1))

  totals = Totals.new(current)
  is_cargo_exact = totals.cargo == wanted.cargo
  if limits.passes(current) and (not is_cargo_exact or totals.ballast == 0) {
    proof pumping.a_safe_plan_is_sound(current)
    proof pumping.a_plan_that_fits_has_grain_that_does(current)
    return current
  }

  planned = pumping.as_far_as_possible(current)
  proof pumping.same_grain_fits_alike(planned, current)
  if planned.contents_by_row().find_where(contents => not ship.fits(contents)) is some(row) {
    fail GrainDoesNotFit { row }
  }

  proof pumping.a_plan_that_fits_has_grain_that_does(planned)
  kept = first_stage - 1
  for at in 0..kept {
    if planned.stages[at] != current.stages[at] { fail EarlierBallastIsImpossible { row: at + 1 } }
  }

  // The remaining stages are a plan of their own, which starts with what the others leave aboard.
  rest = Plan { start: planned.contents_by_row()[kept], stages: planned.stages[kept..] }
  found = Plan {
    start: current.start,
    stages: current.stages[..kept] + search(rest, is_cargo_exact, step).stages,
  }

  prove every at, stage in found.stages { has_same_grain_and_hours(stage, current.stages[at]) }
  possible = pumping.as_far_as_possible(found)
  if possible != found { panic("the search keeps within the tanks and pumps") }
  possible
}
