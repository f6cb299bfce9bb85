// Proposes ballast for a plan.
//
// Pumps are slow, so the cure for one stage may have to start several stages earlier. The search
// therefore looks at the whole plan. It lays a grid over the three tanks' levels, and keeps the
// best route to each point of that grid, one stage after another. Where the loader changes holds,
// the routes first pass through a grid of the levels after that hour.
import ./changing_holds
import ./cost
import ./job { Job, Totals }
import ./limits
import ./loader
import ./plan { Hours, Plan, Stage, StageNumber, is_same_before }
import ./profile { Profile }
import ./pumping {
  grain_fits, has_same_grain_and_hours, is_possible_through, is_sound_ballast, pump_limit,
  tanks_fit,
}
import ./ship { Compartment, Contents, tanks }

pub const step_tons = 100

// Why there can be no proposal.
pub type Obstacle =
  // Ballast can't mend a hold that's over full or below empty.
  | grain_does_not_fit(row: Size)
  // This stage asks too much of a tank or a pump, so no proposal may have it, but it's too early to
  // be changed.
  | earlier_ballast_is_impossible(row: Size)

// Routes are compared by these fields in order, and less is better.
data Cost {
  failed_stages: Int = 0,
  overshoot: Int = 0,
  ballast_left: Int = 0,
  tons_changed: Int = 0,
}

Cost is Ordered

// `origin` is the point of the previous stage's grid that the route came through. It settles ties.
data Route { cost: Cost, origin: Size }

Route is Ordered

// The levels to try in each tank. A point is a choice of one for each, numbered like the digits of
// a number whose last digit is the first tank's.
data Grid { levels: List<List<Int>> }

// Each tank may be empty, full, or a whole number of steps from its level in `anchor`.
fn Grid.around(anchor: Contents, step: Int) -> Grid {
  levels = tanks.map(tank => {
    var choices: List<Int> = [0]
    for level in anchor[Int(tank)] % step..=tank.capacity by step { choices.push_unique(level) }
    choices.push_unique(tank.capacity)
    choices
  })

  Grid { levels }
}

fn point_count(levels: [List<Int>]) -> Size {
  var count = 1
  for choices in levels { count *= choices.size }
  count
}

// Puts a point's levels in the tanks.
fn Grid.fill_tanks(self, point: Size, edit contents: Contents) {
  var rest = point
  for axis, choices in @levels {
    contents[Int(tanks[axis])] = choices[rest % choices.size]
    rest /= choices.size
  }
}

// A way to reach a level from one of the tank's present ones, which is given by its position.
data Way { source: Size, tons_changed: Int }

// The levels that one tank can go on to, and the ways to each of them.
data Leg { levels: List<Int> = [], ways: List<List<Way>> = [] }

// All that a tank's pump can do in a stage.
fn whole_leg(tank: Compartment, sources: [Int], targets: [Int], stage: Stage) -> Leg {
  limit = pump_limit(tank, stage.hours) else panic("a tank has a pump")
  var leg = Leg {}
  for target in targets {
    var ways = List<Way>()
    for source, level in sources {
      if (target - level).abs() > limit { continue }
      ways.push(Way { source, tons_changed: (target - level - stage.moves[Int(tank)]).abs() })
    }

    if ways.is_empty() { continue }
    leg.levels.push(target)
    leg.ways.push(ways)
  }

  leg
}

// Cuts a leg in two, where the loader has changed holds. The first levels there are the sources, at
// which the pump has stood idle. At any other, it has had to start, and will run flat out for the
// rest of the stage. That leads to just one target, so the same level may be listed more than once.
fn Leg.split(self, tank: Compartment, sources: [Int], hours: Hours) -> (Leg, Leg) {
  var first = Leg {
    levels: copy sources,
    ways: List.filled_by(sources.size, source => [Way { source, tons_changed: 0 }]),
  }

  var rest = Leg { levels: @levels, ways: List.filled(@levels.size, []) }
  for at, target in @levels {
    var stops = Map<Int, List<Way>>()
    for way in @ways[at] {
      level = sources[way.source]
      moved = changing_holds.tons_moved(tank, hours, target - level)
      if moved == 0 {
        rest.ways[at].push(way)
      } else {
        stops.get_or_insert(level + moved, []).push(way)
      }
    }

    for level, ways in stops {
      rest.ways[at].push(Way { source: first.levels.size, tons_changed: 0 })
      first.levels.push(level)
      first.ways.push(ways)
    }
  }

  (first, rest)
}

// Extends each route by running one tank's pump. Each pump is independent of the others, so doing
// this for each tank in turn tries every combination of them.
fn run_pump(edit grid: Grid, routes: [Route], axis: Size, leg: Leg) -> List<Route> {
  (sources, targets) = (replace(edit grid.levels[axis], leg.levels).size, leg.levels.size)
  stride = point_count(grid.levels[..axis])
  List.filled_by(point_count(grid.levels), point => {
    first_source = point / (stride * targets) * (stride * sources) + point % stride
    var best: Route? = none
    for way in leg.ways[point / stride % targets] {
      var route = routes[first_source + way.source * stride]
      route.cost.tons_changed += way.tons_changed
      if best is not some(rival) or route < rival { best = route }
    }

    best else panic("every level of a leg has a way to it")
  })
}

// How far past its limits the ship is at each point, with this grain aboard.
fn Grid.overshoots(self, grain: Contents) -> List<Int> {
  var contents = grain, profile = Profile.new(grain)
  List.filled_by(point_count(@levels), point => {
    @fill_tanks(point, edit contents)
    profile.reload(contents)
    cost.overshoot(profile)
  })
}

fn Route.charge(edit self, overshoot: Int) {
  @cost.overshoot += overshoot
  if overshoot > 0 { @cost.failed_stages += 1 }
}

// Adds to each route the cost of ending a stage at its point.
fn charge_for_limits(edit routes: [Route], grid: Grid, planned: Contents) {
  for point, overshoot in grid.overshoots(planned) { routes[point].charge(overshoot) }
}

// Adds to each route the cost of being at its point once the loader has changed holds. That's
// nothing while every tank is at one of the `idle` levels, which come first in `grid`. Many points
// have the same load, so each load is worked out just once.
fn charge_for_hour(edit routes: List<Route>, grid: Grid, idle: Grid, before: Contents) {
  loads = Grid { levels: grid.levels.map(choices => Set.of(choices).keys()) }
  positions = List.filled_by(tanks.size, axis => {
    grid.levels[axis].map(level => loads.levels[axis].find(level) else panic("it's among them"))
  })

  overshoots = loads.overshoots(before)
  for point in 0..routes.size {
    var rest = point, load = 0, stride = 1, is_idle = true
    for axis, choices in positions {
      is_idle = is_idle and rest % choices.size < idle.levels[axis].size
      load += choices[rest % choices.size] * stride
      stride *= loads.levels[axis].size
      rest /= choices.size
    }

    if not is_idle { routes[point].charge(overshoots[load]) }
  }
}

// Takes the routes through the hour in which the loader changes holds, and cuts each leg down to
// what's left of it.
fn change_holds(
  edit grid: Grid,
  edit routes: List<Route>,
  edit legs: List<Leg>,
  hours: Hours,
  before: Contents,
) {
  idle = grid
  for axis, tank in tanks {
    (first, rest) = legs[axis].split(tank, idle.levels[axis], hours)
    routes = run_pump(edit grid, routes, axis, first)
    legs[axis] = rest
  }

  charge_for_hour(edit routes, grid, idle, before)
}

// Adds to each route the cost of ending the plan at its point.
fn charge_for_ballast_left(edit routes: List<Route>, grid: Grid) {
  var contents: Contents = ship.no_load
  for point in 0..routes.size {
    grid.fill_tanks(point, edit contents)
    routes[point].cost.ballast_left = job.ballast_in(contents)
  }
}

// The least cost, and the point that has it. A tie goes to the least water aft, and then amidships.
fn best_end(routes: [Route], grid: Grid) -> (Cost, Size) {
  var best: (Cost, Contents, Size)? = none
  var contents: Contents = ship.no_load
  for point, route in routes {
    grid.fill_tanks(point, edit contents)
    end = (route.cost, contents, point)
    if best is not some(rival) or end < rival { best = end }
  }

  (cost, _, point) = best else panic("the plan, or idle pumps, is a route")
  (cost, point)
}

// A stage's grid, and for each of its points, where the best route to it came from.
data Trail { grid: Grid, origins: List<u32> }

// What a grid's steps are counted from.
type Anchor = planned_levels | starting_levels

data Candidate { plan: Plan, cost: Cost }

fn best_on_grid(
  planned: Plan,
  previous: Stage?,
  is_cargo_exact: Bool,
  anchor: Anchor,
  step: Int,
) -> Candidate {
  claim result.plan.start == planned.start and result.plan.stages.size == planned.stages.size
  claim every at, stage in result.plan.stages {
    has_same_grain_and_hours(stage, planned.stages[at])
  }

  var rows = planned.contents_by_row(), trails = List<Trail>()
  var grid = Grid { levels: tanks.map(tank => [planned.start[Int(tank)]]) }
  var routes: List<Route> = [Route { cost: Cost {}, origin: 0 }]
  for at, stage in planned.stages {
    for point in 0..routes.size { routes[point].origin = point }
    anchor_row = if anchor is :planned_levels { at + 1 } else { 0 }
    targets = Grid.around(rows[anchor_row], step)
    var legs = List.filled_by(
      tanks.size,
      axis => whole_leg(tanks[axis], grid.levels[axis], targets.levels[axis], stage),
    )
    if loader.changes_holds(planned.stages.get(at - 1) else previous, stage) {
      change_holds(edit grid, edit routes, edit legs, stage.hours, rows[at])
    }

    for axis, leg in legs { routes = run_pump(edit grid, routes, axis, leg) }
    charge_for_limits(edit routes, grid, rows[at + 1])
    trails.push(Trail { grid, origins: routes.map(route => u32(route.origin)) })
  }

  if is_cargo_exact { charge_for_ballast_left(edit routes, grid) }

  // Follow the best route back to the start.
  (best, end) = best_end(routes, grid)
  var point = end
  for at, trail in reverse trails {
    trail.grid.fill_tanks(point, edit rows[at + 1])
    point = trail.origins[point]
  }

  var found = planned
  for at in 0..found.stages.size {
    for tank in tanks {
      found.stages[at].moves[Int(tank)] = rows[at + 1][Int(tank)] - rows[at][Int(tank)]
    }
  }

  Candidate { plan: found, cost: best }
}

// Steps from the planned levels keep the trainee's odd tons, but only steps from the starting
// levels let a pump run at its full rate. Without odd tons, the two grids are the same.
//
// Every row of this plan has to fit, and its pumps have to keep up. `previous` is the stage before
// its first, if loading has begun.
fn search(planned: Plan, previous: Stage?, is_cargo_exact: Bool, step: Int) -> Plan {
  claim result.start == planned.start and result.stages.size == planned.stages.size
  claim every at, stage in result.stages { has_same_grain_and_hours(stage, planned.stages[at]) }

  best = best_on_grid(planned, previous, is_cargo_exact, :planned_levels, step)
  if planned.stages.any(stage => tanks.any(tank => stage.moves[Int(tank)] % step != 0)) {
    rival = best_on_grid(planned, previous, is_cargo_exact, :starting_levels, step)
    if rival.cost < best.cost { return rival.plan }
  }

  best.plan
}

// Returns the plan with the ballast that fails the fewest stages, then passes the limits by least,
// then leaves the least aboard if the cargo is exact, and then changes the fewest tons. The loader
// is taken to keep up, and its hour to change holds counts as a stage of its own. It may be the
// same plan. The stages before `first_stage` stay as they are.
pub fn propose(
  current: Plan,
  wanted: Job,
  first_stage: StageNumber = 1,
  step: Int = step_tons,
) -> Plan {
  require first_stage - 1 <= current.stages.size
  claim if succeeds { is_same_before(first_stage, result, current) }
  claim if succeeds { is_sound_ballast(result, current) }
  claim if succeeds {
    every contents in result.contents_by_row() { tanks_fit(contents) }
  }

  claim if limits.passes(current)
      and Totals.new(current) returns own
      and (own.cargo != wanted.cargo or own.ballast == 0) {
    succeeds and result == current
  }

  claim succeeds == (grain_fits(current) and is_possible_through(current, first_stage - 1))

  totals = Totals.new(current)
  is_cargo_exact = totals.cargo == wanted.cargo
  if limits.passes(current) and (not is_cargo_exact or totals.ballast == 0) {
    proof pumping.a_safe_plan_is_sound(current)
    proof pumping.a_plan_that_fits_has_grain_that_does(current)
    return current
  }

  planned = pumping.as_far_as_possible(current)
  proof pumping.same_grain_fits_alike(planned, current)
  if planned.contents_by_row().find_where(contents => not ship.fits(contents)) is some(row) {
    fail Obstacle.grain_does_not_fit(row)
  }

  proof pumping.a_plan_that_fits_has_grain_that_does(planned)
  kept = first_stage - 1
  for at in 0..kept {
    if planned.stages[at] != current.stages[at] {
      fail Obstacle.earlier_ballast_is_impossible(at + 1)
    }
  }

  // The remaining stages are a plan of their own, which starts with what the others leave aboard.
  rest = Plan { start: planned.contents_by_row()[kept], stages: planned.stages[kept..] }
  found = Plan {
    start: current.start,
    stages: current.stages[..kept]
      + search(rest, current.stages.get(kept - 1), is_cargo_exact, step).stages,
  }

  prove every at, stage in found.stages { has_same_grain_and_hours(stage, current.stages[at]) }
  possible = pumping.as_far_as_possible(found)
  if possible != found { panic("the search keeps within the tanks and pumps") }
  possible
}
