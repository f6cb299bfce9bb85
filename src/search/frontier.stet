// The search, partway through a plan.
import ../job
import ../plan { Stage }
import ../ship { Contents, no_load, tanks }
import ./cost { Cost }
import ./grid { Grid }
import ./leg { Leg }
import ./routes { Routes }

// A stage's grid, and for each of its points, where the best route to it came from.
data Trail { grid: Grid, origins: List<u32> }

// The levels that the tanks can have reached so far, the best route to each point among them, and a
// trail for each stage.
pub type Frontier { grid: Grid, routes: Routes, trails: List<Trail> = [] }

pub fn Frontier.new(start: Contents) -> Frontier {
  Frontier { grid: Grid { levels: tanks.map(tank => [start[Int(tank)]]) }, routes: Routes.new() }
}

// Takes every route through one more stage, to those of `targets` that the pumps can reach.
// `before` is what the plan has aboard as the stage begins, of which only the grain matters.
pub fn Frontier.advance(
  edit self,
  stage: Stage,
  changes_holds: Bool,
  before: Contents,
  targets: Grid,
) {
  legs = List.filled_by(
    tanks.size,
    axis => Leg.new(tanks[axis], @grid.levels[axis], targets.levels[axis], stage),
  )

  @routes.begin_stage()
  if changes_holds {
    splits = List.filled_by(
      tanks.size,
      axis => legs[axis].split(tanks[axis], @grid.levels[axis], stage.hours),
    )
    @routes.change_holds(splits, before)
    for axis, split in splits { @routes.run_pump(axis, split.ways_from_stops) }
  } else {
    for axis, leg in legs { @routes.run_pump(axis, leg.ways) }
  }

  @grid = Grid { levels: legs.map(leg => copy leg.levels) }
  @routes.charge_for_limits(@grid.overshoots(stage.applied_to(before)))
  @trails.push(Trail { grid: @grid, origins: @routes.by_point.map(route => u32(route.origin)) })
}

// The least cost of ending the plan here, and the point that has it. A tie goes to the least water
// aft, and then amidships.
pub fn Frontier.best_end(self, counts_ballast_left: Bool) -> (Cost, Size) {
  var best: (Cost, Contents, Size)? = none
  var water: Contents = no_load
  for point, route in @routes.by_point {
    @grid.fill_tanks(point, edit water)
    ballast_left = if counts_ballast_left { job.ballast_in(water) } else { 0 }
    end = (Cost { ..route.cost, ballast_left }, water, point)
    if best is not some(rival) or end < rival { best = end }
  }

  (least, _, point) = best else panic("the plan, or idle pumps, is a route")
  (least, point)
}

// Follows the route to this point back to the start, and puts its levels in the tanks of each row.
pub fn Frontier.trace_back(self, end: Size, edit rows: [Contents]) {
  var point = end
  for at, trail in reverse @trails {
    trail.grid.fill_tanks(point, edit rows[at + 1])
    point = trail.origins[point]
  }
}
