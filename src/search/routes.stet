// The best way found so far to each combination of the tanks' choices.
import ../ship { Contents }
import ./cost { Cost }
import ./grid { Grid, Positions, Shape, tank_count }
import ./leg { SplitLeg, Way }

// `origin` is the point of the previous stage's grid that the route came through. It settles ties.
pub data Route { cost: Cost, origin: Size }

pub Route is Ordered

// There's one route for each of the shape's points.
pub data Routes { shape: Shape, by_point: List<Route> }

// Before the first stage, each tank has just its starting level.
pub fn Routes.new() -> Routes {
  Routes { shape: Shape { sizes: [1; tank_count] }, by_point: [Route { cost: Cost {}, origin: 0 }] }
}

pub fn Routes.begin_stage(edit self) {
  for point in 0..@by_point.size { @by_point[point].origin = point }
}

// Extends each route by running one tank's pump, given the ways to each of its next choices. Each
// pump is independent of the others, so doing this for each tank in turn tries every combination of
// them.
pub fn Routes.run_pump(edit self, axis: Size, ways: [List<Way>]) {
  var next = @shape
  next.sizes[axis] = ways.size
  stride = @shape.stride(axis)
  @by_point = List.filled_by(next.point_count(), point => {
    // The routes that can lead here differ only in this tank's choice.
    var positions = next.positions_of(point), best: Route? = none
    target = replace(edit positions[axis], 0)
    first_source = @shape.point_at(positions)
    for way in ways[target] {
      var route = @by_point[first_source + way.source * stride]
      route.cost.tons_changed += way.tons_changed
      if best is not some(rival) or route < rival { best = route }
    }

    best else panic("every choice has a way to it")
  })

  @shape = next
}

// Takes the routes through the hour in which the loader changes holds, to each tank's stops. That
// hour is judged only if a pump runs in it.
pub fn Routes.change_holds(edit self, legs: [SplitLeg], grain: Contents) {
  for axis, leg in legs { @run_pump(axis, leg.ways_to_stops) }

  // Many stops share a level, so each load is worked out just once.
  loads = Grid { levels: legs.map(leg => copy leg.levels) }
  (overshoots, load_shape) = (loads.overshoots(grain), loads.shape())
  for point in 0..@by_point.size {
    var load: Positions = [0; tank_count], has_pumped = false
    for axis, position in @shape.positions_of(point) {
      stop = legs[axis].stops[position]
      load[axis] = stop.level_position
      has_pumped = has_pumped or stop.has_pumped
    }

    if has_pumped {
      @by_point[point].cost.charge(overshoots[load_shape.point_at(load)])
    }
  }
}

// Adds to each route the cost of ending a stage at its point.
pub fn Routes.charge_for_limits(edit self, overshoots: [Int]) {
  for point, overshoot in overshoots { @by_point[point].cost.charge(overshoot) }
}
