// How the hull floats in still sea water.
//
// A box's buoyancy per meter is proportional to its depth, so it changes in a straight line from
// stern to bow. Just one such line carries the ship's weight at the place where that weight acts.
// The units are small enough that this takes only whole numbers, so nothing is rounded.
import ./ship { Compartment, Load, Weight, beam, empty_ship, length, side_height }

const sea_water_kg_per_cubic_meter = 1025

// One unit of depth buoys up 1 / length² tons on each meter of the hull.
pub const depth_units_per_cm = sea_water_kg_per_cubic_meter * beam * length * length / 100_000

// How deep the keel is at each end, in depth units.
pub data Depths { aft: Int, fore: Int }

// Adds up an effect of every weight: the empty ship's and the load's.
fn sum_of_weights(load: Load, effect: fn(Weight) -> Int) -> Int {
  empty_ship.sum(effect) + Compartment.all.sum(compartment => {
    effect(Weight { span: compartment.span(), tons: load[Int(compartment)] })
  })
}

pub fn depths(load: Load) -> Depths {
  // The buoyancy equals the weight.
  claim result.aft + result.fore == 2 * length * total_tons(load)

  // It acts at the same place, since the two have the same moment about the stern.
  claim result.aft + 2 * result.fore == 3 * twice_moment_about_stern(load)

  // Neither end leaves the water or goes under it, which would bend the straight line.
  claim 0 < result.aft < side_height * 100 * depth_units_per_cm
  claim 0 < result.fore < side_height * 100 * depth_units_per_cm

  Depths {
    aft: sum_of_weights(load, w => w.tons * (4 * length - 3 * (w.span.from + w.span.to))),
    fore: sum_of_weights(load, w => w.tons * (3 * (w.span.from + w.span.to) - 2 * length)),
  }
}

// Rounds a depth to the nearest centimeter.
pub fn to_cm(depth: Int) -> Int {
  (depth + depth_units_per_cm / 2).floor_div(depth_units_per_cm)
}

spec fn total_tons(load: Load) -> Int {
  empty_ship.sum(part => part.tons) + Compartment.all.sum(place => load[Int(place)])
}

spec fn twice_moment_about_stern(load: Load) -> Int {
  empty_ship.sum(part => part.tons * (part.span.from + part.span.to))
    + Compartment.all.sum(place => load[Int(place)] * (place.from + place.to))
}
