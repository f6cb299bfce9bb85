// How the hull floats and bends in still sea water.
//
// A box's buoyancy per meter is proportional to its depth, so it changes in a straight line from
// stern to bow. Just one such line carries the ship's weight at the place where that weight acts.
// The units are small enough that this takes only whole numbers, so nothing is rounded.
part statics, proofs/hull

import ./arc { Arc, Fraction }
import ./ship { Compartment, Load, Span, Weight, beam, empty_ship, length, side_height }

const sea_water_kg_per_cubic_meter = 1025

// One unit of depth buoys up 1 / length² tons on each meter of the hull.
pub const depth_units_per_cm = sea_water_kg_per_cubic_meter * beam * length * length / 100_000

// A cubic curve over the hull's length has whole values in these units.
pub const moment_units_per_ton_meter = 6 * length * length * length

// Between two stations, the bending is never this much more than at the harder bent of them.
pub const max_bow = 50 * moment_units_per_ton_meter

// A whole number of meters forward of the stern.
pub type Station = Int where 0 <= it <= length

// The meter of hull that begins at this station.
pub type Meter = Int where 0 <= it < length

// How deep the keel is at each end, in depth units.
pub data Depths { aft: Int, fore: Int }

// Adds up an effect of every weight: the empty ship's and the load's.
fn sum_of_weights(load: Load, effect: fn(Weight) -> Int) -> Int {
  empty_ship.sum(effect) + Compartment.all.sum(compartment => {
    effect(Weight { span: compartment.span(), tons: load[Int(compartment)] })
  })
}

pub fn depths(load: Load) -> Depths {
  // The buoyancy equals the weight.
  claim result.aft + result.fore == 2 * length * total_tons(load)

  // In meters and kilograms: the sea water that the box displaces weighs what the ship does.
  claim (result.aft + result.fore) * length * beam * 1025
    == 2 * 100 * depth_units_per_cm * 1000 * total_tons(load)

  // It acts at the same place, since the two have the same moment about the stern.
  claim result.aft + 2 * result.fore == 3 * twice_moment_about_stern(load)

  claim result.aft == aft_depth(load) and result.fore == fore_depth(load)

  // Neither end leaves the water or goes under it, which would bend the straight line.
  claim 0 < result.aft < side_height * 100 * depth_units_per_cm
  claim 0 < result.fore < side_height * 100 * depth_units_per_cm

  Depths {
    aft: sum_of_weights(load, weight => weight.tons * depths_per_ton(weight.span).aft),
    fore: sum_of_weights(load, weight => weight.tons * depths_per_ton(weight.span).fore),
  }
}

fn depths_per_ton(span: Span) -> Depths {
  twice_middle = span.from + span.to
  Depths { aft: 4 * length - 3 * twice_middle, fore: 3 * twice_middle - 2 * length }
}

// The moment about a station of the buoyancy aft of it.
fn moment_of_water(station: Station, keel: Depths) -> Int {
  station * station * (3 * length * keel.aft + (keel.fore - keel.aft) * station)
}

// The moment about a station of as much of this weight as lies aft of it.
fn moment_aft_of(station: Station, weight: Weight) -> Int {
  Span { from, to } = weight.span
  if station <= from { return 0 }
  if station >= to {
    return weight.tons * (moment_units_per_ton_meter / 2) * (2 * station - from - to)
  }

  // This division is exact for each of the ship's spans.
  weight.tons * (moment_units_per_ton_meter / (2 * (to - from))) * (station - from)
    * (station - from)
}

// The bending moment, in moment units. It's positive where the hull hogs, with its ends drooping,
// and negative where it sags.
pub fn bending_at(load: Load, station: Station) -> Int {
  claim result == moment_by_statics(load, station, 1)

  // Nothing holds the ends of a floating ship, so any moment left there would be an imbalance.
  claim if station == 0 or station == length { result == 0 }

  sum_of_weights(load, weight => moment_aft_of(station, weight))
    - moment_of_water(station, depths(load))
}

// How much the bending changes for each ton that's put in a compartment.
pub fn bending_per_ton(place: Compartment, station: Station) -> Int {
  claim result == moment_of_one_ton(place, station)

  moment_aft_of(station, Weight { span: place.span(), tons: 1 })
    - moment_of_water(station, depths_per_ton(place.span()))
}

// The bending along one meter, given the moments at its ends. It bows away from a straight line
// wherever the weight on that meter differs from its buoyancy.
pub fn arc_along(load: Load, meter: Meter, from: Int, to: Int) -> Arc {
  proved require from == moment_by_statics(load, meter, 1),
    to == moment_by_statics(load, meter + 1, 1)
  claim every along: Fraction { result.scaled_height(along) == moment_at(load, meter, along) }
  claim result.twist.abs() < side_height * 100 * depth_units_per_cm

  Depths { aft, fore } = depths(load)
  weight = sum_of_weights(load, w => {
    if w.span.from <= meter < w.span.to {
      w.tons * (moment_units_per_ton_meter / (2 * (w.span.to - w.span.from)))
    } else {
      0
    }
  })

  lift = 3 * length * aft + (fore - aft) * (3 * meter + 1) - weight
  prove lift == lift_on(load, meter)
  curve = Arc { from, to, lift, twist: fore - aft }
  prove every along: Fraction { curve.scaled_height(along) == moment_at(load, meter, along) } by {
    statics_follows_an_arc(load, meter, along)
  }

  curve
}

// Rounds a depth to the nearest centimeter.
pub fn to_cm(depth: Int) -> Int {
  (depth + depth_units_per_cm / 2).floor_div(depth_units_per_cm)
}
