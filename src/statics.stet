// The physics that the hull's formulas are proved against. None of this runs, and it's kept apart
// from the code so that one slip can't change both.
part of hull

spec fn total_tons(load: Load) -> Int {
  empty_ship.sum(part => part.tons) + Compartment.all.sum(place => load[Int(place)])
}

spec fn twice_moment_about_stern(load: Load) -> Int {
  empty_ship.sum(part => part.tons * (part.span.from + part.span.to))
    + Compartment.all.sum(place => load[Int(place)] * (place.from + place.to))
}

// The two balances that `depths` claims, solved for each end.
pub spec fn aft_depth(load: Load) -> Int {
  4 * length * total_tons(load) - 3 * twice_moment_about_stern(load)
}

pub spec fn fore_depth(load: Load) -> Int {
  3 * twice_moment_about_stern(load) - 2 * length * total_tons(load)
}

spec fn square_if_positive(n: Int) -> Int {
  if n > 0 { n * n } else { 0 }
}

// A weight of w tons a meter that begins x meters aft has a moment of w × x² / 2. One that has
// ended is that, less another that begins where it ends.
spec fn moment_of_weight(tons: Int, from: Int, to: Int, at: Int, parts: Int) -> Int {
  opaque
  if from >= to { return 0 }
  tons * (moment_units_per_ton_meter / (2 * (to - from))) * parts
    * (square_if_positive(at - from * parts) - square_if_positive(at - to * parts))
}

// The bending as a textbook gives it, at `at / parts` meters from the stern: the moment of the
// weights aft of there, less that of the water. It's in moment units, times parts³.
pub spec fn moment_by_statics(load: Load, at: Int, parts: Int) -> Int {
  moment_of_weights(load, at, parts)
    - moment_of_buoyancy(aft_depth(load), fore_depth(load), at, parts)
}

spec fn moment_of_weights(load: Load, at: Int, parts: Int) -> Int {
  empty_ship.sum(part => moment_of_weight(part.tons, part.span.from, part.span.to, at, parts))
    + Compartment.all.sum(
      place => moment_of_weight(load[Int(place)], place.from, place.to, at, parts)
    )
}

spec fn moment_of_buoyancy(aft: Int, fore: Int, at: Int, parts: Int) -> Int {
  moment_units_per_ton_meter / (2 * length * length) * aft * at * at * parts
    + moment_units_per_ton_meter / (6 * length * length * length) * (fore - aft) * at * at * at
}

// The tons on the meter of hull that begins here, in 180ths.
spec fn weight_on_meter(load: Load, meter: Int) -> Int {
  empty_ship.sum(part => share_on_meter(part.tons, part.span.from, part.span.to, meter))
    + Compartment.all.sum(place => share_on_meter(load[Int(place)], place.from, place.to, meter))
}

spec fn share_on_meter(tons: Int, from: Int, to: Int, meter: Int) -> Int {
  opaque
  if from <= meter < to { tons * (180 / (to - from)) } else { 0 }
}

// The law that the bending has to obey, with no formula for it: the curve turns, at each station,
// by the weight there less the buoyancy. Only one curve does that and is zero at both ends.
pub proof fn bending_obeys_the_beam_equation(load: Load, station: Station) {
  require 0 < station < length

  // Both sides are in tons a meter, times 2 × 180³.
  spec turn =
    bending_at(load, station - 1) - 2 * bending_at(load, station) + bending_at(load, station + 1)
  spec weight = 180 * 180 * (weight_on_meter(load, station - 1) + weight_on_meter(load, station))
  spec buoyancy = 2 * (depths(load).aft * (180 - station) + depths(load).fore * station)
  claim turn * 2 * 180 * 180 * 180 == (weight - buoyancy) * moment_units_per_ton_meter

  prove every part in empty_ship {
    turns_by_its_share(part.tons, part.span.from, part.span.to, station)
  } by {
    one_weight_turns(part.tons, part.span.from, part.span.to, station)
  }

  prove every place in Compartment.all {
    turns_by_its_share(load[Int(place)], place.from, place.to, station)
  } by {
    one_weight_turns(load[Int(place)], place.from, place.to, station)
  }

  // Each weight turns the curve by its share, so all of them turn it by their sum.
  prove moment_of_weights(load, station - 1, 1)
      - 2 * moment_of_weights(load, station, 1)
      + moment_of_weights(load, station + 1, 1)
    == 3 * weight
}

spec fn turns_by_its_share(tons: Int, from: Int, to: Int, at: Int) -> Bool {
  moment_of_weight(tons, from, to, at - 1, 1)
      - 2 * moment_of_weight(tons, from, to, at, 1)
      + moment_of_weight(tons, from, to, at + 1, 1)
    == moment_units_per_ton_meter / 360
      * (share_on_meter(tons, from, to, at - 1) + share_on_meter(tons, from, to, at))
}

// These are the lengths of the ship's spans.
proof fn one_weight_turns(tons: Int, from: Int, to: Int, at: Int) {
  require to - from is 12 | 18 | 30 | 45 | 90 | 180
  claim turns_by_its_share(tons, from, to, at)

  square_turns(at - from)
  square_turns(at - to)
  spec meters = (if from < at <= to { 1 } else { 0 }) + (if from <= at < to { 1 } else { 0 })
  spec rate = moment_units_per_ton_meter / (2 * (to - from))
  prove moment_of_weight(tons, from, to, at - 1, 1)
      - 2 * moment_of_weight(tons, from, to, at, 1)
      + moment_of_weight(tons, from, to, at + 1, 1)
    == tons * rate * meters
  prove rate == moment_units_per_ton_meter / 360 * (180 / (to - from))
}

proof fn square_turns(n: Int) {
  claim square_if_positive(n - 1) - 2 * square_if_positive(n) + square_if_positive(n + 1)
    == (n + 1).clamp(0, 2)
}

pub spec fn moment_of_one_ton(place: Compartment, at: Int) -> Int {
  (aft, fore) = (4 * length - 3 * (place.from + place.to), 3 * (place.from + place.to) - 2 * length)
  moment_of_weight(1, place.from, place.to, at, 1)
    - at * at * (3 * length * aft + (fore - aft) * at)
}

pub proof fn bending_is_linear(before: Load, after: Load, place: Compartment, at: Int) {
  require every other in 0..ship.compartment_count {
    other == Int(place) or after[other] == before[other]
  }

  spec change = after[Int(place)] - before[Int(place)]
  claim moment_by_statics(after, at, 1)
      == moment_by_statics(before, at, 1) + change * moment_of_one_ton(place, at) by {
    spec per_ton = depths_per_ton(place.span())
    prove aft_depth(after) == aft_depth(before) + change * per_ton.aft by { cases place }
    prove fore_depth(after) == fore_depth(before) + change * per_ton.fore by { cases place }
    cases place
  }
}

// The bending part of the way along a meter, times that fraction's scale.
pub spec fn moment_at(load: Load, meter: Int, along: Fraction) -> Int {
  moment_by_statics(load, meter * along.parts + along.part, along.parts)
}

// Whether the bending is within this many moment units along the whole of a meter.
pub spec fn meter_is_within(load: Load, meter: Int, limit: Int) -> Bool {
  every along: Fraction { moment_at(load, meter, along).abs() <= limit * along.scale() }
}
