// Why the bending between two stations is an arc, and how far that can bow.
part of hull

spec fn lift_on(load: Load, meter: Int) -> Int {
  3 * length * aft_depth(load)
    + (fore_depth(load) - aft_depth(load)) * (3 * meter + 1)
    - moment_units_per_ton_meter / 360 * weight_on_meter(load, meter)
}

proof fn statics_follows_an_arc(load: Load, meter: Int, along: Fraction) {
  (part, parts) = (along.part, along.parts)
  claim moment_at(load, meter, along)
    == (parts - part) * parts * parts * moment_by_statics(load, meter, 1)
      + part * parts * parts * moment_by_statics(load, meter + 1, 1)
      + part * (parts - part) * (
        lift_on(load, meter) * parts + (fore_depth(load) - aft_depth(load)) * part
      )

  weights_bow(load, meter, part, parts)
}

proof fn weights_bow(load: Load, meter: Int, part: Int, parts: Int) {
  require 0 <= part <= parts
  claim moment_of_weights(load, meter * parts + part, parts)
    == (parts - part) * parts * parts * moment_of_weights(load, meter, 1)
      + part * parts * parts * moment_of_weights(load, meter + 1, 1)
      - part * (parts - part) * parts * (moment_units_per_ton_meter / 360)
        * weight_on_meter(load, meter)

  prove every w in empty_ship {
    bows_by_its_share(w.tons, w.span.from, w.span.to, meter, part, parts)
  } by {
    one_weight_bows(w.tons, w.span.from, w.span.to, meter, part, parts)
  }

  prove every place in Compartment.all {
    bows_by_its_share(load[Int(place)], place.from, place.to, meter, part, parts)
  } by {
    one_weight_bows(load[Int(place)], place.from, place.to, meter, part, parts)
  }
}

spec fn bows_by_its_share(
  tons: Int,
  from: Int,
  to: Int,
  meter: Int,
  part: Int,
  parts: Int,
) -> Bool {
  moment_of_weight(tons, from, to, meter * parts + part, parts)
    == (parts - part) * parts * parts * moment_of_weight(tons, from, to, meter, 1)
      + part * parts * parts * moment_of_weight(tons, from, to, meter + 1, 1)
      - part * (parts - part) * parts * (moment_units_per_ton_meter / 360)
        * share_on_meter(tons, from, to, meter)
}

proof fn one_weight_bows(tons: Int, from: Int, to: Int, meter: Int, part: Int, parts: Int) {
  require to - from is 12 | 18 | 30 | 45 | 90 | 180
  require 0 <= part <= parts
  claim bows_by_its_share(tons, from, to, meter, part, parts)

  square_bows(meter - from, part, parts)
  square_bows(meter - to, part, parts)
  prove moment_units_per_ton_meter / (2 * (to - from))
    == moment_units_per_ton_meter / 360 * (180 / (to - from))
}

proof fn square_bows(n: Int, part: Int, parts: Int) {
  require 0 <= part <= parts
  claim square_if_positive(n * parts + part)
    == (parts - part) * parts * square_if_positive(n)
      + part * parts * square_if_positive(n + 1)
      - if n >= 0 { part * (parts - part) } else { 0 }
}

// No meter has enough weight or buoyancy on it to bow further than `max_bow`.
pub proof fn bow_is_small(load: Load, meter: Meter, limit: Int) {
  spec from = moment_by_statics(load, meter, 1)
  spec to = moment_by_statics(load, meter + 1, 1)

  require from.abs() + max_bow <= limit, to.abs() + max_bow <= limit

  claim meter_is_within(load, meter, limit)

  spec twist = fore_depth(load) - aft_depth(load)
  prove 0 <= weight_on_meter(load, meter) <= 180 * 400
  prove 0 < aft_depth(load) < 1200 * depth_units_per_cm
    and 0 < fore_depth(load) < 1200 * depth_units_per_cm
  prove every along: Fraction { moment_at(load, meter, along).abs() <= limit * along.scale() } by {
    statics_follows_an_arc(load, meter, along)
    arc.stays_near_its_ends(from, to, lift_on(load, meter), twist, max_bow, limit, along)
  }
}
