import ./profile { Peak, Profile }
import ./ship { no_load }

fn peak_bending(load: Load) -> Peak { Profile.new(load).peak() }

fn depths_in_cm(load: Load) -> (Int, Int) { (to_cm(depths(load).aft), to_cm(depths(load).fore)) }

test "a centimeter is a whole number of depth units" {
  expect depth_units_per_cm * 100_000 == 1025 * 30 * 180 * 180
}

// By hand: 12,960 t on 5,535 t per meter is a mean of 2.34 m. It acts 8.92 m aft of the middle,
// which moves each end by 6 × 8.92 / 180 of that, or 0.70 m.
test "the empty ship sits by the stern" { expect depths_in_cm(no_load) == (304, 165) }

test "grain in the bow lifts the stern" {
  expect depths_in_cm([0, 0, 0, 0, 6000, 0, 0, 0]) == (184, 501)
}

test "water amidships sinks both ends alike" {
  expect depths_in_cm([0, 0, 0, 0, 0, 0, 4000, 0]) == (376, 237)
}

test "every span divides the moment unit" {
  for span in empty_ship.map(part => part.span) + Compartment.all.map(place => place.span()) {
    expect moment_units_per_ton_meter % (2 * (span.to - span.from)) == 0
  }
}

// By hand: a weight W on the middle 90 m, held up evenly along 180 m, sags by W × (180 - 90) / 8.
test "water amidships sags the hull as the beam formula says" {
  added = bending_at([0, 0, 0, 0, 0, 0, 4000, 0], 90) - bending_at(no_load, 90)
  expect added == -4000 * (180 - 90) / 8 * moment_units_per_ton_meter
}

test "grain at both ends hogs the hull, and grain in the middle sags it" {
  expect peak_bending([6000, 0, 0, 0, 6000, 0, 0, 0]).moment > 0
  expect peak_bending([0, 6000, 6000, 6000, 0, 0, 0, 0]).moment < 0
}

// A plain model, which shares no formula with the code. It cuts the hull into thin slices, sinks
// and tilts it until it balances, and adds up the shear and then the moment, slice by slice.
const slices_per_meter = 10

data Floated { aft_meters: F64, fore_meters: F64, ton_meters: List<F64> }

fn float_by_slices(load: Load) -> Floated {
  count = 180 * slices_per_meter
  width = 1.0 / F64(slices_per_meter)
  var tons = List.filled(count, 0.0)
  cargo = Compartment.all.map(place => Weight { span: place.span(), tons: load[Int(place)] })
  for weight in cargo + empty_ship {
    (first, end) = (weight.span.from * slices_per_meter, weight.span.to * slices_per_meter)
    for slice in first..end { tons[slice] += F64(weight.tons) / F64(end - first) }
  }

  arms = List.filled_by(count, slice => (F64(slice) + 0.5) * width - 90.0)
  tons_per_meter_of_depth = 1.025 * 30.0 * width

  // When the hull tilts, the water under a slice is a wedge, with a moment of its own.
  wedge_moment_per_slope = tons_per_meter_of_depth * width * width / 12.0
  var mean = 0.0, slope = 0.0
  for _ in 0..12 {
    var force = 0.0, turning = 0.0
    for slice, arm in arms {
      excess = tons[slice] - tons_per_meter_of_depth * (mean + slope * arm)
      force += excess
      turning += excess * arm - wedge_moment_per_slope * slope
    }

    mean += force / 5500.0
    slope += turning / 15_000_000.0
  }

  var shear = 0.0, ton_meters: List<F64> = [0.0]
  for slice, arm in arms {
    excess = tons[slice] - tons_per_meter_of_depth * (mean + slope * arm)
    ton_meters.push(
      ton_meters[slice] + (shear + excess / 2.0) * width + wedge_moment_per_slope * slope
    )
    shear += excess
  }

  Floated { aft_meters: mean - 90.0 * slope, fore_meters: mean + 90.0 * slope, ton_meters }
}

test "depths and bending match a hull that's floated slice by slice" (shares: [u8; 8]) {
  expect_model_agrees(shares)
}

test "they match when the hull is far down by the stern" {
  expect_model_agrees([244, 59, 77, 158, 12, 216, 207, 14])
}

fn expect_model_agrees(shares: [u8; 8]) {
  var contents: ship.Contents = no_load
  for at, place in Compartment.all { contents[at] = place.capacity * shares[at] / 255 }

  model = float_by_slices(contents)
  expect (F64(depths(contents).aft) / F64(100 * depth_units_per_cm) - model.aft_meters).abs()
    < 0.0001
  expect (F64(depths(contents).fore) / F64(100 * depth_units_per_cm) - model.fore_meters).abs()
    < 0.0001
  for station in 0..=180 {
    ton_meters = F64(bending_at(contents, station)) / F64(moment_units_per_ton_meter)
    expect (ton_meters - model.ton_meters[station * slices_per_meter]).abs() < 1.0
  }

  // The peak may be between two stations. The model's slices miss it by less than half a ton-meter.
  peak = F64(peak_bending(contents).moment.abs()) / F64(moment_units_per_ton_meter)
  expect model.ton_meters.all(moment => moment.abs() < peak + 0.01)
  expect model.ton_meters.any(moment => moment.abs() > peak - 0.6)
}
