import ./ship { no_load }

fn depths_in_cm(load: Load) -> (Int, Int) { (to_cm(depths(load).aft), to_cm(depths(load).fore)) }

test "a centimeter is a whole number of depth units" {
  expect depth_units_per_cm * 100_000 == 1025 * 30 * 180 * 180
}

// By hand: 12,960 t on 5,535 t per meter is a mean of 2.34 m. It acts 8.92 m aft of the middle,
// which moves each end by 6 × 8.92 / 180 of that, or 0.70 m.
test "the empty ship sits by the stern" { expect depths_in_cm(no_load) == (304, 165) }

test "grain in the bow lifts the stern" {
  expect depths_in_cm([0, 0, 0, 0, 6000, 0, 0, 0]) == (184, 501)
}

test "water amidships sinks both ends alike" {
  expect depths_in_cm([0, 0, 0, 0, 0, 0, 4000, 0]) == (376, 237)
}
