// What a plan has to do to pass, in plain numbers, for the claims. None of this runs, and it's kept
// apart from the code so that one slip can't change both.
import ../hull { depth_units_per_cm, moment_units_per_ton_meter }
import ../loader { begins_by_changing_holds, loader_keeps_up }
import ../plan { Plan, Stage }
import ../ship { Compartment, Contents, fits }

// The bending's limit is in tenths of a ton-meter.
spec fn meets_limits(contents: Contents, bending_limit: Int) -> Bool {
  (every place in Compartment.all { 0 <= contents[Int(place)] <= place.capacity })
    and 350 * depth_units_per_cm <= hull.aft_depth(contents) <= 800 * depth_units_per_cm
    and 250 * depth_units_per_cm <= hull.fore_depth(contents) <= 800 * depth_units_per_cm
    and every meter in 0..180 {
      hull.meter_is_within(contents, meter, bending_limit * moment_units_per_ton_meter / 10)
    }
}

pub spec fn is_safe(contents: Contents) -> Bool { meets_limits(contents, 1_000_000) }

// Safe, even once the bending has been rounded up.
pub spec fn is_clearly_safe(contents: Contents) -> Bool { meets_limits(contents, 999_999) }

pub spec fn pumps_keep_up(stage: Stage) -> Bool {
  every place in Compartment.all {
    if place.pump_rate is some(rate) { stage.moves[Int(place)].abs() <= rate * stage.hours }
  }
}

// The loader and the pumps can do this row's work in its hours. The start has no work.
pub spec fn is_workable(plan: Plan, row: Int) -> Bool {
  stage = plan.stages.get(row - 1) else return true
  pumps_keep_up(stage) and loader_keeps_up(plan.stages.get(row - 2), stage)
}

// What's aboard once the loader has changed holds, if this row begins with that hour. No grain has
// moved, and each tank is as near to its old level as leaves its pump time to reach the new one.
pub spec fn after_changing_holds(plan: Plan, row: Int) -> Contents? {
  stage = try plan.stages.get(row - 1)
  if not begins_by_changing_holds(plan.stages.get(row - 2), stage) { return none }
  was = try plan.contents_by_row().get(row - 1)
  [
    was[0],
    was[1],
    was[2],
    was[3],
    was[4],
    nearest_to(was[5], was[5] + stage.moves[5], 300 * (stage.hours - 1)),
    nearest_to(was[6], was[6] + stage.moves[6], 400 * (stage.hours - 1)),
    nearest_to(was[7], was[7] + stage.moves[7], 300 * (stage.hours - 1)),
  ]
}

spec fn nearest_to(level: Int, goal: Int, reach: Int) -> Int {
  min(max(level, goal - reach), goal + reach)
}

// The same, if that hour is judged: a pump runs in it, none is outrun, and the contents fit before
// and after the stage.
pub spec fn judged_hour(plan: Plan, row: Int) -> Contents? {
  during = try after_changing_holds(plan, row)
  (was, now) = (try plan.contents_by_row().get(row - 1), try plan.contents_by_row().get(row))
  stage = try plan.stages.get(row - 1)
  if during != was and pumps_keep_up(stage) and fits(was) and fits(now) { during } else { none }
}

// This row is clearly safe at its end, and after any hour that's judged.
pub spec fn is_clearly_safe_throughout(plan: Plan, row: Int) -> Bool {
  (if plan.contents_by_row().get(row) is some(contents) { is_clearly_safe(contents) })
    and if judged_hour(plan, row) is some(contents) { is_clearly_safe(contents) }
}
