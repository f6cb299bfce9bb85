// The hour in which the loader changes holds. It comes first in its stage, and no grain moves in
// it.
import ./loader
import ./plan { Hours, Plan }
import ./pumping
import ./ship { Compartment, Contents, Load, fits }
import ./specs/passing { judged_hour }

// The part of a compartment's move that's made in that hour. A pump moves only what it can't move
// in the stage's other hours.
pub fn tons_moved(place: Compartment, hours: Hours, tons: Int) -> Int {
  rate = place.pump_rate else return 0
  later = rate * (hours - loader.hours_to_change_holds)
  tons - tons.clamp(-later, later)
}

// What's aboard after that hour, if this row has one that's judged.
pub fn judged_load(plan: Plan, row: Size, before: Contents, after: Contents) -> Load? {
  proved require 1 <= row <= plan.stages.size
  proved require before == plan.contents_by_row()[row - 1], after == plan.contents_by_row()[row]
  claim result == judged_hour(plan, row)

  stage = plan.stages[row - 1]
  if not loader.changes_holds(plan.stages.get(row - 2), stage) { return none }
  if not (pumping.outrun_pumps(stage).is_empty() and fits(before) and fits(after)) { return none }

  var during = before
  for at, place in Compartment.all {
    during[at] += tons_moved(place, stage.hours, stage.moves[at])
  }

  // Each level lies between two that fit, so it fits too.
  if during == before { none } else { Load(during) }
}
