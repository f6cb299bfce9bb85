// How the search for ballast tells a better choice from a worse one.
import ../hull { depth_units_per_cm }
import ../limits { End, condition_of, max_bending, max_depth_cm }
import ../profile { Profile }

// Costs are compared by these fields in order, and less is better.
pub data Cost {
  failures: Int = 0,  // at the ends of stages, and after hours of changing holds
  overshoot: Int = 0,
  ballast_left: Int = 0,
  tons_changed: Int = 0,
}

pub Cost is Ordered

// Adds the cost of one moment at which the ship is judged.
pub fn Cost.charge(edit self, overshoot_then: Int) {
  @overshoot += overshoot_then
  if overshoot_then > 0 { @failures += 1 }
}

// How far the ship is past its limits, in thousandths of each.
pub fn overshoot(profile: Profile) -> Int {
  claim result >= 0
  claim if condition_of(profile.load) returns flags { (result == 0) == flags.passes() }

  prove profile == Profile.new(profile.load)
  var total = thousandths(profile.rough_peak(max_bending) - max_bending, max_bending)
  for end in End.all {
    (least, most) = (end.min_depth_cm * depth_units_per_cm, max_depth_cm * depth_units_per_cm)
    total += thousandths(least - end.depth(profile.depths), least)
      + thousandths(end.depth(profile.depths) - most, most)
  }

  total
}

fn thousandths(excess: Int, limit: Int) -> Int { (max(excess, 0) * 1000).ceil_div(limit) }
