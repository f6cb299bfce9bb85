// The limits, and whether each stage of a plan meets them.
import ./changing_holds
import ./hull { Depths, depth_units_per_cm, moment_units_per_ton_meter }
import ./loader { loader_keeps_up }
import ./plan { Plan, Stage }
import ./profile { Peak, Profile, peak_rounding }
import ./pumping
import ./ship { Compartment, Contents, Load }
import ./specs/passing {
  after_changing_holds, is_clearly_safe, is_clearly_safe_throughout, is_safe, is_workable,
  judged_hour, pumps_keep_up,
}

// Shallower than this, the propeller comes out of the water or the bow slams.
pub table End | title: Str | min_depth_cm: Int {
  aft         | "stern"    | 350
  fore        | "bow"      | 250
}

pub const max_depth_cm = 800
pub const max_bending_ton_meters = 100_000
pub const max_bending = max_bending_ton_meters * moment_units_per_ton_meter

pub fn End.depth(self, depths: Depths) -> Int {
  match self {
    :aft => depths.aft
    :fore => depths.fore
  }
}

// A limit that the ship breaks.
pub type Breach = too_deep(End) | too_shallow(End) | bends_too_hard

pub data Afloat { load: Load, depths: Depths, peak: Peak }

pub fn Afloat.new(load: Load) -> Afloat {
  claim if result.breaches().is_empty() { is_safe(load) }
  claim if is_clearly_safe(load) { result.breaches().is_empty() }

  profile = Profile.new(load)
  afloat = Afloat { load, depths: profile.depths, peak: profile.peak() }
  prove if afloat.peak.moment.abs() <= max_bending {
    every meter in 0..180 { hull.meter_is_within(load, meter, max_bending) }
  }

  proof if is_clearly_safe(load) {
    afloat.peak.is_barely_over(load, max_bending - peak_rounding)
  }

  afloat
}

pub fn Afloat.breaches(self) -> List<Breach> {
  var breaches = List<Breach>()
  for end in End.all {
    depth = end.depth(@depths)
    if depth > max_depth_cm * depth_units_per_cm { breaches.push(:too_deep(end)) }
    if depth < end.min_depth_cm * depth_units_per_cm { breaches.push(:too_shallow(end)) }
  }

  if @peak.moment.abs() > max_bending { breaches.push(:bends_too_hard) }
  breaches
}

pub fn Afloat.breaks_depth_limit(self, end: End) -> Bool {
  @breaches().any(breach => breach == :too_deep(end) or breach == :too_shallow(end))
}

pub type Problem =
  | does_not_fit(Compartment)
  | outruns_pump(Compartment)
  | works_several_holds
  | outruns_loader(hours_needed: Int)
  | breaks_limit(Breach)
  | while_changing_holds(Afloat)  // the ship after that hour, which breaks a limit

pub fn Problem.is_with_loader(self) -> Bool { self is :works_several_holds | :outruns_loader(_) }

// The ship at one row of the table. It has no depth or bending if its contents can't be carried.
pub data Condition { contents: Contents, afloat: Afloat?, problems: List<Problem> }

pub fn Condition.passes(self) -> Bool { @problems.is_empty() }

fn loader_problems(previous: Stage?, stage: Stage) -> List<Problem> {
  claim result.is_empty() == loader_keeps_up(previous, stage)

  needed = loader.hours_needed(previous, stage) else return [:works_several_holds]
  if needed > stage.hours { [:outruns_loader(needed)] } else { [] }
}

pub fn condition_of(contents: Contents) -> Condition {
  claim result.contents == contents
  claim if result.passes() { is_safe(contents) }
  claim if is_clearly_safe(contents) { result.passes() }

  load = Load.of(contents) else {
    misfits = Compartment.all.filter(place => not place.can_hold(contents[Int(place)]))
    problems = misfits.map(place => Problem.does_not_fit(place))
    return Condition { contents, afloat: none, problems }
  }

  afloat = Afloat.new(load)
  Condition {
    contents,
    afloat,
    problems: afloat.breaches().map(breach => Problem.breaks_limit(breach)),
  }
}

// Judges the ship after the hour of changing holds, if this row has one in which a pump runs.
fn hour_problems(plan: Plan, row: Size, before: Contents, after: Contents) -> List<Problem> {
  proved require 1 <= row <= plan.stages.size
  proved require before == plan.contents_by_row()[row - 1], after == plan.contents_by_row()[row]
  claim if judged_hour(plan, row) is some(contents) {
    if result.is_empty() { is_safe(contents) } else { not is_clearly_safe(contents) }
  } else {
    result.is_empty()
  }

  load = changing_holds.judged_load(plan, row, before, after) else return []
  afloat = Afloat.new(load)
  if afloat.breaches().is_empty() { [] } else { [:while_changing_holds(afloat)] }
}

// The ship's condition at the start, and then after each stage.
pub fn conditions(plan: Plan) -> List<Condition> {
  claim result.size == plan.stages.size + 1
  claim every row, condition in result { condition.contents == plan.contents_by_row()[row] }

  claim every row, condition in result {
    if not is_workable(plan, row) {
      not condition.passes()
    } else if condition.passes() {
      is_safe(condition.contents) and if judged_hour(plan, row) is some(during) { is_safe(during) }
    } else {
      not is_clearly_safe_throughout(plan, row)
    }
  }

  var rows = List<Condition>()
  for row, contents in plan.contents_by_row() {
    var condition = condition_of(contents)
    if row > 0 {
      stage = plan.stages[row - 1]
      condition.problems += pumping.outrun_pumps(stage).map(tank => Problem.outruns_pump(tank))
      condition.problems += loader_problems(plan.stages.get(row - 2), stage)
      condition.problems += hour_problems(plan, row, rows[row - 1].contents, contents)
    }

    rows.push(condition)
  }

  rows
}

// The rows that have a problem. A plan passes if there are none.
pub fn flagged_rows(rows: [Condition]) -> List<Size> {
  claim result.is_empty() == every condition in rows { condition.passes() }
  claim every row in result { row < rows.size and not rows[row].passes() }
  claim every row, condition in rows { condition.passes() or result.has(row) }

  var flagged = List<Size>()
  for row, condition in rows {
    if not condition.passes() { flagged.push(row) }
  }

  flagged
}

pub fn passes(plan: Plan) -> Bool {
  spec is_pumpable = every stage in plan.stages { pumps_keep_up(stage) }
  spec is_loadable = every at, stage in plan.stages {
    loader_keeps_up(plan.stages.get(at - 1), stage)
  }

  claim if result {
    is_pumpable and is_loadable and every contents in plan.contents_by_row() { is_safe(contents) }
  }

  claim if result {
    every row in 1..=plan.stages.size {
      if after_changing_holds(plan, row) is some(contents) { is_safe(contents) }
    }
  }

  claim if is_pumpable
      and is_loadable
      and (every row in 0..=plan.stages.size { is_clearly_safe_throughout(plan, row) }) {
    result
  }

  flagged_rows(conditions(plan)).is_empty()
}

pub proof fn every_bad_row_is_flagged(plan: Plan, row: Size) {
  require row <= plan.stages.size
  require not is_safe(plan.contents_by_row()[row])
    or not is_workable(plan, row)
    or (judged_hour(plan, row) is some(contents) and not is_safe(contents))
  claim flagged_rows(conditions(plan)).has(row)
}

pub proof fn no_good_row_is_flagged(plan: Plan, row: Size) {
  require flagged_rows(conditions(plan)).has(row)
  claim not is_clearly_safe_throughout(plan, row) or not is_workable(plan, row)
}
