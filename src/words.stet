// Figures and problems, as the trainee reads them. Numbers have no thousands separator, since a
// Greek reader would take a comma for the decimal point.
import ./ballast { Obstacle }
import ./hull { Depths, depth_units_per_cm, to_cm }
import ./job { Job, Totals }
import ./limits { Afloat, Breach, Condition, End, Problem, max_bending, max_depth_cm }
import ./plan { Plan, StageNumber }
import ./pumping { pump_limit }

pub fn meters(cm: Int) -> Text { "{cm / 100}.{(cm % 100).zero_pad(2)}" }

// A depth that breaks a limit is never rounded onto it, or the flag beside it would look wrong.
pub fn depth(end: End, depths: Depths) -> Text {
  exact = end.depth(depths)
  meters(
    if exact > max_depth_cm * depth_units_per_cm {
      max(to_cm(exact), max_depth_cm + 1)
    } else if exact < end.min_depth_cm * depth_units_per_cm {
      min(to_cm(exact), end.min_depth_cm - 1)
    } else {
      to_cm(exact)
    }
  )
}

// Rounded up, so that 100% always passes and 101% never does.
pub fn bending_percent(moment: Int) -> Text { "{(moment.abs() * 100).ceil_div(max_bending)}%" }

pub fn bending_verb(moment: Int) -> Str {
  if moment > 0 { "hogs" } else { "sags" }
}

pub fn trim(depths: Depths) -> Text {
  cm = to_cm((depths.aft - depths.fore).abs())
  if cm == 0 { return "level" }
  lower: End = if depths.aft > depths.fore { :aft } else { :fore }
  "{meters(cm)} m down by the {lower.title}"
}

pub fn row_name(row: Size) -> Text {
  if row == 0 { "Start" } else { "Stage {row}" }
}

// Names the first few rows, as in "the start and stages 2, 3".
pub fn row_list(rows: [Size]) -> Text {
  most_named = 5
  stages = rows.filter(row => row > 0)
  var parts = List<Text>()
  if rows.has(0) { parts.push("the start") }
  if not stages.is_empty() {
    numbers = stages.first_items(most_named).map(row => "{row}").join(", ")
    parts.push("{if stages.size == 1 { "stage" } else { "stages" }} {numbers}")
  }

  if stages.size > most_named { parts.push("{stages.size - most_named} more") }
  parts.join(" and ")
}

pub fn verdict(flagged: [Size]) -> Text {
  claim if flagged.is_empty() { result == "PASSES" } else { result.starts_with("FAILS at ") }

  if flagged.is_empty() { "PASSES" } else { "FAILS at {row_list(flagged)}" }
}

pub fn job_line(wanted: Job, totals: Totals, is_ready: Bool) -> Text {
  claim result.ends_with(if is_ready { "READY TO SAIL" } else { "NOT READY" })

  "Cargo {totals.cargo} of {wanted.cargo} t, ballast {totals.ballast} t, "
    + "time {totals.hours} of {wanted.hours} h: "
    + if is_ready { "READY TO SAIL" } else { "NOT READY" }
}

// A sentence to follow another, if the loader fails any stage.
pub fn loader_warning(conditions: [Condition]) -> Text {
  var rows = List<Size>()
  for row, condition in conditions {
    if condition.problems.any(found => found.is_with_loader()) { rows.push(row) }
  }

  if rows.is_empty() { return "" }
  " The loader fails {row_list(rows)}, and ballast can't mend that."
}

// Sentences to follow another, on any problems other than the loader's that ballast from this stage
// on hasn't mended.
pub fn advice(conditions: [Condition], first_stage: StageNumber) -> Text {
  if not conditions[0].passes() { return " The starting load is yours to correct." }

  unmended = limits.flagged_rows(conditions)
    .filter(row => conditions[row].problems.any(found => not found.is_with_loader()))
  earlier = unmended.filter(row => row < first_stage)
  var sentences = ""
  if not earlier.is_empty() { sentences.add(" It's too late to mend {row_list(earlier)}.") }
  if unmended.any(row => row >= first_stage) {
    sentences.add(" Try another order of holds, smaller pours or more hours.")
  }

  sentences
}

// Words to go in a sentence about a proposal, unless that's for the whole plan.
pub fn from_stage(first_stage: StageNumber) -> Text {
  if first_stage == 1 { "" } else { " from stage {first_stage} on" }
}

// The answer when no ballast can be proposed at all.
pub fn cannot_propose(obstacle: Obstacle, conditions: [Condition]) -> Text {
  reason = match obstacle {
    :grain_does_not_fit(row) => "the grain doesn't fit at {row_list([row])}"
    :earlier_ballast_is_impossible(row) =>
      "stage {row} stays as entered, and asks too much of a tank or a pump"
  }

  "Ballast can't help yet, since {reason}.{loader_warning(conditions)}"
}

// The answer when the best ballast from this stage on is the trainee's own.
pub fn no_proposal(conditions: [Condition], first_stage: StageNumber) -> Text {
  nothing_better = "No better ballast was found{from_stage(first_stage)}."
  if not limits.flagged_rows(conditions).is_empty() {
    "{nothing_better}{loader_warning(conditions)}{advice(conditions, first_stage)}"
  } else if first_stage == 1 {
    "The plan passes as it is."
  } else {
    "The plan passes as it is. {nothing_better}"
  }
}

pub fn signed_tons(tons: Int) -> Text {
  if tons > 0 { "+{tons}" } else { "{tons}" }
}

fn bending(moment: Int) -> Text {
  "{bending_verb(moment)} to {bending_percent(moment)} of its limit"
}

// For a moment that has no row of its own, where the trainee could read the figure.
fn figure_past_limit(breach: Breach, afloat: Afloat) -> Text {
  match breach {
    :too_deep(end) => "the {end.title} is {depth(end, afloat.depths)} m deep"
    :too_shallow(end) => "the {end.title} is only {depth(end, afloat.depths)} m deep"
    :bends_too_hard => "the hull {bending(afloat.peak.moment)}"
  }
}

pub fn problem(found: Problem, plan: Plan, row: Size, condition: Condition) -> Text {
  match found {
    :does_not_fit(place) => {
      tons = condition.contents[Int(place)]
      if tons < 0 {
        "{place.title} is {-tons} t below empty."
      } else {
        "{place.title} is {tons - place.capacity} t over full."
      }
    }
    :outruns_pump(place) => {
      hours = plan.stages[row - 1].hours
      limit = pump_limit(place, hours) else panic("only a tank has a pump")
      "{place.title}'s pump moves only {limit} t in {hours} h."
    }
    :works_several_holds => "The loader works one hold at a time."
    :outruns_loader(hours) => "The loader needs {hours} h for this stage."
    :breaks_limit(:too_deep(end)) => "The {end.title} is deeper than {meters(max_depth_cm)} m."
    :breaks_limit(:too_shallow(end)) =>
      "The {end.title} is shallower than {meters(end.min_depth_cm)} m."
    :breaks_limit(:bends_too_hard) => {
      moment = condition.afloat?.peak.moment else panic("only a ship that's afloat bends")
      "The hull {bending(moment)}."
    }
    :while_changing_holds(afloat) => {
      figures = afloat.breaches().map(breach => figure_past_limit(breach, afloat))
      "While the loader changes holds, {figures.join(" and ")}."
    }
  }
}
