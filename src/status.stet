// The sentences under the table.
import extra/tui { Run, Style }
import ./app { App, Proposal }
import ./limits { Condition }
import ./plan { Plan }
import ./pumping { pump_limit }
import ./sheet { Sheet, compartment_in }
import ./ship { Compartment }
import ./styles { alarm }
import ./words

const attention = Style { color: :yellow, bold: true }

pub fn runs(app: App, conditions: [Condition]) -> List<Run> {
  proved require conditions == limits.conditions(app.shown_sheet().plan)

  if not app.notice.is_empty() { return [Run { text: app.notice, style: attention }] }

  match app.mode {
    :browsing | :reading_help => row_summary(app.sheet, conditions[app.sheet.row])
    :typing(entry) => [
      Run { text: "{entry}_  ", style: Style { bold: true } },
      Run { text: entry_hint(app.sheet, conditions) },
    ]
    :confirming_quit => [Run { text: "Quit? Nothing is saved.", style: attention }]
    :reviewing(proposal) => proposal_summary(app.sheet, proposal, conditions)
  }
}

fn proposal_summary(sheet: Sheet, proposal: Proposal, conditions: [Condition]) -> List<Run> {
  changes = "changes marked *{words.from_stage(proposal.first_stage)}"
  outcome = if limits.flagged_rows(conditions).is_empty() {
    "With the {changes}, the plan passes."
  } else {
    "The {changes} aren't enough.{words.loader_warning(conditions)}"
      + words.advice(conditions, proposal.first_stage)
  }

  [
    Run { text: outcome, style: Style { color: :magenta, bold: true } },
    Run { text: replaced_entries(sheet, proposal.plan) },
  ]
}

// Recalls the trainee's own figures for the selected stage, where the proposal hides them.
fn replaced_entries(sheet: Sheet, proposal: Plan) -> Text {
  if sheet.row == 0 { return "" }
  (own, proposed) = (sheet.plan.stages[sheet.row - 1].moves, proposal.stages[sheet.row - 1].moves)
  replaced = Compartment.all
    .filter(place => own[Int(place)] != proposed[Int(place)])
    .map(place => "{place.heading} {words.signed_tons(own[Int(place)])}")
  if replaced.is_empty() { "" } else { " Stage {sheet.row} had {replaced.join(", ")}." }
}

// Says what the selected cell takes.
fn entry_hint(sheet: Sheet, conditions: [Condition]) -> Text {
  place = compartment_in(sheet.column)
    else return "Hours that the stage takes. In a longer stage, the pumps can move more."
  if sheet.row == 0 {
    return "Tons at the start. {place.title} holds up to {place.capacity} t."
  }

  before = conditions[sheet.row - 1].contents[Int(place)]
  hint = "Tons to add, or with a minus, to remove. {place.title} has {before} of {place.capacity} t before this stage."
  hours = sheet.plan.stages[sheet.row - 1].hours
  limit = pump_limit(place, hours) else return hint
  "{hint} Its pump moves up to {limit} t in {hours} h."
}

fn row_summary(sheet: Sheet, condition: Condition) -> List<Run> {
  trim = if condition.afloat is some(afloat) {
    words.trim(afloat.depths)
  } else {
    "can't be loaded"
  }

  problems = condition.problems.map(found => words.problem(found, sheet.plan, sheet.row, condition))
  outcome = if condition.passes() {
    Run { text: "Within every limit.", style: Style { color: :green } }
  } else {
    Run { text: problems.join(" "), style: alarm }
  }

  [Run { text: "{words.row_name(sheet.row)}: {trim}. " }, outcome]
}
