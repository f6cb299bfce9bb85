// What the screen shows.
import extra/term_ui as ui
import extra/tui { Run, Style }
import ./app { App, Sheet }
import ./keys
import ./limits { Condition }
import ./loading_table
import ./practice { exercises }
import ./words

const min_columns = 80
const min_rows = 24
const max_columns = 116

const alarm = Style { color: :red, bold: true }

pub fn show(edit app: App) {
  keys.handle(edit app)
  ui.with_size((columns, rows) => {
    if columns < min_columns or rows < min_rows {
      return ui.text("Please make the window at least {min_columns} by {min_rows}.")
    }

    ui.column(width: :fixed(min(columns, max_columns)), height: :fill, () => main_screen(app))
  })
}

fn main_screen(app: App) {
  sheet = app.sheet
  conditions = limits.conditions(sheet.plan)
  title_line(sheet, limits.flagged_rows(conditions))
  ui.canvas((edit frame) => loading_table.draw(edit frame, sheet, conditions))
  ui.column(height: :fixed(2), () => ui.styled_text(row_summary(sheet, conditions[sheet.row])))
  ui.key_help()
}

fn title_line(sheet: Sheet, flagged: [Size]) {
  style = Style { color: if flagged.is_empty() { :green } else { :red }, bold: true, reverse: true }
  verdict = " {words.verdict(flagged)} "
  ui.row(gap: 1, () => {
    title = "Cargo Hold by Hold: {exercises[sheet.exercise].title}"
    ui.label(title, style: Style { bold: true }, width: :fill)
    ui.label(verdict, style: style, width: :fixed(verdict.size))
  })
}

fn row_summary(sheet: Sheet, condition: Condition) -> List<Run> {
  trim = if condition.afloat is some(afloat) {
    words.trim(afloat.depths)
  } else {
    "can't be loaded"
  }

  problems = condition.problems.map(found => words.problem(found, sheet.plan, sheet.row, condition))
  outcome = if condition.passes() {
    Run { text: "Within every limit.", style: Style { color: :green } }
  } else {
    Run { text: problems.join(" "), style: alarm }
  }

  [Run { text: "{words.row_name(sheet.row)}: {trim}. " }, outcome]
}
