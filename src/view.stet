// What the screen shows.
import extra/term_ui as ui
import extra/tui { Run, Style }
import ./app { App, Sheet, compartment_in }
import ./keys
import ./limits { Condition, pump_limit }
import ./loading_table
import ./pictures
import ./practice { exercises }
import ./words

const min_columns = 80
const min_rows = 24
const max_columns = 116

const alarm = Style { color: :red, bold: true }

pub fn show(edit app: App) {
  keys.handle(edit app)
  ui.with_size((columns, rows) => {
    if columns < min_columns or rows < min_rows {
      return ui.text("Please make the window at least {min_columns} by {min_rows}.")
    }

    ui.column(width: :fixed(min(columns, max_columns)), height: :fill, () => main_screen(app, rows))
  })
}

fn main_screen(app: App, rows: Size) {
  sheet = app.sheet
  conditions = limits.conditions(sheet.plan)
  title_line(sheet, limits.flagged_rows(conditions))
  ship_pictures(conditions[sheet.row], rows)
  ui.canvas((edit frame) => loading_table.draw(edit frame, sheet, conditions, app.entry))
  ui.column(height: :fixed(2), () => ui.styled_text(status(app, conditions)))
  ui.key_help()
}

// In a taller window, the pictures and the table share the extra rows.
fn ship_pictures(condition: Condition, rows: Size) {
  side_rows = min(6 + (rows - min_rows) / 4, 11)
  chart_rows = min(4 + (rows - min_rows) / 8 * 2, 8)
  afloat = condition.afloat
    else return ui.column(height: :fixed(side_rows + 1 + chart_rows), padding: (2, 4), () => {
      ui.text(
        "There's no picture, since a compartment is over full or below empty.",
        align: :center,
      )
    })

  ui.canvas(
    height: :fixed(side_rows),
    (edit frame) => pictures.side_view(edit frame, afloat, condition.problems),
  )
  ui.canvas(height: :fixed(1), (edit frame) => pictures.tank_gauges(edit frame, afloat))
  ui.canvas(height: :fixed(chart_rows), (edit frame) => pictures.bending_chart(edit frame, afloat))
}

fn title_line(sheet: Sheet, flagged: [Size]) {
  style = Style { color: if flagged.is_empty() { :green } else { :red }, bold: true, reverse: true }
  verdict = " {words.verdict(flagged)} "
  ui.row(gap: 1, () => {
    title = "Cargo Hold by Hold: {exercises[sheet.exercise].title}"
    ui.label(title, style: Style { bold: true }, width: :fill)
    ui.label(verdict, style: style, width: :fixed(verdict.size))
  })
}

fn status(app: App, conditions: [Condition]) -> List<Run> {
  if not app.notice.is_empty() {
    return [Run { text: app.notice, style: Style { color: :yellow, bold: true } }]
  }

  if app.entry.is_empty() { return row_summary(app.sheet, conditions[app.sheet.row]) }
  [
    Run { text: "{app.entry}_  ", style: Style { bold: true } },
    Run { text: entry_hint(app.sheet, conditions) },
  ]
}

// Says what the selected cell takes.
fn entry_hint(sheet: Sheet, conditions: [Condition]) -> Text {
  place = compartment_in(sheet.column)
    else return "Hours that the stage takes. In a longer stage, the pumps can move more."
  if sheet.row == 0 {
    return "Tons at the start. {place.title} holds up to {place.capacity} t."
  }

  before = conditions[sheet.row - 1].contents[Int(place)]
  hint = "Tons to add, or with a minus, to remove. {place.title} has {before} of {place.capacity} t before this stage."
  hours = sheet.plan.stages[sheet.row - 1].hours
  limit = pump_limit(place, hours) else return hint
  "{hint} Its pump moves up to {limit} t in {hours} h."
}

fn row_summary(sheet: Sheet, condition: Condition) -> List<Run> {
  trim = if condition.afloat is some(afloat) {
    words.trim(afloat.depths)
  } else {
    "can't be loaded"
  }

  problems = condition.problems.map(found => words.problem(found, sheet.plan, sheet.row, condition))
  outcome = if condition.passes() {
    Run { text: "Within every limit.", style: Style { color: :green } }
  } else {
    Run { text: problems.join(" "), style: alarm }
  }

  [Run { text: "{words.row_name(sheet.row)}: {trim}. " }, outcome]
}
