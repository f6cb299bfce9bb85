// What the screen shows.
import extra/term_ui as ui
import extra/tui { Frame, Run, Style }
import ./app { App }
import ./help
import ./job { Totals }
import ./keys
import ./limits { Condition }
import ./loading_table
import ./pictures
import ./practice { exercises }
import ./sheet { Sheet }
import ./status
import ./words

const min_columns = 80
const min_rows = 24
const max_columns = 116

// The most that the smallest window can spare, if the table is to keep its selected row. That's
// enough for a stage with every problem at once.
const max_status_rows = 7

pub fn show(edit app: App) {
  ui.with_size((columns, rows) => {
    // The trainee couldn't see what any other key did.
    if columns < min_columns or rows < min_rows {
      keys.quit_without_asking()
      return ui.text(
        "Please make the window at least {min_columns} by {min_rows}, or press q to quit."
      )
    }

    keys.handle(edit app)
    width = min(columns, max_columns)
    ui.column(width: :fixed(width), height: :fill, () => {
      if app.mode is :reading_help {
        help.show(app.sheet.job())
      } else {
        main_screen(app, width, rows)
      }

      ui.key_help()
    })
  })
}

// The whole table as plain text, with the line about its job and its verdict.
pub fn printout(take app: App) -> Text {
  // The table and the last two lines are all of the trainee's own plan, and never of a proposal.
  spec own = (old app).sheet.plan
  claim before loading_table.draw(_, drawn, _) { drawn.shown_sheet().plan == own }
  claim before words.job_line(wanted, totals, is_ready) {
    wanted == (old app).sheet.job()
      and totals == Totals.new(own)
      and is_ready
        == (limits.passes(own) and wanted.is_done(own, own.contents_by_row()[own.stages.size]))
  }

  claim result.ends_with(words.verdict(limits.flagged_rows(limits.conditions(own))))

  // A proposal or a half-typed entry isn't part of the plan, and would be drawn over it.
  app.cancel()

  // The table's footer is for the selected row, and here it should say what's aboard at the end.
  stage_count = app.sheet.plan.stages.size
  app.move_selection(stage_count, 0)

  conditions = limits.conditions(app.sheet.plan)
  var frame = Frame.new((min_columns, loading_table.full_height(stage_count)))
  loading_table.draw(edit frame, app, conditions)
  summary = job_line(app.sheet, conditions).text
  "{frame.text().trim_end()}\n{summary}\n{words.verdict(limits.flagged_rows(conditions))}"
}

fn main_screen(app: App, columns: Size, rows: Size) {
  // The title's verdict is on the plan in the table.
  claim before loading_table.draw(_, drawn, _) { drawn.shown_sheet() == app.shown_sheet() }
  claim before title_line(_, flagged) {
    flagged.is_empty() == limits.passes(app.shown_sheet().plan)
  }

  // So is the line about the job.
  spec shown = app.shown_sheet().plan
  claim before words.job_line(wanted, totals, is_ready) {
    wanted == app.sheet.job()
      and totals == Totals.new(shown)
      and is_ready
        == (limits.passes(shown)
          and wanted.is_done(shown, shown.contents_by_row()[shown.stages.size]))
  }

  sheet = app.shown_sheet()
  conditions = limits.conditions(sheet.plan)
  title_line(app, limits.flagged_rows(conditions))
  summary = job_line(sheet, conditions)
  ui.label(summary.text, style: summary.style)
  ship_pictures(conditions[sheet.row], rows)
  ui.canvas((edit frame) => loading_table.draw(edit frame, app, conditions))

  // The table gives up a row for each line that the sentences need beyond two.
  sentences = status.runs(app, conditions)
  status_rows = tui.wrap(sentences, columns).size.clamp(2, max_status_rows)
  ui.column(height: :fixed(status_rows), () => ui.styled_text(sentences))
}

// In a taller window, the pictures and the table share the extra rows.
fn ship_pictures(condition: Condition, rows: Size) {
  side_rows = min(5 + (rows - min_rows).ceil_div(4), 11)
  chart_rows = min(4 + (rows - min_rows) / 8 * 2, 8)
  afloat = condition.afloat
    else return ui.column(height: :fixed(side_rows + 1 + chart_rows), padding: (2, 4), () => {
      ui.text(
        "There's no picture, since a compartment is over full or below empty.",
        align: :center,
      )
    })

  ui.canvas(height: :fixed(side_rows), (edit frame) => pictures.side_view(edit frame, afloat))
  ui.canvas(height: :fixed(1), (edit frame) => pictures.tank_gauges(edit frame, afloat))
  ui.canvas(height: :fixed(chart_rows), (edit frame) => pictures.bending_chart(edit frame, afloat))
}

fn title_line(app: App, flagged: [Size]) {
  claim before ui.label(text) {
    text.starts_with("Cargo Hold by Hold: ")
      or if flagged.is_empty() {
        text is " PASSES " | " Proposal PASSES "
      } else {
        text.starts_with(" FAILS at ") or text.starts_with(" Proposal FAILS at ")
      }
  }

  style = Style { color: if flagged.is_empty() { :green } else { :red }, bold: true, reverse: true }
  verdict = " {if app.mode is :reviewing(_) { "Proposal " } else { "" }}{words.verdict(flagged)} "
  ui.row(gap: 1, () => {
    title = "Cargo Hold by Hold: {exercises[app.sheet.exercise].title}"
    ui.label(title, style: Style { bold: true }, width: :fill)
    ui.label(verdict, style: style, width: :fixed(verdict.size))
  })
}

fn job_line(sheet: Sheet, conditions: [Condition]) -> Run {
  proved require conditions == limits.conditions(sheet.plan)

  is_ready = sheet.job().is_ready(sheet.plan, conditions)
  style = if is_ready { Style { color: :green, bold: true } } else { Style {} }
  Run { text: words.job_line(sheet.job(), Totals.new(sheet.plan), is_ready), style }
}
