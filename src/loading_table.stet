// Draws the table: a row for each stage, with its entries on the left and its results on the right.
import extra/tui { Frame, Style }
import ./app { App }
import ./limits { Condition, End, Problem }
import ./loader
import ./plan { Plan }
import ./sheet { Sheet, column_of, hours_column }
import ./ship { Compartment, compartment_count }
import ./styles { muted }
import ./words

const heading_rows = 2
const label_width = 5
const hours_width = 3

// After the hours come the compartments, and then these.
const total_column = compartment_count + 1
const depth_column = total_column + 1
const bending_column = depth_column + 2

// The height that shows a whole plan: the headings, the start, the stages and the footer.
pub fn full_height(stage_count: Size) -> Size { heading_rows + 1 + stage_count + 1 }

fn cell_width(frame: Frame) -> Int { (frame.columns - label_width - hours_width) / bending_column }

fn right_edge(frame: Frame, column: Int) -> Int {
  label_width + hours_width + column * cell_width(frame)
}

// A cell ends with a mark, so that its state doesn't depend on color.
table Mark | sign: Str | color: tui.Color {
  plain    | " "       | :usual
  flagged  | "!"       | :red
  proposed | "*"       | :magenta
}

fn flag_if(is_bad: Bool) -> Mark {
  if is_bad { :flagged } else { :plain }
}

fn put_cell(edit frame: Frame, column: Int, y: Int, text: Str, style: Style, mark: Mark = :plain) {
  width = if column == hours_column { hours_width } else { cell_width(frame) }
  figure = if text.char_count() < width { text.pad_start(width - 1) } else { "#".repeat(width - 1) }
  marked = if mark is :plain { style } else { Style { ..style, color: mark.color, bold: true } }
  frame.put(right_edge(frame, column) - width, y, "{figure}{mark.sign}", marked)
}

fn put_group(edit frame: Frame, first: Int, last: Int, title: Str, style: Style) {
  x = right_edge(frame, first - 1)
  width = right_edge(frame, last) - x - 1
  frame.put(x, 0, "─".repeat(width), muted)
  frame.put(x + (width - title.size - 2) / 2, 0, " {title} ", style)
}

fn put_headings(edit frame: Frame) {
  put_group(edit frame, column_of(:hold_5), column_of(:hold_1), "Grain in holds (t)", Style {
    color: :yellow,
  })

  put_group(edit frame, column_of(:aft_tank), column_of(:fore_tank), "Ballast (t)", Style {
    color: :cyan,
  })

  put_group(edit frame, depth_column, depth_column + 1, "Depth (m)", Style {})

  bold = Style { bold: true }
  frame.put(0, 1, "Stage", bold)
  headings =
    ["h"] + Compartment.all.map(place => "{place.heading}") + ["Total", "Stern", "Bow", "Bend"]
  for column, heading in headings { put_cell(edit frame, column, 1, heading, bold) }
}

// The start shows what's aboard, and a stage shows what it adds or removes.
fn entry_text(plan: Plan, row: Size, place: Compartment) -> Text {
  if row == 0 { return "{plan.start[Int(place)]}" }
  tons = plan.stages[row - 1].moves[Int(place)]
  if tons == 0 { "·" } else { words.signed_tons(tons) }
}

// `own` is the trainee's plan, which differs from the sheet's while a proposal is shown.
fn put_entries(edit frame: Frame, y: Int, sheet: Sheet, own: Plan, row: Size, problems: [Problem]) {
  selected = if row == sheet.row { some(sheet.column) } else { none }
  hours = if row == 0 { "" } else { "{sheet.plan.stages[row - 1].hours}" }
  hours_style = Style { reverse: selected == hours_column }
  hours_mark = flag_if(problems.any(found => found is :while_changing_holds(_)))
  put_cell(edit frame, hours_column, y, hours, hours_style, hours_mark)
  for place in Compartment.all {
    text = entry_text(sheet.plan, row, place)
    mark: Mark = if text != entry_text(own, row, place) {
      :proposed
    } else if problems.any(found => found.is_with_loader())
        and loader.works(sheet.plan.stages[row - 1], place) {
      :flagged
    } else {
      flag_if(problems.has(:does_not_fit(place)) or problems.has(:outruns_pump(place)))
    }

    style = Style { reverse: selected == column_of(place) }
    put_cell(edit frame, column_of(place), y, text, style, mark)
  }
}

fn put_results(edit frame: Frame, y: Int, condition: Condition) {
  put_cell(edit frame, total_column, y, "{condition.contents.sum()}", Style {})
  afloat = condition.afloat else {
    for column in depth_column..=bending_column { put_cell(edit frame, column, y, "?", muted) }
    return
  }

  for end in End.all {
    depth = words.depth(end, afloat.depths)
    mark = flag_if(afloat.breaks_depth_limit(end))
    put_cell(edit frame, depth_column + Int(end), y, depth, Style {}, mark)
  }

  mark = flag_if(afloat.breaches().has(:bends_too_hard))
  put_cell(edit frame, bending_column, y, words.bending_percent(afloat.peak.moment), Style {}, mark)
}

// Says what each compartment holds at the selected row.
fn put_footer(edit frame: Frame, y: Int, row: Size, condition: Condition) {
  label = if row == 0 { "At start" } else if row < 100 { "After {row}" } else { "After" }
  frame.put(0, y, label, muted)
  for place in Compartment.all {
    tons = condition.contents[Int(place)]
    style = Style { color: if place.is_tank() { :cyan } else { :yellow } }
    put_cell(edit frame, column_of(place), y, "{tons}", style, flag_if(not place.can_hold(tons)))
  }
}

pub fn draw(edit frame: Frame, app: App, rows: [Condition]) {
  proved require rows == limits.conditions(app.shown_sheet().plan)

  sheet = app.shown_sheet()
  put_headings(edit frame)

  // A long plan scrolls, to keep the selected row near the middle.
  shown = min(rows.size, frame.rows - heading_rows - 1)
  first = (sheet.row - shown / 2).clamp(0, rows.size - shown)
  for row in first..first + shown {
    y = heading_rows + row - first
    style = Style { color: if rows[row].passes() { :green } else { :red }, bold: row == sheet.row }
    frame.put(0, y, if row == 0 { "Start" } else { "{row}".pad_start(4) }, style)
    put_entries(edit frame, y, sheet, app.sheet.plan, row, rows[row].problems)
    put_results(edit frame, y, rows[row])
  }

  if app.mode is :typing(entry) {
    style = Style { reverse: true, bold: true, underline: true }
    put_cell(edit frame, sheet.column, heading_rows + sheet.row - first, entry, style)
  }

  put_footer(edit frame, heading_rows + shown, sheet.row, rows[sheet.row])
  if shown < rows.size {
    position = "{first} above, {rows.size - first - shown} below"
    x = right_edge(frame, bending_column) - position.size - 1
    frame.put(x, heading_rows + shown, position, muted)
  }
}
