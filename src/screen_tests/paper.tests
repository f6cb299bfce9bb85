// Plays keys on the real screen and on a paper table, and compares the two after each one.
import unicode
import ../app { App }
import ../limits
import ../plan { Plan, Stage }
import ../practice { exercises }
import ../test_helpers/keyboard { delete, escape, pasted }
import ../test_helpers/random_keys { Action, Actions, Stroke, keys_for }
import ../test_helpers/screens { Window, after_bursts }
import ../view

// Each row has its hours and then its eight compartments. The start's hours are 0.
data Paper { rows: List<[Int; 9]>, row: Int = 1, column: Int = 1, exercise: Int }

fn Paper.new(exercise: Int) -> Paper {
  practice = exercises[exercise].plan
  var rows: List<[Int; 9]> = [[0; 9]]
  for at in 0..8 { rows[0][at + 1] = practice.start[at] }
  for stage in practice.stages {
    var row = [Int(stage.hours); 9]
    for at in 0..8 { row[at + 1] = stage.moves[at] }
    rows.push(row)
  }

  Paper { rows, exercise }
}

fn Paper.as_plan(self) -> Plan {
  var start = [0; 8], stages = List<Stage>()
  for at in 0..8 { start[at] = @rows[0][at + 1] }
  for row in @rows[1..] {
    var stage = Stage { hours: row[0] }
    for at in 0..8 { stage.moves[at] = row[at + 1] }
    stages.push(stage)
  }

  Plan { start, stages }
}

const capacities = [0, 6000, 6000, 6000, 6000, 6000, 2500, 4000, 2500]

fn Paper.write(edit self, number: Int) {
  is_allowed = match (@row, @column) {
    (0, _) => 0 <= number <= capacities[@column]
    (_, 0) => 1 <= number <= 99
    else => number.abs() <= 9999
  }

  if is_allowed { @rows[@row][@column] = number }
}

fn Paper.swap_grain(edit self, other: Int) {
  if @row == 0 or other < 1 or other >= @rows.size { return }
  (here, there) = (@rows[@row], @rows[other])
  for hold in 1..=5 {
    (@rows[@row][hold], @rows[other][hold]) = (there[hold], here[hold])
  }

  @row = other
}

// Gives each stage one more hour at a time, until its work is done.
fn Paper.count_hours(edit self) {
  if @rows[1..].any(row => row[1..6].count(tons => tons != 0) > 1) { return }
  for at in 1..@rows.size {
    var hours = 1
    loader_was_busy = at > 1 and @rows[at - 1][1..6] != [0, 0, 0, 0, 0]
    for place, rate in [2000, 2000, 2000, 2000, 2000, 300, 400, 300] {
      lost = if place < 5 and loader_was_busy and @rows[at - 1][place + 1] == 0 { 1 } else { 0 }
      while rate * (hours - lost) < @rows[at][place + 1].abs() { hours += 1 }
    }

    @rows[at][0] = hours
  }
}

fn Paper.apply(edit self, action: Action) {
  match action {
    :go(rows, columns) => {
      @row = (@row + rows).clamp(0, @rows.size - 1)
      @column = (@column + columns).clamp(0, 8)
    }
    :enter(number) => @write(number)
    :delete => @write(0)
    :add => {
      @row += 1
      @rows.insert(@row, [6, 0, 0, 0, 0, 0, 0, 0, 0])
    }
    :remove => if @row > 0 {
      _ = @rows.remove(@row)
      @row = min(@row, @rows.size - 1)
    }
    :earlier => @swap_grain(@row - 1)
    :later => @swap_grain(@row + 1)
    :shortest_hours => @count_hours()
    :next_plan => self = Paper.new((@exercise + 1) % 4)
    :type_and_cancel(_) | :undo | :propose(_, _) => {}
  }
}

// The table's lines below its headings, at 80 columns, where every character is one cell.
fn table_lines(screen: Str) -> List<List<Char>> {
  lines = screen.lines()
  headings = lines.find_where(line => line.starts_with("Stage h")) else panic("there's no table")
  lines[headings + 1..].map(line => line.pad_end(80).char_list())
}

// A cell's figure, without its mark. Column 9 is the total.
fn cell(line: [Char], column: Int) -> Text {
  end = 7 + 6 * column
  line[if column == 0 { 5 } else { end - 5 }..end].map(char => "{char}").join("").trim()
}

fn number_in(line: [Char], column: Int) -> Int? {
  if cell(line, column) is "·" | "" { 0 } else { cell(line, column).to_int() }
}

fn fitted(tons: Int) -> Text {
  if "{tons}".size > 5 { "#####" } else { "{tons}" }
}

// `verdict` is the line that says whether it passes, and the footer is for the row `selected`.
fn expect_shown(paper: Paper, screen: Str, verdict: Str, selected: Int) {
  lines = table_lines(screen)
  footer = lines[paper.rows.size]
  expect footer[0] == 'A'

  var aboard = [0; 9]
  for at, row in paper.rows {
    for column in 0..9 { expect number_in(lines[at], column) == row[column] }
    for column in 1..9 { aboard[column] += row[column] }
    expect cell(lines[at], 9) == fitted(aboard.sum())
    if at == selected {
      for column in 1..9 { expect cell(footer, column) == fitted(aboard[column]) }
    }
  }

  passes = limits.passes(paper.as_plan())
  expect verdict.contains("PASSES") == passes and verdict.contains("FAILS") != passes

  (wanted, allowed) = if paper.exercise == 3 { (18_000, 11) } else { (30_000, 19) }
  cargo = paper.rows[1..].sum(row => row[1..6].sum())
  hours = paper.rows.sum(row => row[0])
  is_ready = passes and cargo == wanted and aboard[6..] == [0, 0, 0] and hours <= allowed
  expect screen.contains(
    "\nCargo {cargo} of {wanted} t, ballast {aboard[6..].sum()} t, time {hours} of {allowed} h: "
      + if is_ready { "READY TO SAIL\n" } else { "NOT READY\n" }
  )
}

// Copies a proposal's ballast from the screen, and checks that the tanks and pumps can manage it.
fn Paper.with_ballast_from(self, screen: Str) -> Paper {
  var proposed = self
  lines = table_lines(screen)
  for (tank, rate) in [(6, 300), (7, 400), (8, 300)] {
    var level = @rows[0][tank]
    for at in 1..@rows.size {
      moved = number_in(lines[at], tank) else panic("that isn't a number")
      level += moved
      expect moved.abs() <= rate * @rows[at][0] and 0 <= level <= capacities[tank]
      proposed.rows[at][tank] = moved
    }
  }

  proposed
}

fn play(actions: [Action]) {
  var window = Window((80, 70))
  var paper = Paper.new(0), earlier = List<Paper>()
  _ = window.draw()
  for action in actions {
    before = paper
    paper.apply(action)
    var screen = window.press(keys_for(action)).text()
    if action is :propose(accepts, is_from_selection) and screen.lines()[0].contains("Proposal") {
      proposed = paper.with_ballast_from(screen)
      expect_shown(proposed, screen, screen.lines()[0], paper.row)
      expect_printed(paper, window.app)
      if is_from_selection { expect proposed.rows[..paper.row] == paper.rows[..paper.row] }
      expect screen.contains(" from stage {paper.row} on") == (is_from_selection and paper.row > 1)

      // The keys that edit are pressed too, and have to do nothing.
      answer = if accepts { "\r" } else { escape }
      screen = window.press("7ax[]tnubf{delete}{answer}").text()
      if accepts { paper = proposed }
    }

    if action is :undo {
      paper = earlier.pop() else copy before
    } else if (paper.rows, paper.exercise) != (before.rows, before.exercise) {
      earlier.push(before)
    }

    expect_shown(paper, screen, screen.lines()[0], paper.row)
  }

  expect_printed(paper, window.app)
}

fn expect_printed(paper: Paper, app: App) {
  printed = view.printout(app)
  expect_shown(paper, printed, printed.lines().last() else "", paper.rows.size - 1)
}

// The keys that do something else when no entry has been begun, in both alphabets.
const commands = "bftaxnuq[]?βφταχνθ;"

test "whatever is done, the screen and the printout match a table kept on paper" (
  actions: Actions,
) {
  set_time_limit(120s)
  play(actions)
}

test "the screen and the paper table match through every kind of edit, and back" {
  edits: List<Action> = [
    :next_plan,
    :go(1, 6),
    :enter(-437),
    :propose(false, true),
    :propose(true, true),
    :propose(false, false),
    :propose(true, false),
    :shortest_hours,
    :shortest_hours,
    :add,
    :go(0, -6),
    :enter(-1),
    :earlier,
    :later,
    :later,
    :go(-8, 0),
    :enter(17),
    :enter(6001),
    :go(1, 2),
    :delete,
    :type_and_cancel(5),
    :remove,
  ]

  play(edits + List.filled(edits.size, Action.undo))
}

test "a cell is set only to the number that all of the typing spells" (strokes: List<Stroke>) {
  var keys = "", typed = ""
  for stroke in strokes.first_items(5) {
    text = match stroke {
      :digit(digit) | :paste(digit) => "{digit}"
      :key(char) | :paste_other(char) => "{char}"
    }

    if stroke is :paste(_) | :paste_other(_) {
      keys += pasted(text)
      typed += unicode.trim(text)
    } else if not typed.is_empty() or not commands.contains(text) {
      keys += text
      typed += text
    }

    if typed.is_blank() { typed.clear() }
  }

  var paper = Paper.new(0)
  if typed.to_int() is some(number) { paper.write(number) }
  expect after_bursts(App.new(), ["{keys}\r"]).sheet.plan == paper.as_plan()
}
