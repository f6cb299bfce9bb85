// Plays keys on the real screen and on a paper table, and compares the two after each one.
import ./limits
import ./plan { Plan, Stage }
import ./practice { exercises }
import ./test_helpers/screens { Window, after_bursts, app_after }
import ./test_helpers/keyboard {
  backspace, ctrl_a, ctrl_h, ctrl_l, delete, down, escape, f1, insert, left, mouse_click,
  mouse_wheel, pasted, right, shift_down, shift_tab, tab, up,
}
import ./view

// Each row has its hours and then its eight compartments. The start's hours are 0.
data Paper { rows: List<[Int; 9]>, row: Int = 1, column: Int = 1, exercise: Int }

fn Paper.new(exercise: Int) -> Paper {
  practice = exercises[exercise].plan
  var rows: List<[Int; 9]> = [[0; 9]]
  for at in 0..8 { rows[0][at + 1] = practice.start[at] }
  for stage in practice.stages {
    var row = [Int(stage.hours); 9]
    for at in 0..8 { row[at + 1] = stage.moves[at] }
    rows.push(row)
  }

  Paper { rows, exercise }
}

fn Paper.as_plan(self) -> Plan {
  var start = [0; 8], stages = List<Stage>()
  for at in 0..8 { start[at] = @rows[0][at + 1] }
  for row in @rows[1..] {
    var stage = Stage { hours: row[0] }
    for at in 0..8 { stage.moves[at] = row[at + 1] }
    stages.push(stage)
  }

  Plan { start, stages }
}

const capacities = [0, 6000, 6000, 6000, 6000, 6000, 2500, 4000, 2500]

fn Paper.write(edit self, number: Int) {
  is_allowed = match (@row, @column) {
    (0, _) => 0 <= number <= capacities[@column]
    (_, 0) => 1 <= number <= 99
    else => number.abs() <= 9999
  }

  if is_allowed { @rows[@row][@column] = number }
}

fn Paper.swap_grain(edit self, other: Int) {
  if @row == 0 or other < 1 or other >= @rows.size { return }
  (here, there) = (@rows[@row], @rows[other])
  for hold in 1..=5 {
    (@rows[@row][hold], @rows[other][hold]) = (there[hold], here[hold])
  }

  @row = other
}

// Gives each stage one more hour at a time, until its work is done.
fn Paper.count_hours(edit self) {
  if @rows[1..].any(row => row[1..6].count(tons => tons != 0) > 1) { return }
  for at in 1..@rows.size {
    var hours = 1
    loader_was_busy = at > 1 and @rows[at - 1][1..6] != [0, 0, 0, 0, 0]
    for place, rate in [2000, 2000, 2000, 2000, 2000, 300, 400, 300] {
      lost = if place < 5 and loader_was_busy and @rows[at - 1][place + 1] == 0 { 1 } else { 0 }
      while rate * (hours - lost) < @rows[at][place + 1].abs() { hours += 1 }
    }

    @rows[at][0] = hours
  }
}

type Typed = Int where -10_000 <= it <= 10_000
type Steps = Int where -8 <= it <= 8

type Action =
  | go(Steps, Steps)
  | enter(Typed)
  | type_and_cancel(Typed)
  | delete
  | add
  | remove
  | earlier
  | later
  | shortest_hours
  | next_plan
  | undo
  | propose(accepts: Bool, is_from_selection: Bool)

fn keys_for(action: Action) -> Text {
  match action {
    :go(rows, columns) => {
      (vertical, sideways) =
        (if rows < 0 { up } else { down }, if columns < 0 { left } else { right })
      vertical.repeat(rows.abs()) + sideways.repeat(columns.abs())
    }
    :enter(number) => "{number}\r{escape}"  // Escape drops an entry that was refused.
    :type_and_cancel(number) => "{number}{escape}"
    :delete => delete
    :add => "a"
    :remove => "x"
    :earlier => "["
    :later => "]"
    :shortest_hours => "t"
    :next_plan => "n"
    :undo => "u"
    :propose(_, is_from_selection) => if is_from_selection { "f" } else { "b" }
  }
}

fn Paper.apply(edit self, action: Action) {
  match action {
    :go(rows, columns) => {
      @row = (@row + rows).clamp(0, @rows.size - 1)
      @column = (@column + columns).clamp(0, 8)
    }
    :enter(number) => @write(number)
    :delete => @write(0)
    :add => {
      @row += 1
      @rows.insert(@row, [6, 0, 0, 0, 0, 0, 0, 0, 0])
    }
    :remove => if @row > 0 {
      _ = @rows.remove(@row)
      @row = min(@row, @rows.size - 1)
    }
    :earlier => @swap_grain(@row - 1)
    :later => @swap_grain(@row + 1)
    :shortest_hours => @count_hours()
    :next_plan => self = Paper.new((@exercise + 1) % 4)
    :type_and_cancel(_) | :undo | :propose(_, _) => {}
  }
}

// The table's lines below its headings, at 80 columns, where every character is one cell.
fn table_lines(screen: Str) -> List<List<Char>> {
  lines = screen.lines()
  headings = lines.find_where(line => line.starts_with("Stage h")) else panic("there's no table")
  lines[headings + 1..].map(line => line.pad_end(80).char_list())
}

// A cell's figure, without its mark. Column 9 is the total.
fn cell(line: [Char], column: Int) -> Text {
  end = 7 + 6 * column
  line[if column == 0 { 5 } else { end - 5 }..end].map(char => "{char}").join("").trim()
}

fn number_in(line: [Char], column: Int) -> Int? {
  if cell(line, column) is "·" | "" { 0 } else { cell(line, column).to_int() }
}

fn fitted(tons: Int) -> Text {
  if "{tons}".size > 5 { "#####" } else { "{tons}" }
}

// `verdict` is the line that says whether it passes, and the footer is for the row `selected`.
fn expect_shown(paper: Paper, screen: Str, verdict: Str, selected: Int) {
  lines = table_lines(screen)
  footer = lines[paper.rows.size]
  expect footer[0] == 'A'

  var aboard = [0; 9]
  for at, row in paper.rows {
    for column in 0..9 { expect number_in(lines[at], column) == row[column] }
    for column in 1..9 { aboard[column] += row[column] }
    expect cell(lines[at], 9) == fitted(aboard.sum())
    if at == selected {
      for column in 1..9 { expect cell(footer, column) == fitted(aboard[column]) }
    }
  }

  passes = limits.passes(paper.as_plan())
  expect verdict.contains("PASSES") == passes and verdict.contains("FAILS") != passes

  (wanted, allowed) = if paper.exercise == 3 { (18_000, 11) } else { (30_000, 19) }
  cargo = paper.rows[1..].sum(row => row[1..6].sum())
  hours = paper.rows.sum(row => row[0])
  is_ready = passes and cargo == wanted and aboard[6..] == [0, 0, 0] and hours <= allowed
  expect screen.contains(
    "\nCargo {cargo} of {wanted} t, ballast {aboard[6..].sum()} t, time {hours} of {allowed} h: "
      + if is_ready { "READY TO SAIL\n" } else { "NOT READY\n" }
  )
}

// Copies a proposal's ballast from the screen, and checks that the tanks and pumps can manage it.
fn Paper.with_ballast_from(self, screen: Str) -> Paper {
  var proposed = self
  lines = table_lines(screen)
  for (tank, rate) in [(6, 300), (7, 400), (8, 300)] {
    var level = @rows[0][tank]
    for at in 1..@rows.size {
      moved = number_in(lines[at], tank) else panic("that isn't a number")
      level += moved
      expect moved.abs() <= rate * @rows[at][0] and 0 <= level <= capacities[tank]
      proposed.rows[at][tank] = moved
    }
  }

  proposed
}

fn play(actions: [Action]) {
  var window = Window((80, 70))
  var paper = Paper.new(0), earlier = List<Paper>()
  _ = window.draw()
  for action in actions {
    before = paper
    paper.apply(action)
    var screen = window.press(keys_for(action)).text()
    if action is :propose(accepts, is_from_selection) and screen.lines()[0].contains("Proposal") {
      proposed = paper.with_ballast_from(screen)
      expect_shown(proposed, screen, screen.lines()[0], paper.row)
      expect_printed(paper, window.app)
      if is_from_selection { expect proposed.rows[..paper.row] == paper.rows[..paper.row] }
      expect screen.contains(" from stage {paper.row} on") == (is_from_selection and paper.row > 1)

      // The keys that edit are pressed too, and have to do nothing.
      answer = if accepts { "\r" } else { escape }
      screen = window.press("7ax[]tnubf{delete}{answer}").text()
      if accepts { paper = proposed }
    }

    if action is :undo {
      paper = earlier.pop() else copy before
    } else if (paper.rows, paper.exercise) != (before.rows, before.exercise) {
      earlier.push(before)
    }

    expect_shown(paper, screen, screen.lines()[0], paper.row)
  }

  expect_printed(paper, window.app)
}

fn expect_printed(paper: Paper, app: App) {
  printed = view.printout(app)
  expect_shown(paper, printed, printed.lines().last() else "", paper.rows.size - 1)
}

type Actions = List<Action> where it.size <= 30

test "whatever is done, the screen and the printout match a table kept on paper" (
  actions: Actions,
) {
  set_time_limit(120s)
  play(actions)
}

test "they match through every kind of edit, and back" {
  edits: List<Action> = [
    :next_plan,
    :go(1, 6),
    :enter(-437),
    :propose(false, true),
    :propose(true, true),
    :propose(false, false),
    :propose(true, false),
    :shortest_hours,
    :shortest_hours,
    :add,
    :go(0, -6),
    :enter(-1),
    :earlier,
    :later,
    :later,
    :go(-8, 0),
    :enter(17),
    :enter(6001),
    :go(1, 2),
    :delete,
    :type_and_cancel(5),
    :remove,
  ]

  play(edits + List.filled(edits.size, Action.undo))
}

type Digit = Int where 0 <= it <= 9
type Printable = Char where not it.is_unsafe_to_print()
type Stroke = digit(Digit) | key(Printable) | paste(Digit) | paste_other(Printable)

// The keys that do something else when no entry has been begun, in both alphabets.
const commands = "bftaxnuq[]?βφταχνθ;"

test "a cell is set only to the number that all of the typing spells" (strokes: List<Stroke>) {
  var keys = "", typed = ""
  for stroke in strokes.first_items(5) {
    text = match stroke {
      :digit(digit) | :paste(digit) => "{digit}"
      :key(char) | :paste_other(char) => "{char}"
    }

    if stroke is :paste(_) | :paste_other(_) {
      keys += pasted(text)
      typed += unicode.trim(text)
    } else if not typed.is_empty() or not commands.contains(text) {
      keys += text
      typed += text
    }

    if typed.is_blank() { typed.clear() }
  }

  var paper = Paper.new(0)
  if typed.to_int() is some(number) { paper.write(number) }
  expect after_bursts(App.new(), ["{keys}\r"]).sheet.plan == paper.as_plan()
}

// Whether Esc and these are how a terminal sends a key of the table's, or the mouse. Those that
// end in ~ or u go by their numbers, so some are left to a plain test.
fn may_spell_known_key(keys: Str) -> Bool {
  if keys.starts_with("[<") or (keys.starts_with("[M") and keys.size >= 5) { return true }
  rest = keys.strip_prefix("[") else keys.strip_prefix("O") else return false
  ending = rest.get(rest.bytes.skip(0, ascii_set("0123456789;:"))) else return false
  "ABCDFH~".has(ending)
    or keys.starts_with("[Z")
    or (ending == 'u' and rest[0] != 'u')
    or (ending == 'M' and keys[0] == 'O')
}

// The keys do what they would have after a pause, except that the first few may be lost with the
// Esc. A lone [ is never lost, or the b behind it would make the declined proposal again.
fn expect_escape_counts(app: App, keys: [Char]) {
  spelled = keys.map(char => "{char}")
  if may_spell_known_key(spelled.join("")) { return }
  rushed = after_bursts(app, [escape + spelled.join("")])
  expect List.filled_by(keys.size + 1, lost => lost).any(lost => {
    paused = after_bursts(app, [escape, spelled[lost..].join("")])
    lost != 1 and (rushed.sheet, rushed.mode) == (paused.sheet, paused.mode)
  })
}

// A short plan, with a half-typed entry or under a proposal.
fn awaiting_enter() -> App {
  app = app_after(each("xxx12", "xxxb"))
  expect app.mode is :typing(_) | :reviewing(_)
  app
}

// The keys that can follow Esc in a terminal's sequence.
const sequence_leads = "[O]P_^X"

type Ascii = u8 where 32 <= it <= 126
type Rushed = ascii(Ascii) | digit(Digit) | other(Printable) | enter

test "Esc counts, whatever keys come right behind it" (rest: List<Rushed>) {
  set_time_limit(120s)
  keys = rest.first_items(5).map(key => match key {
    :ascii(byte) => Char(byte)
    :digit(digit) => Char(u8(48 + digit))
    :other(char) => char
    :enter => '\r'
  })

  app = awaiting_enter()
  expect_escape_counts(app, keys)
  for lead in sequence_leads.chars { expect_escape_counts(app, [lead] + keys) }
}

test "Esc counts before any two keys that begin a sequence, and Enter" {
  app = awaiting_enter()
  for lead in sequence_leads.chars {
    for byte in 32..127 { expect_escape_counts(app, [lead, Char(u8(byte)), '\r']) }
  }
}

test "a special key that the table doesn't use counts as Esc" {
  app = awaiting_enter()

  // Insert, F5, Shift-Delete, Ctrl-Up, Shift-Enter and the cursor's position.
  for keys in ["[2~", "[15~", "[3;2~", "[1;5A", "[13;2u", "[5;5R"] {
    after = after_bursts(app, ["{escape}{keys}\r"])
    expect after.mode is :browsing and after.sheet == app.sheet
  }
}

// What terminals send behind an Esc for their special keys, with and without Shift, Alt or Ctrl.
fn special_keys() -> List<Text> {
  var found = List<Text>()
  for lead in ["[", "O", "[[", "[1;2", "[1;3", "[1;5"] {
    for letter in 'A'..='Z' { found += ["{lead}{letter}", "{lead}{letter.lower_ascii()}"] }
  }

  for number in 1..=34 { found += ["[{number}~", "[{number};2~", "[{number};5~"] }
  found
}

test "no special key loses an entry or a proposal without saying so" {
  app = awaiting_enter()
  lost = if app.mode is :typing(_) { "entry" } else { "proposal" }
  for keys in special_keys() {
    after = after_bursts(app, ["{escape}{keys}"])
    if after.mode is :browsing and after.sheet.plan == app.sheet.plan {
      expect after.notice.contains("the {lost} was dropped")
    }
  }

  expect after_bursts(app, [escape]).notice == ""
}

// Browsing, typing a good entry and a bad one, reviewing, reading the help and being asked to quit.
fn in_any_mode() -> App {
  after_bursts(App.new(), ["xxx{right}", each("", "12", "-", "b", "?", "q")])
}

test "Shift-Tab does just what Left does" {
  app = in_any_mode()
  shift_tab_by_number = "{escape}[9;2u"
  expect after_bursts(app, [each(shift_tab, shift_tab_by_number)]) == after_bursts(app, [left])
}

test "Backspace does the same however the terminal sends it" (actions: Actions) {
  edits = actions.filter(action => action is not :propose(_, _)).map(keys_for)
  app = after_bursts(in_any_mode(), [edits.join(""), each("", "605")])
  expect after_bursts(app, [ctrl_h]) == after_bursts(app, [backspace])
}

test "the mouse, Delete and Ctrl with another letter leave a proposal or an entry alone" {
  app = awaiting_enter()
  for keys in [mouse_click, mouse_wheel, delete, ctrl_a, ctrl_l] {
    after = after_bursts(app, [keys])
    expect (after.sheet, after.mode) == (app.sheet, app.mode)
  }
}

test "only y, n and Esc answer the question" (strokes: List<Stroke>, actions: Actions) {
  before = app_after("4000\r{down}{right}")
  var window = Window(app: before)
  _ = window.press(each("q", ";"))

  typed = strokes.map(stroke => match stroke {
    :digit(digit) => "{digit}"
    :key(char) => "{char}"
    :paste(digit) => pasted("{digit}y")
    :paste_other(char) => pasted("{char}")
  })

  others: List<Text> = ["\r", "q", ";", "Y", tab, backspace, f1, shift_down, insert]
  for keys in typed.first_items(10) + actions.map(keys_for) + others {
    if keys is "y" | "υ" | "n" | "ν" or keys.ends_with(escape) { continue }
    expect window.press(keys).text().contains("Quit? Nothing is saved.")
    expect not window.session.has_quit()
  }

  _ = window.press(each("n", "ν", escape))
  expect not window.session.has_quit()
    and window.app.mode is :browsing
    and window.app.sheet == before.sheet
  expect after_bursts(window.app, ["u"]).sheet == App.new().sheet
}

type Narrow = Int where 1 <= it <= 79
type Short = Int where 1 <= it <= 23
type SmallWindow = narrow(Narrow) | short(Short)

test "while the window is too small, nothing that's pressed changes anything" (
  small: SmallWindow,
  actions: Actions,
) {
  // Browsing, typing, reviewing, reading the help and being asked about quitting.
  opening = each("", "12", "nn6000\rb", "?", "q")
  var window = Window()
  _ = window.press(opening)
  expect opening.is_empty() or window.app.mode is not :browsing

  before = (window.app.sheet, window.app.mode)
  window.session.resize(match small {
    :narrow(columns) => (columns, 24)
    :short(rows) => (80, rows)
  })

  for keys in actions.map(keys_for) + ["\r"] {
    _ = window.press(keys)
    expect (window.app.sheet, window.app.mode) == before
  }
}
