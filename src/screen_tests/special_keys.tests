// The other ways in which a key may arrive, and the keys that the program doesn't use.
import extra/term_ui as ui
import ../app { App }
import ../test_helpers/keyboard {
  backspace, ctrl_a, ctrl_h, ctrl_l, delete, escape, insert, left, mouse_click, mouse_wheel, right,
  shift_tab,
}
import ../test_helpers/random_keys { Actions, keys_for }
import ../test_helpers/screens { after_bursts, awaiting_enter, frame_after, screen_after }

// What terminals send behind an Esc for their special keys, with and without Shift, Alt or Ctrl.
fn special_keys() -> List<Text> {
  var found = List<Text>()
  for lead in ["[", "O", "[[", "[1;2", "[1;3", "[1;5"] {
    for letter in 'A'..='Z' { found += ["{lead}{letter}", "{lead}{letter.lower_ascii()}"] }
  }

  for number in 1..=34 { found += ["[{number}~", "[{number};2~", "[{number};5~"] }
  found
}

// Browsing, typing a good entry and a bad one, reviewing, reading the help and being asked to quit.
fn in_any_mode() -> App {
  after_bursts(App.new(), ["xxx{right}", each("", "12", "-", "b", "?", "q")])
}

test "Shift-Tab sets the entry, and goes back a cell" {
  expect screen_after("nn6000{shift_tab}").contains("1 6 +6000 ·")
  expect ui.highlighted_text(frame_after("nn6000{shift_tab}")) == "FAILS at stage 1\n6"
}

test "Shift-Tab does just what Left does" {
  app = in_any_mode()
  shift_tab_by_number = "{escape}[9;2u"
  expect after_bursts(app, [each(shift_tab, shift_tab_by_number)]) == after_bursts(app, [left])
}

test "Ctrl-H erases a digit, or clears the cell" {
  corrected = "nn6000{shift_tab}{right}605{ctrl_h}0\r"
  expect screen_after(corrected).contains("1 6 +600 ·")
  expect screen_after("{corrected}-{insert}{ctrl_h}").contains("1 6 · · ")
}

test "Backspace does the same however the terminal sends it" (actions: Actions) {
  edits = actions.filter(action => action is not :propose(_, _)).map(keys_for)
  app = after_bursts(in_any_mode(), [edits.join(""), each("", "605")])
  expect after_bursts(app, [ctrl_h]) == after_bursts(app, [backspace])
}

test "the letters work on a Greek keyboard" {
  expect screen_after("νβ\rααχθ") == screen_after("nb\raaxu")
}

test "a special key that the table doesn't use counts as Esc" {
  app = awaiting_enter()

  // Insert, F5, Shift-Delete, Ctrl-Up, Shift-Enter and the cursor's position.
  for keys in ["[2~", "[15~", "[3;2~", "[1;5A", "[13;2u", "[5;5R"] {
    after = after_bursts(app, ["{escape}{keys}\r"])
    expect after.mode is :browsing and after.sheet == app.sheet
  }
}

test "a message says that Insert dropped an entry or a proposal" {
  screen = screen_after("nn600\r-{insert}")
  expect screen.contains("1 6 +600 ·") and screen.contains("the entry was dropped.")
  expect screen_after("xxxb{insert}").contains("the proposal was dropped.")
}

test "no special key loses an entry or a proposal without saying so" {
  app = awaiting_enter()
  lost = if app.mode is :typing(_) { "entry" } else { "proposal" }
  for keys in special_keys() {
    after = after_bursts(app, ["{escape}{keys}"])
    if after.mode is :browsing and after.sheet.plan == app.sheet.plan {
      expect after.notice.contains("the {lost} was dropped")
    }
  }

  expect after_bursts(app, [escape]).notice == ""
}

test "the mouse, Delete and Ctrl with another letter leave a proposal or an entry alone" {
  app = awaiting_enter()
  for keys in [mouse_click, mouse_wheel, delete, ctrl_a, ctrl_l] {
    after = after_bursts(app, [keys])
    expect (after.sheet, after.mode) == (app.sheet, app.mode)
  }
}
