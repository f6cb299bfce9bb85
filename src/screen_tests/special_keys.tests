// The other ways in which a key may arrive, and the keys that the program doesn't use.
import extra/term_ui as ui
import ../test_helpers/keyboard { ctrl_h, insert, right, shift_tab }
import ../test_helpers/screens { frame_after, screen_after }

test "Shift-Tab sets the entry, and goes back a cell" {
  expect screen_after("nn6000{shift_tab}").contains("1 6 +6000 ·")
  expect ui.highlighted_text(frame_after("nn6000{shift_tab}")) == "FAILS at stage 1\n6"
}

test "Ctrl-H erases a digit, or clears the cell" {
  corrected = "nn6000{shift_tab}{right}605{ctrl_h}0\r"
  expect screen_after(corrected).contains("1 6 +600 ·")
  expect screen_after("{corrected}-{insert}{ctrl_h}").contains("1 6 · · ")
}

test "the letters work on a Greek keyboard" {
  expect screen_after("νβ\rααχθ") == screen_after("nb\raaxu")
}

test "a message says that Insert dropped an entry or a proposal" {
  screen = screen_after("nn600\r-{insert}")
  expect screen.contains("1 6 +600 ·") and screen.contains("the entry was dropped.")
  expect screen_after("xxxb{insert}").contains("the proposal was dropped.")
}
