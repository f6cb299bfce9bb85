// The question about quitting.
import extra/term_ui as ui
import ../test_helpers/keyboard { escape }
import ../test_helpers/screens { frame_after, screen_after }

test "q asks before it quits, and names the keys that answer" {
  screen = screen_after(each("q", ";", "q200\rq"))
  expect screen.ends_with("Quit? Nothing is saved. y quit n go back escape go back")
}

test "going back from the question keeps the plan, the selected cell and undo" {
  frame = frame_after("q200\rq{escape}")
  expect frame.runs() == frame_after("").runs() and ui.highlighted_text(frame).contains("·")

  keys = "4000\r{each(";n", ";ν", "q{escape}")}"
  expect screen_after(keys).contains("Filled from the bow")
  expect screen_after(keys).contains("1 6 +4000! ·")
  expect frame_after("{keys}u").runs() == frame_after("").runs()
}

test "q doesn't ask in an entry, under a proposal or on the help page" {
  expect screen_after("1q").contains("1q_") and screen_after("?q") == screen_after("")
  expect screen_after("xxbq") == screen_after("xxb") and screen_after("xxb").contains("Proposal")
}
