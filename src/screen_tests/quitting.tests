// The question about quitting.
import extra/term_ui as ui
import ../app { App }
import ../test_helpers/keyboard {
  backspace, down, escape, f1, insert, pasted, right, shift_down, tab,
}
import ../test_helpers/random_keys { Actions, Stroke, keys_for }
import ../test_helpers/screens { Window, after_bursts, app_after, frame_after, screen_after }

test "q asks before it quits, and names the keys that answer" {
  screen = screen_after(each("q", ";", "q200\rq"))
  expect screen.ends_with("Quit? Nothing is saved. y quit n go back escape go back")
}

test "going back from the question keeps the plan, the selected cell and undo" {
  frame = frame_after("q200\rq{escape}")
  expect frame.runs() == frame_after("").runs() and ui.highlighted_text(frame).contains("·")

  keys = "4000\r{each(";n", ";ν", "q{escape}")}"
  expect screen_after(keys).contains("Filled from the bow")
  expect screen_after(keys).contains("1 6 +4000! ·")
  expect frame_after("{keys}u").runs() == frame_after("").runs()
}

test "q doesn't ask in an entry, under a proposal or on the help page" {
  expect screen_after("1q").contains("1q_") and screen_after("?q") == screen_after("")
  expect screen_after("xxbq") == screen_after("xxb") and screen_after("xxb").contains("Proposal")
}

test "only y, n and Esc answer the question" (strokes: List<Stroke>, actions: Actions) {
  before = app_after("4000\r{down}{right}")
  var window = Window(app: before)
  _ = window.press(each("q", ";"))

  typed = strokes.map(stroke => match stroke {
    :digit(digit) => "{digit}"
    :key(char) => "{char}"
    :paste(digit) => pasted("{digit}y")
    :paste_other(char) => pasted("{char}")
  })

  others: List<Text> = ["\r", "q", ";", "Y", tab, backspace, f1, shift_down, insert]
  for keys in typed.first_items(10) + actions.map(keys_for) + others {
    if keys is "y" | "υ" | "n" | "ν" or keys.ends_with(escape) { continue }
    expect window.press(keys).text().contains("Quit? Nothing is saved.")
    expect not window.session.has_quit()
  }

  _ = window.press(each("n", "ν", escape))
  expect not window.session.has_quit()
    and window.app.mode is :browsing
    and window.app.sheet == before.sheet
  expect after_bursts(window.app, ["u"]).sheet == App.new().sheet
}
