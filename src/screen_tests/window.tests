// Windows of different sizes.
import ../practice { exercises }
import ../test_helpers/random_keys { Actions, keys_for }
import ../test_helpers/screens { Window, frame_after, screen_after }

type Narrow = Int where 1 <= it <= 79
type Short = Int where 1 <= it <= 23
type SmallWindow = narrow(Narrow) | short(Short)

test "the smallest window opens with both pictures, the start and all five stages" {
  screen = screen_after("")
  for shown in [
    "3.15 m!", "6.31 m", "ballast Aft", "hog limit", "sag limit", "Start 0", "After 1",
  ] {
    expect screen.contains(shown)
  }

  for total in [13_200, 17_400, 21_600, 25_800, 30_000] { expect screen.contains("-500 {total} ") }
}

test "a window wider than 116 columns shows nothing more" {
  (wide, widest_used) = (frame_after("", (200, 40)), frame_after("", (116, 40)))
  expect wide.text().lines().map(line => line.trim_end())
    == widest_used.text().lines().map(line => line.trim_end())
}

test "a small window asks for more room" {
  expect frame_after("", each((79, 24), (80, 23))).text().contains("at least 80 by 24")
}

test "a small window doesn't accept a proposal that it can't show, but q still quits" {
  var window = Window((79, 24))
  _ = window.press("b\rq")
  expect window.app.sheet.plan == exercises[0].plan and window.session.has_quit()
}

test "while the window is too small, nothing that's pressed changes anything" (
  small: SmallWindow,
  actions: Actions,
) {
  // Browsing, typing, reviewing, reading the help and being asked about quitting.
  opening = each("", "12", "nn6000\rb", "?", "q")
  var window = Window()
  _ = window.press(opening)
  expect opening.is_empty() or window.app.mode is not :browsing

  before = (window.app.sheet, window.app.mode)
  window.session.resize(match small {
    :narrow(columns) => (columns, 24)
    :short(rows) => (80, rows)
  })

  for keys in actions.map(keys_for) + ["\r"] {
    _ = window.press(keys)
    expect (window.app.sheet, window.app.mode) == before
  }
}
