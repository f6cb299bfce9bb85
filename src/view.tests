// A Session runs the view with no terminal.
import extra/tui { Frame }

const up = "\x1b[A"
const down = "\x1b[B"
const right = "\x1b[C"
const left = "\x1b[D"
const home = "\x1b[H"
const end = "\x1b[F"

fn frame_after(typed: Str, size: (Int, Int) = (80, 24)) -> Frame {
  var app = App.new(), session = ui.Session.new(size)
  _ = session.render((edit provider) => with ui.View = edit provider { show(edit app) })
  session.send_keys(typed, uses_alt: false)
  session.render((edit provider) => with ui.View = edit provider { show(edit app) })
}

// The screen's words, with one space between each two, whatever line they're on.
fn screen_after(typed: Str) -> Text { frame_after(typed).text().words().list().join(" ") }

test "the table shows each stage's entries, results and flags" {
  screen = screen_after("")
  expect screen.contains("Stage h No.5 No.4 No.3 No.2 No.1 Aft Mid Fore Total Stern Bow Bend")
  expect screen.contains("Start 0 0 0 0 0 2500 4000 2500 9000 4.66 3.27 53%")
  expect screen.contains("1 6 · · · · +6000 -500 -800 -500 13200 3.15! 6.31 103%!")
  expect screen.contains("FAILS at stages 1, 2, 3, 4")
}

test "the selected stage's contents and problems are below the table" {
  screen = screen_after(down)
  expect screen.contains("After 2 0 0 0 6000 6000 1500 2400 1500")
  expect screen.contains("The stern is shallower than 3.50 m. The bow is deeper than 8.00 m.")
}

test "the selection stops at the table's edges" {
  expect screen_after(up.repeat(3) + left.repeat(3))
    .contains("Start: 1.39 m down by the stern. Within every limit.")
  expect screen_after(end + down + right.repeat(20)).contains("Stage 5:")
  expect screen_after(end + home).contains("Start:")
}

test "a small window asks for more room" {
  expect frame_after("", each((79, 24), (80, 23))).text().contains("at least 80 by 24")
}
