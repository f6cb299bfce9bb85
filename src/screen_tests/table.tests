// The table's figures, and moving about in it.
import extra/tui
import ../sheet { Sheet }
import ../test_helpers/keyboard { down, end, home, left, page_down, page_up, right, up }
import ../test_helpers/screens { Window, app_after, frame_after, screen_after }

// Adds up the table's entries one at a time, as a trainee would.
fn tons_entered(sheet: Sheet) -> Int {
  var tons = sheet.plan.start.sum()
  for stage in sheet.plan.stages[..sheet.row] {
    for moved in stage.moves { tons += moved }
  }

  tons
}

// The row under the stages, in the smallest window.
fn footer_after(typed: Str) -> Text { frame_after(typed).text().lines()[20].trim_end() }

test "the table shows each stage's entries, results and flags" {
  screen = screen_after("")
  expect screen.contains("Stage h No.5 No.4 No.3 No.2 No.1 Aft Mid Fore Total Stern Bow Bend")
  expect screen.contains("Start 0 0 0 0 0 2500 4000 2500 9000 4.66 3.27 53%")
  expect screen.contains("1 6 · · · · +6000 -500 -800 -500 13200 3.15! 6.31 103%!")
  expect screen.contains("FAILS at stages 1, 2, 3, 4")
}

test "the selected stage's contents and problems are below the table" {
  screen = screen_after(down)
  expect screen.contains("hogs 78%") and screen.contains("at 70 m")
  expect screen.contains("After 2 0 0 0 6000 6000 1500 2400 1500")
  expect screen.contains("The stern is shallower than 3.50 m. The bow is deeper than 8.00 m.")
}

test "the selection stops at the table's edges" {
  expect screen_after(up.repeat(3) + left.repeat(3))
    .contains("Start: 1.39 m down by the stern. Within every limit.")
  expect screen_after(end + down + right.repeat(20)).contains("Stage 5:")
  expect screen_after(end + home).contains("Start:")
}

test "a long plan scrolls to the selected stage" {
  screen = screen_after("a".repeat(60))
  expect screen.contains(" 61 6 · ") and screen.contains("above") and not screen.contains("Start 0")
}

test "Page Down and Page Up move five rows, and the footer counts the rows out of sight" {
  at_five = "nn{"a".repeat(11)}{home}{page_down}"
  expect app_after(at_five).sheet.row == 5
  expect footer_after(at_five).starts_with("After 5 ")
    and footer_after(at_five).ends_with(" 2 above, 5 below")

  at_end = at_five + page_down.repeat(2)
  expect app_after(at_end).sheet.row == 12 and app_after(at_end + page_up).sheet.row == 7

  at_start = at_end + page_up.repeat(3)
  expect app_after(at_start).sheet.row == 0
  expect footer_after(at_start).starts_with("At start ")
    and footer_after(at_start).ends_with(" 0 above, 7 below")
}

test "whatever keys are pressed, the selected row shows the tons entered" (
  choices: List<u8>,
  extra_columns: u8,
  extra_rows: u8,
) {
  var window = Window((80 + extra_columns % 60, 24 + extra_rows % 30))
  typing = "0123456789+-.,ο".char_list().map(char => tui.Event.key(:char(char), :plain))
  _ = window.draw()
  for choice in choices.first_items(40) {
    events = window.session.active_events() + typing
    window.session.send_event(events[choice % events.size])
    frame = window.draw()
    app = window.app
    total = "{tons_entered(app.shown_sheet())}"
    if app.mode is :reading_help { continue }
    label = if app.sheet.row == 0 { "Start" } else { "{app.sheet.row}".pad_start(4) + " " }
    line = frame.text().lines().first_where(line => line.starts_with(label)) else ""
    cells = line.replace("*", " ").replace("!", " ")
    expect cells.words().list().reversed().get(3)
      == if total.size < (min(frame.columns, 116) - 8) / 12 { total } else { "#####" }
  }
}
