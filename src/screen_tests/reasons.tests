// The sentences under the table, and the room that they take.
import ../limits
import ../plan { Hours, Move }
import ../test_helpers/keyboard { down, end, left, pasted, right, up }
import ../test_helpers/screens { Window, app_after, frame_after, screen_after, single_spaced }
import ../words

type FewStages = Int where 1 <= it <= 8

// Enters the same stage `count` times, and checks the screen with the last one selected.
fn expect_every_reason_shown(hours: Hours, moves: [Move; 8], count: Size, size: (Int, Int)) {
  var app = app_after("nnx")
  for _ in 0..count {
    app.add_stage()
    app.move_selection(0, -8)
    for number in [Int(hours)] + moves.map(tons => Int(tons)) {
      app.type_text("{number}")
      app.move_selection(0, 1)
    }
  }

  entered = app.sheet
  var window = Window(size, app)
  frame = window.draw()
  screen = single_spaced(frame.text())
  condition = limits.conditions(entered.plan)[count]
  for found in condition.problems {
    expect screen.contains(words.problem(found, entered.plan, count, condition))
  }

  expect frame.text().lines().any(line => line.starts_with("{count}".pad_start(4) + " "))
  expect screen.contains(" of 19 h: NOT READY")
  expect screen.ends_with("? help q quit") and window.app.sheet == entered
}

test "all six problems of a stage can be read" {
  expect screen_after("{down}{left}1\r").contains(
    "The stern is shallower than 3.50 m. The bow is deeper than 8.00 m. "
      + "Aft tank's pump moves only 300 t in 1 h. Mid tank's pump moves only 400 t in 1 h. "
      + "Fore tank's pump moves only 300 t in 1 h. The loader needs 4 h for this stage. b ballast"
  )
}

test "all twelve problems of a stage can be read, and the plan is as entered" {
  screen = screen_after("nn{left}1{"{right}9999".repeat(8)}\r")
  for hold in 1..=5 { expect screen.contains("Hold {hold} is 3999 t over full.") }
  for (tank, tons) in [("Aft", 300), ("Mid", 400), ("Fore", 300)] {
    expect screen.contains("{tank} tank is 9999 t over full.")
    expect screen.contains("{tank} tank's pump moves only {tons} t in 1 h.")
  }

  expect screen.contains("The loader works one hold at a time.")
  expect screen.contains("Start 0 0 0 0 0 2500 4000 2500 9000")
  expect screen.contains("1 1 {"+9999!".repeat(8)}88992")
  expect screen.contains("Cargo 49995 of 30000 t, ballast 38997 t, time 1 of 19 h: NOT READY")
}

test "a stage that doesn't fit has no pictures, and says what's over full" {
  screen = screen_after("1\r{end}")
  expect screen.contains(
    "NOT READY There's no picture, since a compartment is over full or below empty. ─"
  )
  expect screen.contains("After 5 6001!")
  expect screen.contains("Stage 5: can't be loaded. Hold 5 is 1 t over full. b ballast")
}

test "every reason why a stage fails is on the screen, with the stage's own row" (
  hours: Hours,
  moves: [Move; 8],
  count: FewStages,
  extra_columns: u8,
  extra_rows: u8,
) {
  size = each((80, 24), (80 + extra_columns % 60, 24 + extra_rows % 30))
  expect_every_reason_shown(hours, moves, count, size)
}

test "the longest reasons fit the smallest window" {
  expect_every_reason_shown(24, [each(9999, -9999); 8], 101, (80, 24))

  // The ship is afloat here, so it breaks the limits on depth and bending too.
  expect_every_reason_shown(1, [0, 0, 0, 6000, 6000, -2500, -4000, -400], 1, (80, 24))
}

test "sentences that fit take two lines, and leave the table all of its rows" {
  lines = frame_after(each("", up, down, "5", "q")).text().lines()
  expect lines[19].starts_with("   5  6") and lines[20].starts_with("A") and lines.size == 24
}

test "a long entry leaves room for its hint, and never pushes out its own row" {
  expect screen_after("{right.repeat(6)}{"1".repeat(70)}").contains("up to 2400 t in 6 h.")
  expect screen_after(pasted("1\n".repeat(500))).contains("1 6 ##### · · · +6000")
}
