// The loader's rules, and the hours that t sets.
import ../test_helpers/keyboard { down, home }
import ../test_helpers/screens { hours_after, screen_after }
import ../test_helpers/typed_plans { all_holds_at_once, entering }

fn five_short_stages() -> Text {
  "nn" + entering([
    [1, 0, 0, 2000, 0, 0, 0, 0, 0],
    [1, 0, 0, 2001, 0, 0, 0, 0, 0],
    [1, 0, 1, 0, 0, 0, 0, 0, 0],
    [1, 0, 0, 0, 0, 0, 0, -401, 0],
    [1, 0, 0, -2000, 0, 0, 0, 0, 0],
  ])
}

test "a stage that works several holds fails, and still shows its depths and bending" {
  screen = screen_after(all_holds_at_once())
  expect screen.contains("FAILS at stage 1 ")
  expect screen.contains("1 99 {"+6000!".repeat(5)}-2500 -4000 -2500 30000 7.92 7.61 73% ")
  expect screen.contains("by the stern. The loader works one hold at a time. b ballast")
}

test "a stage that outruns the loader fails, and says how long it needs" {
  (row, reason) = each(
    (2, "The loader needs 2 h for this stage."),
    (3, "The loader needs 2 h for this stage."),
    (4, "Mid tank's pump moves only 400 t in 1 h."),
  )
  screen = screen_after("{five_short_stages()}{home}{down.repeat(row)}")
  expect screen.contains("FAILS at stages 2, 3, 4 ")
    and screen.contains("stern. {reason} b ballast")
  expect screen.contains("2 1 · · +2001! · · · · · ") and screen.contains("3 1 · +1! · · · · · · ")
}

test "t sets the shortest hours, and one u undoes it however often it was pressed" {
  expect hours_after(each("t", "τ")) == [3, 4, 4, 4, 4]
  expect screen_after("t").contains(
    "FAILS at stages 1, 2, 3, 4 Cargo 30000 of 30000 t, ballast 0 t, time 19 of 19 h: NOT READY"
  )
  expect hours_after("tτu") == [6, 6, 6, 6, 6] and screen_after("tτu") == screen_after("")
}

test "t lengthens the stages that are too short" {
  expect hours_after("{five_short_stages()}t") == [1, 2, 2, 2, 1]
  expect screen_after("{five_short_stages()}t")
    .contains("PASSES Cargo 2002 of 30000 t, ballast 8599 t, time 8 of 19 h: NOT READY")
  expect screen_after("{five_short_stages()}tb").contains("The plan passes as it is.")
}

test "t changes nothing while a stage works several holds" {
  expect hours_after("{all_holds_at_once()}t") == [99]
  expect screen_after("{all_holds_at_once()}t").contains("while stage 1 works several holds.")
  expect hours_after("{down}1\rt") == [6, 6, 6, 6, 6]
}
