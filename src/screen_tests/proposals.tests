// The proposals that b makes.
import ../test_helpers/keyboard { delete, down, escape, left }
import ../test_helpers/screens { app_after, ballast_after, hours_after, screen_after }
import ../test_helpers/typed_plans { all_holds_at_once }

test "b shows a proposal beside the trainee's figures, and Escape drops it" {
  screen = screen_after("nb{down}")
  expect screen.contains("Proposal PASSES") and screen.contains("+6000 · -500 -800 +300*")
  expect screen.contains("the plan passes. Stage 2 had Fore -500.")
  expect screen_after("b").contains("Stage 1 had Aft -500, Mid -800, Fore -500.")
  expect screen_after("nb{escape}{down}") == screen_after("n{down}")
}

test "Enter accepts a proposal, and u takes it back" {
  expect screen_after("nb\r").contains("poor ballast PASSES")
  expect screen_after("nb\ru{down}") == screen_after("n{down}")
  expect screen_after("nb\rb").contains("The plan passes as it is.")
}

test "the arrows move under a proposal, with no pause between the keys" {
  screen = screen_after("b{down}{down}\r")
  expect screen.contains("Filled from the bow FAILS at stage 4") and screen.contains("After 3")
  expect screen.contains("1 6 · · · · +6000 -200 -900 -1500")
}

test "the plan can't be edited under a proposal" {
  expect screen_after("nb5ax]n{delete}u{escape}{down}") == screen_after("n{down}")
}

test "a proposal empties the tanks, and leaves the hours alone" {
  expect hours_after("nb\r") == [6, 6, 6, 6, 6]
  expect screen_after("nb\r")
    .contains("PASSES Cargo 30000 of 30000 t, ballast 0 t, time 30 of 19 h: NOT READY")
}

test "a proposal says when ballast isn't enough" {
  expect screen_after("b").contains("Proposal FAILS at stage 4")
  expect screen_after("b").contains("aren't enough. Try another order of holds")
  expect screen_after("b\rb").contains("No better ballast was found.")
  expect screen_after("1\rb").contains("the grain doesn't fit at stage 5.")
  expect screen_after("xxxxx6000\rb").contains("The starting load is yours to correct.")
}

test "where no ballast passes, b proposes the one that fails least" {
  expect screen_after("tb\r")
    .contains("FAILS at stages 3, 4 Cargo 30000 of 30000 t, ballast 1100 t")
  expect ballast_after("tb\r") == [
    (-100, -500, -900),
    (100, -1300, -1200),
    (-300, -1200, -400),
    (-900, -1000, 0),
    (-900, 0, 700),
  ]
}

test "b changes nothing where only the loader fails, and says that ballast can't mend it" {
  expect app_after("{all_holds_at_once()}b\r").sheet == app_after(all_holds_at_once()).sheet
  expect screen_after("{all_holds_at_once()}b").contains(
    "No better ballast was found. The loader fails stage 1, and ballast can't mend that. b ballast"
  )
}

test "whatever else b answers, it names the stages that the loader fails" {
  warning = "The loader fails stage 1, and ballast can't mend that."
  (typed, answer) = each(
    ("n{left}2\rb", "aren't enough. {warning}"),
    ("{left}2\rb", "aren't enough. {warning} Try another order of holds"),
    ("{left}2\rb\rb", "No better ballast was found. {warning} Try another order of holds"),
    ("1\rb", "the grain doesn't fit at stage 5. {warning}"),
  )
  screen = screen_after(typed)
  expect screen.contains(answer) and not screen.lower_ascii().contains("passes")
}
