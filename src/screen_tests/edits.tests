// The keys that change the plan at one press, and undo.
import ../test_helpers/keyboard { delete, down, end, left, right, tab, up }
import ../test_helpers/screens { hours_after, screen_after }

test "Delete clears a cell, and u undoes each change in turn" {
  expect screen_after("{right.repeat(4)}{delete}").contains("1 6 · · · · · -500")
  expect screen_after("5\r{down}7\ru") == screen_after("5\r{down}")
  expect screen_after("5\r{down}7\ruu") == screen_after("")
  expect screen_after("{delete}u").contains("There's nothing to undo.")
}

test "a adds a stage after the selected one, and x removes it" {
  expect screen_after("a").contains("103%! 2 6 · · · · · · · · 13200 3.15! 6.31 103%! 3 6")
  expect screen_after("ax{up}") == screen_after("")
  expect screen_after("{up}x").contains("The start can't be removed.")
}

test "a plan may have no stages at all" {
  expect screen_after("xxxxx").contains("PASSES") and screen_after("xxxxxa").contains("Stage 1:")
}

test "the brackets load a stage's grain earlier or later" {
  expect screen_after("{right.repeat(5)}-9\r]").contains("1 6 · · · +6000 · -9 -800 -500")
  expect screen_after("]").contains("2 6 · · · · +6000 -500")
  expect screen_after("][") == screen_after("")
  expect screen_after(each("[", "{up}]", "{end}]")).contains("only change places with another")
}

test "a bracket that changes no entry moves the selection, and adds nothing to undo" {
  longer = "nna{left}9\r"
  expect screen_after("{longer}[").contains("Stage 1:")
  expect hours_after("{longer}[") == [6, 9] and hours_after("{longer}{each("[", "[]")}u") == [6, 6]
}

test "n goes round the practice plans, and can be undone" {
  expect screen_after("n").contains("Better order") and screen_after("nn").contains("Your own plan")
  expect screen_after("nnn").contains("Part cargo")
  expect screen_after("nnnn").contains("Filled from the bow")
  expect screen_after("5\rnu") == screen_after("5\r")
  expect screen_after("nnnu").contains("Your own plan")  // Part cargo begins with the same entries.
}

test "n says how to get the last plan back" {
  expect screen_after("nn100{tab}200{tab}300\rn")
    .contains("This is another practice plan. Press u to get the last one back.")
}
