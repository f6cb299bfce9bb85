// The page of help.
import ../test_helpers/keyboard { down, escape }
import ../test_helpers/screens { frame_after, screen_after }

test "the help fits the smallest window, and leaves the plan alone" {
  screen = screen_after("?")
  expect screen.contains("The stern is 3.50 to 8.00 m deep.") and screen.contains("undo, quit")
  expect not screen.contains("…")
  expect screen_after("?x5{down}{escape}") == screen_after("")
}

test "the help gives the loader, this plan's job and t" {
  screen = screen_after("?")
  expect screen.contains("one hold a stage, at 2000 t an hour. Changing holds adds 1 h.")
  expect screen.contains("t give every stage its fewest hours")
  expect screen.contains("30000 t within 19 h")
    and screen_after("nnn?").contains("18000 t within 11 h")
}

test "the help names the hour of changing holds with the limits" {
  expect screen_after("?")
    .contains("after every stage and after an hour of changing holds The stern is 3.50 to")
}

test "the help gives f, and every other key in full" {
  lines = frame_after("5f\r{escape}?").text().lines()
  expect lines[0] == "The ship and the loader"
    and lines[17..] == [
      "Keys                                b      propose ballast for the whole plan",
      "arrows     choose a cell            f      propose ballast from this stage on",
      "0-9 + -    type tons or hours       t      give every stage its fewest hours",
      "Enter Esc  set the cell, or cancel  a x    add a stage below, remove this one",
      "Delete     clear the cell           [ ]    load this grain earlier, or later",
      "Home End   the start, last stage    n u q  next practice plan, undo, quit",
      "escape back",
    ]
}
