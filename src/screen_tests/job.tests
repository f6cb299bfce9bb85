// The line about the job.
import ../test_helpers/keyboard { down, end, escape, home, left, right, up }
import ../test_helpers/screens { app_after, hours_after, screen_after }
import ../test_helpers/typed_plans { pouring, ready_in_full, timed_part_cargo }
import ../view { printout }

test "the line about the job is the same at every row, and stays through an entry or a question" {
  screen = screen_after(home + down.repeat(each(0..=5)) + each("", "12", "q", "u"))
  expect screen.contains("Cargo 30000 of 30000 t, ballast 0 t, time 30 of 19 h: NOT READY")
}

test "grain that's aboard at the start isn't cargo" {
  screen = screen_after("nn{up}{"6000{right}".repeat(5)}{"0{right}".repeat(3)}")
  expect screen.contains("PASSES Cargo 0 of 30000 t, ballast 0 t, time 6 of 19 h: NOT READY")
}

test "the part cargo has its own job, which undo brings back" {
  expect screen_after(each("nnn", "nnnnu"))
    .contains("Part cargo PASSES Cargo 0 of 18000 t, ballast 9000 t, time 6 of 11 h: NOT READY")
}

test "t and b make the better order ready to sail, and one more hour spoils that" {
  expect screen_after("ntb").contains("Proposal PASSES {ready_in_full}")
  expect screen_after("ntb\r").contains("poor ballast PASSES {ready_in_full}")

  late = "ntb\r{end}{left}5\r"
  expect screen_after(late)
    .contains("PASSES Cargo 30000 of 30000 t, ballast 0 t, time 20 of 19 h: NOT READY")
  expect printout(app_after("{late}uqy")).ends_with("\n{ready_in_full}\nPASSES")
}

test "a passing part cargo gets a proposal that makes it ready to sail" {
  timed = timed_part_cargo([4, 1, 3])
  laden = "Cargo 18000 of 18000 t, ballast 9000 t, time 11 of 11 h: NOT READY"
  ready = "Cargo 18000 of 18000 t, ballast 0 t, time 11 of 11 h: READY TO SAIL"
  expect hours_after(timed) == [3, 4, 4] and screen_after(timed).contains("PASSES {laden}")
  expect screen_after("{timed}b").contains("Proposal PASSES {ready}")
  expect printout(app_after("{timed}b")).ends_with("\n{laden}\nPASSES")
  expect screen_after("{timed}b\r").contains("Part cargo PASSES {ready}")
  expect screen_after("{timed}b\rn")
    .contains("bow FAILS at stages 1, 2, 3, 4 Cargo 30000 of 30000 t, ballast 0 t, time 30 of 19 h")
  expect screen_after("{timed}b\rnu").contains("Part cargo PASSES {ready}")
}

test "the shortest hours may be too few for the ballast that an order of holds needs" {
  stages = [5, 1, 2, 3, 4].map(hold => (hold, 6, -500, -800, -500))
  hurried = "nn{pouring(stages)}tb\r"
  expect screen_after(hurried).contains("Your own plan FAILS at stages 1, 2 Cargo")

  four_hours_each = "{hurried}{home}{down}{left.repeat(8)}4\rb\r"
  expect screen_after(four_hours_each).contains("Your own plan FAILS at stage 2 Cargo")
  expect screen_after("{four_hours_each}{down}5\rb\r")
    .contains("plan PASSES Cargo 30000 of 30000 t, ballast 0 t, time 21 of 19 h: NOT READY")
}

test "the steps in README.md lead from the opening plan to one that's ready to sail" {
  asked = "{down}b"
  expect screen_after(asked).contains("Proposal FAILS at stage 4 ")

  reordered = "{asked}{escape}nb\r"
  expect screen_after(reordered)
    .contains("PASSES Cargo 30000 of 30000 t, ballast 0 t, time 30 of 19 h: NOT READY")
  expect screen_after("{reordered}utb\r").contains("poor ballast PASSES {ready_in_full}")
}
