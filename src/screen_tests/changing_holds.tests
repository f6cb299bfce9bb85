// The hour in which the loader changes holds.
import ../test_helpers/keyboard { down, home, left, right, up }
import ../test_helpers/screens { app_after, screen_after, table_after }
import ../test_helpers/typed_plans { entering, pouring, ready_in_full, timed_part_cargo }
import ../view { printout }

fn hurried_part_cargo(last_hours: Int = 4, last_aft: Int = -1000) -> Text {
  "nnn" + pouring([
    (3, 3, -900, -1200, -900),
    (1, 4, -600, -1600, -1200),
    (4, last_hours, last_aft, -1200, -400),
  ])
}

test "a stern that's too shallow while the loader changes holds fails its stage, and b mends it" {
  typed = "nn"
    + pouring([
      (2, 3, -500, -800, -900),
      (1, 4, 500, -800, -1000),
      (5, 4, -1200, -800, -500),
      (4, 4, -800, -800, -100),
      (3, 4, -500, -800, 0),
    ])
    + up.repeat(2)
  not_ready = "Cargo 30000 of 30000 t, ballast 0 t, time 19 of 19 h: NOT READY"
  screen = screen_after(typed)
  expect screen.contains("FAILS at stage 3 {not_ready}")
  expect table_after(typed)[3] == "3 4!+6000 · · · · -1200 -800 -500 21000 5.91 6.36 100%"
  expect screen.contains("5.91 m ") and screen.contains("6.36 m ") and screen.count("!") == 1
  expect screen.contains(
    "bow. While the loader changes holds, the stern is only 3.33 m deep. b ballast"
  )

  printed = printout(app_after(typed))
  expect printed.contains("\n   3  4!+6000 ") and printed.count("!") == 1
  expect printed.ends_with("\n{not_ready}\nFAILS at stage 3")
  expect screen_after("{typed}b\r").contains("plan PASSES {ready_in_full}")
}

test "bending that's too hard while the loader changes holds fails its stage" {
  var typed = "nt{home}"
  for (mid, fore) in [(-1200, -500), (-1400, 300), (-800, -1200), (-600, -600), (0, -500)] {
    typed += "{down}{right.repeat(8)}{fore}{left}{mid}\r"
  }

  typed += up.repeat(2)
  screen = screen_after(typed)
  expect screen.contains(
    "FAILS at stage 3 Cargo 30000 of 30000 t, ballast 0 t, time 19 of 19 h: NOT"
  )
  expect table_after(typed)[3].starts_with("3 4!") and table_after(typed)[3].ends_with(" 77%")
  expect screen.contains("While the loader changes holds, the hull sags to 104% of its limit.")
}

test "a stage that fails both while the loader changes holds and at its end gives both" {
  typed = "nn" + pouring([(1, 3, -500, -800, -500), (2, 4, -1200, -800, -500)])
  expect table_after(typed)[2] == "2 4! · · · +6000 · -1200 -800 -500 16700 2.30! 8.42! 71%"
  expect screen_after(typed).contains(
    "Stage 2: 6.11 m down by the bow. The stern is shallower than 3.50 m. "
      + "The bow is deeper than 8.00 m. "
      + "While the loader changes holds, the stern is only 2.97 m deep. b ballast"
  )
}

test "while the loader changes holds, a pump moves only what it can't in the other hours" {
  for (aft, stern) in [(-1000, "3.48"), (-959, "3.49")] {
    screen = screen_after(hurried_part_cargo(last_aft: aft))
    expect screen.contains("FAILS at stage 3 ")
    expect screen.contains("While the loader changes holds, the stern is only {stern} m deep.")
  }

  expect screen_after(hurried_part_cargo(last_aft: -958)).contains("Part cargo PASSES")
  expect screen_after(hurried_part_cargo(last_hours: 5)).contains("Part cargo PASSES")
}

test "the hour of changing holds isn't judged if no pump runs in it" {
  expect screen_after("t").contains("FAILS at stages 1, 2, 3, 4 ")
  expect table_after("t")[1..].map(row => "{row.words().get(1) else ""}")
    == ["3", "4", "4", "4", "4"]
}

test "a proposal leaves aboard the ballast that's needed while the loader changes holds" {
  expect screen_after("{timed_part_cargo()}b\r")
    .contains("Part cargo PASSES Cargo 18000 of 18000 t, ballast 100 t, time 11 of 11 h: NOT READY")
}

test "f counts the hour of changing holds in the stage where it begins" {
  mended = "{hurried_part_cargo()}f\r"
  expect table_after(mended) == table_after(hurried_part_cargo(last_aft: -900))
  expect screen_after(mended)
    .contains("PASSES Cargo 18000 of 18000 t, ballast 100 t, time 11 of 11 h: NOT READY")

  // As a stage of its own, that hour can run the pumps that keep the stern down.
  split =
    mended + entering([[1, 0, 0, 0, 0, 0, -100, 0, -200], [3, 0, 6000, 0, 0, 0, -900, -1200, -200]])
  expect screen_after(split).contains("ballast 0 t, time 11 of 11 h: READY TO SAIL")
}
