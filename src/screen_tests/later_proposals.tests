// The proposals that f makes, from the selected stage on.
import ../test_helpers/keyboard { delete, down, end, escape, home, left, right, up }
import ../test_helpers/screens {
  app_after, ballast_after, frame_after, screen_after, single_spaced, table_after,
}
import ../test_helpers/typed_plans { all_holds_at_once, ready_in_full, timed_part_cargo }

test "f proposes from the selected stage on, wherever the selection goes afterward" {
  asked = "nt{down}{each("f", "φ")}"
  for moved in ["", "{end}f", "{end}f{home}"] {
    screen = screen_after(asked + moved)
    expect screen.contains("Proposal PASSES {ready_in_full}")
    expect screen.contains("With the changes marked * from stage 2 on, the plan passes.")
    expect screen.contains("1 3 · · +6000 · · -500 -800 -500 13200")
    expect table_after(asked + moved) == table_after(asked)
  }

  accepted = "{asked}{end}f{home}\r"
  expect screen_after(accepted).contains("poor ballast PASSES {ready_in_full}")
  expect table_after(accepted)
    == table_after(asked).map(line => single_spaced(line.replace("*", " ")))
  expect table_after("{accepted}u") == table_after("nt")
  expect screen_after("{accepted}u")
    .contains("FAILS at stage 2 Cargo 30000 of 30000 t, ballast 0 t, time 19 of 19 h")
}

test "on the start or stage 1, f does just what b does" {
  (place, key) = each(("", "f"), (home, "φ"))

  // Two proposals, nothing better, a plan that passes, grain that doesn't fit, and no stages.
  for plan in ["nt", "xxx", "xxxb\r", "nn", "1\r", "xxxxx"] {
    expect frame_after("{plan}{place}{key}").runs() == frame_after("{plan}{place}b").runs()
  }

  expect table_after("nt{place}{key}\r") == table_after("ntb\r")
  expect table_after("nt{place}{key}\r")[1].words().get(8) == "-1200"
}

test "b may round an odd entry, and f from the next stage keeps it and makes up for it" {
  whole = "nt{right.repeat(5)}-437\rb\r"
  expect screen_after(whole).contains(ready_in_full)
  expect ballast_after(whole) == [
    (-400, -1200, -500),
    (-500, -1200, 400),
    (-600, -800, -900),
    (-500, -800, -1000),
    (-500, 0, -500),
  ]

  later = "{whole}u{down}f\r"
  expect screen_after(later).contains(ready_in_full)
  expect ballast_after(later) == [
    (-437, -800, -500),
    (-100, -1600, 100),
    (-900, -800, -900),
    (-500, -800, -700),
    (-563, 0, -500),
  ]
}

test "f pumps only in the remaining stages, and the whole plan decides that the cargo is exact" {
  last_only = "{timed_part_cargo()}f\r"
  laden = "Part cargo PASSES Cargo 18000 of 18000 t, ballast 5000 t, time 11 of 11 h: NOT READY"
  expect table_after(last_only)[..3] == table_after(timed_part_cargo())[..3]
  expect table_after(last_only)[3] == "3 4 · +6000 · · · -1200 -1600 -1200 23000 5.78 7.21 77%"
  expect screen_after(last_only).contains(laden)
  expect screen_after("{last_only}f")
    .contains("The plan passes as it is. No better ballast was found from stage 3 on.")

  last_two = "{last_only}{up}f"
  expect table_after(last_two)[1] == table_after(last_only)[1]
  expect table_after(last_two)[2].starts_with("2 4 · · · · +6000 -1200*-1600*-1200*")
  expect screen_after(last_two).contains("Proposal PASSES Cargo 18000 of 18000 t, ballast 1000 t")
  expect screen_after("{last_two}{escape}\r").contains(laden)

  whole = "{last_two}{escape}\rb\r"
  expect table_after(whole)[1] != table_after(last_only)[1]
  expect screen_after(whole).contains("PASSES Cargo 18000 of 18000 t, ballast 100 t, time 11 of")
}

test "an earlier stage that breaks a limit still fails, and the rest get their proposal" {
  cleared = "n{end}{right.repeat(6)}{delete}"
  expect screen_after(cleared).contains("FAILS at stages 2, 5 ")

  (screen, rows) = (screen_after("{cleared}f"), table_after("{cleared}f"))
  expect screen.contains("Proposal FAILS at stage 2 ") and rows[2].ends_with(" 120%!")
  expect rows[..5] == table_after(cleared)[..5]
  expect rows[5].starts_with("5 6 · +6000 · · · -500 -800* -500 30000")
  expect screen.contains(
    "The changes marked * from stage 5 on aren't enough. It's too late to mend stage 2. Stage 5 had Mid 0."
  )
}

test "f says that it found nothing better, and adds nothing to undo" {
  asked = "n{down}{down}f"
  expect screen_after(asked).contains("poor ballast FAILS at stage 2 ")
  expect screen_after(asked).contains(
    "No better ballast was found from stage 3 on. It's too late to mend stage 2. b ballast"
  )
  expect screen_after("{asked}u") == screen_after("")
}

test "f says why it has nothing to offer, and changes nothing" {
  warning = "The loader fails stage 1, and ballast can't mend that."
  impossible =
    "Ballast can't help yet, since stage 1 stays as entered, and asks too much of a tank or a pump."
  (typed, answer) = each(
    ("n{right.repeat(5)}-1801{down}", "{impossible} b ballast"),
    ("n{right.repeat(5)}1{down}", "{impossible} b ballast"),
    ("n{left}1{down}", "{impossible} {warning}"),
    ("1{down}", "the grain doesn't fit at stage 5. {warning}"),
    ("{all_holds_at_once()}a", "from stage 2 on. {warning} b ballast"),
    ("b\r{down}", "from stage 2 on. Try another order of holds"),
  )
  expect screen_after("{typed}f").contains(answer)

  expect app_after("{typed}f\r").sheet == app_after(typed).sheet
  expect app_after("{typed}fu").sheet == app_after("{typed}u").sheet
}

test "f is typed during an entry, and does nothing under a proposal" {
  key = each("f", "φ")
  expect screen_after("5{key}").contains("5{key}_")
  expect screen_after("5{key}\r").contains("Type a whole number")
  expect screen_after("5{key}\r{escape}") == screen_after("")
  expect screen_after("ntb{end}{key}") == screen_after("ntb{end}")
}
