// An Esc with other keys right behind it, which a terminal sends much as it does a special key.
import ../test_helpers/keyboard { down, escape, home, insert, left, right }
import ../test_helpers/screens { after_bursts, app_after, screen_after }

// Enters twenty stages of two hours, four for each hold from the bow, and selects stage 5.
fn twenty_stages() -> Text {
  var keys = "nnx"
  for stage in 0..20 {
    hold = right.repeat(5 - stage / 4)
    ballast = "{right.repeat(8)}-125{left}-200{left}-125\r"
    keys += "a{left.repeat(8)}2{hold}1500{ballast}"
  }

  keys + home + down.repeat(5)
}

test "a declined proposal isn't accepted when [, b and Enter follow the Esc closely" {
  set_time_limit(120s)
  entered = app_after(twenty_stages())
  meant = after_bursts(entered, ["[b\r"]).sheet.plan
  expect meant.stages[3].moves[..5] == [0, 0, 0, 1500, 0]
  expect meant.stages[4].moves[..5] == [0, 0, 0, 0, 1500]

  expect after_bursts(entered, ["b", "{escape}[", "b", "\r"]).sheet.plan == meant
  expect after_bursts(entered, ["b", "{escape}[b", "\r"]).sheet.plan == entered.sheet.plan
}

test "Esc declines a proposal when [ or O, and then Enter, are right behind it" {
  plan = app_after("{down}b{escape}{each("[", "O")}\r").sheet.plan
  for stage in plan.stages { expect stage.moves[5..] == [-500, -800, -500] }
}

test "Esc drops an entry when [ or O is right behind it" {
  expect screen_after("12{escape}{each("[", "[b", "Ob", "]1")}\r") == screen_after("")

  // The reason that the entry was refused goes with it.
  expect screen_after("2,5\r{escape}[x") == screen_after("12{insert}")
}
