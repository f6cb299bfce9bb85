// Typing a number into a cell.
import ../test_helpers/keyboard { backspace, down, end, escape, left, pasted, right, tab, up }
import ../test_helpers/screens { screen_after }

test "Enter sets a cell, and every later stage follows" {
  screen = screen_after("1000\r{end}")
  expect screen.contains("1 6 +1000! · · · +6000! -500 -800 -500 14200")
  expect screen.contains("Hold 5 is 1000 t over full.") and screen.contains("31000 ? ? ?")
}

test "moving sets a cell too, and Escape leaves it as it was" {
  expect screen_after("12{right}-34{down}").contains("1 6 +12! -34! ·")
  expect screen_after("12{escape}") == screen_after("")
  expect screen_after("123{backspace}\r").contains("1 6 +12! ·")
  expect screen_after("λ{backspace}") == screen_after("") and screen_after(" ") == screen_after("")
}

test "Tab sets a cell, and goes on to the next" {
  expect screen_after("nn100{tab}200{tab}300\r").contains("1 6 +100! +200! +300! · ·")
}

test "the hours and the starting load can be changed" {
  expect screen_after("{left}1\r").contains("1 1 · · · · +6000! -500! -800! -500!")
  expect screen_after("{up}250\r").contains("Start 250 0 0 0 0 2500 4000 2500 9250")
}

test "typing shows what the tank has, and what its pump can do" {
  expect screen_after("{down}{right.repeat(6)}-")
    .contains("Mid tank has 3200 of 4000 t before this stage. Its pump moves up to 2400 t in 6 h.")
}

test "typing the hours or a starting load says what the cell takes" {
  expect screen_after("{left}7")
    .contains("7_ Hours that the stage takes. In a longer stage, the pumps can move more.")
  expect screen_after("{left}7{escape}{right}{up}7")
    .contains("7_ Tons at the start. Hold 5 holds up to 6000 t.")
}

test "an entry that's refused says why, changes nothing and stays" {
  (place, typed, reason) = each(
    ("", "2,5", "Type a whole number"),
    ("", "6.000", "Type a whole number"),
    ("", "-", "Type a whole number"),
    ("", "+60000", "No compartment holds that much."),
    (left, "0", "A stage takes 1 to 99 hours."),
    (left, "100", "A stage takes 1 to 99 hours."),
    (up, "6001", "Hold 5 holds 0 to 6000 t."),
    (up, "-1", "Hold 5 holds 0 to 6000 t."),
    (up + left, "5", "The start takes no time."),
  )
  expect screen_after("{place}{typed}\r").contains(reason)
  expect screen_after("{place}{typed}{down}{escape}") == screen_after(place)
}

test "a slip in a number is refused, and doesn't make another number" {
  typed = each("6o00", "1e3", "l000", "−500", "(500)", "2 5")
  expect screen_after("{typed}\r").contains("Type a whole number")
  expect screen_after("{typed}\r{escape}") == screen_after("")
}

test "a number may be pasted, in whole or in part" {
  typed = each(pasted("1500\r\n"), "1{pasted("50")}0")
  expect screen_after("{typed}\r") == screen_after("1500\r")
}

test "a space of any width doesn't count before an entry, or around a paste" {
  typed = each("\u{2000}{pasted("1")}", pasted("\u{a0}1\u{a0}"))
  expect screen_after("{typed}\r") == screen_after("1\r")
  expect screen_after("\u{2000}α") == screen_after("a")
}
