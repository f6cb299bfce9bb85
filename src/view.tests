import ./charts { Crossings, crossings }
import ./plan { Hours, Move }
import ./test_helpers/screens {
  Window, after_bursts, app_after, frame_after, hours_after, screen_after, single_spaced,
  table_after,
}
import ./test_helpers/keyboard {
  backspace, ctrl_h, delete, down, end, escape, home, insert, left, pasted, right, shift_tab, up,
}
import ./test_helpers/typed_plans { entering, pouring }

test "the table shows each stage's entries, results and flags" {
  screen = screen_after("")
  expect screen.contains("Stage h No.5 No.4 No.3 No.2 No.1 Aft Mid Fore Total Stern Bow Bend")
  expect screen.contains("Start 0 0 0 0 0 2500 4000 2500 9000 4.66 3.27 53%")
  expect screen.contains("1 6 · · · · +6000 -500 -800 -500 13200 3.15! 6.31 103%!")
  expect screen.contains("FAILS at stages 1, 2, 3, 4")
}

test "the selected stage's contents and problems are below the table" {
  screen = screen_after(down)
  expect screen.contains("hogs 78%") and screen.contains("at 70 m")
  expect screen.contains("After 2 0 0 0 6000 6000 1500 2400 1500")
  expect screen.contains("The stern is shallower than 3.50 m. The bow is deeper than 8.00 m.")
}

test "the curve goes past a limit's line at 103% and 107%, and not at 97%" {
  size = each((80, 24), (120, 40))
  for (typed, label, crossed) in [
    (down.repeat(3), "sags 107%", Crossings { below: true }),
    ("", "hogs 103%", Crossings { above: true }),
    ("{right.repeat(5)}-200{right}-900{right}-1500\r", "hogs 97%", Crossings {}),
  ] {
    screen = frame_after(typed, size).text()
    expect screen.contains(label) and crossings(screen) == crossed
  }
}

test "all six problems of a stage can be read" {
  expect screen_after("{down}{left}1\r").contains(
    "The stern is shallower than 3.50 m. The bow is deeper than 8.00 m. "
      + "Aft tank's pump moves only 300 t in 1 h. Mid tank's pump moves only 400 t in 1 h. "
      + "Fore tank's pump moves only 300 t in 1 h. The loader needs 4 h for this stage. b ballast"
  )
}

test "all twelve problems of a stage can be read, and the plan is as entered" {
  screen = screen_after("nn{left}1{"{right}9999".repeat(8)}\r")
  for hold in 1..=5 { expect screen.contains("Hold {hold} is 3999 t over full.") }
  for (tank, tons) in [("Aft", 300), ("Mid", 400), ("Fore", 300)] {
    expect screen.contains("{tank} tank is 9999 t over full.")
    expect screen.contains("{tank} tank's pump moves only {tons} t in 1 h.")
  }

  expect screen.contains("The loader works one hold at a time.")
  expect screen.contains("Start 0 0 0 0 0 2500 4000 2500 9000")
  expect screen.contains("1 1 {"+9999!".repeat(8)}88992")
  expect screen.contains("Cargo 49995 of 30000 t, ballast 38997 t, time 1 of 19 h: NOT READY")
}

test "sentences that fit take two lines, and leave the table all of its rows" {
  lines = frame_after(each("", up, down, "5", "q")).text().lines()
  expect lines[19].starts_with("   5  6") and lines[20].starts_with("A") and lines.size == 24
}

test "a long entry leaves room for its hint, and never pushes out its own row" {
  expect screen_after("{right.repeat(6)}{"1".repeat(70)}").contains("up to 2400 t in 6 h.")
  expect screen_after(pasted("1\n".repeat(500))).contains("1 6 ##### · · · +6000")
}

// Enters the same stage `count` times, and checks the screen with the last one selected.
fn expect_every_reason_shown(hours: Hours, moves: [Move; 8], count: Size, size: (Int, Int)) {
  var app = app_after("nnx")
  for _ in 0..count {
    app.add_stage()
    app.move_selection(0, -8)
    for number in [Int(hours)] + moves.map(tons => Int(tons)) {
      app.type_text("{number}")
      app.move_selection(0, 1)
    }
  }

  entered = app.sheet
  var window = Window(size, app)
  frame = window.draw()
  screen = single_spaced(frame.text())
  condition = limits.conditions(entered.plan)[count]
  for found in condition.problems {
    expect screen.contains(words.problem(found, entered.plan, count, condition))
  }

  expect frame.text().lines().any(line => line.starts_with("{count}".pad_start(4) + " "))
  expect screen.contains(" of 19 h: NOT READY")
  expect screen.ends_with("? help q quit") and window.app.sheet == entered
}

type FewStages = Int where 1 <= it <= 8

test "every reason why a stage fails is on the screen, with the stage's own row" (
  hours: Hours,
  moves: [Move; 8],
  count: FewStages,
  extra_columns: u8,
  extra_rows: u8,
) {
  size = each((80, 24), (80 + extra_columns % 60, 24 + extra_rows % 30))
  expect_every_reason_shown(hours, moves, count, size)
}

test "the longest reasons fit the smallest window" {
  expect_every_reason_shown(24, [each(9999, -9999); 8], 101, (80, 24))

  // The ship is afloat here, so it breaks the limits on depth and bending too.
  expect_every_reason_shown(1, [0, 0, 0, 6000, 6000, -2500, -4000, -400], 1, (80, 24))
}

test "the selection stops at the table's edges" {
  expect screen_after(up.repeat(3) + left.repeat(3))
    .contains("Start: 1.39 m down by the stern. Within every limit.")
  expect screen_after(end + down + right.repeat(20)).contains("Stage 5:")
  expect screen_after(end + home).contains("Start:")
}

test "a small window asks for more room" {
  expect frame_after("", each((79, 24), (80, 23))).text().contains("at least 80 by 24")
}

test "a small window doesn't accept a proposal that it can't show, but q still quits" {
  var window = Window((79, 24))
  _ = window.press("b\rq")
  expect window.app.sheet.plan == exercises[0].plan and window.session.has_quit()
}

test "Enter sets a cell, and every later stage follows" {
  screen = screen_after("1000\r{end}")
  expect screen.contains("1 6 +1000! · · · +6000! -500 -800 -500 14200")
  expect screen.contains("Hold 5 is 1000 t over full.") and screen.contains("31000 ? ? ?")
}

test "moving sets a cell too, and Escape leaves it as it was" {
  expect screen_after("12{right}-34{down}").contains("1 6 +12! -34! ·")
  expect screen_after("12{escape}") == screen_after("")
  expect screen_after("123{backspace}\r").contains("1 6 +12! ·")
  expect screen_after("λ{backspace}") == screen_after("") and screen_after(" ") == screen_after("")
}

test "Shift-Tab sets the entry, and goes back a cell" {
  expect screen_after("nn6000{shift_tab}").contains("1 6 +6000 ·")
  expect ui.highlighted_text(frame_after("nn6000{shift_tab}")) == "FAILS at stage 1\n6"
}

test "a message says that Insert dropped an entry or a proposal" {
  screen = screen_after("nn600\r-{insert}")
  expect screen.contains("1 6 +600 ·") and screen.contains("the entry was dropped.")
  expect screen_after("xxxb{insert}").contains("the proposal was dropped.")
}

test "Ctrl-H erases a digit, or clears the cell" {
  corrected = "nn6000{shift_tab}{right}605{ctrl_h}0\r"
  expect screen_after(corrected).contains("1 6 +600 ·")
  expect screen_after("{corrected}-{insert}{ctrl_h}").contains("1 6 · · ")
}

test "the hours and the starting load can be changed" {
  expect screen_after("{left}1\r").contains("1 1 · · · · +6000! -500! -800! -500!")
  expect screen_after("{up}250\r").contains("Start 250 0 0 0 0 2500 4000 2500 9250")
}

test "an entry that's refused says why, changes nothing and stays" {
  (place, typed, reason) = each(
    ("", "2,5", "Type a whole number"),
    ("", "6.000", "Type a whole number"),
    ("", "-", "Type a whole number"),
    ("", "+60000", "No compartment holds that much."),
    (left, "0", "A stage takes 1 to 99 hours."),
    (left, "100", "A stage takes 1 to 99 hours."),
    (up, "6001", "Hold 5 holds 0 to 6000 t."),
    (up, "-1", "Hold 5 holds 0 to 6000 t."),
    (up + left, "5", "The start takes no time."),
  )
  expect screen_after("{place}{typed}\r").contains(reason)
  expect screen_after("{place}{typed}{down}{escape}") == screen_after(place)
}

test "a slip in a number is refused, and doesn't make another number" {
  typed = each("6o00", "1e3", "l000", "−500", "(500)", "2 5")
  expect screen_after("{typed}\r").contains("Type a whole number")
  expect screen_after("{typed}\r{escape}") == screen_after("")
}

test "a number may be pasted, in whole or in part" {
  typed = each(pasted("1500\r\n"), "1{pasted("50")}0")
  expect screen_after("{typed}\r") == screen_after("1500\r")
}

test "a space of any width doesn't count before an entry, or around a paste" {
  typed = each("\u{2000}{pasted("1")}", pasted("\u{a0}1\u{a0}"))
  expect screen_after("{typed}\r") == screen_after("1\r")
  expect screen_after("\u{2000}α") == screen_after("a")
}

test "typing shows what the tank has, and what its pump can do" {
  expect screen_after("{down}{right.repeat(6)}-")
    .contains("Mid tank has 3200 of 4000 t before this stage. Its pump moves up to 2400 t in 6 h.")
}

test "Delete clears a cell, and u undoes each change in turn" {
  expect screen_after("{right.repeat(4)}{delete}").contains("1 6 · · · · · -500")
  expect screen_after("5\r{down}7\ru") == screen_after("5\r{down}")
  expect screen_after("5\r{down}7\ruu") == screen_after("")
  expect screen_after("{delete}u").contains("There's nothing to undo.")
}

test "a adds a stage after the selected one, and x removes it" {
  expect screen_after("a").contains("103%! 2 6 · · · · · · · · 13200 3.15! 6.31 103%! 3 6")
  expect screen_after("ax{up}") == screen_after("")
  expect screen_after("{up}x").contains("The start can't be removed.")
}

test "a plan may have no stages at all" {
  expect screen_after("xxxxx").contains("PASSES") and screen_after("xxxxxa").contains("Stage 1:")
}

test "a long plan scrolls to the selected stage" {
  screen = screen_after("a".repeat(60))
  expect screen.contains(" 61 6 · ") and screen.contains("above") and not screen.contains("Start 0")
}

test "the brackets load a stage's grain earlier or later" {
  expect screen_after("{right.repeat(5)}-9\r]").contains("1 6 · · · +6000 · -9 -800 -500")
  expect screen_after("]").contains("2 6 · · · · +6000 -500")
  expect screen_after("][") == screen_after("")
  expect screen_after(each("[", "{up}]", "{end}]")).contains("only change places with another")
}

test "a bracket that changes no entry moves the selection, and adds nothing to undo" {
  longer = "nna{left}9\r"
  expect screen_after("{longer}[").contains("Stage 1:")
  expect hours_after("{longer}[") == [6, 9] and hours_after("{longer}{each("[", "[]")}u") == [6, 6]
}

test "n goes round the practice plans, and can be undone" {
  expect screen_after("n").contains("Better order") and screen_after("nn").contains("Your own plan")
  expect screen_after("nnn").contains("Part cargo")
  expect screen_after("nnnn").contains("Filled from the bow")
  expect screen_after("5\rnu") == screen_after("5\r")
  expect screen_after("nnnu").contains("Your own plan")  // Part cargo begins with the same entries.
}

test "b shows a proposal beside the trainee's figures, and Escape drops it" {
  screen = screen_after("nb{down}")
  expect screen.contains("Proposal PASSES") and screen.contains("+6000 · -500 -800 +300*")
  expect screen.contains("the plan passes. Stage 2 had Fore -500.")
  expect screen_after("b").contains("Stage 1 had Aft -500, Mid -800, Fore -500.")
  expect screen_after("nb{escape}{down}") == screen_after("n{down}")
}

// Enters twenty stages of two hours, four for each hold from the bow, and selects stage 5.
fn twenty_stages() -> Text {
  var keys = "nnx"
  for stage in 0..20 {
    hold = right.repeat(5 - stage / 4)
    ballast = "{right.repeat(8)}-125{left}-200{left}-125\r"
    keys += "a{left.repeat(8)}2{hold}1500{ballast}"
  }

  keys + home + down.repeat(5)
}

test "a declined proposal isn't accepted when [, b and Enter follow the Esc closely" {
  set_time_limit(120s)
  entered = app_after(twenty_stages())
  meant = after_bursts(entered, ["[b\r"]).sheet.plan
  expect meant.stages[3].moves[..5] == [0, 0, 0, 1500, 0]
  expect meant.stages[4].moves[..5] == [0, 0, 0, 0, 1500]

  expect after_bursts(entered, ["b", "{escape}[", "b", "\r"]).sheet.plan == meant
  expect after_bursts(entered, ["b", "{escape}[b", "\r"]).sheet.plan == entered.sheet.plan
}

test "Esc declines a proposal when [ or O, and then Enter, are right behind it" {
  plan = app_after("{down}b{escape}{each("[", "O")}\r").sheet.plan
  for stage in plan.stages { expect stage.moves[5..] == [-500, -800, -500] }
}

test "Esc drops an entry when [ or O is right behind it" {
  expect screen_after("12{escape}{each("[", "[b", "Ob", "]1")}\r") == screen_after("")

  // The reason that the entry was refused goes with it.
  expect screen_after("2,5\r{escape}[x") == screen_after("12{insert}")
}

test "the arrows move under a proposal, with no pause between the keys" {
  screen = screen_after("b{down}{down}\r")
  expect screen.contains("Filled from the bow FAILS at stage 4") and screen.contains("After 3")
  expect screen.contains("1 6 · · · · +6000 -200 -900 -1500")
}

test "Enter accepts a proposal, and u takes it back" {
  expect screen_after("nb\r").contains("poor ballast PASSES")
  expect screen_after("nb\ru{down}") == screen_after("n{down}")
  expect screen_after("nb\rb").contains("The plan passes as it is.")
}

test "the plan can't be edited under a proposal" {
  expect screen_after("nb5ax]n{delete}u{escape}{down}") == screen_after("n{down}")
}

test "a proposal says when ballast isn't enough" {
  expect screen_after("b").contains("Proposal FAILS at stage 4")
  expect screen_after("b").contains("aren't enough. Try another order of holds")
  expect screen_after("b\rb").contains("No better ballast was found.")
  expect screen_after("1\rb").contains("the grain doesn't fit at stage 5.")
  expect screen_after("xxxxx6000\rb").contains("The starting load is yours to correct.")
}

test "the help fits the smallest window, and leaves the plan alone" {
  screen = screen_after("?")
  expect screen.contains("The stern is 3.50 to 8.00 m deep.") and screen.contains("undo, quit")
  expect not screen.contains("…")
  expect screen_after("?x5{down}{escape}") == screen_after("")
}

test "the help gives the loader, this plan's job and t" {
  screen = screen_after("?")
  expect screen.contains("one hold a stage, at 2000 t an hour. Changing holds adds 1 h.")
  expect screen.contains("t give every stage its fewest hours")
  expect screen.contains("30000 t within 19 h")
    and screen_after("nnn?").contains("18000 t within 11 h")
}

test "the help names the hour of changing holds with the limits" {
  expect screen_after("?")
    .contains("after every stage and after an hour of changing holds The stern is 3.50 to")
}

test "the help gives f, and every other key in full" {
  lines = frame_after("5f\r{escape}?").text().lines()
  expect lines[0] == "The ship and the loader"
    and lines[17..] == [
      "Keys                                b      propose ballast for the whole plan",
      "arrows     choose a cell            f      propose ballast from this stage on",
      "0-9 + -    type tons or hours       t      give every stage its fewest hours",
      "Enter Esc  set the cell, or cancel  a x    add a stage below, remove this one",
      "Delete     clear the cell           [ ]    load this grain earlier, or later",
      "Home End   the start, last stage    n u q  next practice plan, undo, quit",
      "escape back",
    ]
}

test "q asks before it quits, and names the keys that answer" {
  screen = screen_after(each("q", ";", "q200\rq"))
  expect screen.ends_with("Quit? Nothing is saved. y quit n go back escape go back")
}

test "going back from the question keeps the plan, the selected cell and undo" {
  frame = frame_after("q200\rq{escape}")
  expect frame.runs() == frame_after("").runs() and ui.highlighted_text(frame).contains("·")

  keys = "4000\r{each(";n", ";ν", "q{escape}")}"
  expect screen_after(keys).contains("Filled from the bow")
  expect screen_after(keys).contains("1 6 +4000! ·")
  expect frame_after("{keys}u").runs() == frame_after("").runs()
}

test "q doesn't ask in an entry, under a proposal or on the help page" {
  expect screen_after("1q").contains("1q_") and screen_after("?q") == screen_after("")
  expect screen_after("xxbq") == screen_after("xxb") and screen_after("xxb").contains("Proposal")
}

test "the letters work on a Greek keyboard" {
  expect screen_after("νβ\rααχθ") == screen_after("nb\raaxu")
}

// Adds up the table's entries one at a time, as a trainee would.
fn tons_entered(sheet: Sheet) -> Int {
  var tons = sheet.plan.start.sum()
  for stage in sheet.plan.stages[..sheet.row] {
    for moved in stage.moves { tons += moved }
  }

  tons
}

test "whatever keys are pressed, the selected row shows the tons entered" (
  choices: List<u8>,
  extra_columns: u8,
  extra_rows: u8,
) {
  var window = Window((80 + extra_columns % 60, 24 + extra_rows % 30))
  typing = "0123456789+-.,ο".char_list().map(char => tui.Event.key(:char(char), :plain))
  _ = window.draw()
  for choice in choices.first_items(40) {
    events = window.session.active_events() + typing
    window.session.send_event(events[choice % events.size])
    frame = window.draw()
    app = window.app
    total = "{tons_entered(app.shown_sheet())}"
    if app.mode is :reading_help { continue }
    label = if app.sheet.row == 0 { "Start" } else { "{app.sheet.row}".pad_start(4) + " " }
    line = frame.text().lines().first_where(line => line.starts_with(label)) else ""
    cells = line.replace("*", " ").replace("!", " ")
    expect cells.words().list().reversed().get(3)
      == if total.size < (min(frame.columns, 116) - 8) / 12 { total } else { "#####" }
  }
}

fn all_holds_at_once() -> Text {
  "nn" + entering([[99, 6000, 6000, 6000, 6000, 6000, -2500, -4000, -2500]])
}

fn five_short_stages() -> Text {
  "nn" + entering([
    [1, 0, 0, 2000, 0, 0, 0, 0, 0],
    [1, 0, 0, 2001, 0, 0, 0, 0, 0],
    [1, 0, 1, 0, 0, 0, 0, 0, 0],
    [1, 0, 0, 0, 0, 0, 0, -401, 0],
    [1, 0, 0, -2000, 0, 0, 0, 0, 0],
  ])
}

test "a stage that works several holds fails, and still shows its depths and bending" {
  screen = screen_after(all_holds_at_once())
  expect screen.contains("FAILS at stage 1 ")
  expect screen.contains("1 99 {"+6000!".repeat(5)}-2500 -4000 -2500 30000 7.92 7.61 73% ")
  expect screen.contains("by the stern. The loader works one hold at a time. b ballast")
}

test "a stage that outruns the loader fails, and says how long it needs" {
  (row, reason) = each(
    (2, "The loader needs 2 h for this stage."),
    (3, "The loader needs 2 h for this stage."),
    (4, "Mid tank's pump moves only 400 t in 1 h."),
  )
  screen = screen_after("{five_short_stages()}{home}{down.repeat(row)}")
  expect screen.contains("FAILS at stages 2, 3, 4 ")
    and screen.contains("stern. {reason} b ballast")
  expect screen.contains("2 1 · · +2001! · · · · · ") and screen.contains("3 1 · +1! · · · · · · ")
}

test "the line about the job is the same at every row, and stays through an entry or a question" {
  screen = screen_after(home + down.repeat(each(0..=5)) + each("", "12", "q", "u"))
  expect screen.contains("Cargo 30000 of 30000 t, ballast 0 t, time 30 of 19 h: NOT READY")
}

test "the smallest window opens with both pictures, the start and all five stages" {
  screen = screen_after("")
  for shown in [
    "3.15 m!", "6.31 m", "ballast Aft", "hog limit", "sag limit", "Start 0", "After 1",
  ] {
    expect screen.contains(shown)
  }

  for total in [13_200, 17_400, 21_600, 25_800, 30_000] { expect screen.contains("-500 {total} ") }
}

test "grain that's aboard at the start isn't cargo" {
  screen = screen_after("nn{up}{"6000{right}".repeat(5)}{"0{right}".repeat(3)}")
  expect screen.contains("PASSES Cargo 0 of 30000 t, ballast 0 t, time 6 of 19 h: NOT READY")
}

test "the part cargo has its own job, which undo brings back" {
  expect screen_after(each("nnn", "nnnnu"))
    .contains("Part cargo PASSES Cargo 0 of 18000 t, ballast 9000 t, time 6 of 11 h: NOT READY")
}

test "t sets the shortest hours, and one u undoes it however often it was pressed" {
  expect hours_after(each("t", "τ")) == [3, 4, 4, 4, 4]
  expect screen_after("t").contains(
    "FAILS at stages 1, 2, 3, 4 Cargo 30000 of 30000 t, ballast 0 t, time 19 of 19 h: NOT READY"
  )
  expect hours_after("tτu") == [6, 6, 6, 6, 6] and screen_after("tτu") == screen_after("")
}

test "t lengthens the stages that are too short" {
  expect hours_after("{five_short_stages()}t") == [1, 2, 2, 2, 1]
  expect screen_after("{five_short_stages()}t")
    .contains("PASSES Cargo 2002 of 30000 t, ballast 8599 t, time 8 of 19 h: NOT READY")
  expect screen_after("{five_short_stages()}tb").contains("The plan passes as it is.")
}

test "t changes nothing while a stage works several holds" {
  expect hours_after("{all_holds_at_once()}t") == [99]
  expect screen_after("{all_holds_at_once()}t").contains("while stage 1 works several holds.")
  expect hours_after("{down}1\rt") == [6, 6, 6, 6, 6]
}

const ready_in_full = "Cargo 30000 of 30000 t, ballast 0 t, time 19 of 19 h: READY TO SAIL"

test "t and b make the better order ready to sail, and one more hour spoils that" {
  expect screen_after("ntb").contains("Proposal PASSES {ready_in_full}")
  expect screen_after("ntb\r").contains("poor ballast PASSES {ready_in_full}")

  late = "ntb\r{end}{left}5\r"
  expect screen_after(late)
    .contains("PASSES Cargo 30000 of 30000 t, ballast 0 t, time 20 of 19 h: NOT READY")
  expect printout(app_after("{late}uqy")).ends_with("\n{ready_in_full}\nPASSES")
}

test "a proposal empties the tanks, and leaves the hours alone" {
  expect hours_after("nb\r") == [6, 6, 6, 6, 6]
  expect screen_after("nb\r")
    .contains("PASSES Cargo 30000 of 30000 t, ballast 0 t, time 30 of 19 h: NOT READY")
}

test "the shortest hours may be too few for the ballast that an order of holds needs" {
  stages = [5, 1, 2, 3, 4].map(hold => (hold, 6, -500, -800, -500))
  hurried = "nn{pouring(stages)}tb\r"
  expect screen_after(hurried).contains("Your own plan FAILS at stages 1, 2 Cargo")

  four_hours_each = "{hurried}{home}{down}{left.repeat(8)}4\rb\r"
  expect screen_after(four_hours_each).contains("Your own plan FAILS at stage 2 Cargo")
  expect screen_after("{four_hours_each}{down}5\rb\r")
    .contains("plan PASSES Cargo 30000 of 30000 t, ballast 0 t, time 21 of 19 h: NOT READY")
}

fn timed_part_cargo(holds: [Int; 3] = [3, 1, 4]) -> Text {
  "nnn{pouring(holds.map(hold => (hold, 6, 0, 0, 0)))}t"
}

test "a proposal leaves aboard the ballast that's needed while the loader changes holds" {
  expect screen_after("{timed_part_cargo()}b\r")
    .contains("Part cargo PASSES Cargo 18000 of 18000 t, ballast 100 t, time 11 of 11 h: NOT READY")
}

test "a passing part cargo gets a proposal that makes it ready to sail" {
  timed = timed_part_cargo([4, 1, 3])
  laden = "Cargo 18000 of 18000 t, ballast 9000 t, time 11 of 11 h: NOT READY"
  ready = "Cargo 18000 of 18000 t, ballast 0 t, time 11 of 11 h: READY TO SAIL"
  expect hours_after(timed) == [3, 4, 4] and screen_after(timed).contains("PASSES {laden}")
  expect screen_after("{timed}b").contains("Proposal PASSES {ready}")
  expect printout(app_after("{timed}b")).ends_with("\n{laden}\nPASSES")
  expect screen_after("{timed}b\r").contains("Part cargo PASSES {ready}")
  expect screen_after("{timed}b\rn")
    .contains("bow FAILS at stages 1, 2, 3, 4 Cargo 30000 of 30000 t, ballast 0 t, time 30 of 19 h")
  expect screen_after("{timed}b\rnu").contains("Part cargo PASSES {ready}")
}

test "b changes nothing where only the loader fails, and says that ballast can't mend it" {
  expect app_after("{all_holds_at_once()}b\r").sheet == app_after(all_holds_at_once()).sheet
  expect screen_after("{all_holds_at_once()}b").contains(
    "No better ballast was found. The loader fails stage 1, and ballast can't mend that. b ballast"
  )
}

test "whatever else b answers, it names the stages that the loader fails" {
  warning = "The loader fails stage 1, and ballast can't mend that."
  (typed, answer) = each(
    ("n{left}2\rb", "aren't enough. {warning}"),
    ("{left}2\rb", "aren't enough. {warning} Try another order of holds"),
    ("{left}2\rb\rb", "No better ballast was found. {warning} Try another order of holds"),
    ("1\rb", "the grain doesn't fit at stage 5. {warning}"),
  )
  screen = screen_after(typed)
  expect screen.contains(answer) and not screen.lower_ascii().contains("passes")
}

test "f proposes from the selected stage on, wherever the selection goes afterward" {
  asked = "nt{down}{each("f", "φ")}"
  for moved in ["", "{end}f", "{end}f{home}"] {
    screen = screen_after(asked + moved)
    expect screen.contains("Proposal PASSES {ready_in_full}")
    expect screen.contains("With the changes marked * from stage 2 on, the plan passes.")
    expect screen.contains("1 3 · · +6000 · · -500 -800 -500 13200")
    expect table_after(asked + moved) == table_after(asked)
  }

  accepted = "{asked}{end}f{home}\r"
  expect screen_after(accepted).contains("poor ballast PASSES {ready_in_full}")
  expect table_after(accepted)
    == table_after(asked).map(line => single_spaced(line.replace("*", " ")))
  expect table_after("{accepted}u") == table_after("nt")
  expect screen_after("{accepted}u")
    .contains("FAILS at stage 2 Cargo 30000 of 30000 t, ballast 0 t, time 19 of 19 h")
}

test "on the start or stage 1, f does just what b does" {
  (place, key) = each(("", "f"), (home, "φ"))

  // Two proposals, nothing better, a plan that passes, grain that doesn't fit, and no stages.
  for plan in ["nt", "xxx", "xxxb\r", "nn", "1\r", "xxxxx"] {
    expect frame_after("{plan}{place}{key}").runs() == frame_after("{plan}{place}b").runs()
  }

  expect table_after("nt{place}{key}\r") == table_after("ntb\r")
  expect table_after("nt{place}{key}\r")[1].words().get(8) == "-1200"
}

test "f pumps only in the remaining stages, and the whole plan decides that the cargo is exact" {
  last_only = "{timed_part_cargo()}f\r"
  laden = "Part cargo PASSES Cargo 18000 of 18000 t, ballast 5000 t, time 11 of 11 h: NOT READY"
  expect table_after(last_only)[..3] == table_after(timed_part_cargo())[..3]
  expect table_after(last_only)[3] == "3 4 · +6000 · · · -1200 -1600 -1200 23000 5.78 7.21 77%"
  expect screen_after(last_only).contains(laden)
  expect screen_after("{last_only}f")
    .contains("The plan passes as it is. No better ballast was found from stage 3 on.")

  last_two = "{last_only}{up}f"
  expect table_after(last_two)[1] == table_after(last_only)[1]
  expect table_after(last_two)[2].starts_with("2 4 · · · · +6000 -1200*-1600*-1200*")
  expect screen_after(last_two).contains("Proposal PASSES Cargo 18000 of 18000 t, ballast 1000 t")
  expect screen_after("{last_two}{escape}\r").contains(laden)

  whole = "{last_two}{escape}\rb\r"
  expect table_after(whole)[1] != table_after(last_only)[1]
  expect screen_after(whole).contains("PASSES Cargo 18000 of 18000 t, ballast 100 t, time 11 of")
}

test "an earlier stage that breaks a limit still fails, and the rest get their proposal" {
  cleared = "n{end}{right.repeat(6)}{delete}"
  expect screen_after(cleared).contains("FAILS at stages 2, 5 ")

  (screen, rows) = (screen_after("{cleared}f"), table_after("{cleared}f"))
  expect screen.contains("Proposal FAILS at stage 2 ") and rows[2].ends_with(" 120%!")
  expect rows[..5] == table_after(cleared)[..5]
  expect rows[5].starts_with("5 6 · +6000 · · · -500 -800* -500 30000")
  expect screen.contains(
    "The changes marked * from stage 5 on aren't enough. It's too late to mend stage 2. Stage 5 had Mid 0."
  )
}

test "f says that it found nothing better, and adds nothing to undo" {
  asked = "n{down}{down}f"
  expect screen_after(asked).contains("poor ballast FAILS at stage 2 ")
  expect screen_after(asked).contains(
    "No better ballast was found from stage 3 on. It's too late to mend stage 2. b ballast"
  )
  expect screen_after("{asked}u") == screen_after("")
}

test "f says why it has nothing to offer, and changes nothing" {
  warning = "The loader fails stage 1, and ballast can't mend that."
  impossible =
    "Ballast can't help yet, since stage 1 stays as entered, and asks too much of a tank or a pump."
  (typed, answer) = each(
    ("n{right.repeat(5)}-1801{down}", "{impossible} b ballast"),
    ("n{right.repeat(5)}1{down}", "{impossible} b ballast"),
    ("n{left}1{down}", "{impossible} {warning}"),
    ("1{down}", "the grain doesn't fit at stage 5. {warning}"),
    ("{all_holds_at_once()}a", "from stage 2 on. {warning} b ballast"),
    ("b\r{down}", "from stage 2 on. Try another order of holds"),
  )
  expect screen_after("{typed}f").contains(answer)

  expect app_after("{typed}f\r").sheet == app_after(typed).sheet
  expect app_after("{typed}fu").sheet == app_after("{typed}u").sheet
}

test "f is typed during an entry, and does nothing under a proposal" {
  key = each("f", "φ")
  expect screen_after("5{key}").contains("5{key}_")
  expect screen_after("5{key}\r").contains("Type a whole number")
  expect screen_after("5{key}\r{escape}") == screen_after("")
  expect screen_after("ntb{end}{key}") == screen_after("ntb{end}")
}

test "a stern that's too shallow while the loader changes holds fails its stage, and b mends it" {
  typed = "nn"
    + pouring([
      (2, 3, -500, -800, -900),
      (1, 4, 500, -800, -1000),
      (5, 4, -1200, -800, -500),
      (4, 4, -800, -800, -100),
      (3, 4, -500, -800, 0),
    ])
    + up.repeat(2)
  not_ready = "Cargo 30000 of 30000 t, ballast 0 t, time 19 of 19 h: NOT READY"
  screen = screen_after(typed)
  expect screen.contains("FAILS at stage 3 {not_ready}")
  expect table_after(typed)[3] == "3 4!+6000 · · · · -1200 -800 -500 21000 5.91 6.36 100%"
  expect screen.contains("5.91 m ") and screen.contains("6.36 m ") and screen.count("!") == 1
  expect screen.contains(
    "bow. While the loader changes holds, the stern is only 3.33 m deep. b ballast"
  )

  printed = printout(app_after(typed))
  expect printed.contains("\n   3  4!+6000 ") and printed.count("!") == 1
  expect printed.ends_with("\n{not_ready}\nFAILS at stage 3")
  expect screen_after("{typed}b\r").contains("plan PASSES {ready_in_full}")
}

test "bending that's too hard while the loader changes holds fails its stage" {
  var typed = "nt{home}"
  for (mid, fore) in [(-1200, -500), (-1400, 300), (-800, -1200), (-600, -600), (0, -500)] {
    typed += "{down}{right.repeat(8)}{fore}{left}{mid}\r"
  }

  typed += up.repeat(2)
  screen = screen_after(typed)
  expect screen.contains(
    "FAILS at stage 3 Cargo 30000 of 30000 t, ballast 0 t, time 19 of 19 h: NOT"
  )
  expect table_after(typed)[3].starts_with("3 4!") and table_after(typed)[3].ends_with(" 77%")
  expect screen.contains("While the loader changes holds, the hull sags to 104% of its limit.")
}

fn hurried_part_cargo(last_hours: Int = 4, last_aft: Int = -1000) -> Text {
  "nnn" + pouring([
    (3, 3, -900, -1200, -900),
    (1, 4, -600, -1600, -1200),
    (4, last_hours, last_aft, -1200, -400),
  ])
}

test "while the loader changes holds, a pump moves only what it can't in the other hours" {
  for (aft, stern) in [(-1000, "3.48"), (-959, "3.49")] {
    screen = screen_after(hurried_part_cargo(last_aft: aft))
    expect screen.contains("FAILS at stage 3 ")
    expect screen.contains("While the loader changes holds, the stern is only {stern} m deep.")
  }

  expect screen_after(hurried_part_cargo(last_aft: -958)).contains("Part cargo PASSES")
  expect screen_after(hurried_part_cargo(last_hours: 5)).contains("Part cargo PASSES")
}

test "f counts the hour of changing holds in the stage where it begins" {
  mended = "{hurried_part_cargo()}f\r"
  expect table_after(mended) == table_after(hurried_part_cargo(last_aft: -900))
  expect screen_after(mended)
    .contains("PASSES Cargo 18000 of 18000 t, ballast 100 t, time 11 of 11 h: NOT READY")

  // As a stage of its own, that hour can run the pumps that keep the stern down.
  split =
    mended + entering([[1, 0, 0, 0, 0, 0, -100, 0, -200], [3, 0, 6000, 0, 0, 0, -900, -1200, -200]])
  expect screen_after(split).contains("ballast 0 t, time 11 of 11 h: READY TO SAIL")
}

test "the hour of changing holds isn't judged if no pump runs in it" {
  expect screen_after("t").contains("FAILS at stages 1, 2, 3, 4 ")
  expect table_after("t")[1..].map(row => "{row.words().get(1) else ""}")
    == ["3", "4", "4", "4", "4"]
}
