// An Esc with other keys right behind it, which a terminal sends much as it does a special key.
import ../app { App }
import ../test_helpers/keyboard { down, escape, home, insert, left, right }
import ../test_helpers/random_keys { Digit, Printable }
import ../test_helpers/screens { after_bursts, app_after, awaiting_enter, screen_after }

// Enters twenty stages of two hours, four for each hold from the bow, and selects stage 5.
fn twenty_stages() -> Text {
  var keys = "nnx"
  for stage in 0..20 {
    hold = right.repeat(5 - stage / 4)
    ballast = "{right.repeat(8)}-125{left}-200{left}-125\r"
    keys += "a{left.repeat(8)}2{hold}1500{ballast}"
  }

  keys + home + down.repeat(5)
}

// Whether Esc and these are how a terminal sends a key of the table's, or the mouse. Those that
// end in ~ or u go by their numbers, so some are left to a plain test.
fn may_spell_known_key(keys: Str) -> Bool {
  if keys.starts_with("[<") or (keys.starts_with("[M") and keys.size >= 5) { return true }
  rest = keys.strip_prefix("[") else keys.strip_prefix("O") else return false
  ending = rest.get(rest.bytes.skip(0, ascii_set("0123456789;:"))) else return false
  "ABCDFH~".has(ending)
    or keys.starts_with("[Z")
    or (ending == 'u' and rest[0] != 'u')
    or (ending == 'M' and keys[0] == 'O')
}

// The keys do what they would have after a pause, except that the first few may be lost with the
// Esc. A lone [ is never lost, or the b behind it would make the declined proposal again.
fn expect_escape_counts(app: App, keys: [Char]) {
  spelled = keys.map(char => "{char}")
  if may_spell_known_key(spelled.join("")) { return }
  rushed = after_bursts(app, [escape + spelled.join("")])
  expect List.filled_by(keys.size + 1, lost => lost).any(lost => {
    paused = after_bursts(app, [escape, spelled[lost..].join("")])
    lost != 1 and (rushed.sheet, rushed.mode) == (paused.sheet, paused.mode)
  })
}

// The keys that can follow Esc in a terminal's sequence.
const sequence_leads = "[O]P_^X"

type Ascii = u8 where 32 <= it <= 126
type Rushed = ascii(Ascii) | digit(Digit) | other(Printable) | enter

test "a declined proposal isn't accepted when [, b and Enter follow the Esc closely" {
  set_time_limit(120s)
  entered = app_after(twenty_stages())
  meant = after_bursts(entered, ["[b\r"]).sheet.plan
  expect meant.stages[3].moves[..5] == [0, 0, 0, 1500, 0]
  expect meant.stages[4].moves[..5] == [0, 0, 0, 0, 1500]

  expect after_bursts(entered, ["b", "{escape}[", "b", "\r"]).sheet.plan == meant
  expect after_bursts(entered, ["b", "{escape}[b", "\r"]).sheet.plan == entered.sheet.plan
}

test "Esc declines a proposal when [ or O, and then Enter, are right behind it" {
  plan = app_after("{down}b{escape}{each("[", "O")}\r").sheet.plan
  for stage in plan.stages { expect stage.moves[5..] == [-500, -800, -500] }
}

test "Esc drops an entry when [ or O is right behind it" {
  expect screen_after("12{escape}{each("[", "[b", "Ob", "]1")}\r") == screen_after("")

  // The reason that the entry was refused goes with it.
  expect screen_after("2,5\r{escape}[x") == screen_after("12{insert}")
}

test "Esc counts, whatever keys come right behind it" (rest: List<Rushed>) {
  set_time_limit(120s)
  keys = rest.first_items(5).map(key => match key {
    :ascii(byte) => Char(byte)
    :digit(digit) => Char(u8(48 + digit))
    :other(char) => char
    :enter => '\r'
  })

  app = awaiting_enter()
  expect_escape_counts(app, keys)
  for lead in sequence_leads.chars { expect_escape_counts(app, [lead] + keys) }
}

test "Esc counts before any two keys that begin a sequence, and Enter" {
  app = awaiting_enter()
  for lead in sequence_leads.chars {
    for byte in 32..127 { expect_escape_counts(app, [lead, Char(u8(byte)), '\r']) }
  }
}
