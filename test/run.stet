// Types into the built program, PROGRAM, on a terminal of its own, and checks what it draws.
import exec
import net
import settings
import tasks
import extra/tui

// Plays the program's output on `screen`, which is a terminal emulator, until that shows `text`.
fn wait_for(terminal: net.Conn, edit screen: tui.Pane, text: Str) {
  while not screen.frame(0).text().contains(text) {
    output = tasks.limit_waits(60s, () => terminal.next()) catch _ { none }
    _ = screen.push(output else panic("it didn't show {text}, but {screen.frame(0).text()}"))
  }
}

fn main() {
  program = settings.program("PROGRAM") else panic("PROGRAM isn't set")
  options = exec.Start {
    input: :terminal,
    output: :terminal,
    rows: 24,
    columns: 80,
    input_permit: exec.any_input(),
  }

  :started(child) = exec.start(program, options) else panic("it didn't start")
  terminal = Exec.stream(child, :input) else panic("it has no terminal")
  var screen = tui.Pane.new(80, 24, 0)
  wait_for(terminal, edit screen, "FAILS at stages 1, 2, 3, 4")
  terminal.add("nb".bytes)
  wait_for(terminal, edit screen, "Proposal PASSES")

  // Plans have no limit on their stages. This one is far longer than any real loading.
  terminal.add("\x1b[H\ru{"a".repeat(295)}".bytes)
  wait_for(terminal, edit screen, "FAILS at stage 297")
  terminal.add("t".bytes)
  wait_for(terminal, edit screen, "time 314 of 19 h: NOT READY")
  terminal.add("u".bytes)
  wait_for(terminal, edit screen, "time 1800 of 19 h: NOT READY")
  terminal.add("\x1b[H\x1b[B\x1b[Bf".bytes)
  wait_for(terminal, edit screen, "from stage 2 on, the plan passes")
  terminal.add("\x1b".bytes)
  wait_for(terminal, edit screen, "b ballast")
  terminal.add("b".bytes)
  wait_for(terminal, edit screen, "Proposal PASSES")
  terminal.add("\r".bytes)
  wait_for(terminal, edit screen, "b ballast")
  wait_for(terminal, edit screen, "Cargo 30000 of 30000 t, ballast 0 t")

  // Here the loader changes holds in each of 30 stages, and the last one strains the hull.
  terminal.add("nx{"a\x1b[C1\ra\x1b[Z1\r".repeat(14)}a\x1b[C1\ra\x1b[C\x1b[C\x1b[C6000\rt".bytes)
  wait_for(terminal, edit screen, "Cargo 6029 of 30000 t, ballast 9000 t, time 61 of 19 h")
  terminal.add("b".bytes)
  wait_for(terminal, edit screen, "Proposal PASSES")
  terminal.add("\r".bytes)
  wait_for(terminal, edit screen, "b ballast")
  terminal.add("q".bytes)
  wait_for(terminal, edit screen, "Quit? Nothing is saved.")
  terminal.add("y".bytes)

  // Read to the end, since it can't end while the terminal's buffer is full.
  while tasks.limit_waits(10s, () => terminal.next()) is not none {}
  if not exec.wait_for_end(child) is :exited(0) { panic("it didn't end cleanly") }
}
