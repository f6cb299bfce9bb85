// These tests run the real main on a fake terminal. Time is simulated, so waiting takes no time.
import sockets { FakeSignals }
import system { FakeEnv, FakeLog, FakeStdin, FakeStdout }
import unix { FakeTerminal }
import ./test_helpers/keyboard { ctrl_c, escape }

with Env = FakeEnv.new(),
  Log = FakeLog.new(),
  Signals = FakeSignals.new(),
  Stdin = FakeStdin { input: [], stays_open: true },
  Stdout, Console = FakeStdout.new(),
  Terminal = FakeTerminal.new()

test "q and y quit, and the terminal is put back" {
  // If a key were lost, the program would rightly keep running.
  run_as_written()
  Stdin.after(2s, each("qy", ";υ"))
  expect main() == 0 and Terminal.mode is :normal
  expect Stdout.out.contains("Cargo") and Stdout.out.ends_with("\nFAILS at stages 1, 2, 3, 4\n")
}

test "the accepted plan is printed at the end, and a proposal isn't" {
  run_as_written()
  (typed, verdict) = each(("nb\rqy", "PASSES"), ("nb{ctrl_c}", "FAILS at stage 2"))
  Stdin.after(1s, typed)
  _ = main()
  expect Stdout.out.contains("\nStart       0     0     0     0     0  2500  4000  2500  9000")
  expect Stdout.out.ends_with("\n{verdict}\n")
}

// Keys that are pressed during a search for ballast reach the program together.
test "Esc drops a proposal or an entry, even when the next key is right behind it" {
  run_as_written()
  (typed, printed) =
    each(("b{escape}nb\rqy", "\nPASSES\n"), ("12{escape}34\rqy", "\n   1  6   +34!"))
  Stdin.after(1s, typed)
  expect main() == 0 and Stdout.out.contains(printed)
}

test "Ctrl-C isn't a success" {
  run_as_written()
  Stdin.after(1s, each(ctrl_c, "q{ctrl_c}"))
  expect main() == 130
}

test "the terminal is put back after SIGTERM" {
  run_as_written()  // If the signal were lost, the program would rightly keep running.
  Stdin.after(500ms, each("", "q"))
  Signals.after(1s, :term)
  _ = main()
  expect Terminal.mode is :normal and Signals.exit_signal == :term
}

test "it says so if there's no terminal" {
  Terminal.attached = false
  expect main() == 1 and Log.lines.any(line => line.contains("can't use the terminal"))
}
