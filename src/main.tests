// These tests run the real main on a fake terminal. Time is simulated, so waiting takes no time.
import sockets { FakeSignals }
import system { FakeEnv, FakeLog, FakeStdin, FakeStdout }
import unix { FakeTerminal }
import extra/tui

with Env = FakeEnv.new(),
  Log = FakeLog.new(),
  Signals = FakeSignals.new(),
  Stdin = FakeStdin { input: [], stays_open: true },
  Stdout, Console = FakeStdout.new(),
  Terminal = FakeTerminal.new()

test "q quits, and the terminal is put back" {
  // If the q were lost, the program would rightly keep running.
  run_as_written()
  Stdin.after(1s, "  ")
  Stdin.after(2s, "qy")
  expect main() == 0 and Terminal.mode is :normal
  expect Stdout.out.contains("Agenda")
}

test "Ctrl-C isn't a success" {
  run_as_written()
  Stdin.after(1s, "\x03")
  expect main() == 130
}

test "the terminal is put back after SIGTERM" {
  run_as_written()  // If the signal were lost, the program would rightly keep running.
  Signals.after(1s, :term)
  _ = main()
  expect Terminal.mode is :normal and Signals.exit_signal == :term
}

test "it says so if there's no terminal" {
  Terminal.attached = false
  expect main() == 1 and Log.lines.any(line => line.contains("can't use the terminal"))
}

test "--seed chooses the term" with Env = FakeEnv { arguments: ["--seed", "1"] } {
  run_as_written()
  Stdin.after(1s, "qy")
  expect main() == 0 and Stdout.out.contains("The Roundabout")
}

// What the terminal showed just before this was written to it.
fn screen_before(output: Str) -> Text {
  var screen = tui.Pane.new(80, 24, 0)
  _ = screen.push(Stdout.out.cut_bytes(output).0)
  screen.frame(0).text()
}

// Resigns at the first meeting, and returns its desk and the number that was given.
fn resign() -> (Text, Text) {
  Stdout.out.clear()
  Stdin.after(1s, "  ")
  Stdin.after(2s, "q")
  Stdin.after(3s, "y")
  expect main() == 0
  rest = screen_before("stay").cut_text("--seed ").1 else panic("there's no number")
  (screen_before("Resign"), rest.cut(' ').0)
}

test "the number that's given on quitting a random term deals it again" {
  run_as_written()
  (desk, number) = resign()
  expect desk.contains("Meeting 1 of 6") and desk.contains("Mrs. Bloom") and desk.contains("Amory")
  Env.arguments = ["--seed", number]
  expect resign() == (desk, number)
}
