// These tests run the real main on a fake terminal. Time is simulated, so waiting takes no time.
import random
import sockets { FakeSignals }
import system { FakeEnv, FakeLog, FakeStdin, FakeStdout }
import unix { FakeTerminal }
import extra/tui
import ./screens { ctrl_c, whole_term }

with Env = FakeEnv.new(),
  Log = FakeLog.new(),
  Signals = FakeSignals.new(),
  Stdin = FakeStdin { input: [], stays_open: true },
  Stdout, Console = FakeStdout.new(),
  Terminal = FakeTerminal.new()

test "q quits, and the terminal is put back" {
  // If the q were lost, the program would rightly keep running.
  run_as_written()
  Stdin.after(1s, "  ")
  Stdin.after(2s, "qy")
  expect main() == 0 and Terminal.mode is :normal
  expect Stdout.out.contains("Agenda")
}

test "Ctrl-C isn't a success" {
  run_as_written()
  Stdin.after(1s, ctrl_c)
  expect main() == 130
}

test "the terminal is put back after SIGTERM" {
  run_as_written()  // If the signal were lost, the program would rightly keep running.
  Signals.after(1s, :term)
  _ = main()
  expect Terminal.mode is :normal and Signals.exit_signal == :term
  expect left_on_terminal() == ""
}

test "it says so if there's no terminal" {
  Terminal.attached = false
  expect main() == 1 and Log.lines.any(line => line.contains("can't use the terminal"))
  expect left_on_terminal() == ""
}

test "a bad option leaves no term's number" with Env = FakeEnv { arguments: ["--seed", "six"] } {
  expect main() == 2 and left_on_terminal() == ""
}

test "a seed that's out of range is refused" {
  Env.arguments = ["--seed", each("4294967296", "-1")]
  expect main() == 2 and Stdout.out.is_empty()
  expect Log.lines.any(line => line.contains("--seed must be from 0 to 4294967295"))
}

test "--seed chooses the term" with Env = FakeEnv { arguments: ["--seed", "1"] } {
  run_as_written()
  Stdin.after(1s, "qy")
  expect main() == 0 and Stdout.out.contains("The Roundabout")
}

// What the terminal showed just before this was written to it.
fn screen_before(output: Str) -> Text {
  var screen = tui.Pane.new(80, 24, 0)
  _ = screen.push(Stdout.out.cut_bytes(output).0)
  screen.frame(0).text()
}

// Resigns at the first meeting, and returns its desk and the number that was given.
fn resign() -> (Text, Text) {
  Stdout.out.clear()
  Stdin.after(1s, "  ")
  Stdin.after(2s, "q")
  Stdin.after(3s, "y")
  expect main() == 0
  rest = screen_before("stay").cut_text("--seed ").1 else panic("there's no number")
  (screen_before("Resign"), rest.cut(' ').0)
}

test "the number that's given on quitting a random term deals it again" {
  run_as_written()
  (desk, number) = resign()
  expect desk.contains("Meeting 1 of 6") and desk.contains("Mrs. Bloom") and desk.contains("Amory")
  Env.arguments = ["--seed", number]
  expect resign() == (desk, number)
}

// What's on the terminal once the program has ended.
fn left_on_terminal() -> Text {
  var screen = tui.Pane.new(80, 24, 0)
  _ = screen.push(Stdout.out)
  screen.frame(0).text().trim()
}

// Closes the help, types these keys, and returns the exit code and what's left on the terminal.
fn play(keys: Str) -> (u8, Text) {
  Stdout.out.clear()
  Stdin.after(1s, " " + keys)
  code = main()
  expect Terminal.mode is :normal
  (code, left_on_terminal())
}

test "Ctrl-C leaves a random term's number, which deals it again" {
  run_as_written()
  Stdin.after(1s, "  ")
  Stdin.after(2s, "q")
  Stdin.after(3s, "n" + ctrl_c)
  expect main() == 130
  desk = screen_before("Resign")
  left = left_on_terminal()
  number = left.strip_prefix("Play this term again with --seed ") else panic("there's no number")
  Env.arguments = ["--seed", number]
  expect resign() == (desk, number)
}

test "y and Ctrl-C leave the term's number" with Env = FakeEnv { arguments: ["--seed", "6"] } {
  run_as_written()
  line = "Play this term again with --seed 6"
  expect play(" ?" + ctrl_c) == (130, line)
  expect play(" g" + ctrl_c) == (130, line)
  (Terminal.columns, Terminal.rows) = (40, 10)
  expect play("qqy") == (0, line)
}

test "q after the score leaves the term's number, and after n it's the new term's" {
  set_time_limit(120s)
  run_as_written()
  Env.arguments = ["--seed", "6"]
  expect play(whole_term + "q") == (0, "Play this term again with --seed 6")

  Random.below.answer_next(654_321)
  Stdin.after(2s, "y")
  expect play(whole_term + "nq") == (0, "Play this term again with --seed 654321")
  expect screen_before("stay").contains("--seed 654321 ")
}

test "wherever a key ends the game, just the number of the term in play is left" (seed: u32) {
  set_time_limit(120s)
  run_as_written()
  var rng = random.new(seed), number = Int(seed), keys = ""
  Env.arguments = ["--seed", "{seed}"]

  // Stop anywhere in a term, in its minutes, or early in the term that follows.
  stage = rng.below(3)
  match stage {
    0 => keys = whole_term[..rng.below(whole_term.size)]
    1 => keys = whole_term + "3lllll"[..rng.below(7)]
    else => {
      number = rng.below(1_000_000)
      Random.below.answer_next(number)
      keys = whole_term + "n" + whole_term[..rng.below(16)]
    }
  }

  dialog = rng.choice<Text>(["", "?", "q", "?q"]) else panic("there are dialogs")
  way_out = if rng.chance(0.5) { "qy" } else { ctrl_c }
  has_seen_score = stage == 1
  code: u8 = if way_out == "qy" or (has_seen_score and dialog.has('q')) { 0 } else { 130 }
  expect play(keys + dialog + way_out) == (code, "Play this term again with --seed {number}")
}
