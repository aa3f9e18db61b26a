// Types into the built program, PROGRAM, on a terminal of its own, and checks what it draws.
//
// It sits through a whole random term on the agendas as dealt, all of which should lose.
import exec
import net
import settings
import tasks
import extra/tui

// Plays the program's output on `screen`, which is a terminal emulator, until that shows `text`.
fn wait_for(terminal: net.Conn, edit screen: tui.Pane, text: Str) {
  while not screen.frame(0).text().contains(text) {
    output = tasks.limit_waits(10s, () => terminal.next()) catch _ { none }
    _ = screen.push(output else panic("it didn't show {text}, but {screen.frame(0).text()}"))
  }
}

fn main() {
  program = settings.program("PROGRAM") else panic("PROGRAM isn't set")
  options = exec.Start {
    input: :terminal,
    output: :terminal,
    rows: 24,
    columns: 80,
    input_permit: exec.any_input(),
  }

  :started(child) = exec.start(program, options) else panic("it didn't start")
  terminal = Exec.stream(child, :input) else panic("it has no terminal")
  var screen = tui.Pane.new(80, 24, 0)
  wait_for(terminal, edit screen, "take the chair")
  terminal.add(" ".bytes)
  for meeting in 1..=6 {
    wait_for(terminal, edit screen, "Meeting {meeting} of 6")
    wait_for(terminal, edit screen, "open the meeting")
    terminal.add(" g".bytes)

    // Left alone, the first vote is read out by the timer.
    wait_for(terminal, edit screen, "ranks it")

    // Going on stops at the outcome, where only Space or Enter leads further.
    terminal.add("l".repeat(20).bytes)
    wait_for(terminal, edit screen, "Defeated")
    terminal.add(" ".bytes)
  }

  wait_for(terminal, edit screen, "You carried 0 of 6")
  review = screen.frame(0).text()
  number = review.lines()[0].words().last() else panic("the header has the term's number")
  terminal.add("q".bytes)
  wait_for(terminal, edit screen, "Play this term again with --seed {number}")

  // Read to the end, since it can't end while the terminal's buffer is full.
  while tasks.limit_waits(10s, () => terminal.next()) is not none {}
  if not exec.wait_for_end(child) is :exited(0) { panic("it didn't end cleanly") }
}
