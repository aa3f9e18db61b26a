// How every test types keys, draws a screen and reads its text.
import extra/term_ui as ui
import extra/tui { Frame }

pub const up = "\x1b[A"
pub const down = "\x1b[B"
pub const right = "\x1b[C"
pub const left = "\x1b[D"
pub const ctrl_c = "\x03"

// From the first briefing to the minute book, on the agendas as dealt.
pub const whole_term = (" g" + "l".repeat(12) + " ").repeat(6)

pub const smallest: (Int, Int) = (80, 24)

// Types the keys, and draws the view. Unless the terminal is too small for the game, no line may be
// cut short.
pub fn draw(edit session: ui.Session, keys: Str, view: fn(edit ui.ViewProvider)) -> Frame {
  session.send_keys(keys, uses_alt: false)
  frame = session.render(view)
  expect frame.columns < smallest.0 or frame.rows < smallest.1 or not is_cut_short(frame.text())
  frame
}

// A line that's cut short ends in an ellipsis, which the game's own text never has.
pub fn is_cut_short(screen: Str) -> Bool { screen.contains("…") }

// Puts the text on one line, with each run of spaces shortened to one.
pub fn squeezed(screen: Str) -> Text { screen.words().list().join(" ") }

// The same without borders, which joins up the sentences that wrap inside a panel.
pub fn unboxed(screen: Str) -> Text {
  var text: Text = screen
  for border in "╭╮╰╯─│".char_list() { text = text.replace("{border}", " ") }
  squeezed(text)
}

// The text between two columns of a line on the screen.
pub fn columns(line: Str, from: Size, to: Size) -> Text {
  line.char_list()[from..to].map(char => "{char}").join("")
}
