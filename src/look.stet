// The colors and small pieces that the screens share.
import extra/term_ui as ui
import extra/tui { Color, Run, Style }
import ./forecast { Outlook }
import ./voting { Motion }

pub const muted = Style { dim: true }
pub const strong = Style { bold: true }
pub const good = Style { color: :green }
pub const bad = Style { color: :red }
pub const wary = Style { color: :yellow }

// Middle tones, which can be read on a dark or a light background.
table color_of(motion: Motion) -> Color {
  :proposal => :numbered(178)
  :a        => :numbered(39)
  :b        => :numbered(35)
  :c        => :numbered(170)
  :d        => :numbered(202)
  :e        => :numbered(105)
  :x        => :numbered(37)
  :y        => :numbered(137)
}

pub table for_outlook(outlook: Outlook) -> Style {
  :sure     => good
  :in_doubt => wary
  :hopeless => bad
}

// How a screen spreads out on a large terminal. `gap` is the blank rows between a table's rows.
pub data Room { gap: Size = 0, has_sidebar: Bool = false }

pub fn room(columns: Int, rows: Int) -> Room {
  Room { gap: if rows >= 40 { 1 } else { 0 }, has_sidebar: columns >= 120 }
}

pub fn for_motion(motion: Motion) -> Style { Style { color: color_of(motion), bold: true } }

pub fn run(text: Str, style: Style = Style {}) -> Run { Run { text, style } }

pub fn letter(motion: Motion) -> Run { run(motion.letter, for_motion(motion)) }

pub fn marker(is_selected: Bool) -> Run {
  run(if is_selected { "▸ " } else { "  " }, strong)
}

// A ranking in three cells to a motion, with one of them highlighted and its rival bracketed.
pub fn ranking(order: [Motion], highlighted: Motion, rival: Motion?) -> List<Run> {
  order.map(motion => {
    text = if rival == some(motion) { "({motion.letter})" } else { " {motion.letter} " }
    run(text, Style { ..for_motion(motion), reverse: motion == highlighted })
  })
}

pub fn tokens(left: Int, total: Int) -> List<Run> {
  [run("●".repeat(left), wary), run("○".repeat(total - left), muted)]
}

// One row's worth of text, in a column of a table.
pub fn cell(take runs: List<Run>, width: ui.Length = :fill) {
  ui.styled_text(runs, wraps: false, width: width)
}

// The bar across the top of the screen.
pub fn header(title: Str, take status: List<Run>) {
  ui.row(padding: (1, 0), () => {
    ui.label(title, style: strong, width: :fill)
    cell(status, :fit)
  })
}

// The bar across the bottom, from pairs of a key and what it does.
pub fn key_bar(keys: [(Str, Str)]) {
  cell(keys.flat_map(((key, action)) => [run(" {key}", strong), run(" {action} ", muted)]), :auto)
}

pub fn is_go_on_pressed() -> Bool { ui.is_pressed(:char(' ')) or ui.is_pressed(:enter) }

pub fn is_back_pressed() -> Bool { ui.is_pressed(:left) or ui.is_pressed(:char('h')) }

// Which of the number keys from 1 to `count` was pressed, counting from 0.
pub fn pressed_number(count: Size) -> Size? {
  var pressed: Size? = none
  for index, digit in "123456789"[..count].char_list() {
    if ui.is_pressed(:char(digit)) { pressed = index }
  }

  pressed
}
