// The boxes that open over a screen. Each returns true when the player closes it.
import extra/term_ui as ui
import ./desk { Desk }
import ./look { bad, cell, letter, muted, run, strong, wary }
import ./members { seats }

const rules = """
  Hardly anyone likes your proposal, ★. But you set the agenda, and this committee's majorities run in circles. The first two items go to a vote, the winner faces the next, and the last one standing is adopted.
  """

const keys: List<(Str, Str)> = [
  ("↑ ↓", "Select an item (or k, j). Rankings show its first rival as (B)."),
  ("← →", "Call it earlier or later (or h, l)."),
  ("d", "Introduce a decoy, swap it for the other, or put it away."),
  ("1-7", "Select a member (or Tab)."),
  ("s", "Sound them out, to learn the rest of their ranking."),
  (
    "p",
    "Promise support. They back the selected item all day. Next meeting, see that their favorite wins a roll call and your favors come back. If you don't, they bear a grudge.",
  ),
  ("r", "Go back to the agenda as it was dealt, with no deals."),
  ("g", "Bang the gavel. Until then, only soundings are final."),
  ("q", "Quit."),
]

fn is_closed() -> Bool { look.is_go_on_pressed() or ui.is_pressed(:escape) }

pub fn help() -> Bool {
  var closed = false
  ui.dialog("help", "Chairing the Committee", width: :fixed(78), gap: 1, () => {
    ui.text(rules)
    ui.column(
      () => for (key, action) in keys {
        ui.row(() => {
          ui.label(key, style: strong, width: :fixed(5))
          ui.text(action, width: :fill)
        })
      }
    )

    ui.text("Every meeting can be won without guessing, and without breaking your word.")
    look.key_bar([("Space", "take the chair")])
    closed = is_closed() or ui.is_pressed(:char('?'))
  })

  closed
}

// Introduces a meeting, and says who has come to collect.
pub fn briefing(desk: Desk) -> Bool {
  meeting = desk.sitting.meeting()
  var closed = false
  ui.dialog("briefing", desk.dispute.name, width: :fixed(64), gap: 1, () => {
    ui.text(desk.dispute.story)
    cell(
      [run("You propose: "), run("★ {desk.dispute.title(:proposal)}", look.for_motion(:proposal))],
      :auto,
    )
    for seat in 0..seats {
      (demand, style) = match meeting.ledger.standings[seat] {
        :square => continue
        :owed => ("has your promise of a roll call won by", wary)
        :grudge => ("ranks ★ last, and won't forgive you until a roll call is won by", bad)
      }

      favorite = meeting.favorite(seat)
      ui.styled_text([
        run("{members.at(seat).title} {demand} ", style),
        letter(favorite),
        run(" {desk.dispute.title(favorite)}."),
      ])
    }

    look.key_bar([("Space", "open the meeting")])
    closed = is_closed()
  })

  closed
}

pub fn confirm_quit() -> Bool {
  var closed = false
  ui.dialog("quit", "Resign the chair?", gap: 1, () => {
    ui.text("This term won't be saved.")
    look.key_bar([("y", "resign"), ("n", "stay")])
    if ui.is_pressed(:char('y')) { ui.quit() }
    closed = is_closed() or ui.is_pressed(:char('n'))
  })

  closed
}
