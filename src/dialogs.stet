// The boxes that open over a screen. Each returns true when the player closes it.
import extra/term_ui as ui
import ./desk { Desk }
import ./look { bad, cell, run, strong, wary }
import ./members { seats }
import ./voices

const rules = """
  Hardly anyone likes your proposal, ★. But you set the agenda, and this committee's majorities run in circles. The first two items go to a vote, the winner faces the next, and the last one standing is adopted.
  """

const closing_words = """
  A member may make a request. Grant it in the roll calls for 3 points, and they owe you a vote at a later meeting. Missing it costs nothing.
  Every meeting can be won without guessing, and without breaking your word.
  """

const keys: List<(Str, Str)> = [
  ("↑ ↓", "Select an item (or k, j). Rankings show its first rival as (B)."),
  ("← →", "Call it earlier or later (or h, l)."),
  ("d", "Introduce a decoy, swap it for the other, or put it away."),
  ("1-7", "Select a member (or Tab)."),
  ("s", "Sound them out, to learn the rest of their ranking."),
  (
    "p",
    "Promise support. They back the selected item all day. Next meeting, see that their favorite wins a roll call and your favors come back. If you don't, they bear a grudge.",
  ),
  ("c", "Call in a vote that they owe you: one deal, with no favors or debt."),
  ("r", "Go back to the agenda as it was dealt, with no deals."),
  ("g", "Bang the gavel. Until then, only soundings are final."),
]

fn is_closed() -> Bool { look.is_go_on_pressed() or ui.is_pressed(:escape) }

pub fn help() -> Bool {
  var closed = false
  ui.dialog("help", "Chairing the Committee", width: :fixed(80), gap: 1, () => {
    ui.text(rules)
    ui.column(
      () => for (key, action) in keys {
        ui.row(() => {
          ui.label(key, style: strong, width: :fixed(5))
          ui.text(action, width: :fill)
        })
      }
    )

    // With one more row, the box would cover the meeting's title on the smallest screen.
    ui.column(() => {
      ui.text(closing_words)
      look.key_bar([("Space", "take the chair"), ("q", "quit")])
    })

    closed = is_closed() or ui.is_pressed(:char('?'))
  })

  closed
}

// Introduces a meeting, and says who has come to collect, and who has come to ask.
pub fn briefing(desk: Desk) -> Bool {
  meeting = desk.sitting.meeting()
  var closed = false
  ui.dialog("briefing", desk.dispute.name, width: :fixed(64), gap: 1, () => {
    ui.text(desk.dispute.story)
    cell(
      [run("You propose: "), run("★ {desk.dispute.title(:proposal)}", look.for_motion(:proposal))],
      :auto,
    )
    for seat in 0..seats {
      name = members.at(seat).title
      favorite = meeting.favorite(seat).letter
      match meeting.ledger.standings[seat] {
        :square => {}
        :awaits_support => ui.text(
          "You promised {name} that their favorite, {favorite}, would win a roll call today.",
          style: wary,
        )
        :grudge => ui.text(
          "{name} bears a grudge, and ranks ★ last. To make amends, see that {favorite} wins a roll call.",
          style: bad,
        )
      }
    }

    if desk.sitting.puzzle.request is some(request) {
      ui.column(() => {
        ui.text("“{voices.plea(request)}”")
        ui.text("{voices.plainly(request)}.", style: strong)
      })
    }

    if meeting.is_last {
      ui.text(
        "This is your last meeting. A promise made today is left to your successor, and its favors won't come back."
      )
    }

    look.key_bar([("Space", "open the meeting")])
    closed = is_closed()
  })

  closed
}

const replay_advice =
  "This term won't be saved, but you can play it again from its start with this option."

// A cramped box may lose its last rows, so there the keys come first and the advice last.
pub fn confirm_quit(seed: u32, is_cramped: Bool) -> Bool {
  claim before ui.quit() { ui.is_pressed(key: :char('y')) returned true }

  answers = [("y", "resign"), ("n", "stay")]
  var closed = false
  ui.dialog("quit", "Resign the chair?", gap: if is_cramped { 0 } else { 1 }, () => {
    if is_cramped { look.key_bar(answers) } else { ui.text(replay_advice) }

    // A label doesn't wrap, so part of the number can't pass for the whole.
    ui.label("--seed {seed}", style: strong)
    if is_cramped { ui.text(replay_advice) } else { look.key_bar(answers) }
    if ui.is_pressed(:char('y')) { ui.quit() }
    closed = is_closed() or ui.is_pressed(:char('n'))
  })

  closed
}
