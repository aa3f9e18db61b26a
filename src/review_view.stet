// The screen at the end of a term.
import extra/term_ui as ui
import ./disputes
import ./look { bad, cell, good, letter, muted, run, strong, wary }
import ./members { seats }
import ./term { Term }

table epitaph(carried: Int, has_enemies: Bool) -> Str {
  6     | false => "They name a bench after you, and nobody can remember voting for it."
  6     | true  => "You got everything that you wanted, and you eat lunch alone."
  4..=5 | false => "A safe pair of hands, people say, while counting their fingers."
  4..=5 | true  => "Feared in the post office and respected in the car park."
  2..=3 | _     => "The town is slightly stranger than you found it."
  1     | _     => "You had your moment. It's in the minutes."
  _     | _     => "The will of the majority prevailed throughout. You must be mortified."
}

pub fn show(term: Term) {
  look.header("The end of your term", [run("Term {term.seed}", muted)])
  ui.panel("The minute book", padding: (1, 1), () => {
    for index, record in term.records {
      dispute = disputes.for_meeting(term.seed, index)
      adopted = record.minutes.adopted
      ui.row(() => {
        cell([run("{index + 1} ", muted), run(dispute.name)], :weighted(24))
        cell(
          [if record.is_carried() { run("Carried", good) } else { run("Defeated", bad) }],
          :weighted(10),
        )
        cell([letter(adopted), run(" {dispute.title(adopted)}")], :weighted(32))
        ui.label(record.points().with_noun("point", "points"), align: :right, width: :weighted(10))
      })
    }
  })

  legacy_panel(term)
  look.key_bar([("1-6", "read the minutes"), ("n", "new term"), ("q", "quit")])
}

fn legacy_panel(term: Term) {
  carried = term.records.count(record => record.is_carried())
  standings = term.ledger().standings
  ui.panel("Your legacy", height: :fill, padding: (1, 1), () => {
    points = term.points().with_noun("point", "points")
    ui.text("You carried {carried} of {term.records.size} proposals, for {points}.", style: strong)
    ui.text(epitaph(carried, standings.has(:grudge)))
    ui.label("")
    for seat in 0..seats {
      name = members.at(seat).title
      match standings[seat] {
        :square => {}
        :awaits_support => ui.text("{name} will be calling on your successor.", style: wary)
        :grudge => ui.text("{name} doesn't come to your leaving party.", style: bad)
      }
    }
  })
}
