import random
import ./fixtures { arrange, meddle }
import ./model
import ./screens { draw, smallest, unboxed }

// The screen's lines, without the blank ones.
fn lines_for(term: Term) -> List<Text> {
  var session = ui.Session.new(smallest)
  frame = draw(edit session, "", (edit provider) => with ui.View = edit provider { show(term) })
  frame.text().lines().map(unboxed).filter(line => not line.is_empty())
}

fn in_words(points: Int) -> Text { points.with_noun("point", "points") }

// Wins the first few meetings, plays the rest at random, and compares the screen with the model.
fn check_review(seed: u32, well_played: Int) {
  var rng = random.new(seed), term = Term.new(seed), books = model.Books {}
  var expected: List<Text> = ["The end of your term Term {seed}", "The minute book"]
  var carried = 0, total = 0
  for index in 0..6 {
    var sitting = term.open_meeting() else panic("a term has six meetings")
    if index < well_played {
      arrange(edit sitting, sitting.puzzle.solution)
    } else {
      meddle(edit rng, edit sitting)
    }

    _ = term.bang_gavel(sitting)

    adopted = model.winners(sitting.puzzle.meeting, sitting.plan.agenda, sitting.plan.deals).last()
      else panic("there was a roll call")
    points = books.enter(sitting)
    dispute = disputes.for_meeting(seed, index)
    fate = if adopted is :proposal { "Carried" } else { "Defeated" }
    resolution = "{adopted.letter} {dispute.titles[Int(adopted)]}"
    expected.push("{index + 1} {dispute.name} {fate} {resolution} {in_words(points)}")
    carried += Int(adopted is :proposal)
    total += points
  }

  expected.push("Your legacy")
  expected.push("You carried {carried} of 6 proposals, for {in_words(total)}.")
  expected.push(epitaph(carried, books.standings.has(:grudge)))
  for seat, standing in books.standings {
    name = model.names[seat]
    if standing is :awaits_support { expected.push("{name} will be calling on your successor.") }
    if standing is :grudge { expected.push("{name} doesn't come to your leaving party.") }
  }

  expected.push("1-6 read the minutes n new term q quit")
  expect lines_for(term) == expected
}

test "all that the end of a term says agrees with a plain model" (seed: u32) {
  set_time_limit(120s)
  check_review(seed, 0)
}

// Only a chair who carried four or more has an epitaph that depends on grudges.
test "so does the end of a term that went well" {
  set_time_limit(120s)
  check_review(each(1, 2, 3, 4, 5, 6), each(4, 5, 6))
}
