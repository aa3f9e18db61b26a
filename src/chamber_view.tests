import random
import ./disputes
import ./fixtures { circle_puzzle, meddle, random_sitting }
import ./model
import ./screens { draw, smallest, squeezed }
import ./sitting { Sitting }
import ./term { Record }

// The agenda is ★ABC, and Major Haddock and Ms. Vance have agreed to back B and A.
fn circle_chamber() -> Chamber {
  var sitting = Sitting.new(circle_puzzle())
  sitting.bargain(3, 2)
  sitting.bargain(4, 1)
  Chamber.new(disputes.for_meeting(0, 0), Record.of(sitting))
}

fn press(edit session: ui.Session, edit chamber: Chamber, keys: Str) -> Text {
  frame = draw(edit session, keys, (edit provider) => with ui.View = edit provider {
    _ = show(edit chamber, "Test", Room {})
  })

  squeezed(frame.text())
}

fn after_keys(keys: Str) -> Text {
  var session = ui.Session.new(smallest), chamber = circle_chamber()
  press(edit session, edit chamber, keys)
}

test "the votes come one at a time, and the result waits for the last" {
  var session = ui.Session.new(smallest), chamber = circle_chamber()
  for answered in 0..seats {
    screen = press(edit session, edit chamber, "")
    expect screen.count("For ") == answered and not screen.contains("wins")
    session.advance(time_per_vote)
  }

  expect press(edit session, edit chamber, "").contains("A wins 6–1, and goes on to face B.")
  session.advance(1m)
  expect press(edit session, edit chamber, "").contains("Roll call 1 of 3")
}

test "each vote is shown with its ranking and its reason" {
  screen = after_keys("   ")
  expect screen.contains("Mr. Pruitt A (B) ★ C X Y For A: ranks it 1st and B 2nd")
  expect screen.contains("Major Haddock B ★ C (A) X Y For B: your deal; would anyway")
  expect screen.contains("Ms. Vance (B) C X A ★ Y For A: your deal; prefers B")
}

test "it says when deals have turned a roll call" {
  expect after_keys("     ")
    .contains("A wins 4–3, and is adopted. Without your deals, C would have won 4–3.")
  expect not after_keys("   ").contains("Without your deals")
}

test "an earlier roll call can be read again" {
  screen = after_keys("    hh")
  expect screen.contains("Roll call 1 of 3") and screen.count("For ") == seats
}

// What this member's row should say, with no brackets in the ranking.
fn expected_row(sitting: Sitting, seat: Seat, holder: Motion, challenger: Motion) -> Text {
  meeting = sitting.puzzle.meeting
  ranking = meeting.rankings[seat]
  choice = model.choice(meeting, sitting.plan.deals, seat, holder, challenger)
  other = if choice == holder { challenger } else { holder }
  deal = if sitting.plan.is_called_in[seat] { "called in" } else { "your deal" }
  why = if sitting.plan.deals[seat] != some(choice) {
    "ranks it {nth(ranking, choice)} and {other.letter} {nth(ranking, other)}"
  } else if model.choice(meeting, no_deals, seat, holder, challenger) == choice {
    "{deal}; would anyway"
  } else {
    "{deal}; prefers {other.letter}"
  }

  letters = ranking.map(motion => motion.letter).join(" ")
  "{members.at(seat).title} {letters} For {choice.letter}: {why}"
}

fn nth(ranking: [Motion], motion: Motion) -> Text {
  match 1 + (ranking.find(motion) else panic("it isn't ranked")) {
    1 => "1st"
    2 => "2nd"
    3 => "3rd"
    number => "{number}th"
  }
}

test "every vote, reason and tally on the screen is the model's" (seed: u32) {
  set_time_limit(120s)
  var rng = random.new(seed), sitting = random_sitting(edit rng)
  meddle(edit rng, edit sitting)
  meeting = sitting.puzzle.meeting
  plan = sitting.plan
  var session = ui.Session.new(smallest)
  var chamber = Chamber.new(disputes.for_meeting(seed, 0), Record.of(sitting))
  var holder = plan.agenda[0]
  for call, winner in model.winners(meeting, plan.agenda, plan.deals) {
    challenger = plan.agenda[call + 1]
    keys = if call == 0 { " " } else { "  " }
    screen = press(edit session, edit chamber, keys).replace("(", "").replace(")", "")
    for seat in 0..seats {
      expect screen.contains(expected_row(sitting, seat, holder, challenger))
    }

    loser = if winner == holder { challenger } else { holder }
    ayes = model.votes_for(meeting, plan.deals, winner, loser)
    expect screen.contains(
      "{holder.letter} faces {challenger.letter} {chamber.dispute.title(challenger)} {winner.letter} wins {ayes}–{seats - ayes}"
    )
    expect screen.contains("{chamber.dispute.title(winner)} {ayes} █")
    expect screen.contains("{winner.letter} wins {ayes}–{seats - ayes}, and")

    unbought = model.votes_for(meeting, no_deals, loser, winner)
    expect screen.contains("Without your deals") == (unbought > 3)
    expect unbought <= 3
      or screen.contains("{loser.letter} would have won {unbought}–{seats - unbought}")

    // The minutes don't give away how a request went before the last roll call does.
    if sitting.puzzle.request is some(request) and call == plan.agenda.size - 2 {
      fate = if model.grants(meeting, request.wish.seat, plan) { "was" } else { "wasn't" }
      expect screen.contains("Minutes: {model.names[request.wish.seat]}'s request {fate} granted ")
    } else {
      expect not screen.contains("request")
    }

    holder = winner
  }
}
