import ./disputes
import ./fixtures { circle_puzzle }
import ./sitting { Sitting }
import ./term { Record }

// The agenda is ★ABC, and Major Haddock and Ms. Vance have agreed to back B and A.
fn circle_chamber() -> Chamber {
  var sitting = Sitting.new(circle_puzzle())
  sitting.bargain(3, 2)
  sitting.bargain(4, 1)
  Chamber.new(disputes.for_meeting(0, 0), Record.of(sitting))
}

// Returns the screen's text, with each run of spaces shortened to one.
fn render(edit session: ui.Session, edit chamber: Chamber) -> Text {
  frame = session.render((edit provider) => with ui.View = edit provider {
    _ = show(edit chamber, "Test", Room {})
  })

  frame.text().words().list().join(" ")
}

fn after_keys(keys: Str) -> Text {
  var session = ui.Session.new((80, 24)), chamber = circle_chamber()
  session.send_keys(keys)
  render(edit session, edit chamber)
}

test "the votes come one at a time, and the result waits for the last" {
  var session = ui.Session.new((80, 24)), chamber = circle_chamber()
  for answered in 0..seats {
    screen = render(edit session, edit chamber)
    expect screen.count("For ") == answered and not screen.contains("wins")
    session.advance(time_per_vote)
  }

  expect render(edit session, edit chamber).contains("A wins 6–1, and goes on to face B.")
  session.advance(1m)
  expect render(edit session, edit chamber).contains("Roll call 1 of 3")
}

test "each vote is shown with its ranking and its reason" {
  screen = after_keys("   ")
  expect screen.contains("Mr. Pruitt A (B) ★ C X Y For A: ranks it 1st and B 2nd")
  expect screen.contains("Major Haddock B ★ C (A) X Y For B: your deal; would anyway")
  expect screen.contains("Ms. Vance (B) C X A ★ Y For A: your deal; prefers B")
}

test "it says when deals have turned a roll call" {
  expect after_keys("     ")
    .contains("A wins 4–3, and is adopted. Without your deals, C would have won 4–3.")
  expect not after_keys("   ").contains("Without your deals")
}

test "an earlier roll call can be read again" {
  screen = after_keys("    hh")
  expect screen.contains("Roll call 1 of 3") and screen.count("For ") == seats
}
