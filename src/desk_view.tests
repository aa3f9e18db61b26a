import random
import extra/tui { Frame }
import ./dealer { Puzzle }
import ./disputes
import ./fixtures { circle_puzzle, deals, motions }
import ./ledger { Ledger }
import ./sitting { Sitting }

const down = "\x1b[B"
const left = "\x1b[D"
const right = "\x1b[C"

fn circle_desk(ledger: Ledger = Ledger.new()) -> Desk {
  Desk.new(disputes.for_meeting(0, 0), Sitting.new(circle_puzzle(ledger)))
}

fn frame_after(edit desk: Desk, keys: Str, size: (Int, Int) = (80, 24)) -> Frame {
  var session = ui.Session.new(size)
  session.send_keys(keys)
  session.render((edit provider) => with ui.View = edit provider {
    show(edit desk, "Test", look.room(size.0, size.1))
  })
}

// Returns the screen's text, with each run of spaces shortened to one.
fn type_keys(edit desk: Desk, keys: Str) -> Text {
  frame_after(edit desk, keys).text().words().list().join(" ")
}

test "the screen shows the rankings that are known, and only the favorite of the others" {
  var desk = circle_desk()
  screen = type_keys(edit desk, "")
  expect screen.contains("4 Major Haddock B ★ C (A) X Y Asks 2 favors")
  expect screen.contains("1 Mr. Pruitt (A) and won't say more Asks 1 favor ")
  expect screen.contains("A beats ★ 6–1") and screen.contains("your proposal will fail")
}

test "the selected item moves, and the forecast follows it" {
  var desk = circle_desk()
  screen = type_keys(edit desk, right.repeat(5))
  expect desk.sitting.plan.agenda == motions("ABC★") and desk.item == 3
  expect screen.contains("C or ★? 3–1, 3 unknown") and screen.contains("might carry")
  _ = type_keys(edit desk, "kk" + left + left + down)
  expect desk.sitting.plan.agenda == motions("BAC★") and desk.motion() == :a
}

test "a member is chosen by number or by Tab" {
  var desk = circle_desk()
  expect type_keys(edit desk, "7").contains("The vicar.")
  expect type_keys(edit desk, "\t").contains("▸ 1 Mr. Pruitt")
}

test "d brings out each decoy in turn, and then neither" {
  var desk = circle_desk()
  for agenda in ["X★ABC", "Y★ABC", "★ABC"] {
    _ = type_keys(edit desk, "jjjjd")
    expect desk.sitting.plan.agenda == motions(agenda)
  }
}

test "sounding out a member shows their ranking" {
  var desk = circle_desk()
  screen = type_keys(edit desk, "2s")
  expect screen.contains("Mrs. Bloom (A) B ★ C X Y") and screen.contains("Soundings ●○")
  expect type_keys(edit desk, "3s1s").contains("no time to sound out anyone else")
}

test "p makes a deal, and a second p calls it off" {
  var desk = circle_desk()
  screen = type_keys(edit desk, "5p")
  expect screen.contains("Deal: backs ★ for 2 favors") and screen.contains("Favors ●●○○")
  expect type_keys(edit desk, "p").contains("Favors ●●●●")
  expect type_keys(edit desk, "7p").contains("Rev. Amory never trades.")
}

test "r puts back the agenda and the favors" {
  var desk = circle_desk()
  _ = type_keys(edit desk, "d5pllllr")
  expect desk.sitting.plan == circle_desk().sitting.plan
}

test "a debt shows whether the agenda will meet it" {
  var ledger = Ledger.new()
  _ = ledger.settle(deals([(4, "★")]), [false; seats])
  var desk = circle_desk(ledger)
  expect type_keys(edit desk, "1s2s").contains("Owed a win for B ✗ unmet")
  expect type_keys(edit desk, "jl").contains("Owed a win for B ✓ met")
}

// The circle, with all but Dr. Okafor's favorite shuffled in a way that leaves it fair.
fn reshuffled_desk(edit rng: random.Rng) -> Desk {
  original = circle_desk()
  loop {
    var meeting = copy original.sitting.meeting()
    rng.shuffle(edit meeting.rankings[2][1..])
    if Puzzle.checked(meeting, original.sitting.puzzle.solution) is some(puzzle) {
      return Desk.new(original.dispute, Sitting.new(puzzle))
    }
  }
}

test "nothing on the screen depends on a hidden ranking" (seed: u32) {
  var rng = random.new(seed), desk = circle_desk(), other = reshuffled_desk(edit rng)

  size = each((80, 24), (120, 40))

  // Dr. Okafor stays hidden, since both soundings are used first.
  keys = "1s2s" + List.filled_by(30, _ => "{Char("jkhldp3p45s"[rng.below(11)])}").join("")
  expect frame_after(edit desk, keys, size).runs() == frame_after(edit other, keys, size).runs()
}

test "a wide screen spells out the selected member's ranking" {
  var desk = circle_desk()
  screen = frame_after(edit desk, "4", (120, 24)).text()
  expect screen.contains("2. ★ {desk.dispute.title(:proposal)}")
}
