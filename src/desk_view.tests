import ./disputes
import ./fixtures { circle_puzzle, motions }
import ./ledger { Ledger }
import ./sitting { Sitting }

const down = "\x1b[B"
const left = "\x1b[D"
const right = "\x1b[C"

fn circle_desk(ledger: Ledger = Ledger.new()) -> Desk {
  Desk.new(disputes.for_meeting(0, 0), Sitting.new(circle_puzzle(ledger)))
}

// Returns the screen's text, with each run of spaces shortened to one.
fn type_keys(edit desk: Desk, keys: Str) -> Text {
  var session = ui.Session.new((80, 24))
  session.send_keys(keys)
  frame =
    session.render((edit provider) => with ui.View = edit provider { show(edit desk, "Test") })
  frame.text().words().list().join(" ")
}

test "the screen shows the rankings that are known, and only the favorite of the others" {
  var desk = circle_desk()
  screen = type_keys(edit desk, "")
  expect screen.contains("4 Major Haddock B ★ C (A) X Y Asks 2 favors")
  expect screen.contains("1 Mr. Pruitt (A) … and won't say Asks 1 favor ")
  expect screen.contains("A beats ★ 6–1") and screen.contains("your proposal will fail")
}

test "the selected item moves, and the forecast follows it" {
  var desk = circle_desk()
  screen = type_keys(edit desk, right.repeat(5))
  expect desk.sitting.plan.agenda == motions("ABC★") and desk.item == 3
  expect screen.contains("C or ★? 3–1, 3 unknown") and screen.contains("might carry")
  _ = type_keys(edit desk, "kk" + left + left + down)
  expect desk.sitting.plan.agenda == motions("BAC★") and desk.motion() == :a
}

test "a member is chosen by number or by Tab" {
  var desk = circle_desk()
  expect type_keys(edit desk, "7").contains("The vicar.")
  expect type_keys(edit desk, "\t").contains("▸ 1 Mr. Pruitt")
}
