import random
import ./disputes
import ./fixtures {
  arrange, circle_meeting, circle_puzzle, deals, grant_request, make_promises, meddle, motions,
  random_sitting, rankings,
}
import ./ledger { Ledger }
import ./meeting { Meeting, Plan }
import ./model
import ./puzzle { Puzzle }
import ./requests { Request }
import ./screens { draw, smallest, unboxed }
import ./sitting { Sitting }

fn screen_for(sitting: Sitting) -> Text {
  var session = ui.Session.new(smallest)
  frame = draw(edit session, "", (edit provider) => with ui.View = edit provider {
    show(disputes.for_meeting(0, 0), Record.of(sitting), "Test")
  })

  unboxed(frame.text())
}

// Reads the advice as a player would.
fn plan_on(screen: Str) -> Plan? {
  advice = try screen.cut_text("by calling ").1
  order = advice.cut('.').0.cut_text(" with ").0
  var plan = Plan { agenda: motions(order.replace(" ", "")) }
  for seat in 0..seats {
    if advice.cut_text("{members.at(seat).title} backing ").1 is some(rest) {
      plan.deals[seat] = motions("{rest.char_list()[0]}")[0]
    }
  }

  plan
}

test "the advice after a defeat says who should back what" {
  solution = Plan { agenda: motions("ABC★"), deals: deals([(0, "A"), (1, "★"), (3, "B")]) }
  puzzle = Puzzle.checked(circle_meeting(), solution) else panic("the plan wins")
  expect screen_for(Sitting.new(puzzle)).contains(
    "by calling A B C ★ with Mr. Pruitt backing A and Mrs. Bloom backing ★ and Major Haddock backing B."
  )
}

test "after a defeat, a broken promise or a missed request, the plan shown does it all" (
  seed: u32,
) {
  set_time_limit(120s)
  var rng = random.new(seed), sitting = random_sitting(edit rng)
  meddle(edit rng, edit sitting)
  meeting = sitting.puzzle.meeting
  screen = screen_for(sitting)
  is_won = model.winners(meeting, sitting.plan.agenda, sitting.plan.deals).last() == some(:proposal)
  expect screen.contains("Carried!") == is_won and screen.contains("Defeated") != is_won

  asker = sitting.puzzle.request?.wish.seat
  is_granted = asker is some(seat) and model.grants(meeting, seat, sitting.plan)
  expect screen.count("had their request granted") == Int(is_granted)
  expect screen.count("3 for the request") == Int(is_granted)
  expect screen.count("didn't have their request") == Int(asker is not none and not is_granted)
  if asker is some(seat) {
    expect screen.contains(
      "{model.names[seat]} {if is_granted { "had" } else { "didn't have" }} their"
    )
  }

  advice = plan_on(screen)
  expect (advice is none)
    == (model.is_sure_and_honest(meeting, [], sitting.plan) and (asker is none or is_granted))
  if advice is some(plan) {
    expect model.is_sure_and_honest(meeting, [], plan)
    expect screen.contains("won and granted the request") == (asker is not none)
    if asker is some(seat) { expect model.grants(meeting, seat, plan) }

    // The player could have made those moves.
    var retry = Sitting.new(sitting.puzzle)
    arrange(edit retry, plan)
    expect retry.plan == plan
  }
}

test "the corridor says what became of each debt and grudge, and what that scored" {
  var ledger = Ledger.new()
  make_promises(edit ledger, deals([(0, "A")]))
  make_promises(edit ledger, deals([(1, "A"), (4, "A")]))
  var sitting = Sitting.new(circle_puzzle(ledger))
  arrange(edit sitting, Plan { agenda: motions("ABC★") })
  screen = screen_for(sitting)
  expect screen.contains("Mr. Pruitt saw A win a roll call, and forgives you.")
  expect screen.contains("Mrs. Bloom saw A win a roll call, and returns your favors.")
  expect screen.contains("Ms. Vance was promised a win for B, and now holds a grudge.")
  expect screen.contains("10 for carrying, 2 for what you didn't use, -4 for your broken word.")
  expect screen.contains("Favors ●●○○")

  again = screen_for(Sitting.new(circle_puzzle(Record.of(sitting).ledger)))
  expect again.contains("Ms. Vance saw no win for B, and still holds a grudge.")
  expect again.contains("No points.")
}

test "the fullest corridor fits, with three broken promises that each cancel a vote" {
  var ledger = Ledger.new()
  for seat in [0, 1, 3] { grant_request(edit ledger, seat) }
  make_promises(edit ledger, deals([(0, "A"), (1, "A"), (3, "A")]))

  // B beats ★ and A beats B, but C beats them both, and ★ beats C and X.
  orders = rankings("AB★CXY AB★CXY CAB★XY B★CAXY C★ABXY CAB★XY ★CABXY")
  meeting = Meeting { ..circle_meeting(), rankings: orders, ledger }
  request = Request { wish: :two_for_proposal, favorite: :c }
  plan = Plan { agenda: motions("CAB★X") }
  var sitting = Sitting.new(Puzzle.checked(meeting, plan, request) else panic("the plan wins"))
  arrange(edit sitting, plan)

  screen = screen_for(sitting)
  expect screen.contains(
    "10 for carrying, 2 for what you didn't use, 3 for the request, -12 for your broken word."
  )
  expect screen.contains("Ms. Vance had their request granted, and owes you a vote.")
  expect screen.count("and now holds a grudge.") == 3 and screen.count("”") == 3
  expect screen.contains("Mr. Pruitt, Mrs. Bloom and Major Haddock no longer owe you a vote.")
  expect screen.contains("by calling C A B ★ X.") and screen.contains("Space go on")
}
