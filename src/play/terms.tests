// A term from its first meeting to the minute book.
import ../members { seats }
import ../screens { right, unboxed }
import ../term
import ./player { briefed, seated }

test "the desk has the rankings that the term's number gives" {
  seed = each<u32>(1, 2)
  opened = term.Term.new(seed).open_meeting() else panic("the term has just begun")
  expect briefed(seed).desk().sitting.puzzle == opened.puzzle
}

test "a term can be won from the keyboard" {
  var player = briefed(each(1, 2, 3)), screen = ""
  player.session.resize(each((80, 24), (80, 40), (120, 24), (200, 60)))
  for number in 1..=6 {
    expect player.press("").contains("You propose:")
    expect player.press(" ").contains("Meeting {number} of 6")
    player.enter_solution()
    outcome = player.sit_through_votes()
    expect outcome.contains("Carried!") and not outcome.contains("grudge")
    screen = player.press(" ")
  }

  expect screen.contains("You carried 6 of 6 proposals")
}

test "a roll call says that it's the end of the proposal only when that has lost" {
  var player = seated(6)
  expect player.notice_after("g\r") == "★ wins 4–3, and goes on to face A."
  expect player.notice_after(right + right)
    == "A wins 4–3, and goes on to face C. That's the end of your proposal."
}

test "a defeat shows a way that would have won" {
  var player = seated(1)
  order = player.desk().sitting.puzzle.solution.agenda.map(motion => motion.letter).join(" ")
  outcome = unboxed(player.sit_through_votes())
  expect outcome.contains("Defeated")

  // It takes a deal to grant Mrs. Bloom's request too.
  expect outcome.contains("by calling {order} with Ms. Vance backing ★.")
  expect player.press("h").contains("Roll call 3 of 3")
}

test "a chair who changes nothing owes nothing, and is mortified" {
  var player = briefed(6)
  player.pass_meetings(5)
  _ = player.press(" ")
  expect player.sit_through_votes().contains("Nobody is waiting for you. You owe nothing.")
  expect player.press(" ")
    .contains("The will of the majority prevailed throughout. You must be mortified.")
}

// README.md gives these keys as its example.
test "a chair who carries just the first meeting has had their moment" {
  var player = seated(6)
  expect player.press("lllkhhjl").contains("your proposal might carry")
  expect player.desk().sitting.plan.agenda == [:c, :a, :b, :proposal]
  expect player.sit_through_votes().contains("Carried!")
  expect player.app.term.records[0].minutes.roll_calls.map(call => call.winner)
    == [:c, :b, :proposal]
  _ = player.press(" ")
  player.pass_meetings(5)
  expect player.minute_book()[0] == "Carried 16"
  legacy = player.press("")
  expect legacy.contains("You carried 1 of 6 proposals, for 16 points.")
  expect legacy.contains("You had your moment. It's in the minutes.")
}

test "the end of the term gives the points for a meeting that was carried" {
  var player = seated(1)
  _ = player.press("jjjhh")
  expect player.desk().sitting.plan.agenda == [:c, :b, :a, :proposal]
  player.hold_meeting("")
  player.pass_meetings(5)
  expect player.minute_book()
    == ["Carried 16", "Defeated 0", "Defeated 0", "Defeated 0", "Defeated 0", "Defeated 0"]
  expect player.press("").contains("You carried 1 of 6 proposals, for 16 points.")
}

test "the end of the term gives the points that a broken promise lost" {
  var player = briefed(1)
  player.hold_meeting("2p")
  player.pass_meetings(5)
  expect player.minute_book() == [0, -4, 0, 0, 0, 0].map(points => "Defeated {points}")
  expect player.press("").contains("You carried 0 of 6 proposals, for -4 points.")
}

test "after the term, its minutes can be read and another begun" {
  var player = briefed(1)
  player.pass_meetings(6)
  expect player.press("").contains("You carried 0 of 6 proposals, for 0 points.")
  screen = player.press("2")
  expect screen.contains("Meeting 2 of 6") and screen.count("For ") == seats
  expect player.press("     ").contains("The minute book") and player.app.term.records.size == 6
  expect player.press("n").contains("Meeting 1 of 6") and player.app.term.records.is_empty()
}

test "the minutes that are read after the term are those of the meeting that was chosen" {
  var player = briefed(1)
  player.pass_meetings(6)
  index = each(0..6)
  _ = player.press("{index + 1}")
  expect player.app.screen is :chamber(chamber) and chamber.record == player.app.term.records[index]
}
