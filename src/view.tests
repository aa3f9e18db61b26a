// These tests play whole terms by key, on the smallest screen unless they say otherwise.
import random
import ./members { seats }
import ./play/player { Player, briefed, check_who_owes, owed_a_vote_by_pruitt, random_move, seated }
import ./screens { draw, is_cut_short, smallest, squeezed, unboxed, whole_term }

test "a term can be won from the keyboard" {
  var player = briefed(each(1, 2, 3)), screen = ""
  player.session.resize(each((80, 24), (80, 40), (120, 24), (200, 60)))
  for number in 1..=6 {
    expect player.press("").contains("You propose:")
    expect player.press(" ").contains("Meeting {number} of 6")
    player.enter_solution()
    outcome = player.sit_through_votes()
    expect outcome.contains("Carried!") and not outcome.contains("grudge")
    screen = player.press(" ")
  }

  expect screen.contains("You carried 6 of 6 proposals")
}

test "a defeat shows a way that would have won" {
  var player = seated(1)
  order = player.desk().sitting.puzzle.solution.agenda.map(motion => motion.letter).join(" ")
  outcome = unboxed(player.sit_through_votes())
  expect outcome.contains("Defeated")

  // It takes a deal to grant Mrs. Bloom's request too.
  expect outcome.contains("by calling {order} with Ms. Vance backing ★.")
  expect player.press("h").contains("Roll call 3 of 3")
}

test "the end of the term gives the points for a meeting that was carried" {
  var player = seated(1)
  _ = player.press("jjjhh")
  expect player.desk().sitting.plan.agenda == [:c, :b, :a, :proposal]
  player.hold_meeting("")
  player.pass_meetings(5)
  expect player.minute_book()
    == ["Carried 16", "Defeated 0", "Defeated 0", "Defeated 0", "Defeated 0", "Defeated 0"]
  expect player.press("").contains("You carried 1 of 6 proposals, for 16 points.")
}

test "the end of the term gives the points that a broken promise lost" {
  var player = briefed(1)
  player.hold_meeting("2p")
  player.pass_meetings(5)
  expect player.minute_book() == [0, -4, 0, 0, 0, 0].map(points => "Defeated {points}")
  expect player.press("").contains("You carried 0 of 6 proposals, for -4 points.")
}

test "after the term, its minutes can be read and another begun" {
  var player = briefed(1)
  player.pass_meetings(6)
  expect player.press("").contains("You carried 0 of 6 proposals, for 0 points.")
  screen = player.press("2")
  expect screen.contains("Meeting 2 of 6") and screen.count("For ") == seats
  expect player.press("     ").contains("The minute book") and player.app.term.records.size == 6
  expect player.press("n").contains("Meeting 1 of 6") and player.app.term.records.is_empty()
}

test "the help fits the screen, and keys don't reach the desk behind it" {
  var player = seated(1)
  screen = player.press("?g")
  expect screen.contains("Hardly anyone") and screen.contains("take the chair")
  expect not player.press("?").contains("Hardly anyone") and player.app.screen is :desk(_)
}

test "the help explains requests and c, and needs no scrolling" {
  var player = seated(1)
  screen = player.press("?")
  expect screen.contains("c Call in a vote that they owe you")
  expect unboxed(screen)
    .contains("Grant it in the roll calls for 3 points, and they owe you a vote")
  expect screen.contains("without breaking your word. │ │ Space take the chair q quit │ ╰")
}

test "the desk has the rankings that the term's number gives" {
  seed = each<u32>(1, 2)
  opened = term.Term.new(seed).open_meeting() else panic("the term has just begun")
  expect briefed(seed).desk().sitting.puzzle == opened.puzzle
}

test "the minutes that are read after the term are those of the meeting that was chosen" {
  var player = briefed(1)
  player.pass_meetings(6)
  index = each(0..6)
  _ = player.press("{index + 1}")
  expect player.app.screen is :chamber(chamber) and chamber.record == player.app.term.records[index]
}

test "no keys make it panic or cut a line short" (seed: u32, choices: List<u8>) {
  var player = briefed(seed)
  keys = "jjkhlld1234567sspppccr?g      "
  for choice in choices.first_items(60) { _ = player.press("{Char(keys[choice % keys.size])}") }
}

test "a screen of any size can be drawn, and the game waits on one that's too small" (
  columns: u8,
  rows: u8,
) {
  var player = Player { app: App.new(1), session: ui.Session.new((Int(columns), Int(rows))) }
  _ = player.press(" g")
  expect (player.app.screen is :chamber(_)) == (columns >= 80 and rows >= 24)
}

test "a terminal that's too small says so from the start, when the help is open" {
  var player = briefed(1)
  player.session.resize((70, 20))
  player.app.dialogs.push(:help)
  expect player.press("") == small_notice
}

const small_notice = "The committee needs a room of at least 80 by 24. Please enlarge the terminal."

test "too small a terminal shows just the notice, and the game waits as it was" (seed: u32) {
  var rng = random.new(seed), player = briefed(1)
  for _ in 0..8 {
    player.session.resize((80, 24))
    _ = player.press(random_keys(edit rng))
    before = player.app
    screen = player.press("")

    is_narrow = rng.chance(0.5)
    player.session.resize(
      if is_narrow {
        (rng.between(20, 79), rng.between(6, 60))
      } else {
        (rng.between(20, 200), rng.between(6, 23))
      }
    )

    expect player.press("") == small_notice
    player.session.advance(1m)
    expect player.press(random_keys(edit rng)) == small_notice and player.app == before

    // The player can still leave, or think better of it. The question may not fit whole.
    expect player.screen_after("q").contains("y resign") and player.press("n") == small_notice
    player.session.resize((80, 24))
    expect player.press("") == screen
  }

  player.session.resize((79, 23))
  expect not is_cut_short(player.press("qy")) and player.session.has_quit()
}

fn random_keys(edit rng: random.Rng) -> Text {
  keys = "jlhd1spcrg?  \r"
  List.filled_by(rng.below(6), _ => "{Char(keys[rng.below(keys.size)])}").join("")
}

test "d says that the deals for the decoy that left are off" {
  var player = seated(6)
  expect player.notice_after("d1p3pd")
    == "With a straight face, you introduce “Put a telephone in it”. Your deals for X are off."
  expect player.press("").contains("Favors ●●●●")
  expect player.notice_after("3pd")
    == "You put the decoy back in your drawer. Your deal for Y is off."
}

test "d keeps a deal for another motion, and doesn't say that it's off" {
  var player = seated(6)
  expect not player.notice_after("1pd").contains("off")
  expect player.notice_after("d") == "With a straight face, you introduce “Put a telephone in it”."
  expect player.press("").contains("Deal: backs ★ for 1 favor")
}

test "d says that a vote that was called in for the decoy is off, and it's still owed" {
  var player = owed_a_vote_by_pruitt()
  expect player.notice_after("1sd1cd").ends_with("”. Your deal for X is off.")
  expect player.press("").contains("Owes a vote (c); asks 1 favor")
}
