// These tests play whole terms by key, on the smallest screen unless they say otherwise.
import random
import ./fixtures { motions }
import ./members { seats }
import ./play/player { Player, briefed, check_who_owes, owed_a_vote_by_pruitt, random_move, seated }
import ./screens { draw, is_cut_short, smallest, squeezed, unboxed, whole_term }
import ./voting { Motion, no_deals }

test "a term can be won from the keyboard" {
  var player = briefed(each(1, 2, 3)), screen = ""
  player.session.resize(each((80, 24), (80, 40), (120, 24), (200, 60)))
  for number in 1..=6 {
    expect player.press("").contains("You propose:")
    expect player.press(" ").contains("Meeting {number} of 6")
    player.enter_solution()
    outcome = player.sit_through_votes()
    expect outcome.contains("Carried!") and not outcome.contains("grudge")
    screen = player.press(" ")
  }

  expect screen.contains("You carried 6 of 6 proposals")
}

test "a defeat shows a way that would have won" {
  var player = seated(1)
  order = player.desk().sitting.puzzle.solution.agenda.map(motion => motion.letter).join(" ")
  outcome = unboxed(player.sit_through_votes())
  expect outcome.contains("Defeated")

  // It takes a deal to grant Mrs. Bloom's request too.
  expect outcome.contains("by calling {order} with Ms. Vance backing ★.")
  expect player.press("h").contains("Roll call 3 of 3")
}

test "the end of the term gives the points for a meeting that was carried" {
  var player = seated(1)
  _ = player.press("jjjhh")
  expect player.desk().sitting.plan.agenda == [:c, :b, :a, :proposal]
  player.hold_meeting("")
  player.pass_meetings(5)
  expect player.minute_book()
    == ["Carried 16", "Defeated 0", "Defeated 0", "Defeated 0", "Defeated 0", "Defeated 0"]
  expect player.press("").contains("You carried 1 of 6 proposals, for 16 points.")
}

test "the end of the term gives the points that a broken promise lost" {
  var player = briefed(1)
  player.hold_meeting("2p")
  player.pass_meetings(5)
  expect player.minute_book() == [0, -4, 0, 0, 0, 0].map(points => "Defeated {points}")
  expect player.press("").contains("You carried 0 of 6 proposals, for -4 points.")
}

test "after the term, its minutes can be read and another begun" {
  var player = briefed(1)
  player.pass_meetings(6)
  expect player.press("").contains("You carried 0 of 6 proposals, for 0 points.")
  screen = player.press("2")
  expect screen.contains("Meeting 2 of 6") and screen.count("For ") == seats
  expect player.press("     ").contains("The minute book") and player.app.term.records.size == 6
  expect player.press("n").contains("Meeting 1 of 6") and player.app.term.records.is_empty()
}

test "the help fits the screen, and keys don't reach the desk behind it" {
  var player = seated(1)
  screen = player.press("?g")
  expect screen.contains("Hardly anyone") and screen.contains("take the chair")
  expect not player.press("?").contains("Hardly anyone") and player.app.screen is :desk(_)
}

test "the help explains requests and c, and needs no scrolling" {
  var player = seated(1)
  screen = player.press("?")
  expect screen.contains("c Call in a vote that they owe you")
  expect unboxed(screen)
    .contains("Grant it in the roll calls for 3 points, and they owe you a vote")
  expect screen.contains("without breaking your word. │ │ Space take the chair q quit │ ╰")
}

test "the desk has the rankings that the term's number gives" {
  seed = each<u32>(1, 2)
  opened = term.Term.new(seed).open_meeting() else panic("the term has just begun")
  expect briefed(seed).desk().sitting.puzzle == opened.puzzle
}

test "the minutes that are read after the term are those of the meeting that was chosen" {
  var player = briefed(1)
  player.pass_meetings(6)
  index = each(0..6)
  _ = player.press("{index + 1}")
  expect player.app.screen is :chamber(chamber) and chamber.record == player.app.term.records[index]
}

test "no keys make it panic or cut a line short" (seed: u32, choices: List<u8>) {
  var player = briefed(seed)
  keys = "jjkhlld1234567sspppccr?g      "
  for choice in choices.first_items(60) { _ = player.press("{Char(keys[choice % keys.size])}") }
}

test "a screen of any size can be drawn, and the game waits on one that's too small" (
  columns: u8,
  rows: u8,
) {
  var player = Player { app: App.new(1), session: ui.Session.new((Int(columns), Int(rows))) }
  _ = player.press(" g")
  expect (player.app.screen is :chamber(_)) == (columns >= 80 and rows >= 24)
}

test "a terminal that's too small says so from the start, when the help is open" {
  var player = briefed(1)
  player.session.resize((70, 20))
  player.app.dialogs.push(:help)
  expect player.press("") == small_notice
}

const small_notice = "The committee needs a room of at least 80 by 24. Please enlarge the terminal."

test "too small a terminal shows just the notice, and the game waits as it was" (seed: u32) {
  var rng = random.new(seed), player = briefed(1)
  for _ in 0..8 {
    player.session.resize((80, 24))
    _ = player.press(random_keys(edit rng))
    before = player.app
    screen = player.press("")

    is_narrow = rng.chance(0.5)
    player.session.resize(
      if is_narrow {
        (rng.between(20, 79), rng.between(6, 60))
      } else {
        (rng.between(20, 200), rng.between(6, 23))
      }
    )

    expect player.press("") == small_notice
    player.session.advance(1m)
    expect player.press(random_keys(edit rng)) == small_notice and player.app == before

    // The player can still leave, or think better of it. The question may not fit whole.
    expect player.screen_after("q").contains("y resign") and player.press("n") == small_notice
    player.session.resize((80, 24))
    expect player.press("") == screen
  }

  player.session.resize((79, 23))
  expect not is_cut_short(player.press("qy")) and player.session.has_quit()
}

fn random_keys(edit rng: random.Rng) -> Text {
  keys = "jlhd1spcrg?  \r"
  List.filled_by(rng.below(6), _ => "{Char(keys[rng.below(keys.size)])}").join("")
}

test "the briefing gives a request, and the desk keeps it in view with the clerk's forecast" {
  var player = briefed(11)
  expect player.dialog().contains(
    "One expects A to win handsomely.” Lady Thistle asks that A win a roll call with at least five votes."
  )

  asked = "Lady Thistle asks that A win with at least five votes"
  player.session.resize(each((80, 24), (80, 40), (120, 24), (200, 60)))
  _ = player.press(" ")
  player.arrange(motions("ACYB★"))
  expect player.press("").contains("{asked} ? unsure")
  expect player.press("4s").contains("{asked} ✓ will be granted")
  expect player.press("g   ").contains("A wins 5–2, and goes on to face B.")
}

test "granting a request scores 3, and missing it brings advice that grants it" {
  var player = briefed(6), other = seated(6)
  expect player.dialog().contains("Mr. Pruitt asks that A win the first roll call.")
  _ = player.press(" ")
  granted = player.play_agenda("XACB★")
  expect granted.contains("10 for carrying, 6 for what you didn't use, 3 for the request.")
  expect granted.contains("Mr. Pruitt had their request granted, and owes you a vote.")
  expect not granted.contains("You could have")

  missed = other.play_agenda("CAB★")
  expect missed.contains("Points: 10 for carrying, 6 for what you didn't use.")
  expect missed.contains("Mr. Pruitt didn't have their request granted, and lets it go.")
  expect missed.contains(
    "won and granted the request, with a clear conscience, by calling A X C B ★."
  )
  other = seated(6)
  expect other.play_agenda("AXCB★") == granted
}

test "a request can be granted in a defeat, and the minutes say so" {
  var player = seated(6)
  outcome = player.play_agenda("XA★BC")
  expect outcome.contains("Resolved: C ") and outcome.contains("Points: 3 for the request.")
  _ = player.press(" ")
  player.pass_meetings(5)
  expect player.minute_book()[0] == "Defeated 3"
  expect player.press("1").contains("Minutes: Mr. Pruitt's request was granted")
  expect unboxed(player.press("llll")) == outcome
  expect player.press(" 2").contains("Minutes: Mrs. Bloom's request wasn't granted")
}

test "a member whose request was granted doesn't ask again while they owe the vote" {
  var player = seated(5)
  expect player.play_agenda("ACBY★").contains("Mrs. Bloom had their request granted")
  expect player.app.term.points() == 19
  _ = player.press(" ")
  expect player.dialog().contains("Dr. Okafor asks that no motion win more than one roll call.")
}

// The keys are refused for this reason, and change nothing.
fn Player.expect_refusal(edit self, letter: Str, keys: Str, reason: Str) {
  before = @desk().sitting
  expect @press_on(letter, keys).contains(reason) and @desk().sitting == before
}

test "a vote that's owed can be called in once, and takes no favors" {
  var player = owed_a_vote_by_pruitt()
  desk = player.press("")
  expect desk.contains("won't say more Owes a vote (c); asks 1 favor") and desk.count("Owes") == 1
  expect desk.contains("Mrs. Bloom asks that a decoy win a roll call")
  player.expect_refusal("A", "1c", "Mr. Pruitt won't talk terms until you've sounded them out")
  _ = player.press("s")
  player.expect_refusal("★", "1c", "Mr. Pruitt ranks ★ last, and won't back it at any price.")
  called = player.press_on("A", "1c")
  expect called.contains("Vote called in: backs A") and called.contains("Favors ●●●●")

  player.arrange(motions("DBCA★"))
  roll = player.press("g     ")
  expect roll.contains("Roll call 3 of 4") and roll.contains("A wins 4–3, and goes on to face ★.")
  expect roll.contains("For A: called in; prefers C │ │ Mrs. Bloom")
  outcome = player.press("   ")
  expect outcome.contains("Carried!") and outcome.contains("You owe nothing.")
  expect player.app.term.records[1].points() == 15

  next = player.press("  ")
  expect next.contains("Favors ●●●●") and not next.contains("Owe")
  player.expect_refusal("A", "1c", "Mr. Pruitt doesn't owe you a vote.")
}

test "a vote that's called off is still owed, and lasts to the end of the term" {
  var player = owed_a_vote_by_pruitt()
  _ = player.press("1s")
  for (letter, keys) in [("X", "d"), ("A", "r"), ("A", "c")] {
    if letter == "X" { _ = player.press("d") }
    expect player.press_on(letter, "c").contains("Vote called in: backs {letter}")
    expect player.press(keys).contains("Owes a vote (c); asks 1 favor")
    expect player.desk().sitting.plan.deals == no_deals
  }

  bought = player.press_on("A", "cp")
  expect bought.contains("Owes a vote; backs A for 1 favor") and bought.contains("Favors ●●●○")
  called = player.press("c")
  expect called.contains("Vote called in: backs A") and called.contains("Favors ●●●●")
  expect player.press("c")
    .contains("You call off your deal with Mr. Pruitt, who still owes you a vote.")

  _ = player.sit_through_votes()
  _ = player.press(" ")
  player.pass_meetings(3)
  expect not player.dialog().contains("asks that") and not player.press(" ").contains("asks that")
  desk = player.press_on("D", "1sc")
  expect desk.contains("Meeting 6 of 6") and desk.contains("Mr. Pruitt will back D today")
  for screen in [desk, player.sit_through_votes(), player.press(" ")] {
    check_who_owes(screen, is_last: true, new_promises: 0)
  }
}

// At the desk of term 6's second meeting, with a debt to Mr. Pruitt and one from him.
fn indebted_both_ways() -> Player {
  var player = seated(6)
  _ = player.press_on("★", "1sp")
  player.play_to_next_desk("XACB★")
  player
}

test "a vote can't be called in until the member has had the support that they're owed" {
  var player = indebted_both_ways()
  expect player.app.term.points() == 18
  expect player.press("").contains("Owes a vote; owed D win")
  player.expect_refusal(
    "A",
    "1c",
    "Mr. Pruitt won't deal again until you've kept your last promise.",
  )
  expect player.sit_through_votes().contains("Mr. Pruitt saw D win a roll call")
  _ = player.press("  ")
  expect player.press_on("B", "1c").contains("Vote called in: backs B")
}

test "a grudge cancels a vote for good" {
  var player = indebted_both_ways()
  outcome = player.play_agenda("DC★AB")
  expect outcome.contains("Mr. Pruitt was promised a win for D, and now holds a grudge.")
  expect outcome.contains("Mr. Pruitt no longer owes you a vote.")
  expect not player.press("  ").contains("Owes")
  amends = player.sit_through_votes()
  expect amends.contains("Mr. Pruitt saw A win a roll call, and forgives you.")
  expect not amends.contains("no longer owes")
  _ = player.press("  1s")
  player.expect_refusal("A", "c", "Mr. Pruitt doesn't owe you a vote.")
}

// What follows the clerk's verdict, on its line.
fn Player.worth(edit self) -> Text {
  line = @screen_after("").lines()[1]
  expect line.starts_with("╭ Agenda: your proposal ")
  rest = line.cut_text(" · ").1 else panic("nothing follows the verdict")
  rest.cut_text(" ─").0
}

fn Player.worth_of(edit self, agenda: Str) -> Text {
  @arrange(motions(agenda))
  @worth()
}

test "the worth is there when a meeting opens, and keeps up with every move" {
  var player = seated(6)
  expect player.worth() == "Worth 0 points, 0 so far"
  _ = player.press("2s5s")
  expect player.worth_of("CAB★") == "Worth 14 points, 0 so far"
  expect player.worth_of("XA★BC") == "Worth 3 points, 0 so far"
  expect player.worth_of("XACB★") == "Worth 17 points, 0 so far"
  _ = player.press_on("★", "1p")
  expect player.worth() == "Worth 16 points, 0 so far"
  _ = player.press("p")
  expect player.worth() == "Worth 17 points, 0 so far"
  _ = player.press("r")
  expect player.worth() == "Worth 0 points, 0 so far"
}

test "the worth counts a broken promise, but no favor that comes back and no grudge that ends" {
  var player = seated(6)
  _ = player.press_on("★", "2s5s1p")
  player.play_to_next_desk("XACB★")
  _ = player.press("6s7s")
  expect player.worth_of("CABDY★") == "Worth 16 points, 16 so far"
  _ = player.press("r")
  expect player.worth_of("DC★AB") == "Worth -4 points, 16 so far"

  player.play_to_next_desk("DC★AB")
  expect player.press("2s5s").contains("Grudge till a win for A ✓ met")
  expect player.worth() == "Worth 0 points, 12 so far"
}

test "a vote that's called in takes nothing from the worth, and a promise does" {
  var player = seated(6)
  _ = player.press("2s5s")
  player.play_to_next_desk("XACB★")
  _ = player.press("1s3s")
  expect player.worth_of("DBCA★") == "Worth 0 points, 17 so far"
  _ = player.press_on("A", "1c")
  expect player.worth() == "Worth 14 points, 17 so far"
  _ = player.press("p")
  expect player.worth() == "Worth 13 points, 17 so far"
}

test "a sounding takes a point from the worth" {
  var player = seated(9)
  _ = player.press("2s")
  expect player.worth_of("ACB★X") == "Worth 18 points, 0 so far"
  _ = player.press("3s")
  expect player.worth() == "Worth 17 points, 0 so far"
  _ = player.sit_through_votes()
  expect player.app.term.points() == 17
}

test "promises at the last meeting take their favors from the worth" {
  var player = briefed(1)
  player.pass_meetings(5)
  _ = player.press(" 2s3s")
  player.arrange(motions("CDEAB★"))
  _ = player.press_on("★", "1p5p")
  expect player.worth() == "Worth 11 points, 0 so far"
  _ = player.sit_through_votes()
  expect player.press(" ").contains("You carried 1 of 6 proposals, for 11 points.")
}

test "the total so far may be negative, and starts again with a new term" {
  var player = briefed(1)
  player.hold_meeting("2p")
  player.pass_meetings(1)
  _ = player.press(" ")
  expect player.worth() == "Worth 0 points, -4 so far"
  player.pass_meetings(4)
  _ = player.press("n ")
  expect player.worth() == "Worth 0 points, 0 so far"
}

test "the agenda as dealt will fail and is worth nothing, even if the clerk can't count it out" {
  var player = seated(40)
  as_dealt = "your proposal will fail · Worth 0 points, 0 so far"
  expect player.press("").contains(as_dealt)
  for way_back in ["h", "r"] {
    expect player.press("l").contains("might carry · Worth 0 to 16 points")
    expect player.press(way_back).contains(as_dealt)
  }

  bought = player.press("1p")
  expect bought.contains("Mr. Pruitt will back B")
  expect bought.contains("might carry · Worth 0 to 15 points")
  expect player.press("p").contains(as_dealt) and player.press("ddd").contains(as_dealt)
}

test "the agenda as dealt won't grant the request, even if the clerk can't count that out" {
  desk = seated(8).press("")
  expect desk.contains("will fail · Worth 0 points")
  expect desk.contains("that A win two or more roll calls ✗ won't be granted")
}

test "d says that the deals for the decoy that left are off" {
  var player = seated(6)
  expect player.notice_after("d1p3pd")
    == "With a straight face, you introduce “Put a telephone in it”. Your deals for X are off."
  expect player.press("").contains("Favors ●●●●")
  expect player.notice_after("3pd")
    == "You put the decoy back in your drawer. Your deal for Y is off."
}

test "d keeps a deal for another motion, and doesn't say that it's off" {
  var player = seated(6)
  expect not player.notice_after("1pd").contains("off")
  expect player.notice_after("d") == "With a straight face, you introduce “Put a telephone in it”."
  expect player.press("").contains("Deal: backs ★ for 1 favor")
}

test "d says that a vote that was called in for the decoy is off, and it's still owed" {
  var player = owed_a_vote_by_pruitt()
  expect player.notice_after("1sd1cd").ends_with("”. Your deal for X is off.")
  expect player.press("").contains("Owes a vote (c); asks 1 favor")
}

test "the minute book has what the desk said of each meeting, and of those before it" (seed: u32) {
  set_time_limit(120s)
  var rng = random.new(seed), player = briefed(seed), said = List<Text>()
  for _ in 0..6 {
    _ = player.press(" ")
    if rng.chance(0.5) { player.enter_solution() }
    for _ in 0..rng.below(4) { _ = player.press(random_move(edit rng)) }
    said.push(player.worth())
    _ = player.sit_through_votes()
    _ = player.press(" ")
  }

  var total = 0
  for index, entry in player.minute_book() {
    points = numbers_in(entry)[0]
    match numbers_in(said[index]) {
      [worth, so_far] => expect worth == points and so_far == total
      [least, most, so_far] => expect least < most and least <= points <= most and so_far == total
      else => panic("the desk said {said[index]}")
    }

    total += points
  }
}

fn numbers_in(text: Str) -> List<Int> { text.words().filter_map(word => word.to_int()) }
