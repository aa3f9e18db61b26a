// Requests, and the votes that members owe the chair for granting them.
import ../fixtures { motions }
import ../screens { unboxed }
import ../voting { no_deals }
import ./player { Player, briefed, check_who_owes, owed_a_vote_by_pruitt, seated }

// At the desk of term 6's second meeting, with a debt to Mr. Pruitt and one from him.
fn indebted_both_ways() -> Player {
  var player = seated(6)
  _ = player.press_on("★", "1sp")
  player.play_to_next_desk("XACB★")
  player
}

// The keys are refused for this reason, and change nothing.
fn Player.expect_refusal(edit self, letter: Str, keys: Str, reason: Str) {
  before = @desk().sitting
  expect @press_on(letter, keys).contains(reason) and @desk().sitting == before
}

test "the briefing gives a request, and the desk keeps it in view with the clerk's forecast" {
  var player = briefed(11)
  expect player.dialog().contains(
    "One expects A to win handsomely.” Lady Thistle asks that A win a roll call with at least five votes."
  )

  asked = "Lady Thistle asks that A win with at least five votes"
  player.session.resize(each((80, 24), (80, 40), (120, 24), (200, 60)))
  _ = player.press(" ")
  player.arrange(motions("ACYB★"))
  expect player.press("").contains("{asked} ? unsure")
  expect player.press("4s").contains("{asked} ✓ will be granted")
  expect player.press("g   ").contains("A wins 5–2, and goes on to face B.")
}

test "the agenda as dealt won't grant the request, even if the clerk can't count that out" {
  desk = seated(8).press("")
  expect desk.contains("will fail · Worth 0 points")
  expect desk.contains("that A win two or more roll calls ✗ won't be granted")
}

test "granting a request scores 3, and missing it brings advice that grants it" {
  var player = briefed(6), other = seated(6)
  expect player.dialog().contains("Mr. Pruitt asks that A win the first roll call.")
  _ = player.press(" ")
  granted = player.play_agenda("XACB★")
  expect granted.contains("10 for carrying, 6 for what you didn't use, 3 for the request.")
  expect granted.contains("Mr. Pruitt had their request granted, and owes you a vote.")
  expect not granted.contains("You could have")

  missed = other.play_agenda("CAB★")
  expect missed.contains("Points: 10 for carrying, 6 for what you didn't use.")
  expect missed.contains("Mr. Pruitt didn't have their request granted, and lets it go.")
  expect missed.contains(
    "won and granted the request, with a clear conscience, by calling A X C B ★."
  )
  other = seated(6)
  expect other.play_agenda("AXCB★") == granted
}

test "a request can be granted in a defeat, and the minutes say so" {
  var player = seated(6)
  outcome = player.play_agenda("XA★BC")
  expect outcome.contains("Resolved: C ") and outcome.contains("Points: 3 for the request.")
  _ = player.press(" ")
  player.pass_meetings(5)
  expect player.minute_book()[0] == "Defeated 3"
  expect player.press("1").contains("Minutes: Mr. Pruitt's request was granted")
  expect unboxed(player.press("llll")) == outcome
  expect player.press(" 2").contains("Minutes: Mrs. Bloom's request wasn't granted")
}

test "a member whose request was granted doesn't ask again while they owe the vote" {
  var player = seated(5)
  expect player.play_agenda("ACBY★").contains("Mrs. Bloom had their request granted")
  expect player.app.term.points() == 19
  _ = player.press(" ")
  expect player.dialog().contains("Dr. Okafor asks that no motion win more than one roll call.")
}

test "a vote that's owed can be called in once, and takes no favors" {
  var player = owed_a_vote_by_pruitt()
  desk = player.press("")
  expect desk.contains("won't say more Owes a vote (c); asks 1 favor") and desk.count("Owes") == 1
  expect desk.contains("Mrs. Bloom asks that a decoy win a roll call")
  player.expect_refusal("A", "1c", "Mr. Pruitt won't talk terms until you've sounded them out")
  _ = player.press("s")
  player.expect_refusal("★", "1c", "Mr. Pruitt ranks ★ last, and won't back it at any price.")
  called = player.press_on("A", "1c")
  expect called.contains("Vote called in: backs A") and called.contains("Favors ●●●●")

  player.arrange(motions("DBCA★"))
  roll = player.press("g     ")
  expect roll.contains("Roll call 3 of 4") and roll.contains("A wins 4–3, and goes on to face ★.")
  expect roll.contains("For A: called in; prefers C │ │ Mrs. Bloom")
  outcome = player.press("   ")
  expect outcome.contains("Carried!") and outcome.contains("You owe nothing.")
  expect player.app.term.records[1].points() == 15

  next = player.press("  ")
  expect next.contains("Favors ●●●●") and not next.contains("Owe")
  player.expect_refusal("A", "1c", "Mr. Pruitt doesn't owe you a vote.")
}

test "a vote that's called off is still owed, and lasts to the end of the term" {
  var player = owed_a_vote_by_pruitt()
  _ = player.press("1s")
  for (letter, keys) in [("X", "d"), ("A", "r"), ("A", "c")] {
    if letter == "X" { _ = player.press("d") }
    expect player.press_on(letter, "c").contains("Vote called in: backs {letter}")
    expect player.press(keys).contains("Owes a vote (c); asks 1 favor")
    expect player.desk().sitting.plan.deals == no_deals
  }

  bought = player.press_on("A", "cp")
  expect bought.contains("Owes a vote; backs A for 1 favor") and bought.contains("Favors ●●●○")
  called = player.press("c")
  expect called.contains("Vote called in: backs A") and called.contains("Favors ●●●●")
  expect player.press("c")
    .contains("You call off your deal with Mr. Pruitt, who still owes you a vote.")

  _ = player.sit_through_votes()
  _ = player.press(" ")
  player.pass_meetings(3)
  expect not player.dialog().contains("asks that") and not player.press(" ").contains("asks that")
  desk = player.press_on("D", "1sc")
  expect desk.contains("Meeting 6 of 6") and desk.contains("Mr. Pruitt will back D today")
  for screen in [desk, player.sit_through_votes(), player.press(" ")] {
    check_who_owes(screen, is_last: true, new_promises: 0)
  }
}

test "a vote can't be called in until the member has had the support that they're owed" {
  var player = indebted_both_ways()
  expect player.app.term.points() == 18
  expect player.press("").contains("Owes a vote; owed D win")
  player.expect_refusal(
    "A",
    "1c",
    "Mr. Pruitt won't deal again until you've kept your last promise.",
  )
  expect player.sit_through_votes().contains("Mr. Pruitt saw D win a roll call")
  _ = player.press("  ")
  expect player.press_on("B", "1c").contains("Vote called in: backs B")
}

test "a grudge cancels a vote for good" {
  var player = indebted_both_ways()
  outcome = player.play_agenda("DC★AB")
  expect outcome.contains("Mr. Pruitt was promised a win for D, and now holds a grudge.")
  expect outcome.contains("Mr. Pruitt no longer owes you a vote.")
  expect not player.press("  ").contains("Owes")
  amends = player.sit_through_votes()
  expect amends.contains("Mr. Pruitt saw A win a roll call, and forgives you.")
  expect not amends.contains("no longer owes")
  _ = player.press("  1s")
  player.expect_refusal("A", "c", "Mr. Pruitt doesn't owe you a vote.")
}
