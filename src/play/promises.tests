// The support that the chair owes: promises, grudges, and what's left to a successor.
import random
import ../model
import ../screens { unboxed }
import ../voting { Motion, no_deals }
import ./player { Player, briefed, check_who_owes, random_move, seated }

const left_to_successor =
  "A promise made today is left to your successor, and its favors won't come back."

// Calls the motion first, with one that beats it next, so that it wins no roll call.
fn Player.bury(edit self, motion: Motion) {
  meeting = @desk().sitting.puzzle.meeting
  rival = meeting.dealt.first_where(other => model.votes_for(meeting, no_deals, motion, other) <= 3)
  for item in [motion, rival else panic("majorities run in circles")] {
    @select(item)
    _ = @press("h".repeat(7))
  }
}

test "a briefing says who has come to collect" {
  var player = seated(1)
  _ = player.press("1sp")
  expect player.sit_through_votes().contains("Mr. Pruitt expects your support")
  briefing = player.press(" ")
  favorite = player.desk().sitting.puzzle.meeting.rankings[0][0]
  expect briefing.contains("You promised Mr. Pruitt that their favorite, {favorite.letter},")
}

test "a briefing names the favorite of the member who was promised, and not another's" {
  var player = briefed(1)
  player.hold_meeting("4p")
  expect player.dialog()
    .contains("You promised Major Haddock that their favorite, A, would win a roll call today.")
  expect player.desk().sitting.puzzle.meeting.rankings[0][0] == :b
}

test "a briefing names the favorite of the member who bears a grudge, and not another's" {
  var player = briefed(1)
  player.hold_meeting("2p")
  player.pass_meetings(1)
  expect player.dialog().contains(
    "Mrs. Bloom bears a grudge, and ranks ★ last. To make amends, see that D wins a roll call."
  )
  expect player.desk().sitting.puzzle.meeting.rankings[0][0] == :a
}

test "a broken promise follows the chair to the next meeting, and to the end of the term" {
  var player = seated(1)
  _ = player.press("1sp")
  _ = player.sit_through_votes()
  for number in 2..=6 {
    briefing = unboxed(player.press(" "))
    _ = player.press(" ")
    favorite = player.desk().sitting.puzzle.meeting.rankings[0][0]
    if number > 2 {
      expect briefing.contains("Mr. Pruitt bears a grudge")
      expect briefing.contains("see that {favorite.letter} wins a roll call")
      expect player.press("1p").contains("Mr. Pruitt holds a grudge, and won't deal")
    }

    player.bury(favorite)
    expect player.sit_through_votes().contains("holds a grudge")
  }

  expect player.press(" ").contains("Mr. Pruitt doesn't come to your leaving party.")
}

test "a promise at the fifth meeting falls due at the last" {
  var player = briefed(1)
  player.pass_meetings(4)
  expect player.press(" 1p").contains("will win a roll call at the next meeting.")
  expect player.sit_through_votes().contains("Mr. Pruitt expects your support at the next meeting.")

  _ = player.press(" ")
  briefing = player.dialog()
  expect briefing.contains("You promised Mr. Pruitt that their favorite, C, would win a roll call")
  expect player.press(" ").contains("Favors ●●●○")
  outcome = player.sit_through_votes()
  expect outcome.contains("Mr. Pruitt saw C win a roll call, and returns your favors.")
  expect outcome.contains("Favors ●●●●")
  expect briefing.contains(left_to_successor)
}

test "a promise at the last meeting is left to the chair's successor" {
  var player = briefed(1)
  for _ in 0..5 {
    expect not player.dialog().contains("successor")
    player.pass_meetings(1)
  }

  briefing = player.dialog()
  desk = player.press(" 1p")
  expect desk.contains("Mr. Pruitt will back C today") and desk.contains("Favors ●●●○")
  outcome = player.sit_through_votes()
  expect outcome.contains("Resolved: B ")
  for screen in [briefing, desk, outcome] { expect not screen.contains("next meeting") }
  expect briefing.contains(left_to_successor)
  expect desk.contains("today, and your successor will owe them the support.")
  expect outcome.contains("Mr. Pruitt expects the support that your successor will owe.")

  // The minutes say the same after the term.
  expect player.press(" ").contains("Mr. Pruitt will be calling on your successor.")
  expect player.press("6     ") == outcome
}

test "a promise is said to be for the next meeting just when one is then held" (seed: u32) {
  set_time_limit(120s)
  var rng = random.new(seed), player = briefed(seed), outcomes = List<Text>()
  while player.app.screen is :desk(_) {
    briefing = player.dialog()

    // Each screen of this meeting, with how many new promises it should tell of.
    var seen: List<(Text, Int)> = [(player.press(" "), 0)]
    for _ in 0..6 {
      // Selecting a member clears the notice.
      _ = player.press("1")
      before = player.desk().sitting.plan.deals
      screen = player.press(random_move(edit rng))
      after = player.desk().sitting.plan.deals
      seat = player.desk().seat
      seen.push((screen, Int(after[seat] is not none and after[seat] != before[seat])))
    }

    promises = model.size(player.desk().sitting.plan.deals)
    var screen = player.press("g")
    while player.app.screen is :chamber(_) {
      seen.push((screen, 0))
      screen = player.press(" ")
    }

    seen.push((screen, promises))
    outcomes.push(screen)

    // Only now does the player find out whether there's another meeting.
    is_last = player.press(" ").contains("The end of your term")
    for (text, count) in seen { check_who_owes(text, is_last, count) }
    check_who_owes(briefing, is_last, Int(is_last))
    expect briefing.contains(left_to_successor) == is_last
  }

  expect not player.press("").contains("next meeting")
  for index, outcome in outcomes {
    expect player.press("{index + 1}" + "l".repeat(7)) == outcome
    _ = player.press(" ")
  }
}
