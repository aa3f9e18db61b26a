// What the desk says that a plan is worth, and the total so far.
import random
import ../fixtures { motions }
import ./player { Player, briefed, random_move, seated }

// What follows the clerk's verdict, on its line.
fn Player.worth(edit self) -> Text {
  line = @screen_after("").lines()[1]
  expect line.starts_with("╭ Agenda: your proposal ")
  rest = line.cut_text(" · ").1 else panic("nothing follows the verdict")
  rest.cut_text(" ─").0
}

fn Player.worth_of(edit self, agenda: Str) -> Text {
  @arrange(motions(agenda))
  @worth()
}

fn numbers_in(text: Str) -> List<Int> { text.words().filter_map(word => word.to_int()) }

test "the worth is there when a meeting opens, and keeps up with every move" {
  var player = seated(6)
  expect player.worth() == "Worth 0 points, 0 so far"
  _ = player.press("2s5s")
  expect player.worth_of("CAB★") == "Worth 14 points, 0 so far"
  expect player.worth_of("XA★BC") == "Worth 3 points, 0 so far"
  expect player.worth_of("XACB★") == "Worth 17 points, 0 so far"
  _ = player.press_on("★", "1p")
  expect player.worth() == "Worth 16 points, 0 so far"
  _ = player.press("p")
  expect player.worth() == "Worth 17 points, 0 so far"
  _ = player.press("r")
  expect player.worth() == "Worth 0 points, 0 so far"
}

test "the agenda as dealt will fail and is worth nothing, even if the clerk can't count it out" {
  var player = seated(40)
  as_dealt = "your proposal will fail · Worth 0 points, 0 so far"
  expect player.press("").contains(as_dealt)
  for way_back in ["h", "r"] {
    expect player.press("l").contains("might carry · Worth 0 to 16 points")
    expect player.press(way_back).contains(as_dealt)
  }

  bought = player.press("1p")
  expect bought.contains("Mr. Pruitt will back B")
  expect bought.contains("might carry · Worth 0 to 15 points")
  expect player.press("p").contains(as_dealt) and player.press("ddd").contains(as_dealt)
}

test "a sounding takes a point from the worth" {
  var player = seated(9)
  _ = player.press("2s")
  expect player.worth_of("ACB★X") == "Worth 18 points, 0 so far"
  _ = player.press("3s")
  expect player.worth() == "Worth 17 points, 0 so far"
  _ = player.sit_through_votes()
  expect player.app.term.points() == 17
}

test "the worth counts a broken promise, but no favor that comes back and no grudge that ends" {
  var player = seated(6)
  _ = player.press_on("★", "2s5s1p")
  player.play_to_next_desk("XACB★")
  _ = player.press("6s7s")
  expect player.worth_of("CABDY★") == "Worth 16 points, 16 so far"
  _ = player.press("r")
  expect player.worth_of("DC★AB") == "Worth -4 points, 16 so far"

  player.play_to_next_desk("DC★AB")
  expect player.press("2s5s").contains("Grudge till a win for A ✓ met")
  expect player.worth() == "Worth 0 points, 12 so far"
}

test "a vote that's called in takes nothing from the worth, and a promise does" {
  var player = seated(6)
  _ = player.press("2s5s")
  player.play_to_next_desk("XACB★")
  _ = player.press("1s3s")
  expect player.worth_of("DBCA★") == "Worth 0 points, 17 so far"
  _ = player.press_on("A", "1c")
  expect player.worth() == "Worth 14 points, 17 so far"
  _ = player.press("p")
  expect player.worth() == "Worth 13 points, 17 so far"
}

test "promises at the last meeting take their favors from the worth" {
  var player = briefed(1)
  player.pass_meetings(5)
  _ = player.press(" 2s3s")
  player.arrange(motions("CDEAB★"))
  _ = player.press_on("★", "1p5p")
  expect player.worth() == "Worth 11 points, 0 so far"
  _ = player.sit_through_votes()
  expect player.press(" ").contains("You carried 1 of 6 proposals, for 11 points.")
}

test "the total so far may be negative, and starts again with a new term" {
  var player = briefed(1)
  player.hold_meeting("2p")
  player.pass_meetings(1)
  _ = player.press(" ")
  expect player.worth() == "Worth 0 points, -4 so far"
  player.pass_meetings(4)
  _ = player.press("n ")
  expect player.worth() == "Worth 0 points, 0 so far"
}

test "the minute book has what the desk said of each meeting, and of those before it" (seed: u32) {
  set_time_limit(120s)
  var rng = random.new(seed), player = briefed(seed), said = List<Text>()
  for _ in 0..6 {
    _ = player.press(" ")
    if rng.chance(0.5) { player.enter_solution() }
    for _ in 0..rng.below(4) { _ = player.press(random_move(edit rng)) }
    said.push(player.worth())
    _ = player.sit_through_votes()
    _ = player.press(" ")
  }

  var total = 0
  for index, entry in player.minute_book() {
    points = numbers_in(entry)[0]
    match numbers_in(said[index]) {
      [worth, so_far] => expect worth == points and so_far == total
      [least, most, so_far] => expect least < most and least <= points <= most and so_far == total
      else => panic("the desk said {said[index]}")
    }

    total += points
  }
}
