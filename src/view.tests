// The help, and terminals of any size. The tests in play/ cover the rest of the game, by subject.
import random
import ./play/player { Player, briefed, seated }
import ./screens { is_cut_short, unboxed }

const small_notice = "The committee needs a room of at least 80 by 24. Please enlarge the terminal."

fn random_keys(edit rng: random.Rng) -> Text {
  keys = "jlhd1spcrg?  \r"
  List.filled_by(rng.below(6), _ => "{Char(keys[rng.below(keys.size)])}").join("")
}

test "the help fits the screen, and keys don't reach the desk behind it" {
  var player = seated(1)
  screen = player.press("?g")
  expect screen.contains("Hardly anyone") and screen.contains("take the chair")
  expect not player.press("?").contains("Hardly anyone") and player.app.screen is :desk(_)
}

test "the help explains requests and c, and needs no scrolling" {
  var player = seated(1)
  screen = player.press("?")
  expect screen.contains("c Call in a vote that they owe you")
  expect unboxed(screen)
    .contains("Grant it in the roll calls for 3 points, and they owe you a vote")
  expect screen.contains("without breaking your word. │ │ Space take the chair q quit │ ╰")
}

test "no keys make it panic or cut a line short" (seed: u32, choices: List<u8>) {
  var player = briefed(seed)
  keys = "jjkhlld1234567sspppccr?g      "
  for choice in choices.first_items(60) { _ = player.press("{Char(keys[choice % keys.size])}") }
}

test "a screen of any size can be drawn, and the game waits on one that's too small" (
  columns: u8,
  rows: u8,
) {
  var player = Player { app: App.new(1), session: ui.Session.new((Int(columns), Int(rows))) }
  _ = player.press(" g")
  expect (player.app.screen is :chamber(_)) == (columns >= 80 and rows >= 24)
}

test "a terminal that's too small says so from the start, when the help is open" {
  var player = briefed(1)
  player.session.resize((70, 20))
  player.app.dialogs.push(:help)
  expect player.press("") == small_notice
}

test "too small a terminal shows just the notice, and the game waits as it was" (seed: u32) {
  var rng = random.new(seed), player = briefed(1)
  for _ in 0..8 {
    player.session.resize((80, 24))
    _ = player.press(random_keys(edit rng))
    before = player.app
    screen = player.press("")

    is_narrow = rng.chance(0.5)
    player.session.resize(
      if is_narrow {
        (rng.between(20, 79), rng.between(6, 60))
      } else {
        (rng.between(20, 200), rng.between(6, 23))
      }
    )

    expect player.press("") == small_notice
    player.session.advance(1m)
    expect player.press(random_keys(edit rng)) == small_notice and player.app == before

    // The player can still leave, or think better of it. The question may not fit whole.
    expect player.screen_after("q").contains("y resign") and player.press("n") == small_notice
    player.session.resize((80, 24))
    expect player.press("") == screen
  }

  player.session.resize((79, 23))
  expect not is_cut_short(player.press("qy")) and player.session.has_quit()
}
