// The question before quitting, and the term's number that it gives.
import random
import extra/term_ui as ui
import ../screens { whole_term }
import ./player { Player, briefed, seated }

fn number_on(screen: Str) -> u32? {
  rest = try screen.cut_text("--seed ").1
  u32.of(try (try rest.words().first()).to_int())
}

// Tries the keys on a copy of the game, which leaves this one as it was.
fn Player.would_quit(self, keys: Str) -> Bool {
  var twin = Player { app: @app }
  _ = twin.press(keys)
  twin.session.has_quit()
}

// Any key but Ctrl-C, and most often one that the question might take for an answer.
fn any_key(edit rng: random.Rng) -> Text {
  if rng.chance(0.3) { return "{Char(u8(rng.between(32, 126)))}" }
  rng.choice<Text>([
    "q", "q", "q", "y", "n", "Y", " ", "\r", "?", "g", "\t", "\x19", "\x1b", "\x1b[D",
  ]) else panic("there are keys")
}

test "quitting in the middle of a term asks first" {
  var player = seated(1)
  expect player.press("q").contains("Resign the chair?")
  expect not player.press("n").contains("Resign") and not player.session.has_quit()
  _ = player.press("qy")
  expect player.session.has_quit()
}

test "q works while the help or a briefing is open" {
  var player = briefed(1)
  expect player.press(each("q", " ?q")).contains("Resign the chair?")
}

test "quitting during the last meeting's roll calls asks first" {
  var player = briefed(1)
  player.pass_meetings(5)
  expect player.press(" g").contains("Meeting 6 of 6")
  expect player.press("q").contains("Resign the chair?") and not player.session.has_quit()
}

test "on every screen, q asks first until the player has seen the term's score and number" {
  var player = briefed(1), has_seen_score = false
  keys = each("q", "?q")

  // This plays a term, reads a meeting's minutes, and begins another term.
  for key in (whole_term + "6lllll n g").char_list() {
    screen = player.press("{key}")
    if screen.contains("You carried") and screen.contains("Term 1 ") { has_seen_score = true }
    if screen.contains("You propose:") { has_seen_score = false }
    expect player.would_quit(keys) == has_seen_score
    expect player.would_quit(keys + "y")
  }

  expect player.app.term.records.size == 1
}

test "another q leaves the question as it is, and one n closes it" {
  var player = seated(6)
  player.session.resize(each((80, 24), (40, 10)))
  before = player.screen_after("")
  question = player.screen_after("q")
  expect question.contains("Resign the chair?")
  expect player.screen_after(each("q", "qqq")) == question and not player.session.has_quit()
  expect player.screen_after("n") == before
  _ = player.screen_after("qqy")
  expect player.session.has_quit()
}

test "whatever keys are pressed, only y at the question ends an unfinished term" (seed: u32) {
  var rng = random.new(seed), player = briefed(6), is_asked = false
  for _ in 0..100 {
    size = rng.choice([(80, 24), (120, 40), (40, 10), (8, 3)]) else panic("there are sizes")
    player.session.resize(size)
    before = player.screen_after("")
    key = any_key(edit rng)
    screen = player.screen_after(key)
    expect player.session.has_quit() == (is_asked and key == "y")

    if player.session.has_quit() {
      player.session = ui.Session.new(size)  // This carries on from the question.
    } else if is_asked and key is not "n" | " " | "\r" | "\x1b" {
      expect screen == before
    } else {
      is_asked = key == "q"
      expect player.app.dialogs.count(dialog => dialog is :confirm_quit) == Int(is_asked)
    }
  }
}

test "the question before quitting gives the term's number, and says what it's for" {
  (seed, option) = each<(u32, Text)>((1, "--seed 1 "), (4_294_967_295, "--seed 4294967295 "))
  var player = briefed(seed)
  desk = player.press(" ")
  expect player.press("q").contains(option)
  expect player.dialog().contains("you can play it again from its start")
  expect player.press("n") == desk
}

test "the number that's given on quitting plays a term that was begun with n again" {
  var player = briefed(1)
  player.pass_meetings(6)
  Random.below.answer_next(654_321)
  opening = player.press("n")
  player.pass_meetings(each(0, 5))

  number = number_on(player.press(each("q", "?q", " q", " gq"))) else panic("there's no number")
  var again = briefed(number)
  expect number == 654_321 and again.press("") == opening
  again.pass_meetings(player.app.term.records.size)
  expect again.app.term == player.app.term
}

test "on a terminal that's too small, the question shows how to resign, and no false number" {
  seed = each<u32>(1, 999_999, 4_294_967_295)
  var player = briefed(seed)
  _ = player.press("q")
  for columns in [8, 10, 12, 13, 14, 16, 20, 21, 40, 79, 80, 200] {
    for rows in 3..=24 {
      player.session.resize((columns, rows))
      screen = player.screen_after("").replace("┃", " ")
      expect screen.contains(if columns >= 14 { " y resign" } else { " y" })
      if columns >= 21 and rows >= 4 {
        expect number_on(screen) == seed
      } else {
        expect number_on(screen) is none or number_on(screen) == seed
      }
    }
  }
}
