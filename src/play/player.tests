// Plays the whole game by key, for view.tests and the tests in this folder. The terminal is the
// smallest that the game allows, unless a test resizes it.
import random { Rng }
import extra/term_ui as ui
import ../app { App }
import ../desk { Desk }
import ../fixtures { motions }
import ../members { seats }
import ../screens { draw, smallest, squeezed, unboxed }
import ../view
import ../voting { Motion }

pub data Player { app: App, session: ui.Session = ui.Session.new(smallest) }

// At the briefing for a term's first meeting.
pub fn briefed(seed: u32) -> Player { Player { app: App.new(seed) } }

// At the desk of a term's first meeting.
pub fn seated(seed: u32) -> Player {
  var player = briefed(seed)
  _ = player.press(" ")
  player
}

// At the desk of term 6's second meeting, with Mr. Pruitt's request granted at the first.
pub fn owed_a_vote_by_pruitt() -> Player {
  var player = seated(6)
  player.play_to_next_desk("XACB★")
  player
}

// Returns the screen just as it's drawn.
pub fn Player.screen_after(edit self, keys: Str) -> Text {
  frame = draw(edit @session, keys, (edit provider) => with ui.View = edit provider {
    view.show(edit @app)
  })

  frame.text()
}

// Returns the screen's text on one line.
pub fn Player.press(edit self, keys: Str) -> Text { squeezed(@screen_after(keys)) }

// Returns the two rows above the keys, at the desk or during a roll call.
pub fn Player.notice_after(edit self, keys: Str) -> Text {
  unboxed(@screen_after(keys).lines()[21..23].join(" "))
}

// The title and the words of the box that's open, without the screen around it.
pub fn Player.dialog(edit self) -> Text {
  rows = @screen_after("").lines().map(line => line.char_list())

  // Panels begin at the screen's left edge, and a box doesn't.
  top = rows.find_where(row => row.find_last_where(char => char == '╭') is some(at) and at > 0)
    else panic("no box is open")
  left = rows[top].find_last_where(char => char == '╭') else panic("it has a corner")
  width = rows[top][left..].find('╮') else panic("it has another")
  height = rows[top..].find_where(row => row[left] == '╰') else panic("it has a bottom")
  inside = rows[top..top + height].map(row => {
    row[left + 1..left + width].map(char => "{char}").join("")
  })

  unboxed(inside.join(" "))
}

// Each meeting's result and points, as the minute book gives them.
pub fn Player.minute_book(edit self) -> List<Text> {
  @screen_after("").lines().filter_map(line => {
    words = line.words().list()
    fate = try words.first_where(word => word == "Carried" or word == "Defeated")
    "{fate} {words[words.size - 3]}"
  })
}

pub fn Player.desk(self) -> Desk {
  :desk(desk) = @app.screen else panic("the gavel has fallen")
  desk
}

pub fn Player.select(edit self, motion: Motion) {
  position = @desk().sitting.plan.agenda.find(motion) else panic("it isn't on the agenda")
  _ = @press("k".repeat(7) + "j".repeat(position))
}

// Selects the motion with this letter, and then presses the keys.
pub fn Player.press_on(edit self, letter: Str, keys: Str) -> Text {
  @select(motions(letter)[0])
  @press(keys)
}

// Brings out any decoy that's in this agenda, and puts the items in its order.
pub fn Player.arrange(edit self, agenda: [Motion]) {
  while not agenda.all(motion => @desk().sitting.plan.agenda.has(motion)) { _ = @press("d") }

  for motion in agenda {
    @select(motion)
    _ = @press("l".repeat(7))
  }
}

pub fn Player.enter_solution(edit self) {
  solution = @desk().sitting.puzzle.solution
  @arrange(solution.agenda)
  for seat in 0..seats {
    backed = solution.deals[seat] else continue
    @select(backed)
    _ = @press("{seat + 1}sp")
  }
}

// A few keys for the desk, which often make a deal.
pub fn random_move(edit rng: Rng) -> Text {
  member = rng.between(1, seats)
  rng.choice<Text>(["j", "l", "h", "d", "{member}p", "{member}sp", "j{member}sp"])
    else panic("there are moves")
}

// Bangs the gavel, and returns the outcome's screen.
pub fn Player.sit_through_votes(edit self) -> Text {
  var screen = @press("g")
  while @app.screen is :chamber(_) { screen = @press(" ") }
  screen
}

// From the desk, sets this agenda, sits through its votes, and returns the outcome's words.
pub fn Player.play_agenda(edit self, agenda: Str) -> Text {
  @arrange(motions(agenda))
  unboxed(@sit_through_votes())
}

// The same, going on to the next meeting's desk.
pub fn Player.play_to_next_desk(edit self, agenda: Str) {
  _ = @play_agenda(agenda)
  _ = @press("  ")
}

// From a briefing, makes these moves, bangs the gavel, and goes on to what follows.
pub fn Player.hold_meeting(edit self, moves: Str) {
  _ = @press(" " + moves)
  _ = @sit_through_votes()
  _ = @press(" ")
}

// Bangs the gavel on the agenda as dealt at this many meetings.
pub fn Player.pass_meetings(edit self, count: Int) {
  for _ in 0..count { @hold_meeting("") }
}

// Whom the screen expects to pay a debt: the chair at a later meeting, or the chair's successor.
pub fn check_who_owes(screen: Str, is_last: Bool, new_promises: Int) {
  said = unboxed(screen).lower_ascii()
  of_next = said.count("next meeting") + said.count("later meeting")
  expect (of_next, said.count("successor"))
    == if is_last { (0, new_promises) } else { (new_promises, 0) }
}
