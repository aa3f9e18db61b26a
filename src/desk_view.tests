import random
import extra/tui { Frame }
import ./disputes { Dispute }
import ./fixtures { circle_puzzle, deals, make_promises, meddle, motions, random_sitting }
import ./ledger { Ledger }
import ./meeting { Plan }
import ./model
import ./puzzle { Puzzle }
import ./screens { columns, down, draw, left, right, smallest, squeezed, unboxed }
import ./sitting { Sitting }

fn circle_desk(ledger: Ledger = Ledger.new()) -> Desk {
  Desk.new(disputes.for_meeting(0, 0), Sitting.new(circle_puzzle(ledger)))
}

fn frame_after(edit desk: Desk, keys: Str, size: (Int, Int) = smallest) -> Frame {
  var session = ui.Session.new(size)
  draw(edit session, keys, (edit provider) => with ui.View = edit provider {
    show(edit desk, "Test", so_far: 0, room: look.room(size.0, size.1))
  })
}

fn press(edit desk: Desk, keys: Str) -> Text { squeezed(frame_after(edit desk, keys).text()) }

test "the screen shows the rankings that are known, and only the favorite of the others" {
  var desk = circle_desk()
  screen = press(edit desk, "")
  expect screen.contains("4 Major Haddock B ★ C (A) X Y Asks 2 favors")
  expect screen.contains("1 Mr. Pruitt (A) and won't say more Asks 1 favor ")
  expect screen.contains("A beats ★ 6–1") and screen.contains("your proposal will fail")
}

test "the selected item moves, and the forecast follows it" {
  var desk = circle_desk()
  screen = press(edit desk, right.repeat(5))
  expect desk.sitting.plan.agenda == motions("ABC★") and desk.item == 3
  expect screen.contains("C or ★? 3–1, 3 unknown") and screen.contains("might carry")
  _ = press(edit desk, "kk" + left + left + down)
  expect desk.sitting.plan.agenda == motions("BAC★") and desk.motion() == :a
}

test "the clerk says so as soon as the proposal is sure to carry" {
  var desk = circle_desk()
  expect press(edit desk, "lll1s").contains("your proposal might carry")
  expect press(edit desk, "5p").contains("your proposal might carry")
  expect press(edit desk, "2s").contains("your proposal will carry")
}

test "the worth is a range while hidden votes could change it" {
  var desk = circle_desk()
  expect press(edit desk, "lll").contains("might carry · Worth 0 to 16 points, 0 so far")
  expect press(edit desk, "5p1s2s").contains("will carry · Worth 12 points, 0 so far")
}

test "a member is chosen by number or by Tab" {
  var desk = circle_desk()
  expect press(edit desk, "7").contains("The vicar.")
  expect press(edit desk, "\t").contains("▸ 1 Mr. Pruitt")
}

test "d brings out each decoy in turn, and then neither" {
  var desk = circle_desk()
  for agenda in ["X★ABC", "Y★ABC", "★ABC"] {
    _ = press(edit desk, "jjjjd")
    expect desk.sitting.plan.agenda == motions(agenda)
  }
}

test "sounding out a member shows their ranking" {
  var desk = circle_desk()
  screen = press(edit desk, "2s")
  expect screen.contains("Mrs. Bloom (A) B ★ C X Y") and screen.contains("Soundings ●○")
  expect press(edit desk, "3s1s").contains("no time to sound out anyone else")
}

test "p makes a deal, and a second p calls it off" {
  var desk = circle_desk()
  screen = press(edit desk, "5p")
  expect screen.contains("Deal: backs ★ for 2 favors") and screen.contains("Favors ●●○○")
  expect press(edit desk, "p").contains("Favors ●●●●")
  expect press(edit desk, "7p").contains("Rev. Amory never trades.")
}

test "r puts back the agenda and the favors" {
  var desk = circle_desk()
  _ = press(edit desk, "d5pllllr")
  expect desk.sitting.plan == circle_desk().sitting.plan
}

test "a debt shows whether the agenda will meet it" {
  var ledger = Ledger.new()
  make_promises(edit ledger, deals([(4, "★")]))
  var desk = circle_desk(ledger)
  expect press(edit desk, "1s2s").contains("Owed a win for B ✗ unmet")
  expect press(edit desk, "jl").contains("Owed a win for B ✓ met")
}

// The same desk, with all but this member's favorite shuffled in a way that leaves it fair.
fn reshuffled(edit rng: random.Rng, original: Desk, seat: Seat) -> Desk {
  loop {
    var meeting = copy original.sitting.meeting()
    rng.shuffle(edit meeting.rankings[seat][1..])
    was = original.sitting.puzzle
    if Puzzle.checked(meeting, was.solution, was.request) is some(puzzle) {
      return Desk.new(original.dispute, Sitting.new(puzzle))
    }
  }
}

test "nothing on the screen depends on a hidden ranking" (seed: u32) {
  var rng = random.new(seed), desk = circle_desk(), other = reshuffled(edit rng, circle_desk(), 2)

  size = each((80, 24), (120, 40))

  // Dr. Okafor stays hidden, since both soundings are used first.
  keys = "1s2s" + List.filled_by(30, _ => "{Char("jkhldp3p45s"[rng.below(11)])}").join("")
  expect frame_after(edit desk, keys, size).runs() == frame_after(edit other, keys, size).runs()
}

test "a wide screen spells out the selected member's ranking" {
  var desk = circle_desk()
  screen = frame_after(edit desk, "4", (120, 24)).text()
  expect screen.contains("2. ★ {desk.dispute.title(:proposal)}")
}

// Checks a line such as "A beats B 4–1, 2 unknown" against the roll call that it's about.
fn check_expectation(said: Str, sitting: Sitting, holder: Motion, challenger: Motion) {
  meeting = sitting.puzzle.meeting
  bought = sitting.plan.deals
  winner = model.winners(meeting, [holder, challenger], bought)[0]
  match said.replace("?", "").replace(",", "").replace("–", " ").words().list() {
    [ahead, verb, behind, most, least, ..] if verb == "beats" or verb == "or" => {
      (one, other) = (motions(ahead)[0], motions(behind)[0])
      expect [one, other] == [holder, challenger] or [other, one] == [holder, challenger]
      (ayes, noes) = (most.to_int() else panic("no count"), least.to_int() else panic("no count"))
      expect ayes <= model.votes_for(meeting, bought, one, other) <= seats - noes
      expect (verb == "beats") == (ayes > 3)
      expect ayes + noes == seats or said.contains(", {seats - ayes - noes} unknown")
      expect seats - ayes - noes <= sitting.is_hidden.count(is_hidden => is_hidden)
    }
    [name, "wins", "either", "way"] => expect name == winner.letter
    [names, "may", "survive"] => expect names.contains(winner.letter)
    else => expect said.starts_with("any of ")
  }
}

// What the clerk should say of something, given whether it happens in each possible meeting.
fn forecast_of(happens: [Bool], if_all: Str, if_some: Str, if_none: Str) -> Text {
  if not happens.has(true) { if_none } else if happens.has(false) { if_some } else { if_all }
}

fn check_agenda_panel(lines: [Str], sitting: Sitting) {
  meeting = sitting.puzzle.meeting
  plan = sitting.plan
  standing = [plan.agenda[0]] + model.winners(meeting, plan.agenda, plan.deals)
  carries = model.possible_meetings(sitting).map(possible => {
    model.winners(possible, plan.agenda, plan.deals).last() == some(:proposal)
  })

  expect carries.has(standing.last() == some(:proposal))
  expect lines[0].contains(forecast_of(carries, "will carry", "might carry", "will fail"))

  rivals = Motion.all.filter(motion => meeting.rankings[0].has(motion))
  for row, motion in plan.agenda + rivals.filter(rival => not plan.agenda.has(rival)) {
    line = lines[2 + row]
    expect columns(line, 4, 5) == motion.letter
    for column, rival in rivals {
      if rival == motion { continue }
      mark = columns(line, 36 + 2 * column, 37 + 2 * column)
      would_win = model.votes_for(meeting, plan.deals, motion, rival) > 3
      expect mark == (if would_win { rival.letter } else { "·" })
        or (mark == "?" and sitting.is_hidden.has(true))
    }

    if 0 < row < plan.agenda.size {
      check_expectation(columns(line, 54, 78), sitting, standing[row - 1], motion)
    }
  }
}

fn check_worth(line: Str, sitting: Sitting) {
  (least, most) = model.worth(sitting)
  said = if least < most {
    "{least} to {most} points"
  } else if most == 1 {
    "1 point"
  } else {
    "{most} points"
  }

  expect line.contains(" · Worth {said}, 0 so far ─")
}

fn check_member_row(line: Str, sitting: Sitting, seat: Seat) {
  meeting = sitting.puzzle.meeting
  plan = sitting.plan
  ranking = meeting.rankings[seat].map(motion => motion.letter)
  shown = squeezed(columns(line, 20, 45).replace("(", " ").replace(")", " "))
  expect shown
    == if sitting.is_hidden[seat] { "{ranking[0]} and won't say more" } else { ranking.join(" ") }

  said = columns(line, 45, 78)
  price = model.prices[seat]
  owes_chair_a_vote = meeting.ledger.owes_chair_a_vote[seat]
  debt = match meeting.ledger.standings[seat] {
    :awaits_support if owes_chair_a_vote => "Owes a vote; owed {ranking[0]} win"
    :awaits_support => "Owed a win for {ranking[0]}"
    :grudge => "Grudge till a win for {ranking[0]}"
    :square => {
      expect said.starts_with(match plan.deals[seat] {
        some(backed) if plan.is_called_in[seat] => "Vote called in: backs {backed.letter}"
        some(backed) if owes_chair_a_vote => "Owes a vote; backs {backed.letter} for {price} favor"
        none if owes_chair_a_vote => "Owes a vote (c); asks {price} favor"
        some(backed) => "Deal: backs {backed.letter} for {price} favor"
        none => if seat == 6 { "Not for sale" } else { "Asks {price} favor" }
      })

      return
    }
  }

  is_met = model.winners(meeting, plan.agenda, plan.deals).has(meeting.rankings[seat][0])
  expect said.starts_with(if is_met { "{debt} ✓ met" } else { "{debt} ✗ unmet" })
    or (said.starts_with("{debt} ? unsure") and sitting.is_hidden.has(true))
}

fn check_request_row(line: Str, sitting: Sitting) {
  said = unboxed(line)
  request = sitting.puzzle.request else {
    expect said == ""
    return
  }

  meeting = sitting.puzzle.meeting
  asked = model.request_in_words(meeting, request.wish.seat)
    .replace("more than one roll call", "more than once")
    .replace("a roll call with", "with")
  grants = model.possible_meetings(sitting)
    .map(possible => { model.grants(possible, request.wish.seat, sitting.plan) })

  expect grants.has(model.grants(meeting, request.wish.seat, sitting.plan))
  mark = forecast_of(grants, "✓ will be granted", "? unsure", "✗ won't be granted")
  expect said == "{asked} {mark}"
}

test "all that the desk says is true, and it's in no doubt unless someone is hidden" (seed: u32) {
  set_time_limit(120s)
  var rng = random.new(seed)
  opened = random_sitting(edit rng)
  for tried in 0..=8 {
    var sitting = copy opened
    if tried > 0 { meddle(edit rng, edit sitting) }
    if rng.chance(0.5) {
      for seat in 0..seats {
        sitting.sound_out(seat) catch _ {}
      }
    }

    var desk = Desk.new(disputes.for_meeting(seed, 0), sitting)
    lines = frame_after(edit desk, "j".repeat(rng.below(7))).text().lines()
    favors = sitting.puzzle.meeting.ledger.favors - model.cost(model.paid_for(sitting.plan))
    expect lines[0].contains("Favors {"●".repeat(favors)}{"○".repeat(4 - favors)} ")
    check_agenda_panel(lines[1..], sitting)
    check_worth(lines[1], sitting)
    check_request_row(lines[11], sitting)
    for seat in 0..seats { check_member_row(lines[13 + seat], sitting, seat) }
  }
}

test "no frame of a dealt meeting depends on a ranking that's still hidden" (seed: u32) {
  set_time_limit(120s)
  var rng = random.new(seed)
  var desk = Desk.new(disputes.for_meeting(seed, 0), random_sitting(edit rng))
  secret = rng.choice(
    List.filled_by(seats, seat => Seat(seat)).filter(seat => desk.sitting.is_hidden[seat])
  ) else panic("someone is private")
  var other = reshuffled(edit rng, desk, secret)
  size = if rng.chance(0.5) { (80, 24) } else { (120, 40) }
  for _ in 0..30 {
    moves: List<Text> = ["j", "j", "k", "h", "l", "d", "p", "c", "s", "r", "\t"]
    chosen = rng.choice(moves + ["{secret + 1}p", "{secret + 1}c"]) else panic("there are keys")
    if chosen == "s" and desk.seat == secret and desk.sitting.soundings_left > 0 { continue }
    expect frame_after(edit desk, chosen, size).runs()
      == frame_after(edit other, chosen, size).runs()
  }
}

// All that the notice should say when d has turned one plan into the other.
fn decoy_notice(dispute: Dispute, was: Plan, now: Plan) -> Text {
  news: Text = if now.agenda[0].is_decoy {
    "With a straight face, you introduce “{dispute.title(now.agenda[0])}”."
  } else {
    "You put the decoy back in your drawer."
  }

  gone = was.agenda.first_where(motion => not now.agenda.has(motion)) else return news
  match model.size(was.deals) - model.size(now.deals) {
    0 => news
    1 => "{news} Your deal for {gone.letter} is off."
    else => "{news} Your deals for {gone.letter} are off."
  }
}

test "no key drops a deal without saying so, and d says so only then" (seed: u32) {
  set_time_limit(120s)
  var rng = random.new(seed)
  var desk = Desk.new(disputes.for_meeting(seed, 0), random_sitting(edit rng))
  for _ in 0..200 {
    member = rng.between(1, seats)
    moves: List<Text> = ["j", "k", "h", "l", "d", "d", "r", "{member}s"]
    keys = if rng.chance(0.6) {
      "{member}" + if rng.chance(0.7) { "p" } else { "c" }
    } else {
      rng.choice(moves) else panic("there are keys")
    }

    was = desk.sitting.plan
    lines = frame_after(edit desk, keys).text().lines()
    said = squeezed(lines[21..23].join(" "))
    now = desk.sitting.plan
    if keys == "d" { expect said == decoy_notice(desk.dispute, was, now) }

    for seat in 0..seats {
      backed = was.deals[seat] else continue
      name = model.names[seat]
      match now.deals[seat] {
        some(motion) => expect motion == backed or said.contains("{name} will back {motion.letter}")
        none => expect said.contains("call off your deal with {name}")
          or said.ends_with("all deals are off.")
          or said.ends_with("for {backed.letter} is off.")
          or said.ends_with("for {backed.letter} are off.")
      }
    }
  }
}
