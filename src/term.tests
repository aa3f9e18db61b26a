import ./fixtures {
  arrange, circle_meeting, circle_puzzle, deals, make_promises, meddle, motions, random_sitting,
}
import ./meeting { Meeting }
import ./model
import ./voting { no_deals }

test "a whole term can be won without breaking a promise" {
  var term = Term.new(each(1, 2, 3, 4))
  while term.open_meeting() is some(opened) {
    var sitting = copy opened
    arrange(edit sitting, opened.puzzle.solution)
    record = term.bang_gavel(sitting)
    expect record.is_carried() and record.count(:promise_broken) == 0
    expect record.is_granted() == (record.puzzle.request is not none)
  }

  expect term.records.size == 6 and term.records.any(record => record.count(:promise_kept) > 0)
}

test "a chair who changes nothing loses every meeting" {
  var term = Term.new(each(1, 2))
  while term.open_meeting() is some(sitting) { expect not term.bang_gavel(sitting).is_carried() }
  expect term.points() == 0 and not term.records.any(record => record.is_granted())
}

test "a win scores more for what was left unspent, and a broken promise costs" {
  var sitting = Sitting.new(circle_puzzle())
  arrange(edit sitting, sitting.puzzle.solution)
  sitting.bargain(4, 3)
  first = Record.of(sitting)
  expect first.points() == 10 + 2 + 2

  // Ms. Vance is owed a win for B, which loses its only roll call.
  second = Record.of(Sitting.new(circle_puzzle(first.ledger)))
  expect second.changes[4] == :promise_broken and second.points() == -4
  term = Term { seed: 0, records: [first, second] }
  expect term.ledger().favors == 2 and term.points() == 10
}

// The meetings that are dealt to a chair who changes nothing.
fn idle_meetings(seed: u32) -> List<Meeting> {
  var term = Term.new(seed)
  while term.open_meeting() is some(sitting) { _ = term.bang_gavel(sitting) }
  term.records.map(record => record.puzzle.meeting)
}

test "the same seed gives the same term" {
  seed = each<u32>(0, 1, u32.max_value())
  expect idle_meetings(seed) == idle_meetings(seed)
}

test "no two meetings have the same rankings, in one term or in different ones" {
  seeds: List<u32> = [0, 1, 2, 257, 65_537, 999_999]
  meetings = seeds.flat_map(idle_meetings)
  expect meetings.size == 36
  for meeting in meetings {
    expect meetings.count(other => other.rankings == meeting.rankings) == 1
  }
}

test "the meetings come in the order of their rounds" {
  expect idle_meetings(each(1, 2)).map(meeting => meeting.dealt.size) == [4, 5, 5, 6, 6, 6]
}

test "the favors, debts, grudges and points of a term agree with a plain model" (seed: u32) {
  set_time_limit(120s)
  var rng = random.new(seed), term = Term.new(seed)
  var books = model.Books {}, points = 0
  while term.open_meeting() is some(opened) {
    var sitting = copy opened
    meddle(edit rng, edit sitting)
    points += books.enter(sitting)
    _ = term.bang_gavel(sitting)
    expect term.ledger().standings == books.standings and term.ledger().favors == books.favors
    expect term.ledger().owes_chair_a_vote == books.owes_chair_a_vote and term.points() == points
  }
}

// Who asks at each meeting of a chair who changes nothing.
fn idle_askers(seed: u32) -> List<Text> {
  var term = Term.new(seed)
  while term.open_meeting() is some(sitting) { _ = term.bang_gavel(sitting) }
  term.records.map(record => {
    if record.puzzle.request is some(request) { model.names[request.wish.seat] } else { "nobody" }
  })
}

test "the turn to ask goes round with the term's number and the meeting's" {
  expect idle_askers(1)
    == ["Mrs. Bloom", "Dr. Okafor", "Major Haddock", "Ms. Vance", "Mr. Pruitt", "nobody"]
  expect idle_askers(4_294_967_295)[0] == "Major Haddock"
}

test "a member is passed over if the agenda as dealt would grant their request" {
  expect idle_askers(5)[..2] == ["Mrs. Bloom", "Mrs. Bloom"]
}

// Says who asked at a term's first meeting, and how this plan fared.
fn first_meeting(seed: u32, agenda: Str, backers: [(Seat, Str)]) -> Text {
  var term = Term.new(seed), sitting = term.open_meeting() else panic("the term has just begun")
  arrange(edit sitting, Plan { agenda: motions(agenda), deals: deals(backers) })
  record = term.bang_gavel(sitting)
  asker = record.puzzle.request?.wish.seat else panic("nobody asked")
  fate = if term.ledger().owes_chair_a_vote[asker] { "granted" } else { "missed" }
  "{model.names[asker]} {fate}, {record.minutes.adopted.letter} adopted, {record.points()}"
}

test first_meeting {
  6, "XACB★", []                   => "Mr. Pruitt granted, ★ adopted, 19"
  6, "CAB★", []                    => "Mr. Pruitt missed, ★ adopted, 16"
  6, "XA★BC", []                   => "Mr. Pruitt granted, C adopted, 3"
  5, "ACBY★", []                   => "Mrs. Bloom granted, ★ adopted, 19"
  2, "CAB★", []                    => "Dr. Okafor granted, ★ adopted, 19"
  2, "CABX★", []                   => "Dr. Okafor missed, ★ adopted, 16"
  3, "ABXC★", [(1, "★"), (4, "★")] => "Major Haddock granted, ★ adopted, 16"
  3, "CAB★", []                    => "Major Haddock missed, ★ adopted, 16"
  4, "CAB★X", []                   => "Ms. Vance granted, ★ adopted, 19"
  4, "CAB★", []                    => "Ms. Vance missed, ★ adopted, 16"
  11, "ACYB★", []                  => "Lady Thistle granted, ★ adopted, 19"
  11, "ACB★", []                   => "Lady Thistle missed, ★ adopted, 16"
}

test "a plan's worth is a range until the hidden votes can't change it" {
  var sitting = Sitting.new(circle_puzzle())
  arrange(edit sitting, Plan { agenda: motions("ABC★") })
  expect Worth.of(sitting) == Worth { least: 0, most: 16 }
  sitting.sound_out(0)
  sitting.bargain(4, 3)
  expect Worth.of(sitting) == Worth { least: 0, most: 13 }
  sitting.sound_out(1)
  expect Worth.of(sitting) == Worth { least: 12, most: 12 } and Record.of(sitting).points() == 12
}

test "a plan's worth is one number if the hidden votes only choose which promise is broken" {
  // Major Haddock and Ms. Vance are owed wins for B and C, which meet in the first roll call.
  var meeting = circle_meeting()
  meeting.rankings.swap(4, 5)
  make_promises(edit meeting.ledger, deals([(3, "★"), (4, "★")]))
  puzzle = Puzzle.checked(meeting, Plan { agenda: motions("ABC★") }) else panic("it's fair")
  var sitting = Sitting.new(puzzle)
  arrange(edit sitting, Plan { agenda: motions("BC★A") })
  for favorite in motions("BC") {
    expect forecast.any_win(sitting.stances(), no_deals, sitting.plan.agenda, favorite) == :in_doubt
  }

  expect Worth.of(sitting) == Worth { least: -4, most: -4 }
}

test "a plan's worth is the least and the most that any hidden rankings would score" (seed: u32) {
  set_time_limit(120s)
  var rng = random.new(seed)
  opened = random_sitting(edit rng)
  for tried in 0..8 {
    var sitting = copy opened
    if tried > 0 { meddle(edit rng, edit sitting) }
    worth = Worth.of(sitting)
    expect (worth.least, worth.most) == model.worth(sitting)
    expect worth.least <= Record.of(sitting).points() <= worth.most
  }
}
