// A term of office: six meetings, with the ledger carried from each to the next.
import random
import ./asking
import ./dealer
import ./fairness
import ./forecast { Ending }
import ./ledger { Change, Ledger }
import ./meeting { Plan, could_be }
import ./members { Seat, seats }
import ./puzzle { Puzzle }
import ./rounds { Round }
import ./sitting { Sitting }
import ./voting { Minutes }

pub const points_for_carrying = 10
pub const points_for_granting = 3
pub const points_for_breaking_a_promise = -4

// All that happened at one meeting.
pub data Record {
  puzzle: Puzzle,
  plan: Plan,
  minutes: Minutes,
  changes: [Change; seats],
  // The member whose request was granted.
  obliged: Seat?,
  // As the meeting left it.
  ledger: Ledger,
  // The favors and soundings that the chair had no need of.
  spare: Int,
}

// Holds the votes, and settles the books.
pub fn Record.of(sitting: Sitting) -> Record {
  claim result.puzzle == sitting.puzzle and result.plan == sitting.plan

  // The votes are those of the rankings that were dealt, on the agenda and deals that were set.
  claim result.minutes
    == voting.hold_votes(sitting.puzzle.meeting.rankings, sitting.plan.deals, sitting.plan.agenda)

  // What's scored is what the roll calls decided, and what the chair had left.
  claim forecast.is_ending_of(
    result.ending(),
    result.minutes,
    sitting.puzzle.request,
    sitting.puzzle.meeting.promises(),
  )
  claim result.spare == sitting.spare()

  meeting = sitting.meeting()
  minutes = meeting.hold(sitting.plan)
  var obliged: Seat? = none
  if sitting.puzzle.request is some(request) and request.is_granted_by(minutes) {
    obliged = request.wish.seat
  }

  var ledger = copy meeting.ledger
  changes = ledger.settle(
    sitting.plan.bought(),
    meeting.supported(minutes),
    obliged,
    sitting.plan.is_called_in,
  )
  spare = sitting.spare()
  Record { puzzle: sitting.puzzle, plan: sitting.plan, minutes, changes, obliged, ledger, spare }
}

pub fn Record.is_carried(self) -> Bool { @minutes.adopted == :proposal }

pub fn Record.is_granted(self) -> Bool { @obliged is not none }

pub fn Record.is_missed(self) -> Bool { @puzzle.request is not none and not @is_granted() }

// This member owed the chair a vote, and their new grudge has canceled it.
pub fn Record.cancels_vote(self, seat: Seat) -> Bool {
  @puzzle.meeting.ledger.owes_chair_a_vote[seat] and @changes[seat] is :promise_broken
}

pub fn Record.count(self, change: Change) -> Int { @changes.count(each => each == change) }

fn points_for(ending: Ending, spare: Int) -> Int {
  won = if ending.is_carried { points_for_carrying + spare } else { 0 }
  granted = if ending.is_granted { points_for_granting } else { 0 }
  won + granted + points_for_breaking_a_promise * ending.broken
}

fn Record.ending(self) -> Ending {
  Ending { is_carried: @is_carried(), is_granted: @is_granted(), broken: @count(:promise_broken) }
}

pub fn Record.points(self) -> Int { points_for(@ending(), @spare) }

// What a meeting will score if the gavel falls now. The two differ if hidden votes could decide it.
pub data Worth { least: Int, most: Int }

// The real score is in `Record.of`, but showing that would give away how hidden members vote.
pub fn Worth.of(sitting: Sitting) -> Worth {
  claim if Record.of(sitting) returns record { result.least <= record.points() <= result.most }

  // With nobody hidden it's one number.
  claim if not sitting.is_hidden.has(true) { result.least == result.most }

  spare = sitting.spare()
  scores = sitting.possible_endings().map(ending => points_for(ending, spare))
  (some(least), some(most)) = (scores.min(), scores.max()) else panic("a meeting ends somehow")
  Worth { least, most }
}

// What a plan is said to be worth doesn't depend on what a hidden member ranks below their
// favorite. Nor do the verdict and the request's mark.
pub proof fn worth_and_verdicts_keep_secrets(one: Sitting, other: Sitting) {
  require one.plan == other.plan, one.is_hidden == other.is_hidden
  require one.soundings_left == other.soundings_left, one.puzzle.request == other.puzzle.request
  require one.puzzle.meeting.dealt == other.puzzle.meeting.dealt
  require one.puzzle.meeting.ledger == other.puzzle.meeting.ledger
  require could_be(other.puzzle.meeting.rankings, one.puzzle.meeting.rankings, one.is_hidden)

  claim Worth.of(one) == Worth.of(other)
  claim one.verdict() == other.verdict() and one.request_verdict() == other.request_verdict()
}

pub type Term { pub readonly seed: u32, pub readonly records: List<Record> }
  claim @records.size <= 6
  // Each meeting opened with the debts and grudges that the one before it left.
  claim every index, record in @records {
    record.puzzle.meeting.ledger
      == if index == 0 { Ledger.new() } else { @records[index - 1].ledger }
  }
  // The minute book is only ever added to.
  claim every method { @seed == old @seed and (old @records).is_prefix_of(@records) }

// Short enough to pass on to a friend.
pub fn random_seed() -> u32 { u32(Random.below(1_000_000)) }

pub fn Term.new(seed: u32) -> Term {
  claim result.points() == 0

  Term { seed, records: [] }
}

pub fn Term.ledger(self) -> Ledger { @records.last()?.ledger else Ledger.new() }

pub fn Term.points(self) -> Int { @records.sum(record => record.points()) }

// Deals the next meeting, or returns none once the term is over.
pub fn Term.open_meeting(self) -> Sitting? {
  claim (result is none) == (@records.size >= Round.all.size)
  claim if result is some(opened) { opened.puzzle.meeting.ledger == @ledger() }
  claim if result is some(opened) { opened.puzzle.meeting.is_last == (@records.size == 5) }
  claim if result is some(opened) { fairness.is_fair(opened.puzzle) and opened.is_untouched() }
  claim if result is some(opened) { fairness.has_fair_request(opened.puzzle) }

  round = try Round.all.get(@records.size)
  var rng = random.stream(@seed, @records.size)
  puzzle = dealer.deal(edit rng, round, @ledger())
  first_seat = asking.first_turn(@seed, meeting_number: @records.size + 1)
  Sitting.new(asking.with_request(puzzle, first_seat))
}

// The sitting is of the meeting that this term holds next, whatever moves have been made in it.
pub spec fn Term.has_opened(self, sitting: Sitting) -> Bool {
  @open_meeting() is some(opened) and opened.puzzle == sitting.puzzle
}

// Holds the votes, and adds the meeting to the records.
pub fn Term.bang_gavel(edit self, sitting: Sitting) -> Record {
  proved require @has_opened(sitting)

  claim result == Record.of(sitting)
  claim @records == old @records + [result]
  claim @points() == (old self).points() + result.points()

  // Another meeting is held just when this one wasn't marked as the last.
  claim if @open_meeting() returns next { sitting.puzzle.meeting.is_last == (next is none) }

  // Each deal is carried forward as a debt, unless it's for a vote that was called in.
  claim every seat in 0..seats {
    (@ledger().standings[seat] == :awaits_support)
      == (sitting.plan.deals[seat] is not none and not sitting.plan.is_called_in[seat])
  }

  // Nobody holds a grudge unless they were waiting for a win for their favorite, and saw none.
  claim every seat in 0..seats {
    (@ledger().standings[seat] == :grudge)
      == ((old self).ledger().standings[seat] != :square
        and every call in result.minutes.roll_calls {
          call.winner != sitting.puzzle.meeting.rankings[seat][0]
        })
  }

  // A vote is owed for a request that the roll calls granted, until it's used or a grudge cancels
  // it.
  claim every seat in 0..seats {
    spec is_earned = sitting.puzzle.request is some(request)
      and request.wish.seat == seat
      and request.is_granted_by(result.minutes)
    spec is_saved =
      (old self).ledger().owes_chair_a_vote[seat] and not sitting.plan.is_called_in[seat]
    @ledger().owes_chair_a_vote[seat]
      == ((is_earned or is_saved) and @ledger().standings[seat] != :grudge)
  }

  // A vote that's called in was owed, and no longer is, so it can't be used twice.
  claim every seat in 0..seats {
    if sitting.plan.is_called_in[seat] {
      (old self).ledger().owes_chair_a_vote[seat] and not @ledger().owes_chair_a_vote[seat]
    }
  }

  record = Record.of(sitting)
  @records.push(record)
  record
}
