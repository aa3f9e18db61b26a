// Short ways to write rankings, agendas and meetings in tests.
import random { Rng }
import ./asking
import ./dealer
import ./ledger { Ledger }
import ./meeting { Meeting, Plan }
import ./members { Seat, nobody, seats }
import ./puzzle { Puzzle }
import ./rounds { Round }
import ./sitting { Sitting }
import ./voting { Deals, Motion, Rankings, no_deals }

// Reads letters such as "AB★".
pub fn motions(letters: Str) -> List<Motion> {
  letters.char_list().map(letter => {
    Motion.all.first_where(motion => motion.letter == "{letter}") else panic("no motion {letter}")
  })
}

// Reads a word of letters for each seat.
pub fn rankings(words: Str) -> Rankings {
  var all: Rankings = [[:proposal]; seats]
  for seat, word in words.words().list() { all[seat] = motions(word) }
  all
}

// A beats B 5–2, B beats C 5–2 and C beats A 4–3. The proposal beats only C, by 4–3.
pub fn circle() -> Rankings { rankings("AB★CXY AB★CXY AB★CYX B★CAXY BCXA★Y CXAB★Y CXYAB★") }

// Makes deals such as `[(0, "A")]`, in which the first member backs A.
pub fn deals(backers: [(Seat, Str)]) -> Deals {
  var made = no_deals
  for (seat, letter) in backers { made[seat] = motions(letter)[0] }
  made
}

// Settles a meeting at which the chair bought these votes. No favorite won a roll call at it, so
// any earlier promise becomes a grudge.
pub fn make_promises(edit ledger: Ledger, bought: Deals) {
  _ = ledger.settle(bought, supported: nobody, obliged: none, is_called_in: nobody)
}

// The same, for a meeting with no deals, which left this member owing the chair a vote.
pub fn grant_request(edit ledger: Ledger, asker: Seat) {
  _ = ledger.settle(no_deals, supported: nobody, obliged: asker, is_called_in: nobody)
}

// The circle, with three private members.
pub fn circle_meeting() -> Meeting {
  Meeting {
    dealt: motions("★ABC"),
    rankings: circle(),
    is_private: [true, true, true, false, false, false, false],
    ledger: Ledger.new(),
    is_last: false,
  }
}

pub fn circle_puzzle(ledger: Ledger = Ledger.new()) -> Puzzle {
  meeting = Meeting { ..circle_meeting(), ledger }
  Puzzle.checked(meeting, Plan { agenda: motions("ABC★") }) else panic("the circle is fair")
}

// Reaches a plan by the moves that a player has.
pub fn arrange(edit sitting: Sitting, plan: Plan) {
  sitting.set_decoy(plan.agenda.first_where(motion => motion.is_decoy))
  for position, motion in plan.agenda {
    sitting.swap(position, sitting.plan.agenda.find(motion) else panic("it's on the agenda"))
  }

  for seat in 0..seats {
    backed = plan.deals[seat] else continue
    if sitting.is_hidden[seat] { sitting.sound_out(seat) }
    sitting.bargain(seat, plan.agenda.find(backed) else panic("it's on the agenda"))
  }
}

// Makes some moves at random in a new sitting, from the agenda as dealt or from one that wins.
pub fn meddle(edit rng: Rng, edit sitting: Sitting) {
  if rng.chance(0.5) { arrange(edit sitting, sitting.puzzle.solution) }
  for _ in 0..rng.below(5) {
    size = sitting.plan.agenda.size
    match rng.below(5) {
      0 => sitting.swap(rng.below(size), rng.below(size))
      1 => sitting.sound_out(rng.below(seats)) catch _ {}
      2 => sitting.set_decoy(motions("XY").get(rng.below(3)))
      else => sitting.bargain(rng.below(seats), rng.below(size)) catch _ {}
    }
  }

  call_in_votes(edit rng, edit sitting)
}

// Tries to call in some of the votes that are owed, each for a motion that's chosen at random.
fn call_in_votes(edit rng: Rng, edit sitting: Sitting) {
  for seat in 0..seats {
    if not sitting.puzzle.meeting.ledger.owes_chair_a_vote[seat] or rng.chance(0.5) { continue }
    sitting.sound_out(seat) catch _ {}
    sitting.call_in(seat, rng.below(sitting.plan.agenda.size)) catch _ {}
  }
}

// A meeting of any round, as the dealer makes it, and often with debts, grudges or a request.
pub fn random_sitting(edit rng: Rng) -> Sitting {
  var ledger = Ledger.new()
  for _ in 0..rng.below(4) { grant_request(edit ledger, rng.below(6)) }

  for _ in 0..2 {
    bought = deals([(rng.below(seats), "★")])
    if rng.chance(0.7) and ledger.can_afford(bought) { make_promises(edit ledger, bought) }
  }

  round = Round.all[rng.below(Round.all.size)]
  puzzle = dealer.deal(edit rng, round, ledger)
  Sitting.new(asking.with_request(puzzle, rng.below(6)))
}

// Every ledger that a term can reach: each affordable set of creditors, with any of them aggrieved.
pub fn reachable_ledgers() -> List<Ledger> {
  var found = List.filled(1, Ledger.new()), next = 0
  while next < found.size {
    for chosen in 0..(1 << seats) {
      var bought = no_deals
      for seat in 0..seats {
        if ((chosen >> seat) & 1) == 1 { bought[seat] = :proposal }
      }

      var ledger = copy found[next]
      if ledger.can_afford(bought) {
        make_promises(edit ledger, bought)
        found.push_unique(ledger)
      }
    }

    next += 1
  }

  found
}
