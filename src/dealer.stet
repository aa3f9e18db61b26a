// Deals meetings. Rankings are drawn at random until they make a puzzle that's fair and isn't dull.
import random { Rng }
import ./difficulty {
  affordable, falls_to_brute_force, is_easier_than, is_unpopular, runs_in_circles,
}
import ./drawing { draw_meeting }
import ./fairness { can_stay_hidden, is_fair, privacy_keeps_wins }
import ./honest_plans { honest_plan }
import ./ledger { Ledger }
import ./meeting { Meeting, soundings }
import ./members { Seat, all_seats, marked, nobody, only, seats }
import ./puzzle { Puzzle }
import ./rounds { Round }

// How many good meetings to pass over for having too few private members. When several members hold
// grudges, no meeting may have enough.
const patience = 40

pub fn deal(edit rng: Rng, round: Round, ledger: Ledger) -> Puzzle {
  claim result.request is none
  claim result.meeting.ledger == ledger
  claim result.meeting.is_last == (round is :last)
  claim is_fair(result)

  needs = affordable(round.needs, ledger)
  var passed_over = 0
  loop {
    var meeting = draw_meeting(edit rng, round, ledger)
    if not is_unpopular(meeting) or not runs_in_circles(meeting) { continue }
    if is_easier_than(meeting, needs) or falls_to_brute_force(meeting) { continue }
    solution = honest_plan(meeting, nobody, needs) else continue

    private = choose_private(edit rng, meeting, round)
    if private.size < round.private and passed_over < patience {
      passed_over += 1
      continue
    }

    spec drawn = meeting
    meeting.is_private = marked(private)
    prove every seat in 0..seats {
      if can_stay_hidden(drawn, seat) { can_stay_hidden(meeting, seat) }
    } by {
      privacy_keeps_wins(drawn, meeting, seat)
    }

    if Puzzle.checked(meeting, solution) is some(puzzle) { return puzzle }
  }
}

// The chair should never have to guess. So there's one more private member than there are soundings
// only if, whichever of them is left, there's still a sure win.
fn choose_private(edit rng: Rng, meeting: Meeting, round: Round) -> List<Seat> {
  claim every seat in result { meeting.ledger.standings[seat] == :square }
  claim result.size <= 3
  claim result.size <= 2 or every seat in result { can_stay_hidden(meeting, seat) }

  // Those who are waiting for the chair's support have made their views very plain.
  var candidates = all_seats().filter(seat => meeting.ledger.standings[seat] is :square)
  rng.shuffle(edit candidates)

  if round.private > soundings {
    var chosen = List<Seat>()
    for seat in candidates {
      invariant every other in chosen { can_stay_hidden(meeting, other) }

      if honest_plan(meeting, only(seat), :two_deals) is not none { chosen.push(seat) }
      if chosen.size == round.private { return chosen }
    }
  }

  candidates.truncate(soundings)
  candidates
}
