// What makes a meeting fair. These are the terms of the dealer's claims, and are kept apart from
// the code that has to meet them.
import ./ledger { Ledger }
import ./meeting { Meeting, Plan, could_be }
import ./members { Seat, nobody, only, seats }
import ./puzzle { Puzzle }
import ./requests { Request }
import ./voting { Agenda, Deals, Motion, Rankings }

// What the dealer guarantees, besides the claims of every Puzzle.
pub spec fn is_fair(puzzle: Puzzle) -> Bool {
  is_sure_win(puzzle.meeting, nobody, puzzle.solution)
    and takes_no_guess(puzzle.meeting)
    and has_open_creditors(puzzle.meeting)
    and resists_brute_force(puzzle.meeting)
    and has_sound_rankings(puzzle.meeting)
}

// What the dealer guarantees of a request, besides the claims of every Puzzle.
pub spec fn has_fair_request(puzzle: Puzzle) -> Bool {
  meeting = puzzle.meeting
  if puzzle.request is some(request) {
    seat = request.wish.seat
    not meeting.is_last
      and meeting.ledger.standings[seat] == :square
      and not meeting.ledger.owes_chair_a_vote[seat]
      and request.favorite == meeting.rankings[seat][0]
      and is_granted_without_guess(meeting, request)
  }
}

// The plan is in order, is paid for in favors, and deals with nobody who's hidden. Whatever those
// members think, it carries the proposal and keeps every promise.
pub spec fn is_sure_win(meeting: Meeting, is_hidden: [Bool; seats], plan: Plan) -> Bool {
  meeting.allows_agenda(plan.agenda)
    and meeting.ledger.can_afford(plan.deals)
    and plan.is_called_in == nobody
    and meeting.has_backers_for(plan)
    and (every seat in 0..seats { not is_hidden[seat] or plan.deals[seat] is none })
    and every rankings: Rankings {
      if could_be(rankings, meeting.rankings, is_hidden) {
        wins_honestly(rankings, meeting.ledger, plan)
      }
    }
}

spec fn wins_honestly(rankings: Rankings, ledger: Ledger, plan: Plan) -> Bool {
  minutes = voting.hold_votes(rankings, plan.deals, plan.agenda)
  minutes.adopted == :proposal and every seat in 0..seats {
    ledger.standings[seat] != :awaits_support or minutes.has_win_for(rankings[seat][0])
  }
}

// The two soundings leave one member hidden at most, and it doesn't matter which.
spec fn takes_no_guess(meeting: Meeting) -> Bool {
  private = meeting.is_private.count_of(true)
  private <= 2
    or (private == 3 and every seat in 0..seats {
      not meeting.is_private[seat] or can_stay_hidden(meeting, seat)
    })
}

// There's a sure win with this member left hidden.
pub spec fn can_stay_hidden(meeting: Meeting, seat: Seat) -> Bool {
  any plan: Plan { is_sure_win(meeting, only(seat), plan) }
}

// Which members are private makes no difference to which plans are sure wins.
pub proof fn privacy_keeps_wins(was: Meeting, now: Meeting, seat: Seat) {
  require was.dealt == now.dealt, was.rankings == now.rankings, was.ledger == now.ledger
  require can_stay_hidden(was, seat)

  claim can_stay_hidden(now, seat)
}

// Nobody who's waiting for support hides their ranking.
spec fn has_open_creditors(meeting: Meeting) -> Bool {
  every seat in 0..seats {
    meeting.ledger.standings[seat] == :square or not meeting.is_private[seat]
  }
}

// With the proposal moved to the end, no votes that the chair can buy for it will carry it.
pub spec fn resists_brute_force(meeting: Meeting) -> Bool {
  every deals: Deals {
    if buy_the_proposal(meeting, deals) { loses_when_last(meeting, deals) }
  }
}

// The chair can afford these deals, and each is with a member who would back the proposal.
pub spec fn buy_the_proposal(meeting: Meeting, deals: Deals) -> Bool {
  meeting.ledger.can_afford(deals) and every seat in 0..seats {
    if deals[seat] is some(backed) { backed == :proposal and meeting.would_back(seat, backed) }
  }
}

pub spec fn loses_when_last(meeting: Meeting, deals: Deals) -> Bool {
  agenda = proposal_last(meeting.dealt)
  voting.survivor(meeting.rankings, deals, agenda, agenda.size - 1) != :proposal
}

pub fn proposal_last(dealt: [Motion]) -> Agenda {
  claim result == dealt.filter(motion => motion != :proposal) + [Motion.proposal]

  dealt.filter(motion => motion != :proposal) + [Motion.proposal]
}

// Every member ranks all that could be called, once each, with an amendment first. A grudge puts
// the proposal last.
pub spec fn has_sound_rankings(meeting: Meeting) -> Bool {
  every seat, ranking in meeting.rankings {
    (every motion: Motion {
      ranking.has(motion) == (motion.is_decoy or meeting.dealt.has(motion))
    })
      and (every motion: Motion { ranking.count_of(motion) <= 1 })
      and ranking[0] != :proposal
      and not ranking[0].is_decoy
      and (meeting.ledger.standings[seat] != :grudge or ranking[ranking.size - 1] == :proposal)
  }
}

// If the two soundings leave a member hidden, it doesn't matter which.
pub spec fn is_granted_without_guess(meeting: Meeting, request: Request) -> Bool {
  meeting.is_private.count_of(true) <= 2 or every seat in 0..seats {
    not meeting.is_private[seat] or can_grant_unsounded(meeting, seat, request)
  }
}

spec fn can_grant_unsounded(meeting: Meeting, seat: Seat, request: Request) -> Bool {
  any plan: Plan { is_sure_grant(meeting, only(seat), plan, request) }
}

// Whatever the hidden members think, the plan wins, keeps every promise and grants the request.
pub spec fn is_sure_grant(
  meeting: Meeting,
  is_hidden: [Bool; seats],
  plan: Plan,
  request: Request,
) -> Bool {
  is_sure_win(meeting, is_hidden, plan) and every rankings: Rankings {
    if could_be(rankings, meeting.rankings, is_hidden) {
      request.is_granted_by(voting.hold_votes(rankings, plan.deals, plan.agenda))
    }
  }
}
