// Judges whether a meeting that has been drawn is hard enough to be worth playing.
import ./fairness { buy_the_proposal, loses_when_last, proposal_last, resists_brute_force }
import ./ledger { Ledger }
import ./meeting { Meeting, Plan }
import ./members { all_seats, majority, nobody }
import ./solver { Means }
import ./voting { Deals, Motion }

// Asks for fewer deals if the chair's favors don't stretch that far.
pub fn affordable(needs: Means, ledger: Ledger) -> Means {
  prices = all_seats().filter_map(seat => ledger.price(seat)).sorted()
  fitting = Means.all.last_where(means => {
    Int(means) <= Int(needs)
      and means.max_deals <= prices.size
      and prices[..means.max_deals].sum() <= ledger.favors
  })

  fitting else panic("reordering costs nothing")
}

fn beats(meeting: Meeting, motion: Motion, other: Motion) -> Bool {
  meeting.rankings.count(ranking => voting.prefers(ranking, motion, other)) >= majority
}

pub fn is_unpopular(meeting: Meeting) -> Bool {
  meeting.dealt.count(rival => beats(meeting, :proposal, rival)) <= 1
}

// Whatever is adopted, a majority would rather have had something else.
pub fn runs_in_circles(meeting: Meeting) -> Bool {
  meeting.dealt.all(motion => meeting.dealt.any(other => beats(meeting, other, motion)))
}

pub fn is_easier_than(meeting: Meeting, needs: Means) -> Bool {
  easier = Means.all.get(Int(needs) - 1) else return false
  solver.solve(meeting, meeting.stances(nobody), easier, []) is not none
}

// Whether it's enough to call the proposal last and buy votes for it, with no more thought.
pub fn falls_to_brute_force(meeting: Meeting) -> Bool {
  claim result or resists_brute_force(meeting)

  agenda = proposal_last(meeting.dealt)
  stances = meeting.stances(nobody)
  for count in 0..meeting.ledger.favors + 1 {
    invariant every deals: Deals {
      if buy_the_proposal(meeting, deals) and solver.deal_count(deals) < count {
        loses_when_last(meeting, deals)
      }
    }

    offers = solver.possible_deals(meeting, stances, [:proposal], count)
    if offers.any(deals => meeting.is_won_by(Plan { agenda: copy agenda, deals })) { return true }
  }

  // Every vote costs a favor at least, so there are no larger sets to try.
  prove every deals: Deals {
    if meeting.ledger.can_afford(deals) { solver.deal_count(deals) <= meeting.ledger.favors }
  }

  false
}
