// Deals meetings. Rankings are drawn at random until they make a puzzle that's fair and isn't dull.
import random { Rng }
import ./fairness {
  buy_the_proposal, can_stay_hidden, has_fair_request, has_sound_rankings, is_fair,
  is_granted_without_guess, is_sure_grant, is_sure_win, loses_when_last, privacy_keeps_wins,
  proposal_last, resists_brute_force,
}
import ./forecast
import ./ledger { Ledger }
import ./meeting { Meeting, Plan, could_be, soundings }
import ./members { Seat, all_seats, majority, marked, nobody, only, seats }
import ./puzzle { Puzzle }
import ./requests { Request, Wish }
import ./rounds { Round }
import ./solver { Means }
import ./voting { Agenda, Deals, Motion, Ranking, Rankings, no_deals }

const amendments: List<Motion> = [:a, :b, :c, :d, :e]

// How many good meetings to pass over for having too few private members. When several members hold
// grudges, no meeting may have enough.
const patience = 40

pub fn deal(edit rng: Rng, round: Round, ledger: Ledger) -> Puzzle {
  claim result.request is none
  claim result.meeting.ledger == ledger
  claim result.meeting.is_last == (round is :last)
  claim is_fair(result)

  needs = affordable(round.needs, ledger)
  var passed_over = 0
  loop {
    var meeting = draw_meeting(edit rng, round, ledger)
    if not is_unpopular(meeting) or not runs_in_circles(meeting) { continue }
    if is_easier_than(meeting, needs) or falls_to_brute_force(meeting) { continue }
    solution = honest_plan(meeting, nobody, needs) else continue

    private = choose_private(edit rng, meeting, round)
    if private.size < round.private and passed_over < patience {
      passed_over += 1
      continue
    }

    spec drawn = meeting
    meeting.is_private = marked(private)
    prove every seat in 0..seats {
      if can_stay_hidden(drawn, seat) { can_stay_hidden(meeting, seat) }
    } by {
      privacy_keeps_wins(drawn, meeting, seat)
    }

    if Puzzle.checked(meeting, solution) is some(puzzle) { return puzzle }
  }
}

// Who has the first turn to ask. The term's number plus the meeting's, which starts from 1, is
// counted round the members who have a wish.
pub fn first_turn(term_number: u32, meeting_number: Int) -> Seat {
  Wish.all[(Int(term_number) + meeting_number - 1) % Wish.all.size].seat
}

// Goes round from `first_seat` to a member who may ask and has a fair request. If there's one, it
// adds that request, and a solution that grants it.
pub fn with_request(take puzzle: Puzzle, first_seat: Seat) -> Puzzle {
  claim result.meeting == puzzle.meeting
  claim if is_fair(puzzle) { is_fair(result) }
  claim if puzzle.request is none { has_fair_request(result) }

  meeting = puzzle.meeting
  if meeting.is_last { return puzzle }
  for passed_over in 0..Wish.all.size {
    wish = Wish.all[(first_seat + passed_over) % Wish.all.size]
    if not meeting.ledger.may_ask(wish.seat) { continue }
    request = Request { wish, favorite: meeting.favorite(wish.seat) }
    solution = fair_solution(meeting, request) else continue
    return Puzzle.checked(meeting, solution, request) else panic("the clerk vouched for the plan")
  }

  puzzle
}

// A plan that wins and grants the request, or none if the request isn't fair.
fn fair_solution(meeting: Meeting, request: Request) -> Plan? {
  claim if result is some(plan) {
    is_sure_win(meeting, nobody, plan) and is_granted_without_guess(meeting, request)
  }

  if meeting.grants(Plan { agenda: meeting.dealt }, request) { return none }
  solution = try honest_plan(meeting, nobody, :two_deals, request)

  // The soundings may leave one member hidden, and it mustn't matter which.
  if meeting.is_private.count(is_private => is_private) > soundings {
    for seat in 0..seats {
      if meeting.is_private[seat]
          and honest_plan(meeting, only(seat), :two_deals, request) is none {
        return none
      }
    }
  }

  solution
}

// A sure win that keeps every promise, and is sure to grant any request.
fn honest_plan(
  meeting: Meeting,
  is_hidden: [Bool; seats],
  means: Means,
  request: Request? = none,
) -> Plan? {
  claim if result is some(plan) { is_sure_win(meeting, is_hidden, plan) }
  claim if result is some(plan) and request is some(asked) {
    is_sure_grant(meeting, is_hidden, plan, asked)
  }

  stances = meeting.stances(is_hidden)
  plan = try solver.solve(meeting, stances, means, meeting.promised(), request)
  if not clerk_vouches_for(meeting, is_hidden, plan) { panic("the solver's plans are sure wins") }
  if request is some(asked)
      and forecast.granting_by_known_votes(stances, plan.deals, plan.agenda, asked) != :sure {
    panic("the solver's plans are sure to grant the request")
  }

  plan
}

// The solver isn't proved, so the clerk, who is, goes over each plan that the dealer relies on.
fn clerk_vouches_for(meeting: Meeting, is_hidden: [Bool; seats], plan: Plan) -> Bool {
  claim if result { is_sure_win(meeting, is_hidden, plan) }

  stances = meeting.stances(is_hidden)
  meeting.allows(plan)
    and plan.is_called_in == nobody
    and all_seats().all(seat => not is_hidden[seat] or plan.deals[seat] is none)
    and forecast.adoption_by_known_votes(stances, plan.deals, plan.agenda) == :sure
    and meeting.promised().all(motion => {
      forecast.any_win(stances, plan.deals, plan.agenda, motion) == :sure
    })
}

// Asks for fewer deals if the chair's favors don't stretch that far.
fn affordable(needs: Means, ledger: Ledger) -> Means {
  prices = all_seats().filter_map(seat => ledger.price(seat)).sorted()
  fitting = Means.all.last_where(means => {
    Int(means) <= Int(needs)
      and means.max_deals <= prices.size
      and prices[..means.max_deals].sum() <= ledger.favors
  })

  fitting else panic("reordering costs nothing")
}

fn draw_meeting(edit rng: Rng, round: Round, ledger: Ledger) -> Meeting {
  claim result.ledger == ledger and has_sound_rankings(result)
  claim result.is_last == (round is :last)

  rivals = amendments[..round.amendments]
  var dealt = [Motion.proposal] + rivals
  rng.shuffle(edit dealt)

  var rankings: Rankings = [dealt; seats]
  for seat, standing in ledger.standings {
    rankings[seat] = draw_ranking(edit rng, rivals, standing is :grudge)
  }

  Meeting { dealt, rankings, is_private: nobody, ledger, is_last: round is :last }
}

// The favorite is always an amendment, so that there's something to promise support for.
fn draw_ranking(edit rng: Rng, rivals: [Motion], has_grudge: Bool) -> Ranking {
  claim every motion: Motion {
    result.has(motion) == (motion == :proposal or motion.is_decoy or rivals.has(motion))
  }

  claim every motion: Motion {
    result.count_of(motion) == rivals.count_of(motion) + Int(motion == :proposal or motion.is_decoy)
  }

  claim rivals.has(result[0])
  claim not has_grudge or result[result.size - 1] == :proposal

  var order = rivals + [Motion.x, Motion.y]
  order.swap(0, rng.below(rivals.size))
  prove every motion: Motion { order.has(motion) == (motion.is_decoy or rivals.has(motion)) }
  spec before = order
  rng.shuffle(edit order[1..])
  prove is_permutation(order[1..], before[1..])  // So the shuffle loses no motion.
  order.insert(if has_grudge { order.size } else { rng.between(1, order.size) }, :proposal)
  order
}

fn beats(meeting: Meeting, motion: Motion, other: Motion) -> Bool {
  meeting.rankings.count(ranking => voting.prefers(ranking, motion, other)) >= majority
}

fn is_unpopular(meeting: Meeting) -> Bool {
  meeting.dealt.count(rival => beats(meeting, :proposal, rival)) <= 1
}

// Whatever is adopted, a majority would rather have had something else.
fn runs_in_circles(meeting: Meeting) -> Bool {
  meeting.dealt.all(motion => meeting.dealt.any(other => beats(meeting, other, motion)))
}

fn is_easier_than(meeting: Meeting, needs: Means) -> Bool {
  easier = Means.all.get(Int(needs) - 1) else return false
  solver.solve(meeting, meeting.stances(nobody), easier, []) is not none
}

// Whether it's enough to call the proposal last and buy votes for it, with no more thought.
fn falls_to_brute_force(meeting: Meeting) -> Bool {
  claim result or resists_brute_force(meeting)

  agenda = proposal_last(meeting.dealt)
  stances = meeting.stances(nobody)
  for count in 0..meeting.ledger.favors + 1 {
    invariant every deals: Deals {
      if buy_the_proposal(meeting, deals) and solver.deal_count(deals) < count {
        loses_when_last(meeting, deals)
      }
    }

    offers = solver.possible_deals(meeting, stances, [:proposal], count)
    if offers.any(deals => meeting.is_won_by(Plan { agenda: copy agenda, deals })) { return true }
  }

  // Every vote costs a favor at least, so there are no larger sets to try.
  prove every deals: Deals {
    if meeting.ledger.can_afford(deals) { solver.deal_count(deals) <= meeting.ledger.favors }
  }

  false
}

// The chair should never have to guess. So there's one more private member than there are soundings
// only if, whichever of them is left, there's still a sure win.
fn choose_private(edit rng: Rng, meeting: Meeting, round: Round) -> List<Seat> {
  claim every seat in result { meeting.ledger.standings[seat] == :square }
  claim result.size <= 3
  claim result.size <= 2 or every seat in result { can_stay_hidden(meeting, seat) }

  // Those who are waiting for the chair's support have made their views very plain.
  var candidates = all_seats().filter(seat => meeting.ledger.standings[seat] is :square)
  rng.shuffle(edit candidates)

  if round.private > soundings {
    var chosen = List<Seat>()
    for seat in candidates {
      invariant every other in chosen { can_stay_hidden(meeting, other) }

      if honest_plan(meeting, only(seat), :two_deals) is not none { chosen.push(seat) }
      if chosen.size == round.private { return chosen }
    }
  }

  candidates.truncate(soundings)
  candidates
}
