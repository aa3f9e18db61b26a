// Deals meetings. Rankings are drawn at random until they make a puzzle that's fair and isn't dull.
import random { Rng }
import ./ledger { Ledger }
import ./meeting { Meeting, Plan, soundings }
import ./members { Seat, majority, seats }
import ./solver { Means }
import ./voting { Motion, Ranking, Rankings, no_deals }

// The meetings of a term. `needs` is the least that it takes to win, if the chair can afford it.
pub table Round | amendments: Size | private: Size | needs: Means {
  first         | 3                | 2             | :reordering
  second        | 4                | 2             | :decoy
  third         | 4                | 3             | :one_deal
  fourth        | 5                | 3             | :decoy
  fifth         | 5                | 3             | :one_deal
  last          | 5                | 3             | :two_deals
}

pub type Puzzle { pub readonly meeting: Meeting, pub readonly solution: Plan }
  // It can be won within the standing orders, with the favors that are held when it opens.
  claim @meeting.allows(@solution) and @meeting.is_won_by(@solution)
  // The agenda as first dealt is in order, and loses.
  claim @meeting.allows_agenda(@meeting.dealt)
  claim not @meeting.is_won_by(Plan { agenda: @meeting.dealt })

// The only way to make a Puzzle.
pub fn Puzzle.checked(take meeting: Meeting, take solution: Plan) -> Puzzle? {
  claim if result is some(puzzle) { puzzle.meeting == meeting }

  if not meeting.allows(solution) or not meeting.is_won_by(solution) { return none }
  if not meeting.allows_agenda(meeting.dealt) { return none }
  if meeting.is_won_by(Plan { agenda: meeting.dealt }) { return none }
  Puzzle { meeting, solution }
}

const amendments: List<Motion> = [:a, :b, :c, :d, :e]
const nobody = [false; seats]

// How many good meetings to pass over for having too few private members. When several members hold
// grudges, no meeting may have enough.
const patience = 40

pub fn deal(edit rng: Rng, round: Round, ledger: Ledger) -> Puzzle {
  claim result.meeting.ledger == ledger

  needs = affordable(round.needs, ledger)
  var passed_over = 0
  loop {
    var meeting = draw_meeting(edit rng, round, ledger)
    if not is_unpopular(meeting) or not runs_in_circles(meeting) { continue }
    if is_easier_than(meeting, needs) or falls_to_brute_force(meeting) { continue }
    solution = honest_plan(meeting, nobody, needs) else continue

    private = choose_private(edit rng, meeting, round)
    if private.size < round.private and passed_over < patience {
      passed_over += 1
      continue
    }

    for seat in private { meeting.is_private[seat] = true }
    if Puzzle.checked(meeting, solution) is some(puzzle) { return puzzle }
  }
}

// A sure win that keeps every promise.
fn honest_plan(meeting: Meeting, is_hidden: [Bool; seats], means: Means) -> Plan? {
  solver.solve(meeting, meeting.stances(is_hidden), means, meeting.promised())
}

// Asks for fewer deals if the chair's favors don't stretch that far.
fn affordable(needs: Means, ledger: Ledger) -> Means {
  prices = all_seats().filter_map(seat => ledger.price(seat)).sorted()
  fitting = Means.all.last_where(means => {
    Int(means) <= Int(needs)
      and means.max_deals <= prices.size
      and prices[..means.max_deals].sum() <= ledger.favors
  })

  fitting else panic("reordering costs nothing")
}

fn all_seats() -> List<Seat> { List.filled_by(seats, seat => Seat(seat)) }

fn draw_meeting(edit rng: Rng, round: Round, ledger: Ledger) -> Meeting {
  rivals = amendments[..round.amendments]
  var dealt = [Motion.proposal] + rivals
  rng.shuffle(edit dealt)

  var rankings: Rankings = [dealt; seats]
  for seat, standing in ledger.standings {
    rankings[seat] = draw_ranking(edit rng, rivals, standing is :grudge)
  }

  Meeting { dealt, rankings, is_private: nobody, ledger }
}

// The favorite is always an amendment, so that there's something to promise support for.
fn draw_ranking(edit rng: Rng, rivals: [Motion], has_grudge: Bool) -> Ranking {
  var order = rivals + [Motion.x, Motion.y]
  order.swap(0, rng.below(rivals.size))
  rng.shuffle(edit order[1..])
  order.insert(if has_grudge { order.size } else { rng.between(1, order.size) }, :proposal)
  order
}

fn beats(meeting: Meeting, motion: Motion, other: Motion) -> Bool {
  meeting.rankings.count(ranking => voting.prefers(ranking, motion, other)) >= majority
}

fn is_unpopular(meeting: Meeting) -> Bool {
  meeting.dealt.count(rival => beats(meeting, :proposal, rival)) <= 1
}

// Whatever is adopted, a majority would rather have had something else.
fn runs_in_circles(meeting: Meeting) -> Bool {
  meeting.dealt.all(motion => meeting.dealt.any(other => beats(meeting, other, motion)))
}

fn is_easier_than(meeting: Meeting, needs: Means) -> Bool {
  easier = Means.all.get(Int(needs) - 1) else return false
  solver.solve(meeting, meeting.stances(nobody), easier, []) is not none
}

// Whether it's enough to call the proposal last and buy votes for it, with no more thought.
fn falls_to_brute_force(meeting: Meeting) -> Bool {
  agenda = meeting.dealt.filter(motion => motion != :proposal) + [Motion.proposal]
  stances = meeting.stances(nobody)
  for count in 0..=meeting.ledger.favors {
    for deals in solver.possible_deals(meeting, stances, [:proposal], count) {
      if meeting.is_won_by(Plan { agenda: copy agenda, deals }) { return true }
    }
  }

  false
}

// The chair should never have to guess. So there's one more private member than there are soundings
// only if, whichever of them is left, there's still a sure win.
fn choose_private(edit rng: Rng, meeting: Meeting, round: Round) -> List<Seat> {
  // Those who are waiting for the chair's support have made their views very plain.
  var candidates = all_seats().filter(seat => meeting.ledger.standings[seat] is :square)
  rng.shuffle(edit candidates)

  if round.private > soundings {
    var can_stay_hidden = List<Seat>()
    for seat in candidates {
      var is_hidden = nobody
      is_hidden[seat] = true
      if honest_plan(meeting, is_hidden, :two_deals) is not none { can_stay_hidden.push(seat) }
      if can_stay_hidden.size == round.private { return can_stay_hidden }
    }
  }

  candidates.truncate(soundings)
  candidates
}

expect Round.all.all(round => round.private <= soundings + 1)
