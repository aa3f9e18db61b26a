// A slow model of the votes, written from the words of the rules. It judges the game in tests, so
// it mustn't call the game's own functions.
import ./ledger { Standing }
import ./meeting { Meeting, Plan }
import ./members { Seat, seats }
import ./sitting { Sitting }
import ./voting { Deals, Motion, no_deals }

// What a vote costs, by seat. Rev. Amory's is more than the chair ever holds.
pub const prices = [1, 1, 2, 2, 2, 3, 99]

pub const names = [
  "Mr. Pruitt",
  "Mrs. Bloom",
  "Dr. Okafor",
  "Major Haddock",
  "Ms. Vance",
  "Lady Thistle",
  "Rev. Amory",
]

pub fn choice(meeting: Meeting, deals: Deals, seat: Seat, one: Motion, other: Motion) -> Motion {
  if deals[seat] is some(backed) and (backed == one or backed == other) { return backed }
  meeting.rankings[seat].first_where(motion => motion == one or motion == other)
    else panic("neither is ranked")
}

pub fn votes_for(meeting: Meeting, deals: Deals, motion: Motion, rival: Motion) -> Int {
  var ayes = 0
  for seat in 0..seats {
    if choice(meeting, deals, seat, motion, rival) == motion { ayes += 1 }
  }

  ayes
}

// The winner of each roll call.
pub fn winners(meeting: Meeting, agenda: [Motion], deals: Deals) -> List<Motion> {
  var found = List<Motion>(), standing = agenda[0]
  for next in agenda[1..] {
    if votes_for(meeting, deals, next, standing) > 3 { standing = next }
    found.push(standing)
  }

  found
}

pub fn cost(deals: Deals) -> Int {
  var total = 0
  for seat, deal in deals {
    if deal is not none { total += prices[seat] }
  }

  total
}

// A vote that's called in takes no favors, and leaves no debt.
pub fn paid_for(plan: Plan) -> Deals {
  var paid = no_deals
  for seat, deal in plan.deals {
    if not plan.is_called_in[seat] { paid[seat] = deal }
  }

  paid
}

pub fn size(deals: Deals) -> Int { deals.count(deal => deal is not none) }

// Every set of at most `limit` deals that the chair could make for these motions.
pub fn deals_for(meeting: Meeting, motions: [Motion], limit: Int) -> List<Deals> {
  var found = List.filled(1, no_deals)
  for seat, ranking in meeting.rankings {
    if meeting.ledger.standings[seat] is not :square { continue }
    for fewer in found.filter(deals => size(deals) < limit) {
      for motion in motions.filter(motion => ranking.last() != some(motion)) {
        var deals = fewer
        deals[seat] = motion
        if cost(deals) <= meeting.ledger.favors { found.push(deals) }
      }
    }
  }

  found
}

// Whether the proposal is adopted in any order of these motions.
pub fn has_winning_order(meeting: Meeting, motions: [Motion], deals: Deals) -> Bool {
  beats = motions.map(one => motions.map(other => votes_for(meeting, deals, one, other) > 3))

  // For each set of motions that have been called, with a bit for each, which could be standing.
  var standing = List.filled(1 << motions.size, [false; 8])
  for first in 0..motions.size { standing[1 << first][first] = true }
  for called in 1..standing.size {
    for holder in 0..motions.size {
      if not standing[called][holder] { continue }
      for next in 0..motions.size {
        if (called & (1 << next)) != 0 { continue }
        standing[called | (1 << next)][if beats[next][holder] { next } else { holder }] = true
      }
    }
  }

  standing[standing.size - 1][motions.find(:proposal) else panic("there's no proposal")]
}

// The votes that each roll call's winner gets if the hidden members vote against it whenever they
// could.
fn sure_votes(meeting: Meeting, hidden: [Seat], plan: Plan) -> List<Int> {
  won = winners(meeting, plan.agenda, plan.deals)
  var votes = List<Int>()
  for call, winner in won {
    holder = if call == 0 { plan.agenda[0] } else { won[call - 1] }
    loser = if winner == holder { plan.agenda[call + 1] } else { holder }
    guessed = hidden.count(seat => {
      meeting.rankings[seat][0] != winner
        and choice(meeting, plan.deals, seat, winner, loser) == winner
    })

    votes.push(votes_for(meeting, plan.deals, winner, loser) - guessed)
  }

  votes
}

// Whether the plan carries the proposal and keeps every promise, even if the hidden members vote
// against it whenever they could.
pub fn is_sure_and_honest(meeting: Meeting, hidden: [Seat], plan: Plan) -> Bool {
  if sure_votes(meeting, hidden, plan).any(votes => votes <= 3) { return false }
  won = winners(meeting, plan.agenda, plan.deals)
  for seat, standing in meeting.ledger.standings {
    if standing is :awaits_support and not won.has(meeting.rankings[seat][0]) { return false }
  }

  won.last() == some(:proposal) and hidden.all(seat => plan.deals[seat] is none)
}

// Whether the plan grants the request of the member in this seat, even if the hidden members vote
// against each winner whenever they could. They mustn't be able to change a winner.
pub fn grants(meeting: Meeting, asker: Seat, plan: Plan, hidden: [Seat] = []) -> Bool {
  won = winners(meeting, plan.agenda, plan.deals)
  is_granted(meeting, asker, won, sure_votes(meeting, hidden, plan))
}

// The same, from the winner of each roll call and the votes that it got.
pub fn is_granted(meeting: Meeting, asker: Seat, won: [Motion], votes: [Int]) -> Bool {
  favorite = meeting.rankings[asker][0]
  match names[asker] {
    "Mr. Pruitt" => won[0] == favorite
    "Mrs. Bloom" => won.has(:x) or won.has(:y)
    "Dr. Okafor" => Set.of(won).size == won.size
    "Major Haddock" => won.count(winner => winner == favorite) > 1
    "Ms. Vance" => won.count(winner => winner == :proposal) > 1
    "Lady Thistle" => {
      for call, winner in won {
        if winner == favorite and votes[call] > 4 { return true }
      }

      false
    }
    else => panic("the vicar asks for nothing")
  }
}

// What the member in this seat asks, in the briefing's words.
pub fn request_in_words(meeting: Meeting, asker: Seat) -> Text {
  favorite = meeting.rankings[asker][0].letter
  terms: List<Text> = [
    "{favorite} win the first roll call",
    "a decoy win a roll call",
    "no motion win more than one roll call",
    "{favorite} win two or more roll calls",
    "★ win two or more roll calls",
    "{favorite} win a roll call with at least five votes",
  ]

  "{names[asker]} asks that {terms[asker]}"
}

// Whether the agenda can be finished so that it's sure to win honestly and to grant the request.
fn can_finish(meeting: Meeting, hidden: [Seat], asker: Seat, plan: Plan, rest: [Motion]) -> Bool {
  if rest.is_empty() {
    return is_sure_and_honest(meeting, hidden, plan) and grants(meeting, asker, plan, hidden)
  }

  // There's no need to go on once the proposal has lost, or a winner is in doubt.
  if plan.agenda.size > 1 {
    standing = winners(meeting, plan.agenda, plan.deals).last()
    if plan.agenda.has(:proposal) and standing != some(:proposal) { return false }
    if sure_votes(meeting, hidden, plan).any(votes => votes <= 3) { return false }
  }

  rest.any(next => {
    longer = Plan { ..plan, agenda: plan.agenda + [next] }
    can_finish(meeting, hidden, asker, longer, rest.filter(motion => motion != next))
  })
}

// Tries every decoy, every set of two deals at most and every order.
fn can_grant(meeting: Meeting, hidden: [Seat], asker: Seat) -> Bool {
  slates: List<List<Motion>> = [meeting.dealt, meeting.dealt + [:x], meeting.dealt + [:y]]
  slates.any(slate => {
    deals_for(meeting, slate, 2).any(deals => {
      hidden.all(seat => deals[seat] is none) and slate.any(first => {
        rest = slate.filter(motion => motion != first)
        can_finish(meeting, hidden, asker, Plan { agenda: [first], deals }, rest)
      })
    })
  })
}

// Who's still hidden, for each pair of members that the chair could sound out.
pub fn left_hidden(meeting: Meeting) -> List<List<Seat>> {
  private = List.filled_by(seats, seat => Seat(seat)).filter(seat => meeting.is_private[seat])
  private.flat_map(first => {
    private
      .filter(second => second > first)
      .map(second => private.filter(seat => seat != first and seat != second))
  })
}

// Who asks, where `count` is the term's number plus the meeting's.
pub fn asker(meeting: Meeting, count: Int) -> Seat? {
  if meeting.is_last { return none }
  var number = if count % 6 == 0 { 6 } else { count % 6 }
  for _ in 0..6 {
    seat = Seat(number - 1)
    if meeting.ledger.standings[seat] is :square
        and not meeting.ledger.owes_chair_a_vote[seat]
        and not grants(meeting, seat, Plan { agenda: meeting.dealt })
        and left_hidden(meeting).all(hidden => can_grant(meeting, hidden, seat)) {
      return seat
    }

    number = if number == 6 { 1 } else { number + 1 }
  }

  none
}

// The chair's accounts for a term.
pub data Books {
  standings: [Standing; seats] = [:square; seats],
  favors: Int = 4,
  owes_chair_a_vote: [Bool; seats] = [false; seats],
}

// Enters a meeting as it stood at the gavel, and returns its points.
pub fn Books.enter(edit self, sitting: Sitting) -> Int {
  @enter_as(sitting, sitting.puzzle.meeting)
}

// The same, as if the members had this meeting's rankings.
fn Books.enter_as(edit self, sitting: Sitting, meeting: Meeting) -> Int {
  plan = sitting.plan
  won = winners(meeting, plan.agenda, plan.deals)

  @favors -= cost(paid_for(plan))
  sounded = meeting.is_private.count(is_set => is_set) - sitting.is_hidden.count(is_set => is_set)
  var points = if won.last() == some(:proposal) { 10 + @favors + (2 - sounded) } else { 0 }
  for seat in 0..seats {
    if plan.is_called_in[seat] {
      expect @owes_chair_a_vote[seat] and @standings[seat] is :square
      @owes_chair_a_vote[seat] = false
    }
  }

  if sitting.puzzle.request is some(request) and grants(meeting, request.wish.seat, plan) {
    points += 3
    @owes_chair_a_vote[request.wish.seat] = true
  }

  for seat in 0..seats {
    if @standings[seat] is :square {
      if paid_for(plan)[seat] is not none { @standings[seat] = :awaits_support }
    } else if won.has(meeting.rankings[seat][0]) {
      @favors += prices[seat]
      @standings[seat] = :square
    } else {
      if @standings[seat] is :awaits_support { points -= 4 }
      @standings[seat] = :grudge
      @owes_chair_a_vote[seat] = false
    }
  }

  points
}

// What the gavel would score now, if the members had this meeting's rankings.
pub fn score(sitting: Sitting, meeting: Meeting) -> Int {
  was = meeting.ledger
  var books = Books {
    standings: was.standings,
    favors: was.favors,
    owes_chair_a_vote: was.owes_chair_a_vote,
  }

  books.enter_as(sitting, meeting)
}

// Meetings that look the same to the chair, with one for each way that the roll calls could split,
// from that of the item at `next` onward.
fn lookalikes(sitting: Sitting, meeting: Meeting, next: Size) -> List<Meeting> {
  plan = sitting.plan
  challenger = plan.agenda.get(next) else return [meeting]
  holder = winners(meeting, plan.agenda[..next], plan.deals).last() else plan.agenda[0]
  free = List.filled_by(seats, seat => Seat(seat)).filter(seat => {
    sitting.is_hidden[seat] and not [holder, challenger].has(meeting.rankings[seat][0])
  })

  var found = List<Meeting>()
  for ayes in 0..=free.size {
    // The challenger has been in no roll call yet, so moving it changes no earlier vote.
    var other = copy meeting
    for index, seat in free {
      var ranking = other.rankings[seat].filter(motion => motion != challenger)
      place = ranking.find(holder) else panic("every motion is ranked")
      ranking.insert(if index < ayes { place } else { place + 1 }, challenger)
      other.rankings[seat] = ranking
    }

    found += lookalikes(sitting, other, next + 1)
  }

  found
}

// What the meeting could be, for all that the chair has been told.
pub fn possible_meetings(sitting: Sitting) -> List<Meeting> {
  plan = sitting.plan
  var possible = lookalikes(sitting, sitting.puzzle.meeting, 1)
  if plan == (Plan { agenda: sitting.puzzle.meeting.dealt }) {
    possible.retain(meeting => winners(meeting, plan.agenda, no_deals).last() != some(:proposal))
    if sitting.puzzle.request is some(request) {
      possible.retain(meeting => not grants(meeting, request.wish.seat, plan))
    }
  }

  possible
}

// The least and the most that the gavel could score now.
pub fn worth(sitting: Sitting) -> (Int, Int) {
  scores = possible_meetings(sitting).map(meeting => score(sitting, meeting)).sorted()
  (scores[0], scores[scores.size - 1])
}
