// How members vote, and how a run of roll calls leaves one motion standing.
import ./members { majority, seats }

// Everything that can be voted on: the chair's proposal, five amendments and two decoys.
pub table Motion | letter: Str | is_decoy: Bool {
  proposal       | "★"         | false
  a              | "A"         | false
  b              | "B"         | false
  c              | "C"         | false
  d              | "D"         | false
  e              | "E"         | false
  x              | "X"         | true
  y              | "Y"         | true
}

// A member's order of preference, best first.
pub type Ranking = List<Motion> where it.size > 0

pub type Rankings = [Ranking; seats]

// For each seat, the motion that its member has agreed to back in every roll call that it's in.
pub type Deals = [Motion?; seats]

pub const no_deals: Deals = [none; seats]

// The order in which motions are called.
pub type Agenda = List<Motion> where it.size > 0

pub spec fn has_no_repeats(agenda: [Motion]) -> Bool {
  every i in 0..agenda.size {
    every j in 0..i { agenda[i] != agenda[j] }
  }
}

pub type Reason = preference | deal
pub data Vote { choice: Motion, reason: Reason }

// The `holder` has survived so far, and the `challenger` is the next item on the agenda.
pub data RollCall { holder: Motion, challenger: Motion, votes: [Vote; seats], winner: Motion }

pub data Minutes { roll_calls: List<RollCall>, adopted: Motion }

pub fn prefers(ranking: [Motion], motion: Motion, other: Motion) -> Bool {
  // Reading down from the top, `motion` is met before `other` is.
  claim result == any i in 0..ranking.size { ranking[i] == motion and not ranking[..=i].has(other) }

  for listed in ranking {
    if listed == other { return false }
    if listed == motion { return true }
  }

  false
}

pub fn vote(ranking: [Motion], deal: Motion?, holder: Motion, challenger: Motion) -> Vote {
  claim result.choice == holder or result.choice == challenger

  // A deal is always honored, and is never given as the reason for any other vote.
  claim (result.reason == :deal) == (deal == some(holder) or deal == some(challenger))
  claim if result.reason == :deal { deal == some(result.choice) }

  // Without one, nobody passes over a motion that they like better.
  claim if result.reason == :preference {
    not prefers(ranking, holder, result.choice) and not prefers(ranking, challenger, result.choice)
  }

  if deal is some(backed) and (backed == holder or backed == challenger) {
    return Vote { choice: backed, reason: :deal }
  }

  choice = if prefers(ranking, challenger, holder) { challenger } else { holder }
  Vote { choice, reason: :preference }
}

pub fn RollCall.votes_for(self, motion: Motion) -> Int {
  @votes.count(cast => cast.choice == motion)
}

pub fn RollCall.loser(self) -> Motion {
  if @winner == @holder { @challenger } else { @holder }
}

pub fn call_roll(rankings: Rankings, deals: Deals, holder: Motion, challenger: Motion) -> RollCall {
  claim result.holder == holder and result.challenger == challenger
  claim every seat in 0..seats {
    result.votes[seat] == vote(rankings[seat], deals[seat], holder, challenger)
  }

  claim result.winner == holder or result.winner == challenger
  claim 2 * result.votes.count(cast => cast.choice == result.winner) > seats

  var votes = [Vote { choice: holder, reason: :preference }; seats]
  for seat in 0..seats {
    votes[seat] = vote(rankings[seat], deals[seat], holder, challenger)
  }

  is_unseated = votes.count(cast => cast.choice == challenger) >= majority
  RollCall { holder, challenger, votes, winner: if is_unseated { challenger } else { holder } }
}

// The motion that's left standing once the first `calls` roll calls have been held.
pub spec fn survivor(rankings: Rankings, deals: Deals, agenda: Agenda, calls: Int) -> Motion {
  if calls <= 0 or calls >= agenda.size { return agenda[0] }
  call_roll(rankings, deals, survivor(rankings, deals, agenda, calls - 1), agenda[calls]).winner
}

pub proof fn survivor_was_called(rankings: Rankings, deals: Deals, agenda: Agenda, calls: Int) {
  require 0 <= calls < agenda.size

  claim agenda[..=calls].has(survivor(rankings, deals, agenda, calls))

  if calls > 0 { survivor_was_called(rankings, deals, agenda, calls - 1) }
}

// Works through the agenda, the winner of each roll call facing the next item.
pub fn hold_votes(rankings: Rankings, deals: Deals, agenda: Agenda) -> Minutes {
  claim result.roll_calls.size == agenda.size - 1
  claim every i, call in result.roll_calls {
    call == call_roll(rankings, deals, survivor(rankings, deals, agenda, i), agenda[i + 1])
  }

  claim result.adopted == survivor(rankings, deals, agenda, agenda.size - 1)

  var roll_calls = List<RollCall>(), holder = agenda[0]
  for next in 1..agenda.size {
    call = call_roll(rankings, deals, holder, agenda[next])
    holder = call.winner
    roll_calls.push(call)
  }

  Minutes { roll_calls, adopted: holder }
}

pub fn Minutes.has_win_for(self, motion: Motion) -> Bool {
  claim result == any call in @roll_calls { call.winner == motion }

  @roll_calls.any(call => call.winner == motion)
}

pub fn Minutes.wins_for(self, motion: Motion) -> Int {
  @roll_calls.count(call => call.winner == motion)
}
