// One meeting as it was dealt, and the standing orders that say what the chair may do with it.
import ./forecast { Promises, Stance, Stances }
import ./ledger { Ledger }
import ./members { Seat, seats }
import ./requests { Request }
import ./voting { Agenda, Deals, Minutes, Motion, Rankings, no_deals }

// How many members the chair has time to sound out before a meeting.
pub const soundings = 2

pub data Meeting {
  dealt: Agenda,
  rankings: Rankings,
  // These members declare only their favorite, until they're sounded out.
  is_private: [Bool; seats],
  // As it stood when the meeting opened.
  ledger: Ledger,
  // No meeting follows this one, so a promise that's made here is left to the chair's successor.
  is_last: Bool,
}

// Everything that the chair has arranged by the time the gavel falls.
pub data Plan {
  agenda: Agenda,
  deals: Deals = no_deals,
  // These members' deals are for a vote that they owed, and take no favors.
  is_called_in: [Bool; seats] = [false; seats],
}

// The deals that are paid for in favors.
pub fn Plan.bought(self) -> Deals {
  claim every seat in 0..seats {
    result[seat] == if @is_called_in[seat] { none } else { @deals[seat] }
  }

  var deals = @deals
  for seat in 0..seats {
    if @is_called_in[seat] { deals[seat] = none }
  }

  deals
}

pub fn Meeting.favorite(self, seat: Seat) -> Motion { @rankings[seat][0] }

// What the chair knows, if it's only these members' rankings that are still hidden.
pub fn Meeting.stances(self, is_hidden: [Bool; seats]) -> Stances {
  claim forecast.are_true_of(result, @rankings)
  claim every seat in 0..seats { (result[seat] is :favors(_)) == is_hidden[seat] }

  var stances = [Stance.favors(:proposal); seats]
  for seat in 0..seats {
    stances[seat] = if is_hidden[seat] { :favors(@favorite(seat)) } else { :known(@rankings[seat]) }
  }

  stances
}

// What the chair knows is the same, whatever a hidden member ranks below their favorite.
pub proof fn stances_keep_secrets(one: Meeting, other: Meeting, is_hidden: [Bool; seats]) {
  require could_be(other.rankings, one.rankings, is_hidden)

  claim one.stances(is_hidden) == other.stances(is_hidden)
}

// For all that the chair knows, these could be the real rankings.
pub spec fn could_be(rankings: Rankings, real: Rankings, is_hidden: [Bool; seats]) -> Bool {
  every seat in 0..seats {
    if is_hidden[seat] { rankings[seat][0] == real[seat][0] } else { rankings[seat] == real[seat] }
  }
}

// No price buys a member's vote for the motion that they rank last.
pub fn Meeting.would_back(self, seat: Seat, motion: Motion) -> Bool {
  claim result == (motion != @rankings[seat][@rankings[seat].size - 1])

  @rankings[seat].last() != some(motion)
}

// The chair may reorder what was dealt and add one decoy, but can't drop or repeat anything.
pub fn Meeting.allows_agenda(self, agenda: [Motion]) -> Bool {
  spec has_each_once = every motion: Motion {
    motion.is_decoy or agenda.count_of(motion) == if @dealt.has(motion) { 1 } else { 0 }
  }

  claim result == (has_each_once and agenda.count(item => item is :x | :y) <= 1)
  claim if result {
    every motion: Motion { motion.is_decoy or agenda.has(motion) == @dealt.has(motion) }
  }

  claim if result { voting.has_no_repeats(agenda) }

  agenda.count(item => item.is_decoy) <= 1 and Motion.all.all(motion => {
    motion.is_decoy or agenda.count(item => item == motion) == Int(@dealt.has(motion))
  })
}

// A private member has to be sounded out before they'll talk terms.
fn Meeting.soundings_needed(self, deals: Deals) -> Size {
  var needed: Size = 0
  for seat in 0..seats {
    if @is_private[seat] and deals[seat] is not none { needed += 1 }
  }

  needed
}

// Every deal is for a motion that's on the agenda, and that its member doesn't rank last.
pub spec fn Meeting.has_backers_for(self, plan: Plan) -> Bool {
  every seat in 0..seats {
    if plan.deals[seat] is some(backed) { plan.agenda.has(backed) and @would_back(seat, backed) }
  }
}

// Every vote that's called in is for a deal, with a member who owes it and isn't owed support.
pub spec fn Meeting.allows_call_ins_of(self, plan: Plan) -> Bool {
  every seat in 0..seats {
    if plan.is_called_in[seat] {
      plan.deals[seat] is not none
        and @ledger.owes_chair_a_vote[seat]
        and @ledger.standings[seat] == :square
    }
  }
}

pub fn Meeting.allows(self, plan: Plan) -> Bool {
  spec private_deals =
    range_list(0, seats).count(seat => { @is_private[seat] and plan.deals[seat] is not none })

  claim result
    == (@allows_agenda(plan.agenda)
      and @ledger.can_afford(plan.bought())
      and @allows_call_ins_of(plan)
      and @has_backers_for(plan)
      and private_deals <= 2)

  for seat in 0..seats {
    if plan.deals[seat] is some(backed) {
      if not plan.agenda.has(backed) or not @would_back(seat, backed) { return false }
    }

    if plan.is_called_in[seat] and (plan.deals[seat] is none or not @ledger.can_call_in(seat)) {
      return false
    }
  }

  @allows_agenda(plan.agenda)
    and @ledger.can_afford(plan.bought())
    and @soundings_needed(plan.deals) <= soundings
}

pub fn Meeting.hold(self, plan: Plan) -> Minutes {
  voting.hold_votes(@rankings, plan.deals, plan.agenda)
}

pub fn Meeting.is_won_by(self, plan: Plan) -> Bool {
  claim result
    == (voting.survivor(@rankings, plan.deals, plan.agenda, plan.agenda.size - 1) == :proposal)

  @hold(plan).adopted == :proposal
}

pub fn Meeting.grants(self, plan: Plan, request: Request) -> Bool {
  request.is_granted_by(@hold(plan))
}

// The chair has supported a member if their favorite won a roll call.
pub fn Meeting.supported(self, minutes: Minutes) -> [Bool; seats] {
  claim every seat in 0..seats {
    result[seat] == any call in minutes.roll_calls { call.winner == @rankings[seat][0] }
  }

  var is_supported = [false; seats]
  for seat in 0..seats { is_supported[seat] = minutes.has_win_for(@favorite(seat)) }
  is_supported
}

// The favorite of each member who's owed support.
pub fn Meeting.promises(self) -> Promises {
  claim every seat in 0..seats {
    result[seat]
      == if @ledger.standings[seat] == :awaits_support { some(@rankings[seat][0]) } else { none }
  }

  var promises: Promises = [none; seats]
  for seat in 0..seats {
    if @ledger.standings[seat] is :awaits_support { promises[seat] = @favorite(seat) }
  }

  promises
}

// The motions that have to win a roll call for the chair to keep every promise.
pub fn Meeting.promised(self) -> List<Motion> {
  claim every motion: Motion {
    result.has(motion) == any seat in 0..seats {
      @ledger.standings[seat] == :awaits_support and @rankings[seat][0] == motion
    }
  }

  var motions = List<Motion>()
  for seat in 0..seats {
    if @ledger.standings[seat] is :awaits_support { motions.push_unique(@favorite(seat)) }
  }

  motions
}
