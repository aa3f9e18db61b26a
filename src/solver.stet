// Searches for a plan that's sure to carry the proposal, going by what the chair knows.
import ./forecast { Stances }
import ./meeting { Meeting, Plan }
import ./members { majority, seats }
import ./requests { Request }
import ./voting { Agenda, Deals, Motion, no_deals }

// The means that a plan may use. Each allows those above it too.
pub table Means | allows_decoy: Bool | max_deals: Int {
  reordering    | false              | 0
  decoy         | true               | 0
  one_deal      | true               | 1
  two_deals     | true               | 2
}

const max_motions = 8

// A set of positions in a Search's `motions`, with a bit for each.
type Uncalled = u8

fn bit(position: Size) -> Uncalled { u8(1) << position }

type Search {
  motions: [Motion],
  promised: [Motion],
  request: Request?,
  // The votes that one motion is sure of against another, by their positions.
  votes: [[u8; max_motions]; max_motions] = [[0; max_motions]; max_motions],
  // The states from which there's no win, by the holder, then by what's uncalled, and then with a
  // bit for each tally that the request could have.
  dead_ends: [[u8; 256]; max_motions] = [[0; 256]; max_motions],
  order: List<Motion> = [],
}

// Whether the plan can survive this motion's losing before it has won anything.
fn Search.can_spare(self, position: Size) -> Bool {
  @motions[position] != :proposal and not @promised.has(@motions[position])
}

// Adds the uncalled motions to `order` so that the proposal wins, or else leaves it as it was.
fn Search.finish(edit self, holder: Size, has_won: Bool, uncalled: Uncalled, tally: Size) -> Bool {
  if uncalled == 0 {
    return @motions[holder] == :proposal and (@request?.is_met_by(tally) else true)
  }

  if (@dead_ends[holder][uncalled] & bit(tally)) != 0 { return false }
  may_lose = if has_won { @motions[holder] != :proposal } else { @can_spare(holder) }

  for next in 0..@motions.size {
    if (uncalled & bit(next)) == 0 { continue }
    (winner, votes) = if @votes[next][holder] >= majority and may_lose {
      (next, @votes[next][holder])
    } else if @votes[holder][next] >= majority and @can_spare(next) {
      (holder, @votes[holder][next])
    } else {
      continue
    }

    counts = @request is some(request)
      and request.counts(not has_won, @motions[holder], @motions[winner], votes)
    @order.push(@motions[next])
    if @finish(winner, true, uncalled & ~bit(next), tally + Int(counts)) { return true }
    _ = @order.pop()
  }

  if has_won { @dead_ends[holder][uncalled] |= bit(tally) }
  false
}

// An order that leaves no roll call in doubt, in which the proposal is sure to be adopted, each
// promised motion to win a roll call, and any request to be granted.
fn winning_order(
  stances: Stances,
  deals: Deals,
  motions: [Motion],
  promised: [Motion],
  request: Request? = none,
) -> Agenda? {
  require motions.size <= max_motions

  var search = Search { motions, promised, request }
  for i in 0..motions.size {
    for j in 0..i {
      count = forecast.count(stances, deals, motions[i], motions[j])
      search.votes[i][j] = u8(count.holder)
      search.votes[j][i] = u8(count.challenger)
    }
  }

  everything = u8((1 << motions.size) - 1)
  for first, motion in motions {
    search.order = [motion]
    if search.finish(first, false, everything & ~bit(first), 0) { return search.order }
  }

  none
}

// The deals are affordable, and are for these motions with known members who would back them.
pub spec fn are_on_offer(
  meeting: Meeting,
  stances: Stances,
  motions: [Motion],
  deals: Deals,
) -> Bool {
  meeting.ledger.can_afford(deals) and every seat in 0..seats {
    if deals[seat] is some(motion) {
      motions.has(motion) and stances[seat] is :known(_) and meeting.would_back(seat, motion)
    }
  }
}

pub spec fn deal_count(deals: Deals) -> Int { deals.count(deal => deal is not none) }

// Every way to make exactly `count` affordable deals for these motions with known members.
pub fn possible_deals(
  meeting: Meeting,
  stances: Stances,
  motions: [Motion],
  count: Int,
) -> List<Deals> {
  claim every deals: Deals {
    if are_on_offer(meeting, stances, motions, deals) and deal_count(deals) == count {
      result.has(deals)
    }
  }

  if count <= 0 { return [no_deals] }
  var found = List<Deals>()
  smaller = possible_deals(meeting, stances, motions, count - 1)
  for done, fewer in smaller {
    invariant every deals: Deals {
      if are_on_offer(meeting, stances, motions, deals)
          and last_seat_with_deal(deals) >= 0
          and smaller[..done].has(without_last_deal(deals)) {
        found.has(deals)
      }
    }

    add_one_more(edit found, meeting, stances, motions, fewer)
  }

  prove every deals: Deals {
    if are_on_offer(meeting, stances, motions, deals) and deal_count(deals) == count {
      found.has(deals)
    }
  } by {
    last_deal_can_go(meeting, stances, motions, deals)
  }

  found
}

// Adds the sets that have one more deal than `fewer`. Each is made once, by adding its members in
// the order that they sit.
fn add_one_more(
  edit found: List<Deals>,
  meeting: Meeting,
  stances: Stances,
  motions: [Motion],
  fewer: Deals,
) {
  claim every deals in old found { found.has(deals) }
  claim every deals: Deals {
    if are_on_offer(meeting, stances, motions, deals)
        and last_seat_with_deal(deals) >= 0
        and without_last_deal(deals) == fewer {
      found.has(deals)
    }
  }

  for seat in reverse 0..seats {
    invariant every deals: Deals {
      if are_on_offer(meeting, stances, motions, deals)
          and last_seat_with_deal(deals) >= seat
          and without_last_deal(deals) == fewer {
        found.has(deals)
      }
    }

    if fewer[seat] is not none { break }
    for done, motion in motions {
      invariant every deals: Deals {
        if are_on_offer(meeting, stances, motions, deals)
            and last_seat_with_deal(deals) == seat
            and without_last_deal(deals) == fewer
            and deals[seat] is some(backed)
            and motions[..done].has(backed) {
          found.has(deals)
        }
      }

      var deals = fewer
      deals[seat] = motion
      is_open = stances[seat] is :known(_) and meeting.would_back(seat, motion)
      if is_open and meeting.ledger.can_afford(deals) { found.push(deals) }
    }
  }
}

// The last seat that has a deal, or -1.
spec fn last_seat_with_deal(deals: Deals) -> Int {
  claim -1 <= result < seats
  claim result < 0 or deals[result] is not none
  claim every seat in (result + 1)..seats { deals[seat] is none }

  deals.find_last_where(deal => deal is not none) else -1
}

spec fn without_last_deal(deals: Deals) -> Deals {
  claim every seat in 0..seats {
    result[seat] == if seat == last_seat_with_deal(deals) { none } else { deals[seat] }
  }

  var fewer = deals
  if last_seat_with_deal(deals) >= 0 { fewer[last_seat_with_deal(deals)] = none }
  fewer
}

proof fn last_deal_can_go(meeting: Meeting, stances: Stances, motions: [Motion], deals: Deals) {
  require are_on_offer(meeting, stances, motions, deals), deal_count(deals) > 0

  claim last_seat_with_deal(deals) >= 0
  claim are_on_offer(meeting, stances, motions, without_last_deal(deals))
  claim deal_count(without_last_deal(deals)) == deal_count(deals) - 1
}

// Returns a plan with as few deals as will do, and with no decoy unless that takes more deals.
pub fn solve(
  meeting: Meeting,
  stances: Stances,
  means: Means,
  promised: [Motion],
  request: Request? = none,
) -> Plan? {
  var slates: List<List<Motion>> = [meeting.dealt]
  if means.allows_decoy {
    for motion in Motion.all {
      if motion.is_decoy { slates.push(meeting.dealt + [motion]) }
    }
  }

  for count in 0..=means.max_deals {
    for slate in slates {
      for deals in possible_deals(meeting, stances, slate, count) {
        if winning_order(stances, deals, slate, promised, request) is some(agenda) {
          return Plan { agenda, deals }
        }
      }
    }
  }

  none
}
