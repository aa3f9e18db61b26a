// All that carries from one meeting to the next: favors, grudges, and debts that run both ways. The
// chair owes support to a member who sold a vote, and a member owes the chair a vote for a request
// that was granted. One member can have both debts at once.
import ./members { Price, Seat, seats }
import ./voting { Deals }

pub const starting_favors = 4

// Whether the chair owes a member support. It says nothing of what they owe the chair.
pub type Standing =
  | square
  | awaits_support  // They sold a vote at the last meeting, and expect support at this one.
  | grudge          // That support never came.

// What a meeting did to one member's standing.
pub table Change   | leaves: Standing {
  unchanged        | :square
  promise_made     | :awaits_support
  promise_kept     | :square
  promise_broken   | :grudge
  grudge_forgiven  | :square
  grudge_continued | :grudge
}

table change(standing: Standing, has_deal: Bool, is_supported: Bool) -> Change {
  :square         | false | _     => :unchanged
  :square         | true  | _     => :promise_made
  :awaits_support | _     | true  => :promise_kept
  :awaits_support | _     | false => :promise_broken
  :grudge         | _     | true  => :grudge_forgiven
  :grudge         | _     | false => :grudge_continued
}

pub type Ledger {
  pub readonly standings: [Standing; seats],
  pub readonly favors: Size,
  // These members had a request granted, and owe the chair a vote for it.
  pub readonly owes_chair_a_vote: [Bool; seats],
}
  // Every favor is either in the chair's hand or with a member who is waiting for support.
  claim @favors + range_list(0, seats).sum(seat => held(seat, @standings[seat])) == starting_favors
  // Nobody who holds a grudge owes a vote.
  claim every seat in 0..seats { not @owes_chair_a_vote[seat] or @standings[seat] != :grudge }

spec fn held(seat: Seat, standing: Standing) -> Int {
  if standing is :square { 0 } else { members.at(seat).price else 0 }
}

pub fn Ledger.new() -> Ledger {
  claim not result.owes_chair_a_vote.has(true)

  Ledger { standings: [:square; seats], favors: starting_favors, owes_chair_a_vote: [false; seats] }
}

// A member may make a request if they have no grudge, and no debt either way.
pub fn Ledger.may_ask(self, seat: Seat) -> Bool {
  @standings[seat] is :square and not @owes_chair_a_vote[seat]
}

// A vote that's owed has to wait while the chair owes that member support.
pub fn Ledger.can_call_in(self, seat: Seat) -> Bool {
  @owes_chair_a_vote[seat] and @standings[seat] is :square
}

// Returns none if this member won't trade, as nobody will who's still waiting for support.
pub fn Ledger.price(self, seat: Seat) -> Price? {
  if @standings[seat] is :square { members.at(seat).price } else { none }
}

pub spec fn asking_price(deals: Deals) -> Int {
  range_list(0, seats).sum(seat => {
    if deals[seat] is none { 0 } else { members.at(seat).price else 0 }
  })
}

// The favors that these deals take, or none if one of them is with a member who won't trade.
pub fn Ledger.cost(self, deals: Deals) -> Size? {
  claim if result is some(favors) { favors == asking_price(deals) }

  var total: Size = 0
  for seat in 0..seats {
    if deals[seat] is not none { total += try @price(seat) }
  }

  total
}

pub fn Ledger.can_afford(self, deals: Deals) -> Bool {
  spec all_will_trade = every seat in 0..seats {
    deals[seat] is none or (@standings[seat] == :square and members.at(seat).price is not none)
  }

  claim result == (all_will_trade and asking_price(deals) <= @favors)

  @cost(deals) is some(total) and total <= @favors
}

// Closes the books on a meeting. `deals` are those that were paid for in favors. `supported` says
// whose favorite won a roll call, `obliged` whose request was granted, and `is_called_in` who cast
// a vote that they owed the chair.
pub fn Ledger.settle(
  edit self,
  deals: Deals,
  supported: [Bool; seats],
  obliged: Seat?,
  is_called_in: [Bool; seats],
) -> [Change; seats] {
  require @can_afford(deals)

  claim every seat in 0..seats { @standings[seat] == result[seat].leaves }

  // Every deal leaves a debt, and nothing else does.
  claim every seat in 0..seats {
    (@standings[seat] == :awaits_support) == (deals[seat] is not none)
  }

  // A grudge is held by just those who were waiting for support and didn't get it.
  claim every seat in 0..seats {
    (@standings[seat] == :grudge) == ((old @standings)[seat] != :square and not supported[seat])
  }

  // What's reported, and scored, as a promise kept or broken is a promise that fell due today.
  claim every seat in 0..seats {
    spec was = (old @standings)[seat]
    (result[seat] == :promise_kept) == (was == :awaits_support and supported[seat])
      and (result[seat] == :promise_broken) == (was == :awaits_support and not supported[seat])
      and (result[seat] == :grudge_forgiven) == (was == :grudge and supported[seat])
  }

  // A vote is owed for a request that was granted, until it's used or a grudge cancels it.
  claim every seat in 0..seats {
    @owes_chair_a_vote[seat]
      == ((((old @owes_chair_a_vote)[seat] and not is_called_in[seat]) or obliged == some(seat))
        and @standings[seat] != :grudge)
  }

  var changes = [Change.unchanged; seats], standings = @standings, favors = Int(@favors)
  var owes_chair_a_vote = @owes_chair_a_vote
  for seat in 0..seats {
    changes[seat] = change(@standings[seat], deals[seat] is not none, supported[seat])
    standings[seat] = changes[seat].leaves
    if is_called_in[seat] { owes_chair_a_vote[seat] = false }
    if obliged == some(seat) { owes_chair_a_vote[seat] = true }
    if standings[seat] is :grudge { owes_chair_a_vote[seat] = false }
    if members.at(seat).price is some(price) {
      if changes[seat] is :promise_made { favors -= price }
      if changes[seat] is :promise_kept | :grudge_forgiven { favors += price }
    }
  }

  self = Ledger { standings, favors, owes_chair_a_vote }
  changes
}
