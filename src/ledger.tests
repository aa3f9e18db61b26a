import ./fixtures { deals }
import ./members { nobody }
import ./voting { no_deals }

const everybody = [true; seats]

// Settles a meeting at which no request was granted, and no vote called in.
fn Ledger.settle_support(edit self, bought: Deals, supported: [Bool; seats]) -> [Change; seats] {
  @settle(bought, supported, obliged: none, is_called_in: nobody)
}

test "a kept promise brings the favors back" {
  var ledger = Ledger.new()
  expect ledger.settle_support(deals([(2, "★")]), everybody)[2] == :promise_made
  expect ledger.favors == 2 and ledger.price(2) is none
  expect ledger.settle_support(no_deals, everybody)[2] == :promise_kept
  expect ledger == Ledger.new()
}

test "a broken promise is a grudge until amends are made" {
  var ledger = Ledger.new()
  _ = ledger.settle_support(deals([(0, "★")]), nobody)
  expect ledger.settle_support(no_deals, nobody)[0] == :promise_broken
  expect ledger.settle_support(no_deals, nobody)[0] == :grudge_continued
  expect ledger.favors == 3 and ledger.price(0) is none
  expect ledger.settle_support(no_deals, everybody)[0] == :grudge_forgiven
  expect ledger == Ledger.new()
}

test "deals can take every favor, and no more" {
  expect Ledger.new().can_afford(deals([(0, "★"), (1, "★"), (2, "★")]))
  expect not Ledger.new().can_afford(deals([(2, "★"), (5, "★")]))
}

test "the vicar can't be bought" { expect not Ledger.new().can_afford(deals([(6, "★")])) }

test "a vote that's owed outlasts a kept promise, and a grudge cancels it for good" {
  is_kept = each(true, false)
  var ledger = Ledger.new()
  _ = ledger.settle(deals([(2, "★")]), nobody, obliged: 2, is_called_in: nobody)
  expect ledger.owes_chair_a_vote == [false, false, true, false, false, false, false]
  _ = ledger.settle_support(no_deals, [is_kept; seats])
  _ = ledger.settle_support(no_deals, everybody)
  expect ledger.standings[2] == :square and ledger.owes_chair_a_vote[2] == is_kept
  expect ledger.may_ask(2) != is_kept
}
