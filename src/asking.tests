import random
import ./dealer { deal }
import ./fixtures { grant_request, reachable_ledgers }
import ./ledger { Ledger }
import ./model
import ./rounds { Round }

// The model tries every plan, which takes too long for a meeting with five amendments.
test "the asker is the first member, counting round, who may ask and has a fair request" {
  set_time_limit(120s)
  round = each(Round.first, :second, :third)
  count = each(1..=6)
  var rng = random.stream(Int(round), count)
  ledger = rng.choice(reachable_ledgers()) else panic("there are 85")
  puzzle = deal(edit rng, round, ledger)
  asked = with_request(puzzle, first_turn(term_number: 0, meeting_number: count))
  expect asked.request?.wish.seat == model.asker(puzzle.meeting, count)
}

test "a vote that's owed changes nothing that's dealt, but its member doesn't ask" (seed: u32) {
  set_time_limit(120s)
  var rng = random.new(seed), ledger = Ledger.new()
  round = Round.all[rng.below(Round.all.size)]
  debtor = rng.below(6)
  grant_request(edit ledger, debtor)

  var one = random.new(seed), other = random.new(seed)
  plain = deal(edit one, round, Ledger.new())
  owed = deal(edit other, round, ledger)
  expect owed.meeting == Meeting { ..plain.meeting, ledger } and owed.solution == plain.solution

  // Their turn passes to the next member.
  expect with_request(owed, debtor).request?.wish.seat != some(debtor)
  if with_request(plain, (debtor + 1) % 6).request is some(request)
      and request.wish.seat != debtor {
    expect with_request(owed, debtor).request == request
  }
}
