import ./fixtures { circle_puzzle, deals, grant_request, make_promises, motions }
import ./ledger { Ledger }
import ./voting { no_deals }

test "a decoy can be introduced, exchanged and withdrawn, and its deals go with it" {
  var sitting = Sitting.new(circle_puzzle())
  sitting.set_decoy(:x)
  sitting.bargain(3, 0)
  sitting.bargain(4, 1)
  expect sitting.plan == Plan { agenda: motions("X★ABC"), deals: deals([(3, "X"), (4, "★")]) }
  sitting.set_decoy(:y)
  expect sitting.plan == Plan { agenda: motions("Y★ABC"), deals: deals([(4, "★")]) }
  sitting.set_decoy(none)
  expect sitting.plan.agenda == motions("★ABC") and sitting.favors_left() == 2
}

test "soundings run out, and starting over doesn't bring them back" {
  var sitting = Sitting.new(circle_puzzle())
  expect sitting.sound_out(3) fails :already_known
  expect sitting.stances()[0] == :favors(:a)
  sitting.sound_out(0)
  sitting.sound_out(1)
  sitting.start_over()
  expect sitting.stances()[0] == :known(motions("AB★CXY"))
  expect sitting.sound_out(2) fails :no_soundings_left
}

test "each refusal to trade has its reason" {
  var ledger = Ledger.new()
  make_promises(edit ledger, deals([(0, "A")]))
  make_promises(edit ledger, deals([(1, "A")]))
  var sitting = Sitting.new(circle_puzzle(ledger))
  sitting.set_decoy(:y)
  expect sitting.bargain(0, 1) fails :holds_grudge
  expect sitting.bargain(1, 1) fails :awaits_support
  expect sitting.bargain(2, 1) fails :not_sounded_out
  expect sitting.bargain(3, 0) fails :ranks_it_last
  expect sitting.bargain(5, 1) fails :too_few_favors
  expect sitting.bargain(6, 1) fails :never_trades
  expect sitting.plan.deals == no_deals
}

test "a deal can be changed at no extra cost, or called off" {
  var sitting = Sitting.new(circle_puzzle())
  sitting.bargain(5, 0)
  sitting.bargain(5, 1)
  expect sitting.plan.deals == deals([(5, "A")]) and sitting.favors_left() == 1
  sitting.call_off(5)
  expect sitting.favors_left() == 4
}

// These members owe a vote, and the chair has then bought a vote from each of `creditors`.
fn owed_votes(debtors: [Seat], creditors: [(Seat, Str)]) -> Sitting {
  var ledger = Ledger.new()
  for seat in debtors { grant_request(edit ledger, seat) }
  make_promises(edit ledger, deals(creditors))
  Sitting.new(circle_puzzle(ledger))
}

test "each refusal to be called in has its reason, and changes nothing" {
  var sitting = owed_votes([0, 1, 3], [(1, "A")])
  sitting.set_decoy(:y)
  before = sitting
  expect sitting.call_in(0, 0) fails :not_sounded_out
  expect sitting.call_in(1, 1) fails :awaits_support
  expect sitting.call_in(3, 0) fails :ranks_it_last
  expect sitting.call_in(each(2, 4, 6), 1) fails :owes_no_vote
  expect sitting == before
}

test "a vote can be called in with no favors, and stays if a promise in its place is refused" {
  var sitting = owed_votes([3], [(0, "A"), (5, "A")])
  sitting.call_in(3, 1)
  expect sitting.plan.deals == deals([(3, "A")]) and sitting.favors_left() == 0
  before = sitting
  expect sitting.bargain(3, 1) fails :too_few_favors
  expect sitting == before and sitting.plan.is_called_in[3]
}

test "a promise and a vote that's called in replace each other" {
  var sitting = owed_votes([3], [])
  sitting.bargain(3, 0)
  sitting.call_in(3, 1)
  expect sitting.plan.deals == deals([(3, "A")]) and sitting.favors_left() == 4
  sitting.bargain(3, 2)
  expect sitting.plan == Plan { agenda: motions("★ABC"), deals: deals([(3, "B")]) }
  expect sitting.favors_left() == 2
}

type Move =
  | swap(u8, u8)
  | decoy(u8)
  | sound_out(Seat)
  | bargain(Seat, u8)
  | call_in(Seat, u8)
  | call_off(Seat)

test "no moves lead to a plan that the standing orders forbid" (moves: List<Move>) {
  var sitting = owed_votes([0, 2, 3, 5], [])
  for move in moves {
    size = sitting.plan.agenda.size
    match move {
      :swap(i, j) => sitting.swap(Int(i) % size, Int(j) % size)
      :decoy(n) => sitting.set_decoy(motions("XY").get(n % 3))
      :sound_out(seat) => sitting.sound_out(seat) catch _ {}
      :bargain(seat, i) => sitting.bargain(seat, Int(i) % size) catch _ {}
      :call_in(seat, i) => sitting.call_in(seat, Int(i) % size) catch _ {}
      :call_off(seat) => sitting.call_off(seat)
    }

    expect sitting.meeting().allows(sitting.plan)
  }
}
