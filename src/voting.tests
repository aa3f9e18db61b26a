import ./fixtures { circle, motions }

test "a member votes for whichever of the two they rank higher" {
  expect vote(motions("CAB"), none, :a, :b) == Vote { choice: :a, reason: :preference }
  expect vote(motions("CAB"), none, :a, :c) == Vote { choice: :c, reason: :preference }
}

test "a deal counts only in the roll calls that its motion is in" {
  expect vote(motions("CAB"), :b, :a, :b) == Vote { choice: :b, reason: :deal }
  expect vote(motions("CAB"), :b, :b, :c) == Vote { choice: :b, reason: :deal }
  expect vote(motions("CAB"), :b, :a, :c) == Vote { choice: :c, reason: :preference }
}

test "when majorities run in a circle, the order decides" {
  expect hold_votes(circle(), no_deals, motions("ABC")).adopted == :c
  expect hold_votes(circle(), no_deals, motions("BCA")).adopted == :a
  expect hold_votes(circle(), no_deals, motions("CAB")).adopted == :b
}

test "the minutes follow the winner from one roll call to the next" {
  minutes = hold_votes(circle(), no_deals, motions("ABC★"))
  tallies = minutes.roll_calls.map(call => {
    "{call.winner.letter}>{call.loser().letter} {call.votes_for(call.winner)}"
  })

  expect tallies == ["A>B 5", "C>A 4", "★>C 4"]
  expect minutes.has_win_for(:a) and not minutes.has_win_for(:b)
}

test "one bought vote turns a close roll call" {
  var deals = no_deals
  deals[3] = :a
  expect call_roll(circle(), deals, :a, :c).winner == :a
}
