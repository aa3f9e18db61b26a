import random
import ./fixtures { circle, deals, motions }
import ./members { Seat }
import ./voting { no_deals }

fn stances_hiding(rankings: Rankings, hidden: [Seat]) -> Stances {
  var stances: Stances = [:favors(:a); seats]
  for seat, ranking in rankings {
    stances[seat] = if hidden.has(seat) { :favors(ranking[0]) } else { :known(ranking) }
  }

  stances
}

test "a private member is counted only for their favorite, or for a deal" {
  expect expected_vote(:favors(:a), none, :a, :b) == :a
  expect expected_vote(:favors(:a), none, :b, :c) is none
  expect expected_vote(:favors(:a), :b, :a, :b) == :b
}

test "one private member can leave the result in doubt" {
  stances = stances_hiding(circle(), [0])
  expect count(stances, no_deals, :c, :proposal) == Count { holder: 3, challenger: 3 }
  expect standing(stances, no_deals, motions("ABC★")) == ["A", "A", "C", "C★"].map(motions)
  expect adoption(stances, no_deals, motions("ABC★")) == :in_doubt
  expect adoption(stances, deals([(4, "★")]), motions("ABC★")) == :sure
  expect adoption(stances, no_deals, motions("★ABC")) == :hopeless
}

test "a forecast is never wrong, and is never in doubt when all is known" (seed: u32) {
  var rng = random.new(seed), rankings = circle(), agenda = motions("★ABCX"), bought = no_deals
  for edit ranking in rankings { rng.shuffle(edit ranking) }
  rng.shuffle(edit agenda)
  bought[rng.below(seats)] = rng.choice(agenda)
  hidden = rng.sample<Seat>([0, 1, 2, 3, 4, 5, 6], rng.below(4))

  stances = stances_hiding(rankings, hidden)
  minutes = voting.hold_votes(rankings, bought, agenda)
  for motion in Motion.all {
    match any_win(stances, bought, agenda, motion) {
      :sure => expect minutes.has_win_for(motion)
      :hopeless => expect not minutes.has_win_for(motion)
      :in_doubt => expect not hidden.is_empty()
    }
  }

  expect adoption(stances, bought, agenda) != :in_doubt or not hidden.is_empty()
}
