import random
import ./fixtures { circle, circle_meeting, deals, motions }
import ./meeting { Meeting, Plan }
import ./members { Seat }
import ./model
import ./requests { Wish }
import ./voting { no_deals }

fn stances_hiding(rankings: Rankings, hidden: [Seat]) -> Stances {
  var stances: Stances = [:favors(:a); seats]
  for seat, ranking in rankings {
    stances[seat] = if hidden.has(seat) { :favors(ranking[0]) } else { :known(ranking) }
  }

  stances
}

test "a private member is counted only for their favorite, or for a deal" {
  expect expected_vote(:favors(:a), none, :a, :b) == :a
  expect expected_vote(:favors(:a), none, :b, :c) is none
  expect expected_vote(:favors(:a), :b, :a, :b) == :b
}

test "one private member can leave the result in doubt" {
  stances = stances_hiding(circle(), [0])
  expect count(stances, no_deals, :c, :proposal) == Count { holder: 3, challenger: 3 }
  expect standing(stances, no_deals, motions("ABC★")) == ["A", "A", "C", "C★"].map(motions)
  expect adoption_by_known_votes(stances, no_deals, motions("ABC★")) == :in_doubt
  expect adoption_by_known_votes(stances, deals([(4, "★")]), motions("ABC★")) == :sure
  expect adoption_by_known_votes(stances, no_deals, motions("★ABC")) == :hopeless
}

test "a forecast is never wrong, and is never in doubt when all is known" (seed: u32) {
  var rng = random.new(seed), rankings = circle(), agenda = motions("★ABCX"), bought = no_deals
  for edit ranking in rankings { rng.shuffle(edit ranking) }
  rng.shuffle(edit agenda)
  bought[rng.below(seats)] = rng.choice(agenda)
  hidden = rng.sample<Seat>([0, 1, 2, 3, 4, 5, 6], rng.below(4))

  stances = stances_hiding(rankings, hidden)
  minutes = voting.hold_votes(rankings, bought, agenda)
  for motion in Motion.all {
    match any_win(stances, bought, agenda, motion) {
      :sure => expect minutes.has_win_for(motion)
      :hopeless => expect not minutes.has_win_for(motion)
      :in_doubt => expect not hidden.is_empty()
    }
  }

  expect adoption_by_known_votes(stances, bought, agenda) != :in_doubt or not hidden.is_empty()
}

test "a request can be sure although the winners aren't, and in doubt although they are" {
  stances = stances_hiding(circle(), [0])

  // Whichever of C and ★ wins the last roll call, A has won the first.
  first_win = Request { wish: :first_win, favorite: :a }
  expect granting_by_known_votes(stances, no_deals, motions("ABC★"), first_win) == :sure
  expect granting_by_known_votes(stances, no_deals, motions("BCA★"), first_win) == :hopeless

  // B has four votes against C, and Mr. Pruitt's would be the fifth.
  landslide = Request { wish: :landslide, favorite: :b }
  expect granting_by_known_votes(stances, no_deals, motions("BCA★"), landslide) == :in_doubt
  expect granting_by_known_votes(stances, deals([(6, "B")]), motions("BCA★"), landslide) == :sure
}

// Whether the request is granted, for every way that the hidden members could cast the votes that
// they haven't declared. `won` and `votes` are of the roll calls so far.
fn endings(
  meeting: Meeting,
  hidden: [Seat],
  plan: Plan,
  asker: Seat,
  won: [Motion],
  votes: [Int],
) -> List<Bool> {
  challenger =
    plan.agenda.get(won.size + 1) else return [model.is_granted(meeting, asker, won, votes)]
  holder = won.last() else plan.agenda[0]
  free = hidden.filter(seat => not [holder, challenger].has(meeting.rankings[seat][0]))
  fixed = model.votes_for(meeting, plan.deals, challenger, holder)
    - free.count(seat => model.choice(meeting, plan.deals, seat, challenger, holder) == challenger)

  var found = List<Bool>()
  for ayes in fixed..=fixed + free.size {
    (winner, got) = if ayes > 3 { (challenger, ayes) } else { (holder, 7 - ayes) }
    for ending in endings(meeting, hidden, plan, asker, won + [winner], votes + [got]) {
      found.push_unique(ending)
    }
  }

  found
}

test "the clerk is unsure of a request just when the hidden votes could decide it" (seed: u32) {
  set_time_limit(120s)
  var rng = random.new(seed), meeting = circle_meeting(), plan = Plan { agenda: motions("★ABCX") }
  for edit ranking in meeting.rankings { rng.shuffle(edit ranking) }
  rng.shuffle(edit plan.agenda)
  chosen = rng.sample<Seat>([0, 1, 2, 3, 4, 5, 6], 1 + rng.below(4))
  plan.deals[chosen[0]] = rng.choice(plan.agenda)
  hidden = chosen[1..]

  stances = stances_hiding(meeting.rankings, hidden)
  for wish in Wish.all {
    request = Request { wish, favorite: meeting.favorite(wish.seat) }
    is_granted = model.grants(meeting, wish.seat, plan)
    possible = endings(meeting, hidden, plan, wish.seat, [], [])
    match granting_by_known_votes(stances, plan.deals, plan.agenda, request) {
      :sure => expect is_granted and possible == [true]
      :hopeless => expect not is_granted and possible == [false]
      :in_doubt => expect possible.size == 2
    }
  }
}

test "an ending follows one run of roll calls, and counts each member's promise" {
  stances = stances_hiding(circle(), [0])

  // Mr. Pruitt's vote decides between C and ★, and C has won no roll call before that.
  promises: Promises = [none, :c, none, :c, none, none, none]
  possible = endings_by_known_votes(stances, no_deals, motions("C★"), none, promises)
  expect possible.sorted_by(ending => ending.broken) == [
    Ending { is_carried: false, is_granted: false, broken: 0 },
    Ending { is_carried: true, is_granted: false, broken: 2 },
  ]
}

test "with nobody hidden there's one ending" {
  request = Request { wish: :first_win, favorite: :a }
  promises: Promises = [:a, none, none, :b, none, :c, none]
  expect endings_by_known_votes(
    stances_hiding(circle(), []),
    no_deals,
    motions("ABC★"),
    request,
    promises,
  ) == [Ending { is_carried: true, is_granted: true, broken: 1 }]
}
