import random
import ./fixtures { circle_meeting, motions, rankings }
import ./members { Seat, nobody }
import ./model
import ./requests { Wish }

fn orders(items: [Motion]) -> List<List<Motion>> {
  if items.is_empty() { return [[]] }
  items.flat_map(first => {
    orders(items.filter(item => item != first)).map(rest => [first] + rest)
  })
}

test "the circle is won by reordering alone" {
  meeting = circle_meeting()
  plan = solve(meeting, meeting.stances(nobody), :two_deals, []) else panic("no plan")
  expect plan == Plan { agenda: motions("ABC★") }
}

test "a doubtful roll call is made sure with a deal" {
  meeting = circle_meeting()
  stances = meeting.stances([true, false, false, false, false, false, false])
  expect solve(meeting, stances, :reordering, []) is none
  plan = solve(meeting, stances, :one_deal, []) else panic("no plan")
  expect meeting.allows(plan) and plan.deals[0] is none
  expect forecast.adoption_by_known_votes(stances, plan.deals, plan.agenda) == :sure
}

test "nothing carries a proposal that everyone ranks last" {
  meeting = Meeting { ..circle_meeting(), rankings: rankings("ABCXY★ ".repeat(seats)) }
  expect solve(meeting, meeting.stances(nobody), :two_deals, []) is none
}

test "the search agrees with trying every order" (seed: u32) {
  var rng = random.new(seed), meeting = circle_meeting()
  for edit ranking in meeting.rankings { rng.shuffle(edit ranking) }
  slate = motions("★ABCX")
  promised = rng.sample(motions("ABC"), rng.below(3))

  winners = orders(slate).filter(agenda => {
    minutes = meeting.hold(Plan { agenda })
    minutes.adopted == :proposal and promised.all(motion => minutes.has_win_for(motion))
  })

  match winning_order(meeting.stances(nobody), no_deals, slate, promised) {
    some(agenda) => expect winners.has(agenda)
    none => expect winners.is_empty()
  }
}

test "a request can take a decoy, or a deal, where winning alone takes neither" {
  meeting = circle_meeting()
  stances = meeting.stances(nobody)
  twice = Request { wish: :two_for_proposal, favorite: :b }
  expect solve(meeting, stances, :reordering, [], twice) is none
  expect solve(meeting, stances, :decoy, [], twice) == Plan { agenda: motions("ABC★X") }

  landslide = Request { wish: :landslide, favorite: :c }
  expect solve(meeting, stances, :reordering, [], landslide) is none
  plan = solve(meeting, stances, :two_deals, [], landslide) else panic("no plan")
  expect model.is_sure_and_honest(meeting, [], plan) and model.grants(meeting, 5, plan)
}

test "with a request, and a member hidden, the search agrees with trying every order" (seed: u32) {
  set_time_limit(120s)
  var rng = random.new(seed), meeting = circle_meeting(), is_hidden = nobody
  for edit ranking in meeting.rankings { rng.shuffle(edit ranking) }
  hidden = rng.sample<Seat>([0, 1, 2, 3, 4, 5, 6], rng.below(2))
  for seat in hidden { is_hidden[seat] = true }
  slate = motions("★ABCX")
  promised = rng.sample(motions("ABC"), rng.below(2))

  sure_wins = orders(slate).filter(agenda => {
    model.is_sure_and_honest(meeting, hidden, Plan { agenda })
      and promised.all(motion => model.winners(meeting, agenda, no_deals).has(motion))
  })

  for wish in Wish.all {
    granting = sure_wins.filter(agenda => model.grants(meeting, wish.seat, Plan { agenda }, hidden))
    request = Request { wish, favorite: meeting.favorite(wish.seat) }
    match winning_order(meeting.stances(is_hidden), no_deals, slate, promised, request) {
      some(agenda) => expect granting.has(agenda)
      none => expect granting.is_empty()
    }
  }
}
