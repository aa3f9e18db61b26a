import random
import ./fixtures { circle_meeting, motions, rankings }

const nobody = [false; seats]

fn orders(items: [Motion]) -> List<List<Motion>> {
  if items.is_empty() { return [[]] }
  items.flat_map(first => {
    orders(items.filter(item => item != first)).map(rest => [first] + rest)
  })
}

test "the circle is won by reordering alone" {
  meeting = circle_meeting()
  plan = solve(meeting, meeting.stances(nobody), :two_deals, []) else panic("no plan")
  expect plan == Plan { agenda: motions("ABC★") }
}

test "a doubtful roll call is made sure with a deal" {
  meeting = circle_meeting()
  stances = meeting.stances([true, false, false, false, false, false, false])
  expect solve(meeting, stances, :reordering, []) is none
  plan = solve(meeting, stances, :one_deal, []) else panic("no plan")
  expect meeting.allows(plan) and plan.deals[0] is none
  expect forecast.adoption(stances, plan.deals, plan.agenda) == :sure
}

test "nothing carries a proposal that everyone ranks last" {
  meeting = Meeting { ..circle_meeting(), rankings: rankings("ABCXY★ ".repeat(seats)) }
  expect solve(meeting, meeting.stances(nobody), :two_deals, []) is none
}

test "the search agrees with trying every order" (seed: u32) {
  var rng = random.new(seed), meeting = circle_meeting()
  for edit ranking in meeting.rankings { rng.shuffle(edit ranking) }
  slate = motions("★ABCX")
  promised = rng.sample(motions("ABC"), rng.below(3))

  winners = orders(slate).filter(agenda => {
    minutes = meeting.hold(Plan { agenda })
    minutes.adopted == :proposal and promised.all(motion => minutes.has_win_for(motion))
  })

  match winning_order(meeting.stances(nobody), no_deals, slate, promised) {
    some(agenda) => expect winners.has(agenda)
    none => expect winners.is_empty()
  }
}
