import random
import ./fixtures { circle, circle_meeting, motions }
import ./meeting { Plan }
import ./members { seats }
import ./model
import ./voting { no_deals }

fn grants(wish: Wish, favorite: Str, agenda: Str) -> Bool {
  minutes = voting.hold_votes(circle(), no_deals, motions(agenda))
  Request { wish, favorite: motions(favorite)[0] }.is_granted_by(minutes)
}

// A beats B 5–2, B beats C 5–2, and C beats A 4–3. ★ beats C and X by 4–3, and X beats Y.
test grants {
  :first_win, "A", "BAC★"         => true
  :first_win, "A", "BCA★"         => false
  :decoy_win, "A", "YXC★"         => true
  :decoy_win, "A", "XABC★"        => false
  :no_second_win, "A", "ABC★"     => true
  :no_second_win, "A", "BCA★"     => false
  :two_wins, "A", "AB★C"          => true
  :two_wins, "B", "BC★A"          => true
  :two_wins, "A", "ABC★"          => false
  :two_for_proposal, "A", "ABC★X" => true
  :two_for_proposal, "A", "AB★C"  => false
  :landslide, "A", "ABC★"         => true
  :landslide, "C", "ABC★"         => false
  :landslide, "B", "ABC★"         => false
}

test "each request is granted just when the model says so" (seed: u32) {
  var rng = random.new(seed), meeting = circle_meeting(), plan = Plan { agenda: motions("★ABCX") }
  for edit ranking in meeting.rankings { rng.shuffle(edit ranking) }
  rng.shuffle(edit plan.agenda)
  plan.deals[rng.below(seats)] = rng.choice(plan.agenda)
  for wish in Wish.all {
    request = Request { wish, favorite: meeting.favorite(wish.seat) }
    expect request.is_granted_by(meeting.hold(plan)) == model.grants(meeting, wish.seat, plan)
  }
}
