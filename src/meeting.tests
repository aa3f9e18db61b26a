import ./fixtures { circle_meeting, deals, grant_request, motions }

fn allows(agenda: Str, backers: [(Seat, Str)]) -> Bool {
  circle_meeting().allows(Plan { agenda: motions(agenda), deals: deals(backers) })
}

test "the chair may reorder the agenda and add one decoy" {
  expect allows(each("★ABC", "CBA★", "AXBC★", "YABC★"), [])
}

test "the chair may not drop, repeat or invent a motion, or use both decoys" {
  expect not allows(each("AB★", "ABC", "ABCA★", "ABCD★", "XYABC★", "XXABC★"), [])
}

test "a deal has to be for something on the agenda, which the member doesn't rank last" {
  expect allows("ABCX★", [(0, "X")])
  expect not allows("ABC★", [(0, "X")])
  expect not allows("ABCY★", [(0, "Y")])
}

test "deals are limited by favors, and by the soundings that private members need" {
  expect allows("ABC★", [(0, "★"), (1, "★"), (3, "★")])
  expect not allows("ABC★", [(0, "★"), (3, "★"), (4, "★")])
  expect not allows("ABC★", [(0, "★"), (1, "★"), (2, "★")])
}

test "a vote that's called in takes no favors, and has to be owed" {
  var meeting = circle_meeting()
  var plan = Plan { agenda: motions("ABC★"), deals: deals([(3, "★"), (4, "★"), (5, "★")]) }
  plan.is_called_in[5] = true
  expect not meeting.allows(plan)
  grant_request(edit meeting.ledger, 5)
  expect meeting.allows(plan)
}

test "a member is supported if their favorite wins a roll call" {
  meeting = circle_meeting()
  plan = Plan { agenda: motions("ABC★") }
  expect meeting.is_won_by(plan)
  expect meeting.supported(meeting.hold(plan)) == [true, true, true, false, false, true, true]
}
