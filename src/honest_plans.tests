import ./fixtures { circle_meeting, deals, make_promises, motions }
import ./members { only }

test "the clerk vouches for no plan that's in doubt, breaks a promise or deals with the hidden" {
  plan = Plan { agenda: motions("ABC★") }
  expect clerk_vouches_for(circle_meeting(), nobody, plan)
  expect not clerk_vouches_for(circle_meeting(), only(0), plan)
  expect clerk_vouches_for(circle_meeting(), only(0), Plan { ..plan, deals: deals([(4, "★")]) })
  expect not clerk_vouches_for(circle_meeting(), only(0), Plan { ..plan, deals: deals([(0, "★")]) })

  // Ms. Vance is owed a win for B, which loses its only roll call.
  var meeting = circle_meeting()
  make_promises(edit meeting.ledger, deals([(4, "★")]))
  expect not clerk_vouches_for(meeting, nobody, plan)
}
