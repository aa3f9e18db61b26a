// Finds the plans that the dealer relies on. The solver proposes each one, and the clerk checks it.
import ./fairness { is_sure_grant, is_sure_win }
import ./forecast
import ./meeting { Meeting, Plan }
import ./members { all_seats, nobody, seats }
import ./requests { Request }
import ./solver { Means }

// A sure win that keeps every promise, and is sure to grant any request.
pub fn honest_plan(
  meeting: Meeting,
  is_hidden: [Bool; seats],
  means: Means,
  request: Request? = none,
) -> Plan? {
  claim if result is some(plan) { is_sure_win(meeting, is_hidden, plan) }
  claim if result is some(plan) and request is some(asked) {
    is_sure_grant(meeting, is_hidden, plan, asked)
  }

  stances = meeting.stances(is_hidden)
  plan = try solver.solve(meeting, stances, means, meeting.promised(), request)
  if not clerk_vouches_for(meeting, is_hidden, plan) { panic("the solver's plans are sure wins") }
  if request is some(asked)
      and forecast.granting_by_known_votes(stances, plan.deals, plan.agenda, asked) != :sure {
    panic("the solver's plans are sure to grant the request")
  }

  plan
}

// The solver isn't proved, so the clerk, who is, goes over each plan that the dealer relies on.
fn clerk_vouches_for(meeting: Meeting, is_hidden: [Bool; seats], plan: Plan) -> Bool {
  claim if result { is_sure_win(meeting, is_hidden, plan) }

  stances = meeting.stances(is_hidden)
  meeting.allows(plan)
    and plan.is_called_in == nobody
    and all_seats().all(seat => not is_hidden[seat] or plan.deals[seat] is none)
    and forecast.adoption_by_known_votes(stances, plan.deals, plan.agenda) == :sure
    and meeting.promised().all(motion => {
      forecast.any_win(stances, plan.deals, plan.agenda, motion) == :sure
    })
}
