// Chooses who makes a request at a meeting that has been dealt.
import ./fairness { has_fair_request, is_fair, is_granted_without_guess, is_sure_win }
import ./honest_plans { honest_plan }
import ./meeting { Meeting, Plan, soundings }
import ./members { Seat, nobody, only, seats }
import ./puzzle { Puzzle }
import ./requests { Request, Wish }

// Who has the first turn to ask. The term's number plus the meeting's, which starts from 1, is
// counted round the members who have a wish.
pub fn first_turn(term_number: u32, meeting_number: Int) -> Seat {
  Wish.all[(Int(term_number) + meeting_number - 1) % Wish.all.size].seat
}

// Goes round from `first_seat` to a member who may ask and has a fair request. If there's one, it
// adds that request, and a solution that grants it.
pub fn with_request(take puzzle: Puzzle, first_seat: Seat) -> Puzzle {
  claim result.meeting == puzzle.meeting
  claim if is_fair(puzzle) { is_fair(result) }
  claim if puzzle.request is none { has_fair_request(result) }

  meeting = puzzle.meeting
  if meeting.is_last { return puzzle }
  for passed_over in 0..Wish.all.size {
    wish = Wish.all[(first_seat + passed_over) % Wish.all.size]
    if not meeting.ledger.may_ask(wish.seat) { continue }
    request = Request { wish, favorite: meeting.favorite(wish.seat) }
    solution = fair_solution(meeting, request) else continue
    return Puzzle.checked(meeting, solution, request) else panic("the clerk vouched for the plan")
  }

  puzzle
}

// A plan that wins and grants the request, or none if the request isn't fair.
fn fair_solution(meeting: Meeting, request: Request) -> Plan? {
  claim if result is some(plan) {
    is_sure_win(meeting, nobody, plan) and is_granted_without_guess(meeting, request)
  }

  if meeting.grants(Plan { agenda: meeting.dealt }, request) { return none }
  solution = try honest_plan(meeting, nobody, :two_deals, request)

  // The soundings may leave one member hidden, and it mustn't matter which.
  if meeting.is_private.count(is_private => is_private) > soundings {
    for seat in 0..seats {
      if meeting.is_private[seat]
          and honest_plan(meeting, only(seat), :two_deals, request) is none {
        return none
      }
    }
  }

  solution
}
