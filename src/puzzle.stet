// A meeting together with a plan that wins it, and any request that's made at it.
import ./meeting { Meeting, Plan }
import ./requests { Request }

pub type Puzzle {
  pub readonly meeting: Meeting,
  pub readonly solution: Plan,
  pub readonly request: Request?,
}
  // It can be won within the standing orders, with the favors that are held when it opens.
  claim @meeting.allows(@solution) and @meeting.is_won_by(@solution)
  // The agenda as first dealt is in order, and loses.
  claim @meeting.allows_agenda(@meeting.dealt)
  claim not @meeting.is_won_by(Plan { agenda: @meeting.dealt })
  // The solution grants the request, and doing nothing doesn't.
  claim if @request is some(asked) {
    @meeting.grants(@solution, asked)
      and not @meeting.grants(Plan { agenda: @meeting.dealt }, asked)
  }

// The only way to make a Puzzle.
pub fn Puzzle.checked(
  take meeting: Meeting,
  take solution: Plan,
  request: Request? = none,
) -> Puzzle? {
  claim if result is some(puzzle) { puzzle.meeting == meeting and puzzle.solution == solution }
  claim if result is some(puzzle) { puzzle.request == request }

  if not meeting.allows(solution) or not meeting.is_won_by(solution) { return none }
  if not meeting.allows_agenda(meeting.dealt) { return none }
  if meeting.is_won_by(Plan { agenda: meeting.dealt }) { return none }
  if request is some(asked) {
    if not meeting.grants(solution, asked) { return none }
    if meeting.grants(Plan { agenda: meeting.dealt }, asked) { return none }
  }

  Puzzle { meeting, solution, request }
}
