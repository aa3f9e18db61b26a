// The clerk's forecast. It works from stances and never sees a meeting, so it can't give away a
// ranking that the chair hasn't learned.
//
// It follows the roll calls in two ways, since neither can answer the other's questions:
// - `standing` lists the motions that could be standing after each roll call, which the desk shows
//   row by row. It forgets how each one got there.
// - `endings_by_known_votes` keeps each run of roll calls apart, and gives only how it ends. A
//   request and the score need that, since they turn on what happens together in one run.
//
// Both go by the known votes alone. The desk's verdicts come from sitting.stet, which also knows
// that the agenda as dealt loses.
import ./members { majority, seats }
import ./requests { Request }
import ./voting { Agenda, Deals, Minutes, Motion, Ranking, Rankings, RollCall }

// What the chair knows of one member.
pub type Stance = known(Ranking) | favors(Motion)

pub type Stances = [Stance; seats]

pub spec fn is_true_of(stance: Stance, ranking: Ranking) -> Bool {
  match stance {
    :known(told) => told == ranking
    :favors(favorite) => favorite == ranking[0]
  }
}

pub spec fn are_true_of(stances: Stances, rankings: Rankings) -> Bool {
  every seat in 0..seats { is_true_of(stances[seat], rankings[seat]) }
}

pub spec fn is_all_known(stances: Stances) -> Bool {
  every seat in 0..seats { stances[seat] is :known(_) }
}

// Returns none if the chair can't tell how this member will vote.
pub fn expected_vote(stance: Stance, deal: Motion?, holder: Motion, challenger: Motion) -> Motion? {
  claim every ranking: Ranking {
    if is_true_of(stance, ranking) and result is some(choice) {
      choice == voting.vote(ranking, deal, holder, challenger).choice
    }
  }

  claim stance is :favors(_) or result is not none

  match stance {
    :known(ranking) => voting.vote(ranking, deal, holder, challenger).choice
    :favors(favorite) => {
      if deal == some(holder) or deal == some(challenger) { return deal }
      if favorite == holder or favorite == challenger { favorite } else { none }
    }
  }
}

// The votes that each side can count on.
pub data Count { holder: Int, challenger: Int }

pub fn Count.unknown(self) -> Int { seats - @holder - @challenger }

pub fn count(stances: Stances, deals: Deals, holder: Motion, challenger: Motion) -> Count {
  claim every rankings: Rankings {
    if are_true_of(stances, rankings) {
      spec winner = voting.call_roll(rankings, deals, holder, challenger).winner
      (result.holder < majority or winner == holder)
        and (result.challenger < majority or winner == challenger)
    }
  }

  // Each side gets at least the votes that it's counted, and with nobody hidden none is left out.
  claim every rankings: Rankings {
    if are_true_of(stances, rankings) {
      spec call = voting.call_roll(rankings, deals, holder, challenger)
      result.holder <= call.votes_for(holder) and result.challenger <= call.votes_for(challenger)
    }
  }

  claim if is_all_known(stances) {
    if holder == challenger { result.holder == seats } else { result.unknown() == 0 }
  }

  var votes: [Motion?; seats] = [none; seats]
  for seat in 0..seats {
    votes[seat] = expected_vote(stances[seat], deals[seat], holder, challenger)
  }

  Count {
    holder: votes.count(choice => choice == some(holder)),
    challenger: votes.count(choice => choice == some(challenger)),
  }
}

// Which motions could be standing after `challenger` has faced whichever of `holders` got this far.
fn possible_winners(
  stances: Stances,
  deals: Deals,
  holders: [Motion],
  challenger: Motion,
) -> List<Motion> {
  claim every rankings: Rankings {
    if are_true_of(stances, rankings) {
      every holder in holders {
        result.has(voting.call_roll(rankings, deals, holder, challenger).winner)
      }
    }
  }

  claim if is_all_known(stances) and holders.size == 1 { result.size == 1 }

  var winners = holders.filter(holder => {
    holder == challenger or count(stances, deals, holder, challenger).challenger < majority
  })

  if holders.any(holder => count(stances, deals, holder, challenger).holder < majority) {
    winners.push(challenger)
  }

  winners
}

// For each item on the agenda, the motions that could be standing once it has been called.
pub fn standing(stances: Stances, deals: Deals, agenda: Agenda) -> List<List<Motion>> {
  claim result.size == agenda.size

  // Whatever the private members really think, the motion that's standing is among those listed.
  claim every rankings: Rankings {
    if are_true_of(stances, rankings) {
      every i in 0..agenda.size { result[i].has(voting.survivor(rankings, deals, agenda, i)) }
    }
  }

  claim if is_all_known(stances) {
    every possible in result { possible.size == 1 }
  }

  var steps: List<List<Motion>> = [[agenda[0]]]
  for next in 1..agenda.size {
    steps.push(possible_winners(stances, deals, steps[next - 1], agenda[next]))
  }

  steps
}

pub type Outlook = sure | in_doubt | hopeless

// Whether something happens in all of the possible cases, in some or in none.
pub fn outlook<T>(possible: [T], happens: fn(T) -> Bool) -> Outlook {
  if not possible.any(happens) { return :hopeless }
  if possible.all(happens) { :sure } else { :in_doubt }
}

// Whether the chair's proposal will be adopted. The dealer checks its plans by this, while the desk
// shows `Sitting.verdict`.
pub fn adoption_by_known_votes(stances: Stances, deals: Deals, agenda: Agenda) -> Outlook {
  claim every rankings: Rankings {
    if are_true_of(stances, rankings) {
      spec is_adopted = voting.hold_votes(rankings, deals, agenda).adopted == :proposal
      (result != :sure or is_adopted) and (result != :hopeless or not is_adopted)
    }
  }

  claim if is_all_known(stances) { result != :in_doubt }

  outlook(standing(stances, deals, agenda)[agenda.size - 1], winner => winner == :proposal)
}

// Whether a motion will win a roll call. If it loses its first it gets no other, so that's the one
// that counts.
pub fn any_win(stances: Stances, deals: Deals, agenda: Agenda, motion: Motion) -> Outlook {
  claim every rankings: Rankings {
    if are_true_of(stances, rankings) and voting.has_no_repeats(agenda) {
      spec has_won = voting.hold_votes(rankings, deals, agenda).has_win_for(motion)
      (result != :sure or has_won) and (result != :hopeless or not has_won)
    }
  }

  claim if is_all_known(stances) { result != :in_doubt }

  // A motion wins a roll call just when it wins the first that it's in.
  prove every rankings: Rankings {
    if voting.has_no_repeats(agenda) {
      voting.hold_votes(rankings, deals, agenda).has_win_for(motion)
        == (agenda.size > 1
          and agenda.find(motion) is some(first)
          and voting.survivor(rankings, deals, agenda, max(first, 1)) == motion)
    }
  }

  position = agenda.find(motion) else return :hopeless
  if agenda.size == 1 { return :hopeless }
  outlook(standing(stances, deals, agenda)[max(position, 1)], winner => winner == motion)
}

// One way that a roll call could go: its winner, and whether it adds to a request's tally.
data Step { winner: Motion, counts: Bool }

spec fn step_of(call: RollCall, request: Request?, is_first: Bool) -> Step {
  votes = call.votes_for(call.winner)
  counts = request is some(asked) and asked.counts(is_first, call.holder, call.winner, votes)
  Step { winner: call.winner, counts }
}

// How a roll call goes if `challenger` gets this many votes.
fn step_with(
  ayes: Size,
  request: Request?,
  holder: Motion,
  challenger: Motion,
  is_first: Bool,
) -> Step {
  winner = if ayes >= majority { challenger } else { holder }
  votes = max(ayes, seats - ayes)
  Step { winner, counts: request is some(asked) and asked.counts(is_first, holder, winner, votes) }
}

// Tries every split of the votes that aren't known.
fn possible_steps(
  stances: Stances,
  deals: Deals,
  request: Request?,
  holder: Motion,
  challenger: Motion,
  is_first: Bool,
) -> List<Step> {
  claim every rankings: Rankings {
    if are_true_of(stances, rankings) and holder != challenger {
      result.has(step_of(voting.call_roll(rankings, deals, holder, challenger), request, is_first))
    }
  }

  claim if is_all_known(stances) { result.size <= 1 }

  known = count(stances, deals, holder, challenger)
  var steps = List<Step>()
  for ayes in known.challenger..seats - known.holder + 1 {
    invariant every fewer in known.challenger..ayes {
      steps.has(step_with(fewer, request, holder, challenger, is_first))
    }

    steps.push(step_with(ayes, request, holder, challenger, is_first))
  }

  // The real roll call is one of those splits.
  prove every rankings: Rankings {
    if are_true_of(stances, rankings) and holder != challenger {
      spec call = voting.call_roll(rankings, deals, holder, challenger)
      spec ayes = call.votes_for(challenger)
      call.votes_for(holder) == seats - ayes
        and step_of(call, request, is_first)
          == step_with(ayes, request, holder, challenger, is_first)
    }
  }

  steps
}

// For each seat, the motion that has to win a roll call for the chair to keep a promise.
pub type Promises = [Motion?; seats]

const no_promises: Promises = [none; seats]

// The promises that are still to be kept once this motion has won a roll call.
fn unkept_after(promises: Promises, winner: Motion) -> Promises {
  var unkept = promises
  for seat in 0..seats {
    if promises[seat] == some(winner) { unkept[seat] = none }
  }

  unkept
}

// One way that the roll calls so far could have gone: what's standing, a request's tally, and the
// promises that are still to be kept.
data Course { holder: Motion, tally: Int, unkept: Promises }

// One of `next` is what this step makes of the course.
spec fn has_sequel(next: [Course], course: Course, step: Step) -> Bool {
  any after in next {
    after.holder == step.winner
      and after.tally == course.tally + Int(step.counts)
      and after.unkept == unkept_after(course.unkept, step.winner)
  }
}

fn add_sequels(edit found: List<Course>, course: Course, steps: [Step]) {
  claim every earlier in old found { found.has(earlier) }
  claim every step in steps { has_sequel(found, course, step) }
  claim found.size <= (old found).size + steps.size

  for step in steps {
    tally = course.tally + Int(step.counts)
    unkept = unkept_after(course.unkept, step.winner)
    found.push_unique(Course { holder: step.winner, tally, unkept })
  }
}

// The ways that these courses could go on when `challenger` is called.
fn next_courses(
  stances: Stances,
  deals: Deals,
  request: Request?,
  courses: [Course],
  challenger: Motion,
  is_first: Bool,
) -> List<Course> {
  claim every rankings: Rankings {
    if are_true_of(stances, rankings) {
      every course in courses {
        spec call = voting.call_roll(rankings, deals, course.holder, challenger)
        course.holder == challenger or has_sequel(result, course, step_of(call, request, is_first))
      }
    }
  }

  claim if is_all_known(stances) { result.size <= courses.size }

  var found = List<Course>()
  for course in courses {
    steps = possible_steps(stances, deals, request, course.holder, challenger, is_first)
    add_sequels(edit found, course, steps)
  }

  found
}

// The promises that are still to be kept once the first `calls` roll calls have been held.
spec fn unkept_by(
  rankings: Rankings,
  deals: Deals,
  agenda: Agenda,
  promises: Promises,
  calls: Int,
) -> Promises {
  if calls <= 0 { return promises }
  unkept_after(
    unkept_by(rankings, deals, agenda, promises, calls - 1),
    voting.survivor(rankings, deals, agenda, calls),
  )
}

// A promise is still to be kept just when its motion has won none of those roll calls.
proof fn unkept_has_no_win(
  rankings: Rankings,
  deals: Deals,
  agenda: Agenda,
  promises: Promises,
  calls: Int,
) {
  require 0 <= calls < agenda.size

  spec held = voting.hold_votes(rankings, deals, agenda).roll_calls
  claim every seat in 0..seats {
    spec is_kept = any i in 0..calls { promises[seat] == some(held[i].winner) }
    unkept_by(rankings, deals, agenda, promises, calls)[seat]
      == if is_kept { none } else { promises[seat] }
  }

  if calls > 0 {
    unkept_has_no_win(rankings, deals, agenda, promises, calls - 1)
  }
}

// One of the courses is that of the first `calls` roll calls under these rankings.
spec fn has_real_course(
  courses: [Course],
  rankings: Rankings,
  deals: Deals,
  agenda: Agenda,
  request: Request?,
  promises: Promises,
  calls: Int,
) -> Bool {
  any course in courses {
    course.holder == voting.survivor(rankings, deals, agenda, calls)
      and (if request is some(asked) {
        course.tally == asked.tally(rankings, deals, agenda, calls)
      })
      and course.unkept == unkept_by(rankings, deals, agenda, promises, calls)
  }
}

// All that the roll calls decide of a meeting's score. `broken` counts promises.
pub data Ending { is_carried: Bool, is_granted: Bool, broken: Int }

pub spec fn is_ending_of(
  ending: Ending,
  minutes: Minutes,
  request: Request?,
  promises: Promises,
) -> Bool {
  ending.is_carried == (minutes.adopted == :proposal)
    and ending.is_granted == (request is some(asked) and asked.is_granted_by(minutes))
    and ending.broken
      == promises.count(promise => promise is some(motion) and not minutes.has_win_for(motion))
}

// The ways that the meeting could end. Each follows one run of roll calls, since a vote that keeps
// one promise may break another.
pub fn endings_by_known_votes(
  stances: Stances,
  deals: Deals,
  agenda: Agenda,
  request: Request?,
  promises: Promises,
) -> List<Ending> {
  claim every rankings: Rankings {
    if are_true_of(stances, rankings) and voting.has_no_repeats(agenda) {
      spec minutes = voting.hold_votes(rankings, deals, agenda)
      any ending in result { is_ending_of(ending, minutes, request, promises) }
    }
  }

  claim if is_all_known(stances) { result.size <= 1 }

  var courses: List<Course> = [Course { holder: agenda[0], tally: 0, unkept: promises }]
  for next in 1..agenda.size {
    invariant if is_all_known(stances) { courses.size <= 1 }
    invariant every rankings: Rankings {
      if are_true_of(stances, rankings) and voting.has_no_repeats(agenda) {
        has_real_course(courses, rankings, deals, agenda, request, promises, next - 1)
      }
    }

    prove every rankings: Rankings {
      if voting.has_no_repeats(agenda) {
        voting.survivor(rankings, deals, agenda, next - 1) != agenda[next]
      }
    } by {
      voting.survivor_was_called(rankings, deals, agenda, next - 1)
    }

    courses = next_courses(stances, deals, request, courses, agenda[next], is_first: next == 1)
  }

  prove every rankings: Rankings {
    if voting.has_no_repeats(agenda) and request is some(asked) {
      asked.is_granted_by(voting.hold_votes(rankings, deals, agenda))
        == asked.is_met_by(asked.tally(rankings, deals, agenda, agenda.size - 1))
    }
  } by {
    if request is some(asked) { requests.tally_decides(asked, rankings, deals, agenda) }
  }

  prove every rankings: Rankings {
    spec minutes = voting.hold_votes(rankings, deals, agenda)
    unkept_by(rankings, deals, agenda, promises, agenda.size - 1)
        .count(promise => promise is not none)
      == promises.count(promise => promise is some(motion) and not minutes.has_win_for(motion))
  } by {
    unkept_has_no_win(rankings, deals, agenda, promises, agenda.size - 1)
  }

  courses.map(course => Ending {
    is_carried: course.holder == :proposal,
    is_granted: request is some(asked) and asked.is_met_by(course.tally),
    broken: course.unkept.count(promise => promise is not none),
  })
}

// Whether a request will be granted. The dealer checks its plans by this, while the desk shows
// `Sitting.request_verdict`.
pub fn granting_by_known_votes(
  stances: Stances,
  deals: Deals,
  agenda: Agenda,
  request: Request,
) -> Outlook {
  claim every rankings: Rankings {
    if are_true_of(stances, rankings) and voting.has_no_repeats(agenda) {
      spec is_granted = request.is_granted_by(voting.hold_votes(rankings, deals, agenda))
      (result != :sure or is_granted) and (result != :hopeless or not is_granted)
    }
  }

  possible = endings_by_known_votes(stances, deals, agenda, request, no_promises)
  outlook(possible, ending => ending.is_granted)
}
