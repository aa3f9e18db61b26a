import ./fixtures { circle_meeting, deals, motions }
import ./requests { Wish }

test "the check refuses a plan that loses or isn't allowed, and an agenda that wins as dealt" {
  winner = Plan { agenda: motions("ABC★") }
  too_dear = Plan { ..winner, deals: deals([(4, "★"), (5, "★")]) }
  expect Puzzle.checked(circle_meeting(), winner) is not none
  expect Puzzle.checked(circle_meeting(), Plan { agenda: motions("BCA★") }) is none
  expect Puzzle.checked(circle_meeting(), too_dear) is none
  expect Puzzle.checked(Meeting { ..circle_meeting(), dealt: winner.agenda }, winner) is none
}

test "the check refuses an agenda that's dealt with a motion on it twice" {
  meeting = Meeting { ..circle_meeting(), dealt: motions("★AABC") }
  expect Puzzle.checked(meeting, Plan { agenda: motions(each("AABC★", "ABC★")) }) is none
}

test "the check refuses a request that the solution misses, or that doing nothing grants" {
  winner = Plan { agenda: motions("ABC★") }
  for (wish, is_fair) in [
    (Wish.no_second_win, true),
    (Wish.decoy_win, false),
    (Wish.first_win, false),
  ] {
    request = Request { wish, favorite: :a }
    expect (Puzzle.checked(circle_meeting(), winner, request) is not none) == is_fair
  }
}
