import ./forecast
import ./fixtures { circle_meeting, deals, motions }
import ./voting { Deals }

// Every ledger that a term can reach: each affordable set of creditors, with any of them aggrieved.
fn reachable_ledgers() -> List<Ledger> {
  var found = List.filled(1, Ledger.new()), next = 0
  while next < found.size {
    for chosen in 0..(1 << seats) {
      var bought = no_deals
      for seat in 0..seats {
        if ((chosen >> seat) & 1) == 1 { bought[seat] = :proposal }
      }

      var ledger = copy found[next]
      if ledger.can_afford(bought) {
        _ = ledger.settle(bought, nobody)
        found.push_unique(ledger)
      }
    }

    next += 1
  }

  found
}

// Plays out a plan from the words of the rules, with nothing from voting.stet. It returns the
// winner of each roll call.
fn model_winners(meeting: Meeting, agenda: [Motion], bought: Deals) -> List<Motion> {
  var winners = List<Motion>(), standing = agenda[0]
  for next in agenda[1..] {
    var ayes = 0
    for seat, ranking in meeting.rankings {
      choices = ([bought[seat]].filter_map(deal => deal) + ranking).filter(motion => {
        motion == standing or motion == next
      })

      if choices[0] == next { ayes += 1 }
    }

    if ayes > 3 { standing = next }
    winners.push(standing)
  }

  winners
}

fn check_fair(puzzle: Puzzle, round: Round, ledger: Ledger) {
  meeting = puzzle.meeting
  plan = puzzle.solution
  expect model_winners(meeting, meeting.dealt, no_deals).last() != some(:proposal)

  winners = model_winners(meeting, plan.agenda, plan.deals)
  expect winners.last() == some(:proposal)

  // Every motion that was dealt would lose to another, and the proposal to all but one at most.
  defeats = meeting.dealt.map(motion => {
    (
      motion,
      meeting.dealt.count(other => model_winners(meeting, [motion, other], no_deals) != [motion]),
    )
  })

  expect defeats.all(
    ((motion, count)) => count >= if motion is :proposal { round.amendments - 1 } else { 1 }
  )

  var cost = 0
  for seat, ranking in meeting.rankings {
    expect ranking.sorted_by(motion => Int(motion))
      == motions("★" + "ABCDE"[..round.amendments] + "XY")
    expect amendments.has(ranking[0])
    if plan.deals[seat] is not none { cost += members.at(seat).price else panic("not for sale") }
    if ledger.standings[seat] is :owed { expect winners.has(ranking[0]) }
    if ledger.standings[seat] is :grudge { expect ranking.last() == some(:proposal) }
  }

  expect cost <= ledger.favors
}

test "every round can be dealt fairly, whatever the state of the ledger" {
  set_time_limit(120s)
  ledgers = reachable_ledgers()
  expect ledgers.size == 85
  round = each(Round.all)
  for index, ledger in ledgers {
    var rng = random.stream(Int(round), index)
    check_fair(deal(edit rng, round, ledger), round, ledger)
  }
}

test "with every favor in hand, each round takes the means that it's meant to" {
  round = each(Round.all)
  var rng = random.new(each(1..=3))
  plan = deal(edit rng, round, Ledger.new()).solution
  expect plan.deals.count(bought => bought is not none) == round.needs.max_deals
  if round.needs.max_deals == 0 {
    expect plan.agenda.any(motion => motion.is_decoy) == round.needs.allows_decoy
  }
}

test "whoever is sounded out, there's a win that the clerk calls sure" {
  var rng = random.new(each(1..=3))
  meeting = deal(edit rng, each(Round.all), Ledger.new()).meeting
  private = all_seats().filter(seat => meeting.is_private[seat])
  for first in private {
    for second in private.filter(seat => seat > first) {
      var is_hidden = copy meeting.is_private
      is_hidden[first] = false
      is_hidden[second] = false
      plan = honest_plan(meeting, is_hidden, :two_deals) else panic("it takes a guess")
      expect meeting.allows(plan)
      expect forecast.adoption(meeting.stances(is_hidden), plan.deals, plan.agenda) == :sure
    }
  }
}

test "the check refuses a plan that loses or isn't allowed, and an agenda that wins as dealt" {
  winner = Plan { agenda: motions("ABC★") }
  too_dear = Plan { ..winner, deals: deals([(4, "★"), (5, "★")]) }
  expect Puzzle.checked(circle_meeting(), winner) is not none
  expect Puzzle.checked(circle_meeting(), Plan { agenda: motions("BCA★") }) is none
  expect Puzzle.checked(circle_meeting(), too_dear) is none
  expect Puzzle.checked(Meeting { ..circle_meeting(), dealt: winner.agenda }, winner) is none
}

test "the check refuses an agenda that's dealt with a motion on it twice" {
  meeting = Meeting { ..circle_meeting(), dealt: motions("★AABC") }
  expect Puzzle.checked(meeting, Plan { agenda: motions(each("AABC★", "ABC★")) }) is none
}
