import ./asking { with_request }
import ./fixtures { motions, reachable_ledgers }
import ./forecast
import ./meeting { Plan }
import ./model
import ./solver
import ./voting { Motion, no_deals }

fn check_fair(puzzle: Puzzle, round: Round, ledger: Ledger) {
  meeting = puzzle.meeting
  plan = puzzle.solution
  expect model.winners(meeting, meeting.dealt, no_deals).last() != some(:proposal)

  winners = model.winners(meeting, plan.agenda, plan.deals)
  expect winners.last() == some(:proposal)

  // Every motion that was dealt would lose to another, and the proposal to all but one at most.
  defeats = meeting.dealt.map(motion => {
    (
      motion,
      meeting.dealt.count(other => model.winners(meeting, [motion, other], no_deals) != [motion]),
    )
  })

  expect defeats.all(
    ((motion, count)) => count >= if motion is :proposal { round.amendments - 1 } else { 1 }
  )

  var cost = 0
  for seat, ranking in meeting.rankings {
    expect ranking.sorted_by(motion => Int(motion))
      == motions("★" + "ABCDE"[..round.amendments] + "XY")
    expect motions("ABCDE").has(ranking[0])
    if plan.deals[seat] is not none { cost += members.at(seat).price else panic("not for sale") }
    if ledger.standings[seat] is :awaits_support { expect winners.has(ranking[0]) }
    if ledger.standings[seat] is :grudge { expect ranking.last() == some(:proposal) }
  }

  expect cost <= ledger.favors
}

// Whichever two members are sounded out, there's a sure win that keeps every promise.
fn check_needs_no_guess(meeting: Meeting, round: Round) {
  private = all_seats().filter(seat => meeting.is_private[seat])
  expect private.size == 2 or (private.size == 3 and Int(round) >= 2)
  expect private.all(seat => meeting.ledger.standings[seat] is :square)

  owed = all_seats().filter(seat => meeting.ledger.standings[seat] is :awaits_support)
  promised = owed.map(seat => meeting.rankings[seat][0])
  for sounded in pairs(private) {
    hidden = private.filter(seat => not sounded.has(seat))
    var is_hidden = nobody
    for seat in hidden { is_hidden[seat] = true }

    // The solver only suggests the plan. It's the model that judges it.
    plan = solver.solve(meeting, meeting.stances(is_hidden), :two_deals, promised)
      else panic("it takes a guess, or a broken promise")
    expect meeting.allows(plan) and model.is_sure_and_honest(meeting, hidden, plan)
  }
}

fn pairs(chosen: [Seat]) -> List<[Seat; 2]> {
  chosen.flat_map(first => chosen.filter(seat => seat > first).map(second => [first, second]))
}

// The round takes the means that NOTES.md gives, and more thought than buying the last roll call.
fn check_hard_enough(puzzle: Puzzle, round: Round) {
  meeting = puzzle.meeting
  proposal_last = meeting.dealt.filter(motion => motion != :proposal) + [Motion.proposal]
  for bought in model.deals_for(meeting, [:proposal], seats) {
    expect model.winners(meeting, proposal_last, bought).last() != some(:proposal)
  }

  within_means = model.deals_for(meeting, meeting.dealt, 2).map(model.size).max() else 0
  needed = min([0, 0, 1, 0, 1, 2][Int(round)], within_means)
  expect model.size(puzzle.solution.deals) == needed
  expect model.has_winning_order(meeting, puzzle.solution.agenda, puzzle.solution.deals)
  if round is :first {
    expect not puzzle.solution.agenda.any(motion => motion.is_decoy)
    return
  }

  expect not model.has_winning_order(meeting, meeting.dealt, no_deals)
  if needed == 0 { return }
  for decoy in ["", "X", "Y"] {
    slate = meeting.dealt + motions(decoy)
    for bought in model.deals_for(meeting, slate, needed - 1) {
      expect not model.has_winning_order(meeting, slate, bought)
    }
  }
}

// A request comes from a member who's square with the chair, and can be granted without guessing.
fn check_request(puzzle: Puzzle) {
  meeting = puzzle.meeting
  request = puzzle.request else return
  asker = request.wish.seat
  expect not meeting.is_last and meeting.ledger.standings[asker] is :square
  expect request.favorite == meeting.rankings[asker][0]
  expect not model.grants(meeting, asker, Plan { agenda: meeting.dealt })
  expect model.is_sure_and_honest(meeting, [], puzzle.solution)
  expect model.grants(meeting, asker, puzzle.solution)
  for hidden in model.left_hidden(meeting) {
    plan = honest_plan(meeting, marked(hidden), :two_deals, request) else panic("it takes a guess")
    expect model.size(plan.deals) <= 2 and model.cost(plan.deals) <= meeting.ledger.favors
    expect model.is_sure_and_honest(meeting, hidden, plan)
    expect model.grants(meeting, asker, plan, hidden)
  }
}

fn check_deal(edit rng: Rng, round: Round, ledger: Ledger) {
  puzzle = deal(edit rng, round, ledger)
  check_fair(puzzle, round, ledger)
  check_needs_no_guess(puzzle.meeting, round)
  check_hard_enough(puzzle, round)
  check_request(with_request(puzzle, rng.below(6)))
}

test "every round can be dealt fairly, whatever the state of the ledger" {
  set_time_limit(120s)
  ledgers = reachable_ledgers()
  expect ledgers.size == 85
  round = each(Round.all)
  for index, ledger in ledgers {
    var rng = random.stream(Int(round), index)
    check_deal(edit rng, round, ledger)
  }
}

test "a meeting is fair whatever the seed" (seed: u32) {
  set_time_limit(120s)
  var rng = random.new(seed)
  round = Round.all[rng.below(Round.all.size)]
  check_deal(edit rng, round, rng.choice(reachable_ledgers()) else panic("there are 85"))
}

test "with every favor in hand, each round takes the means that it's meant to" {
  round = each(Round.all)
  var rng = random.new(each(1..=3))
  plan = deal(edit rng, round, Ledger.new()).solution
  expect plan.deals.count(bought => bought is not none) == round.needs.max_deals
  if round.needs.max_deals == 0 {
    expect plan.agenda.any(motion => motion.is_decoy) == round.needs.allows_decoy
  }
}

test "with every favor in hand, three members hide their rankings from the third meeting" {
  round = each(Round.all)
  var rng = random.new(each(1..=3))
  meeting = deal(edit rng, round, Ledger.new()).meeting
  expect meeting.is_private.count(is_private => is_private) == [2, 2, 3, 3, 3, 3][Int(round)]
}

test "whoever is sounded out, there's a win that the clerk calls sure" {
  var rng = random.new(each(1..=3))
  meeting = deal(edit rng, each(Round.all), Ledger.new()).meeting
  private = all_seats().filter(seat => meeting.is_private[seat])
  for first in private {
    for second in private.filter(seat => seat > first) {
      var is_hidden = copy meeting.is_private
      is_hidden[first] = false
      is_hidden[second] = false
      plan = honest_plan(meeting, is_hidden, :two_deals) else panic("it takes a guess")
      expect meeting.allows(plan)
      expect forecast.adoption_by_known_votes(meeting.stances(is_hidden), plan.deals, plan.agenda)
        == :sure
    }
  }
}
