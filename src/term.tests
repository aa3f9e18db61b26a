import ./fixtures { circle_puzzle }

// Reaches a plan by the moves that a player has.
fn arrange(edit sitting: Sitting, plan: Plan) {
  sitting.set_decoy(plan.agenda.first_where(motion => motion.is_decoy))
  for position, motion in plan.agenda {
    sitting.swap(position, sitting.plan.agenda.find(motion) else panic("it's on the agenda"))
  }

  for seat in 0..seats {
    backed = plan.deals[seat] else continue
    if sitting.is_hidden[seat] { sitting.sound_out(seat) }
    sitting.bargain(seat, plan.agenda.find(backed) else panic("it's on the agenda"))
  }
}

test "a whole term can be won without breaking a promise" {
  var term = Term.new(each(1, 2, 3, 4))
  while term.open_meeting() is some(opened) {
    var sitting = copy opened
    arrange(edit sitting, opened.puzzle.solution)
    record = term.bang_gavel(sitting)
    expect record.is_carried() and record.count(:promise_broken) == 0
  }

  expect term.records.size == 6 and term.records.any(record => record.count(:promise_kept) > 0)
}

test "a chair who changes nothing loses every meeting" {
  var term = Term.new(each(1, 2))
  while term.open_meeting() is some(sitting) { expect not term.bang_gavel(sitting).is_carried() }
  expect term.points() == 0
}

test "a win scores more for what was left unspent, and a broken promise costs" {
  var sitting = Sitting.new(circle_puzzle())
  arrange(edit sitting, sitting.puzzle.solution)
  sitting.bargain(4, 3)
  first = Record.of(sitting)
  expect first.points() == 10 + 2 + 2

  // Ms. Vance is owed a win for B, which loses its only roll call.
  second = Record.of(Sitting.new(circle_puzzle(first.ledger)))
  expect second.changes[4] == :promise_broken and second.points() == -4
  term = Term { seed: 0, records: [first, second] }
  expect term.ledger().favors == 2 and term.points() == 10
}
