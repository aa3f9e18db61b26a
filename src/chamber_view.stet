// The screen for the roll calls, which gives the reason for every vote.
import extra/term_ui as ui
import ./chamber { Chamber }
import ./look { Room, cell, letter, muted, run, strong, wary }
import ./members { Seat, seats }
import ./voting { Motion, RollCall, no_deals }

const time_per_vote = 450ms

const ordinals: List<Text> = ["1st", "2nd", "3rd", "4th", "5th", "6th", "7th", "8th"]

// Returns true when the player goes on from the last roll call.
pub fn show(edit chamber: Chamber, title: Str, room: Room) -> Bool {
  calls = chamber.record.minutes.roll_calls.size
  look.header(title, [run("Roll call {chamber.position + 1} of {calls}")])
  ladder(chamber, room)
  roll(chamber, room)
  is_decided = chamber.is_decided(chamber.position)
  ui.column(height: :fixed(2), padding: (1, 0), () => {
    ui.text(if is_decided { summary(chamber) } else { "The clerk calls the roll." })
  })

  look.key_bar([("Space", if is_decided { "go on" } else { "hurry" }), ("←", "look back")])

  if not is_decided and ui.every("vote {chamber.position}", time_per_vote) { chamber.hear_vote() }
  if look.is_back_pressed() { chamber.go_back() }
  goes_on = look.is_go_on_pressed() or ui.is_pressed(:right) or ui.is_pressed(:char('l'))
  goes_on and not chamber.go_on()
}

// The roll calls so far, and the challengers still to come.
fn ladder(chamber: Chamber, room: Room) {
  ui.panel(ladder_title(chamber), gap: room.gap, padding: (1, 0), () => {
    for position, call in chamber.record.minutes.roll_calls {
      is_holder_known = position == 0 or chamber.is_decided(position - 1)
      holder = if is_holder_known { letter(call.holder) } else { run("?", muted) }
      ui.row(() => {
        cell(
          [
            look.marker(position == chamber.position),
            holder,
            run(" faces ", muted),
            letter(call.challenger),
            run(" {chamber.dispute.title(call.challenger)}"),
          ],
          :weighted(2),
        )
        cell(
          if chamber.is_decided(position) {
            [letter(call.winner), run(" wins {tally(call)}")]
          } else {
            []
          }
        )
      })
    }
  })
}

// Says how a request went, once the last roll call has been heard.
fn ladder_title(chamber: Chamber) -> Text {
  record = chamber.record
  request = record.puzzle.request else return "Minutes"
  if not chamber.is_decided(record.minutes.roll_calls.size - 1) { return "Minutes" }
  fate = if record.is_granted() { "was granted" } else { "wasn't granted" }
  "Minutes: {request.asker().title}'s request {fate}"
}

fn tally(call: RollCall) -> Text {
  "{call.votes_for(call.winner)}–{call.votes_for(call.loser())}"
}

fn roll(chamber: Chamber, room: Room) {
  call = chamber.call()
  ui.panel("Roll call", height: :fill, gap: room.gap, padding: (1, 0), () => {
    for side in [call.holder, call.challenger] {
      votes = call.votes[..chamber.answered()].count(vote => vote.choice == side)
      ui.row(() => {
        cell([letter(side), run(" {chamber.dispute.title(side)}", strong)], :weighted(43))
        cell(
          [run("{votes} ", strong), run("███ ".repeat(votes), look.for_motion(side))],
          :weighted(33),
        )
      })
    }

    ui.separator()
    for seat in 0..seats { member_row(chamber, seat) }
  })
}

fn member_row(chamber: Chamber, seat: Seat) {
  name = members.at(seat).title
  if seat >= chamber.answered() {
    is_next = seat == chamber.answered()
    return ui.label(
      if is_next { "{name}?" } else { name },
      style: if is_next { strong } else { muted },
    )
  }

  call = chamber.call()
  choice = call.votes[seat].choice
  other = if choice == call.holder { call.challenger } else { call.holder }
  ranking = chamber.record.puzzle.meeting.rankings[seat]
  deal = if chamber.record.plan.is_called_in[seat] { "called in" } else { "your deal" }
  why = match call.votes[seat].reason {
    :preference =>
      run("ranks it {place(ranking, choice)} and {other.letter} {place(ranking, other)}")
    :deal if voting.prefers(ranking, other, choice) => run("{deal}; prefers {other.letter}", wary)
    :deal => run("{deal}; would anyway", wary)
  }

  ui.row(() => {
    ui.label(name, width: :weighted(16))
    cell(look.ranking(ranking, choice, other), :weighted(27))
    cell([run("For "), letter(choice), run(": "), why], :weighted(33))
  })
}

fn place(ranking: [Motion], motion: Motion) -> Str {
  ordinals[ranking.find(motion) else panic("every motion is ranked")]
}

fn summary(chamber: Chamber) -> Text {
  call = chamber.call()
  record = chamber.record
  fate = match record.minutes.roll_calls.get(chamber.position + 1) {
    some(next) => "goes on to face {next.challenger.letter}"
    none => "is adopted"
  }

  var text = "{call.winner.letter} wins {tally(call)}, and {fate}."
  if call.loser() is :proposal { text.add(" That's the end of your proposal.") }

  unbought =
    voting.call_roll(record.puzzle.meeting.rankings, no_deals, call.holder, call.challenger)
  if unbought.winner != call.winner {
    text.add(" Without your deals, {unbought.winner.letter} would have won {tally(unbought)}.")
  }

  text
}
