// The screen after a meeting: what was adopted, who's pleased or aggrieved, and the score.
import extra/term_ui as ui
import extra/tui { Run }
import ./disputes { Dispute }
import ./ledger { starting_favors }
import ./look { bad, good, letter, muted, run, strong, wary }
import ./members { Seat, seats }
import ./puzzle { Puzzle }
import ./term { Record, points_for_breaking_a_promise, points_for_carrying, points_for_granting }
import ./voices

pub fn show(dispute: Dispute, record: Record, title: Str) {
  look.header(title, [run("Favors ")] + look.tokens(record.ledger.favors, starting_favors))
  result_panel(dispute, record)
  ui.panel("In the corridor", height: :fill, padding: (1, 0), () => corridor(record))
  if not record.is_carried() or record.count(:promise_broken) > 0 or record.is_missed() {
    ui.panel("It comes to you in the bath", padding: (1, 0), () => {
      ui.styled_text(advice(record.puzzle))
    })
  }

  look.key_bar([("Space", "go on"), ("←", "roll calls")])
}

fn result_panel(dispute: Dispute, record: Record) {
  adopted = record.minutes.adopted
  (title, style, epilogue) = if record.is_carried() {
    ("Carried!", good, dispute.if_carried)
  } else {
    ("Defeated", bad, dispute.if_lost)
  }

  ui.panel(title, padding: (1, 1), border_style: style, () => {
    ui.styled_text([run("Resolved: "), letter(adopted), run(" {dispute.title(adopted)}", strong)])
    ui.text(epilogue)
    ui.text(scoring(record), style: muted)
  })
}

fn scoring(record: Record) -> Text {
  var parts = List<Text>()
  if record.is_carried() { parts.push("{points_for_carrying} for carrying") }
  if record.is_carried() and record.spare > 0 {
    parts.push("{record.spare} for what you didn't use")
  }

  if record.is_granted() { parts.push("{points_for_granting} for the request") }

  broken = record.count(:promise_broken)
  if broken > 0 {
    parts.push("{broken * points_for_breaking_a_promise} for your broken word")
  }

  if parts.is_empty() { "No points." } else { "Points: {parts.join(", ")}." }
}

fn corridor(record: Record) {
  if record.puzzle.request is some(request) {
    news = if record.is_granted() {
      run(" had their request granted, and owes you a vote.", good)
    } else {
      run(" didn't have their request granted, and lets it go.", muted)
    }

    ui.styled_text([run(request.asker().title, strong), news])
  }

  if record.count(:unchanged) == seats {
    quiet = if record.puzzle.request is none { "Nobody is waiting for you. " } else { "" }
    ui.text("{quiet}You owe nothing.", style: muted)
  }

  for seat in 0..seats { reaction(record, seat) }
  canceled_votes(record)
}

// These share a line, since the smallest screen may have room for no more.
fn canceled_votes(record: Record) {
  var names = List<Text>()
  for seat in 0..seats {
    if record.cancels_vote(seat) { names.push(members.at(seat).title) }
  }

  last = names.pop() else return
  who = if names.is_empty() {
    "{last} no longer owes"
  } else {
    "{names.join(", ")} and {last} no longer owe"
  }

  ui.text("{who} you a vote.", style: bad)
}

fn reaction(record: Record, seat: Seat) {
  member = members.at(seat)
  voice = voices.of(member)
  favorite = record.puzzle.meeting.favorite(seat).letter
  (news, style, remark) = match record.changes[seat] {
    :unchanged => return
    :promise_made if record.puzzle.meeting.is_last =>
      ("expects the support that your successor will owe.", wary, "")
    :promise_made => ("expects your support at the next meeting.", wary, "")
    :promise_kept =>
      ("saw {favorite} win a roll call, and returns your favors.", good, voice.when_repaid)
    :grudge_forgiven =>
      ("saw {favorite} win a roll call, and forgives you.", good, voice.when_repaid)
    :promise_broken =>
      ("was promised a win for {favorite}, and now holds a grudge.", bad, voice.when_betrayed)
    :grudge_continued => ("saw no win for {favorite}, and still holds a grudge.", bad, "")
  }

  ui.styled_text([run(member.title, strong), run(" {news}", style)])
  if not remark.is_empty() { ui.text("  “{remark}”") }
}

fn advice(puzzle: Puzzle) -> List<Run> {
  solution = puzzle.solution
  feat = if puzzle.request is none { "won" } else { "won and granted the request" }
  var runs: List<Run> = [run("You could have {feat}, with a clear conscience, by calling")]
  for motion in solution.agenda { runs += [run(" "), letter(motion)] }

  var joiner = " with"
  for seat in 0..seats {
    backed = solution.deals[seat] else continue
    runs += [run("{joiner} {members.at(seat).title} backing "), letter(backed)]
    joiner = " and"
  }

  runs + [run(".")]
}
