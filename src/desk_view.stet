// The screen on which the chair arranges a meeting. All that it says of how members will vote comes
// from their stances, so that a hidden ranking stays hidden.
import extra/term_ui as ui
import extra/tui { Run, Style }
import ./desk { Desk }
import ./forecast { Outlook, Stances }
import ./ledger { starting_favors }
import ./look { Room, bad, cell, good, letter, marker, muted, run, wary }
import ./meeting { soundings }
import ./members { Seat, majority, seats }
import ./requests { Request }
import ./sitting { Sitting }
import ./term { Worth }
import ./voices
import ./voting { Deals, Motion }

const keys: List<(Str, Str)> = [
  ("↑↓", "item"),
  ("←→", "move"),
  ("d", "decoy"),
  ("1-7", "member"),
  ("s", "sound"),
  ("p", "promise"),
  ("g", "gavel"),
  ("?", "help"),
]

table verdict_in_words(outlook: Outlook) -> Str {
  :sure     => "your proposal will carry"
  :in_doubt => "your proposal might carry"
  :hopeless => "your proposal will fail"
}

fn worth_in_words(worth: Worth) -> Text {
  if worth.least == worth.most { return worth.most.with_noun("point", "points") }
  "{worth.least} to {worth.most} points"
}

// `so_far` is the points that the term's earlier meetings scored.
pub fn show(edit desk: Desk, title: Str, so_far: Int, room: Room) {
  // No key changes a ranking, or swaps the meeting for another.
  claim desk.sitting.puzzle == old desk.sitting.puzzle

  // Nor does any key give a sounding back.
  claim desk.sitting.soundings_left <= old desk.sitting.soundings_left

  sitting = desk.sitting
  look.header(
    title,
    [run("Favors ")]
      + look.tokens(sitting.favors_left(), starting_favors)
      + [run("  Soundings ")]
      + look.tokens(sitting.soundings_left, soundings),
  )

  ui.row(height: :fill, () => {
    ui.column(width: :fill, () => {
      agenda_panel(desk, so_far, room)
      members_panel(desk, room)
    })

    if room.has_sidebar { sidebar(desk) }
  })

  ui.column(height: :fixed(2), padding: (1, 0), () => ui.text(desk.notice))
  look.key_bar(keys)
  handle_keys(edit desk)
}

fn handle_keys(edit desk: Desk) {
  if ui.is_pressed(:up) or ui.is_pressed(:char('k')) { desk.select_item(-1) }
  if ui.is_pressed(:down) or ui.is_pressed(:char('j')) { desk.select_item(1) }
  if ui.is_pressed(:left) or ui.is_pressed(:char('h')) { desk.move_item(-1) }
  if ui.is_pressed(:right) or ui.is_pressed(:char('l')) { desk.move_item(1) }
  if ui.is_pressed(:char('d')) { desk.cycle_decoy() }
  if ui.is_pressed(:char('s')) { desk.sound_out() }
  if ui.is_pressed(:char('p')) { desk.toggle_deal(:promise) }
  if ui.is_pressed(:char('c')) { desk.toggle_deal(:call_in) }
  if ui.is_pressed(:char('r')) { desk.start_over() }
  if ui.is_pressed(:tab) { desk.select_next_seat() }
  if look.pressed_number(seats) is some(seat) { desk.select_seat(seat) }
}

fn agenda_panel(desk: Desk, so_far: Int, room: Room) {
  stances = desk.sitting.stances()
  outlook = desk.sitting.verdict()
  worth = worth_in_words(Worth.of(desk.sitting))
  title = "Agenda: {verdict_in_words(outlook)} · Worth {worth}, {so_far} so far"
  border = look.for_outlook(outlook)
  ui.panel(title, height: :weighted(11), padding: (1, 0), border_style: border, () => {
    ui.column(height: :fill, gap: room.gap, () => agenda_rows(desk, stances))

    // The smallest screen has no row to spare, so this is written in the panel's lower border.
    if desk.sitting.puzzle.request is some(request) {
      ui.overlay(:below, () => request_row(request, desk.sitting.request_verdict()))
    }
  })
}

fn request_row(request: Request, outlook: Outlook) {
  asked = voices.plainly(request, is_brief: true)
  cell([run(" {asked} "), run("{request_mark(outlook)} ", look.for_outlook(outlook))], :fit)
}

table request_mark(outlook: Outlook) -> Str {
  :sure     => "✓ will be granted"
  :in_doubt => "? unsure"
  :hopeless => "✗ won't be granted"
}

fn agenda_rows(desk: Desk, stances: Stances) {
  plan = desk.sitting.plan
  standing = forecast.standing(stances, plan.deals, plan.agenda)
  in_play = Motion.all.filter(motion => motion.is_decoy or plan.agenda.has(motion))
  agenda_row(
    [run("    Called in this order", muted)],
    [run("Would beat", muted)],
    [run("The clerk expects", muted)],
  )

  for position, motion in plan.agenda {
    is_selected = position == desk.item
    style = if motion is :proposal { look.for_motion(motion) } else { Style {} }
    name = run(desk.dispute.title(motion), Style { ..style, reverse: is_selected })
    agenda_row(
      [marker(is_selected), letter(motion), run(" "), name],
      victims(stances, plan.deals, motion, in_play),
      expectation(stances, plan.deals, standing, position, motion),
    )
  }

  for decoy in in_play.filter(motion => not plan.agenda.has(motion)) {
    agenda_row(
      [marker(false), letter(decoy), run(" {desk.dispute.title(decoy)}", muted)],
      victims(stances, plan.deals, decoy, in_play),
      [run("decoy, in your drawer", muted)],
    )
  }
}

fn agenda_row(take name: List<Run>, take beats: List<Run>, take expected: List<Run>) {
  ui.row(() => {
    cell(name, :weighted(34))
    cell(beats, :weighted(18))
    cell(expected, :weighted(24))
  })
}

// A column for each rival, with its letter if `motion` would beat it.
fn victims(stances: Stances, deals: Deals, motion: Motion, rivals: [Motion]) -> List<Run> {
  rivals.map(rival => {
    if rival == motion { return run("  ") }
    count = forecast.count(stances, deals, motion, rival)
    if count.holder >= majority { return run("{rival.letter} ", look.for_motion(rival)) }
    if count.challenger >= majority { run("· ", muted) } else { run("? ", wary) }
  })
}

// What should happen when the motion at this position is called.
fn expectation(
  stances: Stances,
  deals: Deals,
  standing: [List<Motion>],
  position: Size,
  motion: Motion,
) -> List<Run> {
  if position == 0 { return [run("takes the floor first", muted)] }
  [holder] = standing[position - 1] else {
    if standing[position] is [winner] { return [letter(winner), run(" wins either way")] }
    letters = standing[position].map(each => each.letter)
    names = if letters.size <= 4 { letters.join("/") } else { "any of {letters.size}" }
    return [run("{names} may survive", wary)]
  }

  count = forecast.count(stances, deals, holder, motion)
  (ahead, behind) = if count.holder > count.challenger {
    (holder, motion)
  } else {
    (motion, holder)
  }

  most = max(count.holder, count.challenger)
  tally = "{most}–{min(count.holder, count.challenger)}"
  runs = if most >= majority {
    [letter(ahead), run(" beats "), letter(behind), run(" {tally}")]
  } else {
    [letter(ahead), run(" or ", wary), letter(behind), run("? {tally}", wary)]
  }

  if count.unknown() == 0 { runs } else { runs + [run(", {count.unknown()} unknown", muted)] }
}

// The motion that the selected one will meet first, if that's known.
fn first_rival(desk: Desk, stances: Stances) -> Motion? {
  plan = desk.sitting.plan
  if desk.item == 0 { return plan.agenda.get(1) }
  [holder] = forecast.standing(stances, plan.deals, plan.agenda)[desk.item - 1] else return none
  holder
}

fn members_panel(desk: Desk, room: Room) {
  stances = desk.sitting.stances()
  rival = first_rival(desk, stances)
  title = "Members and their rankings, best first"
  ui.panel(title, height: :weighted(9), gap: room.gap, padding: (1, 0), () => {
    for seat in 0..seats {
      is_selected = seat == desk.seat
      name = run(members.at(seat).title, Style { reverse: is_selected })
      ranking = match stances[seat] {
        :known(order) => look.ranking(order, desk.motion(), rival)
        :favors(favorite) => {
          look.ranking([favorite], desk.motion(), rival) + [run(" and won't say more", muted)]
        }
      }

      ui.row(() => {
        cell([marker(is_selected), run("{seat + 1} ", muted), name], :weighted(18))
        cell(ranking, :weighted(25))
        cell(terms(desk.sitting, stances, seat), :weighted(33))
      })
    }
  })
}

// Where the chair stands with this member.
fn terms(sitting: Sitting, stances: Stances, seat: Seat) -> List<Run> {
  price = members.at(seat).price else return [run("Not for sale", muted)]
  favors = price.with_noun("favor", "favors")
  ledger = sitting.meeting().ledger
  words = if ledger.owes_chair_a_vote[seat] {
    terms_when_owing_a_vote(sitting, seat, favors)
  } else {
    usual_terms(sitting, seat, favors)
  }

  if ledger.standings[seat] is :square { words } else { words + [support(sitting, stances, seat)] }
}

fn usual_terms(sitting: Sitting, seat: Seat, favors: Str) -> List<Run> {
  favorite = sitting.meeting().favorite(seat)
  match (sitting.plan.deals[seat], sitting.meeting().ledger.standings[seat]) {
    (some(backed), _) => [run("Deal: backs ", good), letter(backed), run(" for {favors}", good)]
    (none, :square) => [run("Asks {favors}", muted)]
    (none, :awaits_support) => [run("Owed a win for ", wary), letter(favorite)]
    (none, :grudge) => [run("Grudge till a win for ", bad), letter(favorite)]
  }
}

// A grudge cancels the vote, so this member holds none.
fn terms_when_owing_a_vote(sitting: Sitting, seat: Seat, favors: Str) -> List<Run> {
  favorite = sitting.meeting().favorite(seat)
  match sitting.plan.deals[seat] {
    some(backed) if sitting.plan.is_called_in[seat] => [
      run("Vote called in: backs ", good),
      letter(backed),
    ]
    some(backed) => [run("Owes a vote; backs ", good), letter(backed), run(" for {favors}", good)]
    none if sitting.meeting().ledger.standings[seat] is :awaits_support => [
      run("Owes a vote; ", good),
      run("owed ", wary),
      letter(favorite),
      run(" win", wary),
    ]
    none => [run("Owes a vote (c); ", good), run("asks {favors}", muted)]
  }
}

// Whether the plan gives this member the support that the chair owes them.
fn support(sitting: Sitting, stances: Stances, seat: Seat) -> Run {
  favorite = sitting.meeting().favorite(seat)
  outlook = forecast.any_win(stances, sitting.plan.deals, sitting.plan.agenda, favorite)
  run(" {support_mark(outlook)}", look.for_outlook(outlook))
}

table support_mark(outlook: Outlook) -> Str {
  :sure     => "✓ met"
  :in_doubt => "? unsure"
  :hopeless => "✗ unmet"
}

// The story so far, and the selected member's ranking in words.
fn sidebar(desk: Desk) {
  member = members.at(desk.seat)
  ui.column(width: :fixed(40), () => {
    ui.panel(desk.dispute.name, padding: (1, 0), () => ui.text(desk.dispute.story))
    ui.panel(member.title, height: :fill, padding: (1, 0), () => {
      ui.text(voices.of(member).portrait)
      ui.label("")
      (known, is_whole) = match desk.sitting.stances()[desk.seat] {
        :known(order) => (order, true)
        :favors(favorite) => (List.filled(1, favorite), false)
      }

      for index, motion in known {
        cell(
          [run("{index + 1}. ", muted), letter(motion), run(" {desk.dispute.title(motion)}")],
          :auto,
        )
      }

      if not is_whole { ui.label("Sound them out (s) for the rest.", style: muted) }
    })
  })
}
