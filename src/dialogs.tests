import random
import ./asking
import ./dealer
import ./disputes { Dispute }
import ./fixtures { reachable_ledgers }
import ./model
import ./puzzle { Puzzle }
import ./rounds { Round }
import ./screens { draw, smallest, unboxed }
import ./sitting { Sitting }

// All of the briefing's words, on the smallest screen. A box that's too tall would have a scroll
// bar.
fn briefing_for(dispute: Dispute, puzzle: Puzzle) -> Text {
  var session = ui.Session.new(smallest)
  frame = draw(edit session, "", (edit provider) => with ui.View = edit provider {
    _ = briefing(Desk.new(dispute, Sitting.new(puzzle)))
  })

  unboxed(frame.text())
}

test "a briefing says just what's owed and asked, and by whom, whatever the state of the ledger" {
  set_time_limit(120s)
  round = each(Round.fifth, :last)
  longest = List
      .filled_by(30, seed => disputes.for_meeting(u32(seed), 0))
      .max_by(dispute => dispute.story.size)
    else panic("there are disputes")
  for index, ledger in reachable_ledgers() {
    var rng = random.stream(Int(round), index)
    puzzle = asking.with_request(dealer.deal(edit rng, round, ledger), index % 6)

    var lines = List<Text>()
    for seat, standing in ledger.standings {
      favorite = puzzle.meeting.rankings[seat][0].letter
      if standing is :awaits_support {
        lines.push(
          "You promised {model.names[seat]} that their favorite, {favorite}, would win a roll call today."
        )
      } else if standing is :grudge {
        lines.push("{model.names[seat]} bears a grudge, and ranks ★ last.")
        lines.push("To make amends, see that {favorite} wins a roll call.")
      }
    }

    if puzzle.request is some(request) {
      lines.push("“{voices.plea(request)}”")
      lines.push("{model.request_in_words(puzzle.meeting, request.wish.seat)}.")
    }

    if round is :last {
      lines.push("This is your last meeting. A promise made today is left to your successor,")
      lines.push("and its favors won't come back.")
    }

    lines.push("Space open the meeting")
    for dispute in [disputes.for_meeting(u32(index), 0), longest] {
      expect briefing_for(dispute, puzzle)
        == "{dispute.name} {dispute.story} You propose: ★ {dispute.titles[0]} {lines.join(" ")}"
    }
  }
}
