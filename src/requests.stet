// What members ask of the chair, and whether a meeting's roll calls granted it.
import ./members { Member, Seat }
import ./voting { Agenda, Deals, Minutes, Motion, Rankings, RollCall }

// Each member who trades has their own. These are in the order that they sit.
pub table Wish     | seat: Seat {
  first_win        | 0
  decoy_win        | 1
  no_second_win    | 2
  two_wins         | 3
  two_for_proposal | 4
  landslide        | 5
}

// `favorite` is the asker's, which even a hidden member declares.
pub data Request { wish: Wish, favorite: Motion }

pub fn Request.asker(self) -> Member { members.at(@wish.seat) }

const landslide_votes = 5

// The roll calls decide it, whatever is adopted.
pub fn Request.is_granted_by(self, minutes: Minutes) -> Bool {
  calls = minutes.roll_calls
  match @wish {
    :first_win => calls.size > 0 and calls[0].winner == @favorite
    :decoy_win => calls.any(call => call.winner.is_decoy)
    :no_second_win => Motion.all.all(motion => minutes.wins_for(motion) <= 1)
    :two_wins => minutes.wins_for(@favorite) >= 2
    :two_for_proposal => minutes.wins_for(:proposal) >= 2
    :landslide => calls.any(call => {
      call.winner == @favorite and call.votes_for(@favorite) >= landslide_votes
    })
  }
}

// Each request turns on how many roll calls of one kind there are. So the clerk and the solver can
// follow it from one roll call to the next with just a tally of those. `votes` are the winner's.
pub fn Request.counts(self, is_first: Bool, holder: Motion, winner: Motion, votes: Int) -> Bool {
  match @wish {
    :first_win => is_first and winner == @favorite
    :decoy_win => winner.is_decoy
    :no_second_win => not is_first and winner == holder
    :two_wins => winner == @favorite
    :two_for_proposal => winner == :proposal
    :landslide => winner == @favorite and votes >= landslide_votes
  }
}

pub fn Request.is_met_by(self, tally: Int) -> Bool {
  match @wish {
    :no_second_win => tally == 0
    :first_win | :decoy_win | :landslide => tally >= 1
    :two_wins | :two_for_proposal => tally >= 2
  }
}

// The tally once the first `calls` roll calls have been held.
pub spec fn Request.tally(
  self,
  rankings: Rankings,
  deals: Deals,
  agenda: Agenda,
  calls: Int,
) -> Int {
  claim 0 <= result <= max(calls, 0)

  if calls <= 0 or calls >= agenda.size { return 0 }
  holder = voting.survivor(rankings, deals, agenda, calls - 1)
  call = voting.call_roll(rankings, deals, holder, agenda[calls])
  counts = @counts(calls == 1, holder, call.winner, call.votes_for(call.winner))
  @tally(rankings, deals, agenda, calls - 1) + Int(counts)
}

// Going by the tally is the same as going by the words of the request.
pub proof fn tally_decides(request: Request, rankings: Rankings, deals: Deals, agenda: Agenda) {
  require voting.has_no_repeats(agenda)

  claim request.is_granted_by(voting.hold_votes(rankings, deals, agenda))
    == request.is_met_by(request.tally(rankings, deals, agenda, agenda.size - 1))

  minutes = voting.hold_votes(rankings, deals, agenda)
  tally_so_far(request, rankings, deals, agenda, minutes.roll_calls, agenda.size - 1)
  prove minutes.roll_calls[..agenda.size - 1] == minutes.roll_calls
}

spec fn wins_in(calls: [RollCall], motion: Motion) -> Int {
  calls.count(call => call.winner == motion)
}

// What the tally says of the first `held` roll calls.
proof fn tally_so_far(
  request: Request,
  rankings: Rankings,
  deals: Deals,
  agenda: Agenda,
  calls: [RollCall],
  held: Int,
) {
  require voting.has_no_repeats(agenda), 0 <= held < agenda.size
  require calls.size == agenda.size - 1
  require every i, call in calls {
    call == voting.call_roll(
      rankings,
      deals,
      voting.survivor(rankings, deals, agenda, i),
      agenda[i + 1],
    )
  }

  spec tally = request.tally(rankings, deals, agenda, held)
  spec done = calls[..held]
  spec favorite = request.favorite
  claim if request.wish == :first_win { (tally >= 1) == (held > 0 and calls[0].winner == favorite) }
  claim if request.wish == :decoy_win {
    (tally >= 1) == any call in done { call.winner.is_decoy }
  }

  claim if request.wish == :two_wins { tally == wins_in(done, favorite) }
  claim if request.wish == :two_for_proposal { tally == wins_in(done, :proposal) }
  claim if request.wish == :landslide {
    (tally >= 1) == any call in done { call.winner == favorite and call.votes_for(favorite) >= 5 }
  }

  claim if request.wish == :no_second_win {
    (tally == 0) == every motion: Motion { wins_in(done, motion) <= 1 }
  }

  // So a challenger that wins does so for the first time, and a holder for the second at least.
  claim every i in (held + 1)..agenda.size { wins_in(done, agenda[i]) == 0 }
  claim held == 0 or wins_in(done, voting.survivor(rankings, deals, agenda, held)) >= 1

  if held > 0 {
    tally_so_far(request, rankings, deals, agenda, calls, held - 1)
  }
}

expect Wish.all.all(wish => wish.seat == Int(wish) and members.at(wish.seat).price is not none)
