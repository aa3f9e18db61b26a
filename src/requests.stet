// What members ask of the chair, and whether a meeting's roll calls granted it.
import ./members { Member, Seat }
import ./voting { Minutes, Motion }

// Each member who trades has their own. These are in the order that they sit.
pub table Wish     | seat: Seat {
  first_win        | 0
  decoy_win        | 1
  no_second_win    | 2
  two_wins         | 3
  two_for_proposal | 4
  landslide        | 5
}

// `favorite` is the asker's, which even a hidden member declares.
pub data Request { wish: Wish, favorite: Motion }

pub fn Request.asker(self) -> Member { members.at(@wish.seat) }

const landslide_votes = 5

// The roll calls decide it, whatever is adopted.
pub fn Request.is_granted_by(self, minutes: Minutes) -> Bool {
  calls = minutes.roll_calls
  match @wish {
    :first_win => calls.size > 0 and calls[0].winner == @favorite
    :decoy_win => calls.any(call => call.winner.is_decoy)
    :no_second_win => Motion.all.all(motion => minutes.wins_for(motion) <= 1)
    :two_wins => minutes.wins_for(@favorite) >= 2
    :two_for_proposal => minutes.wins_for(:proposal) >= 2
    :landslide => calls.any(call => {
      call.winner == @favorite and call.votes_for(@favorite) >= landslide_votes
    })
  }
}

// Each request turns on how many roll calls of one kind there are. So the clerk and the solver can
// follow it from one roll call to the next with just a tally of those. `votes` are the winner's.
pub fn Request.counts(self, is_first: Bool, holder: Motion, winner: Motion, votes: Int) -> Bool {
  match @wish {
    :first_win => is_first and winner == @favorite
    :decoy_win => winner.is_decoy
    :no_second_win => not is_first and winner == holder
    :two_wins => winner == @favorite
    :two_for_proposal => winner == :proposal
    :landslide => winner == @favorite and votes >= landslide_votes
  }
}

pub fn Request.is_met_by(self, tally: Int) -> Bool {
  match @wish {
    :no_second_win => tally == 0
    :first_win | :decoy_win | :landslide => tally >= 1
    :two_wins | :two_for_proposal => tally >= 2
  }
}

expect Wish.all.all(wish => wish.seat == Int(wish) and members.at(wish.seat).price is not none)
