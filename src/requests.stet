// What members ask of the chair, and whether a meeting's roll calls granted it.
import ./members { Seat }
import ./voting { Minutes, Motion }

// Each member who trades has their own. These are in the order that they sit.
pub table Wish     | seat: Seat {
  first_win        | 0
  decoy_win        | 1
  no_second_win    | 2
  two_wins         | 3
  two_for_proposal | 4
  landslide        | 5
}

// `favorite` is the asker's, which even a hidden member declares.
pub data Request { wish: Wish, favorite: Motion }

const landslide_votes = 5

// The roll calls decide it, whatever is adopted.
pub fn Request.is_granted_by(self, minutes: Minutes) -> Bool {
  calls = minutes.roll_calls
  match @wish {
    :first_win => calls.size > 0 and calls[0].winner == @favorite
    :decoy_win => calls.any(call => call.winner.is_decoy)
    :no_second_win => Motion.all.all(motion => minutes.wins_for(motion) <= 1)
    :two_wins => minutes.wins_for(@favorite) >= 2
    :two_for_proposal => minutes.wins_for(:proposal) >= 2
    :landslide => calls.any(call => {
      call.winner == @favorite and call.votes_for(@favorite) >= landslide_votes
    })
  }
}

expect Wish.all.all(wish => wish.seat == Int(wish) and members.at(wish.seat).price is not none)
