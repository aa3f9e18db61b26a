// Short ways to write rankings, agendas and meetings in tests.
import ./dealer { Puzzle }
import ./ledger { Ledger }
import ./meeting { Meeting, Plan }
import ./members { Seat, seats }
import ./voting { Deals, Motion, Rankings, no_deals }

// Reads letters such as "AB★".
pub fn motions(letters: Str) -> List<Motion> {
  letters.char_list().map(letter => {
    Motion.all.first_where(motion => motion.letter == "{letter}") else panic("no motion {letter}")
  })
}

// Reads a word of letters for each seat.
pub fn rankings(words: Str) -> Rankings {
  var all: Rankings = [[:proposal]; seats]
  for seat, word in words.words().list() { all[seat] = motions(word) }
  all
}

// A beats B 5–2, B beats C 5–2 and C beats A 4–3. The proposal beats only C, by 4–3.
pub fn circle() -> Rankings { rankings("AB★CXY AB★CXY AB★CYX B★CAXY BCXA★Y CXAB★Y CXYAB★") }

// Makes deals such as `[(0, "A")]`, in which the first member backs A.
pub fn deals(backers: [(Seat, Str)]) -> Deals {
  var made = no_deals
  for (seat, letter) in backers { made[seat] = motions(letter)[0] }
  made
}

// The circle, with three private members.
pub fn circle_meeting() -> Meeting {
  Meeting {
    dealt: motions("★ABC"),
    rankings: circle(),
    is_private: [true, true, true, false, false, false, false],
    ledger: Ledger.new(),
  }
}

pub fn circle_puzzle(ledger: Ledger = Ledger.new()) -> Puzzle {
  meeting = Meeting { ..circle_meeting(), ledger }
  Puzzle.checked(meeting, Plan { agenda: motions("ABC★") }) else panic("the circle is fair")
}
