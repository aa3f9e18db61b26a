// Short ways to write rankings and agendas in tests.
import ./members { seats }
import ./voting { Motion, Rankings }

// Reads letters such as "AB★".
pub fn motions(letters: Str) -> List<Motion> {
  letters.char_list().map(letter => {
    Motion.all.first_where(motion => motion.letter == "{letter}") else panic("no motion {letter}")
  })
}

// Reads a word of letters for each seat.
pub fn rankings(words: Str) -> Rankings {
  var all: Rankings = [[:proposal]; seats]
  for seat, word in words.words().list() { all[seat] = motions(word) }
  all
}

// A beats B 5–2, B beats C 5–2 and C beats A 4–3. The proposal beats only C, by 4–3.
pub fn circle() -> Rankings { rankings("AB★CXY AB★CXY AB★CYX B★CAXY BCXA★Y CXAB★Y CXYAB★") }
