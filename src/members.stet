// The seven voting members. The chair has no vote, so a roll call is never tied.

pub const seats = 7
pub const majority = 4

// A member's position at the table, for arrays that have an item for each member.
pub type Seat = Int where 0 <= it < seats

// What a vote costs, in favors.
pub type Price = Int where 1 <= it <= 3

// `price` is none for a member who never trades.
pub table Member | title: Str      | price: Price? {
  pruitt         | "Mr. Pruitt"    | 1
  bloom          | "Mrs. Bloom"    | 1
  okafor         | "Dr. Okafor"    | 2
  haddock        | "Major Haddock" | 2
  vance          | "Ms. Vance"     | 2
  thistle        | "Lady Thistle"  | 3
  amory          | "Rev. Amory"    | none
}

pub fn at(seat: Seat) -> Member { Member.all[seat] }

pub fn all_seats() -> List<Seat> { List.filled_by(seats, seat => Seat(seat)) }

// A set of members is an array with true for each of their seats.
pub const nobody = [false; seats]

pub fn only(seat: Seat) -> [Bool; seats] {
  claim every other in 0..seats { result[other] == (other == seat) }

  var is_chosen = nobody
  is_chosen[seat] = true
  is_chosen
}

pub fn marked(chosen: [Seat]) -> [Bool; seats] {
  claim every seat in 0..seats { result[seat] == chosen.has(seat) }
  claim result.count_of(true) <= chosen.size

  var is_chosen = nobody
  for seat in chosen { is_chosen[seat] = true }
  is_chosen
}

expect Member.all.size == seats and majority == seats / 2 + 1
