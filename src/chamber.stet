// Watching a meeting's roll calls. The votes are already in the record, and this only paces them.
import ./disputes { Dispute }
import ./members { seats }
import ./term { Record }
import ./voting { RollCall }

pub type Chamber {
  pub readonly dispute: Dispute,
  pub readonly record: Record,
  // Which roll call is on the screen.
  pub readonly position: Size = 0,
  // How many votes have been read out, over all of the roll calls.
  heard: Size = 0,
}

pub fn Chamber.new(take dispute: Dispute, take record: Record) -> Chamber {
  Chamber { dispute, record }
}

pub fn Chamber.call(self) -> RollCall { @record.minutes.roll_calls[@position] }

pub fn Chamber.is_decided(self, position: Size) -> Bool { @heard >= (position + 1) * seats }

// How many members have answered the roll call that's on the screen.
pub fn Chamber.answered(self) -> Int { min(@heard - @position * seats, seats) }

pub fn Chamber.hear_vote(edit self) {
  if not @is_decided(@position) { @heard += 1 }
}

pub fn Chamber.hear_everything(edit self) { @heard = @record.minutes.roll_calls.size * seats }

// Hurries this roll call to its end, or starts the next. Returns false if there's no more to see.
pub fn Chamber.go_on(edit self) -> Bool {
  if not @is_decided(@position) {
    @heard = (@position + 1) * seats
  } else if @position + 1 < @record.minutes.roll_calls.size {
    @position += 1
  } else {
    return false
  }

  true
}

pub fn Chamber.go_back(edit self) {
  if @position > 0 { @position -= 1 }
}
