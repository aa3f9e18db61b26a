// Where the player has got to in the term.
import ./dealer { Round }
import ./desk { Desk }
import ./disputes
import ./term { Term }

pub type Screen = | desk(Desk)

pub type App { pub readonly term: Term, pub screen: Screen }

pub fn App.new(seed: u32) -> App {
  term = Term.new(seed)
  sitting = term.open_meeting() else panic("a term has a first meeting")
  App { term, screen: :desk(Desk.new(disputes.for_meeting(seed, 0), sitting)) }
}

pub fn App.title(self) -> Text {
  index = @term.records.size
  "Meeting {index + 1} of {Round.all.size}: {disputes.for_meeting(@term.seed, index).name}"
}
