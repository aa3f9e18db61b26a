// Where the player has got to in the term.
import ./chamber { Chamber }
import ./dealer { Round }
import ./desk { Desk }
import ./disputes
import ./term { Term }

pub type Screen = desk(Desk) | chamber(Chamber)

pub type App {
  pub readonly term: Term,
  // Which meeting is on the screen, counting from 0.
  pub readonly index: Size,
  pub screen: Screen,
}

pub fn App.new(seed: u32) -> App {
  term = Term.new(seed)
  App { index: 0, screen: next_screen(term), term }
}

fn next_screen(term: Term) -> Screen {
  sitting = term.open_meeting() else panic("a term has a first meeting")
  :desk(Desk.new(disputes.for_meeting(term.seed, term.records.size), sitting))
}

pub fn App.title(self) -> Text {
  "Meeting {@index + 1} of {Round.all.size}: {disputes.for_meeting(@term.seed, @index).name}"
}

pub fn App.bang_gavel(edit self) {
  :desk(desk) = @screen else return
  @screen = :chamber(Chamber.new(desk.dispute, @term.bang_gavel(desk.sitting)))
}
