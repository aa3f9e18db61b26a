// Where the player has got to in the term.
import ./chamber { Chamber }
import ./desk { Desk }
import ./disputes
import ./rounds { Round }
import ./term { Record, Term }

pub type Screen = desk(Desk) | chamber(Chamber) | outcome(Chamber) | review

pub type Dialog = help | briefing | confirm_quit

pub type App {
  pub readonly term: Term,
  // Which meeting is on the screen, counting from 0.
  pub readonly index: Size,
  pub readonly screen: Screen,
  // The player has reached the review, with the score and the term's number, so quitting loses
  // nothing.
  pub readonly is_finished: Bool = false,
  // The last is the one that's showing.
  pub dialogs: List<Dialog>,
}
  claim belongs_to(@screen, @term)
  // Only the gavel leads away from the desk, so a meeting can't be opened again for its soundings.
  claim every method {
    carries_on(old @screen, @screen) or @term.records.size > old @term.records.size
  }

// A desk always has the meeting that the term opened, so no other can reach the gavel.
pub spec fn belongs_to(screen: Screen, term: Term) -> Bool {
  if screen is :desk(desk) { term.has_opened(desk.sitting) }
}

// A player who was at the desk is still there, and has had no sounding back.
pub spec fn carries_on(was: Screen, now: Screen) -> Bool {
  if was is :desk(before) {
    now is :desk(after) and after.sitting.soundings_left <= before.sitting.soundings_left
  }
}

pub fn App.new(seed: u32) -> App {
  claim result.screen is :desk(desk) and desk.sitting.is_untouched()

  term = Term.new(seed)
  App { index: 0, screen: next_screen(term), term, dialogs: [:briefing] }
}

fn next_screen(term: Term) -> Screen {
  claim belongs_to(result, term)
  claim if result is :desk(desk) { desk.sitting.is_untouched() }

  sitting = term.open_meeting() else return :review
  :desk(Desk.new(disputes.for_meeting(term.seed, term.records.size), sitting))
}

pub fn App.title(self) -> Text {
  "Meeting {@index + 1} of {Round.all.size}: {disputes.for_meeting(@term.seed, @index).name}"
}

// Keeps what the player has done on the screen.
pub fn App.update_screen(edit self, take screen: Screen) {
  proved require belongs_to(screen, @term), carries_on(@screen, screen)

  @screen = screen
}

pub fn App.bang_gavel(edit self) {
  // The roll calls that are shown, and those that go in the book, are of the plan on the desk.
  claim if old @screen is :desk(desk) {
    @screen is :chamber(chamber)
      and chamber.record == Record.of(desk.sitting)
      and @term.records == old @term.records + [chamber.record]
  }

  :desk(desk) = @screen else return
  @screen = :chamber(Chamber.new(desk.dispute, @term.bang_gavel(desk.sitting)))
}

pub fn App.show_outcome(edit self) {
  if @screen is :chamber(chamber) { @screen = :outcome(chamber) }
}

pub fn App.show_roll_calls(edit self) {
  if @screen is :outcome(chamber) { @screen = :chamber(chamber) }
}

// Opens the next meeting, or else the review of the term.
pub fn App.adjourn(edit self) {
  proved require @screen is not :desk(_)

  claim if @screen is :desk(desk) { desk.sitting.is_untouched() }

  @screen = next_screen(@term)
  if @screen is :desk(_) {
    @index = @term.records.size
    @dialogs.push(:briefing)
  } else {
    @is_finished = true
  }
}

pub fn App.read_minutes(edit self, index: Size) {
  require index < @term.records.size
  proved require @screen is :review

  var chamber = Chamber.new(disputes.for_meeting(@term.seed, index), @term.records[index])
  chamber.hear_everything()
  @index = index
  @screen = :chamber(chamber)
}
