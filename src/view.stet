// Chooses the screen, and handles the keys that work on all of them.
import extra/term_ui as ui
import ./app { App }
import ./chamber_view
import ./desk_view
import ./dialogs
import ./look
import ./outcome_view
import ./review_view
import ./term

const min_columns = 80
const min_rows = 24

// This runs again after every key or timer, so the state changes only inside a handler.
pub fn show(edit app: App) {
  // There are just two ways to quit, and each says when it may.
  claim never uses ui.quit except [quit, dialogs.confirm_quit]

  ui.with_size((columns, rows) => {
    if columns >= min_columns and rows >= min_rows {
      show_screen(edit app, look.room(columns, rows))
      if ui.is_pressed(:char('?')) { app.dialogs.push(:help) }
      show_dialog(edit app, is_cramped: false)
    } else {
      ui.text(
        "The committee needs a room of at least {min_columns} by {min_rows}. Please enlarge the terminal."
      )

      // Any other dialog would cover that notice, so it waits with the rest of the game.
      if app.dialogs.last() == some(:confirm_quit) { show_dialog(edit app, is_cramped: true) }
    }
  })

  // An open dialog would keep this key to itself.
  ui.intercept_keys(event => {
    if event is not :key(:char('q'), :plain) { return false }
    quit(edit app)
    true
  })
}

fn quit(edit app: App) {
  claim if not old app.is_finished { ui.quit never called }

  if app.is_finished {
    ui.quit()
  } else if not app.dialogs.has(:confirm_quit) {
    app.dialogs.push(:confirm_quit)
  }
}

fn show_dialog(edit app: App, is_cramped: Bool) {
  dialog = app.dialogs.last() else return
  is_closed = match dialog {
    :help => dialogs.help()
    :briefing => app.screen is :desk(desk) and dialogs.briefing(desk)
    :confirm_quit => dialogs.confirm_quit(app.term.seed, is_cramped)
  }

  if is_closed { _ = app.dialogs.pop() }
}

fn show_screen(edit app: App, room: look.Room) {
  title = app.title()
  var screen = copy app.screen
  match edit screen {
    :desk(desk) => {
      desk_view.show(edit desk, title, app.term.points(), room)
      app.update_screen(screen)
      if ui.is_pressed(:char('g')) { app.bang_gavel() }
    }
    :chamber(chamber) => {
      is_over = chamber_view.show(edit chamber, title, room)
      app.update_screen(screen)
      if is_over { app.show_outcome() }
    }
    :outcome(chamber) => {
      outcome_view.show(chamber.dispute, chamber.record, title)
      if look.is_back_pressed() { app.show_roll_calls() }
      if look.is_go_on_pressed() { app.adjourn() }
    }
    :review => {
      review_view.show(app.term)
      if look.pressed_number(app.term.records.size) is some(index) { app.read_minutes(index) }
      if ui.is_pressed(:char('n')) { app = App.new(term.random_seed()) }
    }
  }
}
