// Chooses the screen, and handles the keys that work on all of them.
import extra/term_ui as ui
import ./app { App }
import ./chamber_view
import ./desk_view

// This runs again after every key or timer, so the state changes only inside a handler.
pub fn show(edit app: App) {
  title = app.title()
  match edit app.screen {
    :desk(desk) => {
      desk_view.show(edit desk, title)
      if ui.is_pressed(:char('g')) { app.bang_gavel() }
    }
    :chamber(chamber) => _ = chamber_view.show(edit chamber, title)
  }

  if ui.is_pressed(:char('q')) { ui.quit() }
}
