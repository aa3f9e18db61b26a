// committee [--seed N]
//
// Plays Chairing the Committee on the terminal until the player quits.
import cli
import io
import screen_io { ScreenIo }
import terminal
import extra/term_ui as ui
import ./app { App }
import ./term
import ./view

// Steer an unpopular proposal through a committee whose majorities run in circles.
data Options {
  seed: u32?,  // play the term with this number, and not a random one
}

Options is cli.Cli { seed as "--seed N" }

// How long the program has to finish after a signal such as SIGTERM.
const time_to_stop = 5s

// Takes over the terminal, runs the view until it ends, and then puts the terminal back. If the
// player left by a key, it leaves the term's number there.
fn run_on_screen(edit app: App) -> ui.Ending {
  (ending, received) = terminal.full_screen(time_to_stop, screen => with ScreenIo = screen.io() {
    ui.run(
      edit app,
      ui.Options { uses_mouse: false, uses_alt: false },
      (edit draft, edit provider) => with ui.View = edit provider { view.show(edit draft) },
    )
  })

  match received {
    // If a signal stopped the program, it exits by that signal once main has returned.
    some(signal) => Signals.exit_with_signal(signal)
    none => Console.print("Play this term again with --seed {app.term.seed}")
  }

  ending
}

fn main() -> u8 {
  options = cli.read<Options>("committee") catch e { return cli.report(e) }
  var app = App.new(options.seed else term.random_seed())
  app.dialogs.push(:help)
  ending = run_on_screen(edit app) catch e {
    return io.report(1, "committee: can't use the terminal: {e}")
  }

  match ending {
    :quit => 0
    :interrupted => 130  // as a shell reports Ctrl-C
  }
}
