// grit-sack [TOWN]
//
// Runs the game on the terminal until the player quits.
import cli
import io
import screen_io { ScreenIo }
import terminal
import extra/term_ui as ui
import ./app { App }
import ./atlas { TownNumber }
import ./view

// Slide around an icy town, and grit a way to the bakery for every neighbor.
data Options {
  town: TownNumber = 1,  // the number of the town to start in
}

Options is cli.Cli { town as "TOWN" }

// How long the program has to finish after a signal such as SIGTERM.
const time_to_stop = 5s

// Takes over the terminal, runs the view until it ends, and then puts the terminal back.
fn run_on_screen(edit app: App) -> ui.Ending {
  (ending, received) = terminal.full_screen(time_to_stop, screen => with ScreenIo = screen.io() {
    ui.run(edit app, (edit draft, edit provider) => with ui.View = edit provider {
      view.show(edit draft)
    })
  })

  // If a signal stopped the program, it exits by that signal once main has returned.
  if received is some(signal) { Signals.exit_with_signal(signal) }
  ending
}

fn main() -> u8 {
  options = cli.read<Options>("grit-sack") catch e { return cli.report(e) }
  var app = App.new(atlas.page(options.town))
  ending = run_on_screen(edit app) catch e {
    return io.report(1, "grit-sack: can't use the terminal: {e}")
  }

  if app.page.number > 1 {
    Console.print("To come back to {app.page.name}, run: grit-sack {app.page.number}")
  }

  match ending {
    :quit => 0
    :interrupted => 130  // as a shell reports Ctrl-C
  }
}
