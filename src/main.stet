// grit-sack [TOWN]
//
// Runs the game on the terminal until the player quits.
import cli
import io
import screen_io { ScreenIo }
import tasks
import terminal
import extra/term_ui as ui
import ./app { App }
import ./atlas { TownNumber }
import ./memory { Memory }
import ./saver { Saver }
import ./store
import ./view

// Slide around an icy town, and grit a way to the bakery for every neighbor.
data Options {
  town: TownNumber?,  // the number of the town to start in, if not the one that you were last in
}

Options is cli.Cli { town as "TOWN" }

// How long the program has to finish after a signal such as SIGTERM.
const time_to_stop = 5s

// The terminal, except that Ctrl-Z doesn't suspend the game until the saver is ready.
type SavingScreen {}

SavingScreen is ScreenIo {
  forward size, palette, is_full_screen, hold, release, draw, write, read, wait_for_resize

  fn suspend(self) -> ScreenIo.suspend {
    saver.rest_during(() => ScreenIo.suspend()) else :canceled
  }
}

// Runs the view until it ends, with the saver beside it. The saver has to come first in the race,
// since only that function can start a thread.
fn play(start: App, folder: Path?) -> (App, ui.Ending) {
  (_, played) = tasks.race(
    () => saver.run(folder),
    () => {
      var app = copy start
      options = ui.Options { redraw_on: saver.news }
      ending = with ScreenIo = SavingScreen {} {
        ui.run(edit app, options, (edit draft, edit provider) => with ui.View = edit provider {
          saver.deliver_report(edit draft)
          view.show(edit draft)
          Saver.post(draft.memory)
        })
      }

      (app, ending)
    },
  )

  played
}

// Takes over the terminal, runs the game until it ends, and then puts the terminal back.
fn run_on_screen(edit app: App, folder: Path?) -> ui.Ending {
  (ending, received) = terminal.full_screen(time_to_stop, screen => with ScreenIo = screen.io() {
    (played, how) = play(app, folder)
    app = played
    how
  })

  // If a signal stopped the program, it exits by that signal once main has returned.
  if received is some(signal) { Signals.exit_with_signal(signal) }
  ending
}

fn start(town: TownNumber?, folder: Path?) -> App {
  var memory = Memory.new()
  memory.now = Clock.now()
  if folder is some(path) { memory.learn_all(store.load(path)) }
  App.resume(atlas.page(town else memory.known.last_stay?.town else 1), memory)
}

pub fn main() -> u8 {
  options = cli.read<Options>("grit-sack") catch e { return cli.report(e) }
  folder = store.folder()
  var app = start(options.town, folder)
  ending = with Saver = saver.Desk.new(app.memory) {
    how = run_on_screen(edit app, folder) catch e {
      return io.report(1, "grit-sack: can't use the terminal: {e}")
    }

    // Another game may have been played since this one's last move.
    if how is :quit { app.note_stay() }
    saver.finish(edit app, folder)
    how
  }

  // The screen may have had no room for these, or no time.
  if app.memory.has_met_damage { Log.line("grit-sack: some saved progress couldn't be read") }
  if app.memory.is_unsaved { Log.line("grit-sack: the latest progress couldn't be saved") }

  if app.page.number > 1 {
    Console.print("To come back to {app.page.name}, run: grit-sack {app.page.number}")
  }

  match ending {
    :quit => 0
    :interrupted => 130  // as a shell reports Ctrl-C
  }
}
