// Helpers for tests of whole games, one after another or at once, on a simulated machine that
// starts with an empty home folder.
import extra/tui
import server/scenarios { HostProcess, start_command, wait }
import ./helpers
import ./ledger
import ./main
import ./progress { Progress }
import ./screen { Screen }

pub fn at_home(story: fn()) {
  scenarios.run(
    main.main,
    autostart: false,
    settings: ["HOME=home"],
    files: [("home/.profile", "")],
    story,
  )
}

pub fn screen_of(game: HostProcess) -> Screen {
  var pane = tui.Pane.new(80, 24, 0)
  _ = pane.push(game.terminal_output().bytes)
  screen.read_screen(pane.frame(0))
}

// Types the keys, and returns the screen once everyone has had time to stop.
pub fn press(game: HostProcess, keys: Str) -> Screen {
  game.type_text(keys)
  wait(3s)
  screen_of(game)
}

pub fn open(town: Str = "") -> HostProcess {
  game = start_command(town, has_terminal: true)
  wait(1s)
  game
}

// The keys come together with the q, so only the save at the end can keep them.
pub fn quit(game: HostProcess, keys: Str = "") {
  game.type_text("{keys}q")
  expect game.wait_for_exit(5s) == 0
}

pub const leave_screen = "\x1b[?1049l"

// The lines that a game has printed since it left the screen.
pub fn last_words(game: HostProcess) -> List<Text> {
  output = game.terminal_output()
  after = output.split_text(leave_screen).last() else panic("there's always a last part")
  after.lines().map(line => "{line}")
}

pub fn saved_progress() -> Progress {
  saved = scenarios.read_file_bytes("home/.grit-sack/progress") else []
  helpers.progress_of(ledger.decode(saved).entries)
}
