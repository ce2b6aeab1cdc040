// Runs the built program, PROGRAM, on a terminal of its own, for the scripts.
import exec
import settings
import tasks
import extra/tui

// `screen` is a terminal emulator, which the program's output is played on.
pub type Session { child: exec.Child, screen: tui.Pane }

// Returns once the town is drawn.
pub fn Session.new(town: Int? = none) -> Session {
  program = settings.program("PROGRAM") else panic("PROGRAM isn't set")
  var session = start(if town is some(number) { "{program} {number}" } else { "{program}" })
  session.wait_for("BREAD")
  session
}

// Starts the game as a job of an interactive shell, without which Ctrl-Z couldn't stop it.
pub fn Session.from_shell(town: Int) -> Session {
  var session = start("sh -i")
  session.send("\"$PROGRAM\" {town}\r")
  session.wait_for("BREAD")
  session
}

fn start(command: exec.Command) -> Session {
  options = exec.Start {
    input: :terminal,
    output: :terminal,
    error: :terminal,
    rows: 24,
    columns: 80,
    input_permit: exec.any_input(),
    // Each script starts in an empty folder, which keeps it away from a real player's progress.
    settings: [exec.EnvVar { name: "HOME", value: "." }],
  }

  :started(child) = exec.start(command, options) else panic("it didn't start")
  Session { child, screen: tui.Pane.new(80, 24, 0) }
}

pub fn Session.send(self, keys: Str) {
  terminal = Exec.stream(@child, :input) else panic("it has no terminal")
  terminal.add(keys.bytes)
}

pub fn Session.wait_for(edit self, text: Str) {
  terminal = Exec.stream(@child, :input) else panic("it has no terminal")
  while not @screen.frame(0).text().contains(text) {
    output = tasks.limit_waits(10s, () => terminal.next()) catch _ { none }
    _ = @screen.push(output else panic("it didn't show {text}, but {@screen.frame(0).text()}"))
  }
}

// Both warnings have the word "progress", and nothing else in a town does.
pub fn Session.expect_no_warning(self) {
  shown = @screen.frame(0).text()
  if shown.lower_ascii().contains("progress") { panic("there's a warning in {shown}") }
}

pub fn Session.quit(self) {
  @send("q")

  // Read to the end, since it can't end while the terminal's buffer is full.
  terminal = Exec.stream(@child, :input) else panic("it has no terminal")
  while tasks.limit_waits(10s, () => terminal.next()) is not none {}
  if not exec.wait_for_end(@child) is :exited(0) { panic("it didn't end cleanly") }
}

pub fn Session.kill(self) {
  if Exec.signal(@child, :kill, false) is not :done { panic("it couldn't be killed") }
  if exec.wait_for_end(@child) is not :killed(_) { panic("it had already ended") }
}
