// Checks Ctrl-Z under a real shell, since the simulated machine has none.
import io
import tasks
import ./many_towns
import ./session { Session }

const ctrl_z = "\x1a"

// Returns once the shell is back.
fn suspend(edit job: Session, keys: Str) {
  job.send("{keys}{ctrl_z}")
  job.wait_for("Stopped")
}

fn kill_suspended(edit job: Session) {
  job.send("kill -9 %1; wait; echo it is $((1 + 1)) late\r")
  job.wait_for("it is 2 late")
}

fn check_win_before_suspending() {
  var job = Session.from_shell(1)
  job.send("d")
  _ = tasks.sleep(1s)
  suspend(edit job, "s")
  kill_suspended(edit job)

  var game = Session()
  game.wait_for("Best: 2 ★")
  game.wait_for("Warm bread")
  game.expect_no_warning()
  game.quit()
}

fn is_anyone_saving() -> Bool {
  _lock = io.lock(".grit-sack/", 0s) catch io.Error { reason: :busy, .. } { return true }
  false
}

// The large file makes a save last long enough to be caught in the middle.
fn check_suspending_during_save() {
  many_towns.save()
  var job = Session.from_shell(4)
  _ = tasks.sleep(1s)
  job.send("w")
  for _ in 0..1000 {
    if is_anyone_saving() { break }
    _ = tasks.sleep(1ms)
  }

  suspend(edit job, "")
  if is_anyone_saving() { panic("a suspended game is holding up the others") }

  var second = Session(1)
  second.send("ds")
  second.wait_for("Warm bread")
  second.expect_no_warning()
  second.quit()
  var third = Session(1)
  third.wait_for("Best: 2 ★")
  third.quit()

  job.send("fg\r")
  job.wait_for("Moves: 1 ")
  job.expect_no_warning()
  job.send("q")
  job.wait_for("To come back to Brake Street")
}

fn main() {
  check_win_before_suspending()
  check_suspending_during_save()
}
