// Checks Ctrl-Z under a real shell, since the simulated machine has none.
import tasks
import ./session { Session }

const ctrl_z = "\x1a"

// Returns once the shell is back.
fn suspend(edit job: Session, keys: Str) {
  job.send("{keys}{ctrl_z}")
  job.wait_for("Stopped")
}

fn kill_suspended(edit job: Session) {
  job.send("kill -9 %1; wait; echo it is $((1 + 1)) late\r")
  job.wait_for("it is 2 late")
}

fn check_win_before_suspending() {
  var job = Session.from_shell(1)
  job.send("d")
  _ = tasks.sleep(1s)
  suspend(edit job, "s")
  kill_suspended(edit job)

  var game = Session()
  game.wait_for("Best: 2 ★")
  game.wait_for("Warm bread")
  game.expect_no_warning()
  game.quit()
}

fn main() { check_win_before_suspending() }
