// Checks what only the built program shows of saving: real threads, a real kill and real time.
import io
import tasks
import /src/atlas
import /src/ledger
import ./many_towns
import ./session { Session }
import ./walks

// The tip keeps the game busy for about two seconds, and mustn't keep the moves from being saved.
fn check_kill_during_tip() {
  var game = Session(466)
  game.send(walks.in_466[..walks.in_466.size - 1])
  game.wait_for("Moves: {walks.in_466.size - 1} ")
  game.send(walks.in_466.last_bytes(1) + "t")
  _ = tasks.sleep(1s)
  game.kill()

  game = Session()
  game.wait_for("Moves: {walks.in_466.size} ")
  game.quit()
}

// This takes a few hundredths of a second. Building the towns would take more than ten seconds.
const max_time_to_list = 1s

fn check_many_towns() {
  many_towns.save()
  start = Clock.monotonic()
  var game = Session(1)
  game.send("dsm")
  game.wait_for("Won: 201  Stars: 201")
  time = Clock.monotonic() - start
  if time > max_time_to_list { panic("it took {time} to start and list 200 towns") }
  game.quit()
}

// This takes about a tenth of a second, so long as none of the towns is built.
const max_time_to_clear = 5s

fn check_clearing_many_towns() {
  many_towns.save()
  var game = Session(atlas.tour_size)
  start = Clock.monotonic()
  game.send("m" + "sxx".repeat(200) + "\x1b[Hx")
  game.wait_for("Press x again to clear Frost Lane.")
  time = Clock.monotonic() - start
  if time > max_time_to_clear { panic("it took {time} to clear 200 towns") }
  game.quit()

  saved = ledger.decode(io.read(".grit-sack/progress")).entries
  if saved.any(entry => entry is :play(play) and play.value.is_started()) {
    panic("a cleared town is still started")
  }

  if saved.count(entry => entry is :win(_)) != 200 { panic("a best was lost") }
}

fn main() {
  check_kill_during_tip()
  check_many_towns()
  check_clearing_many_towns()
}
