// Times the built program's tips, which tests can't do, since their time is simulated.
import ./session { Session }
import ./walks

// It's about two seconds, with room for a slow or busy machine. Searching each position afresh
// takes more than ten.
const max_tip_time = 6s

fn check_long_game(town: Int, walk: Str, advice: Str) {
  var game = Session(town)
  game.send(walk)
  game.wait_for("Moves: {walk.size} ")
  start = Clock.monotonic()
  game.send("t")
  game.wait_for(advice)
  time = Clock.monotonic() - start
  if time > max_tip_time { panic("a tip took {time} in town {town}") }
  game.quit()
}

fn check_held_key() {
  var game = Session(253)
  start = Clock.monotonic()
  game.send("d" + "t".repeat(60))
  game.wait_for("Undo 1 move")
  game.quit()
  time = Clock.monotonic() - start
  if time > 2s { panic("it took {time} to quit after t was held") }
}

fn main() {
  check_held_key()
  check_long_game(346, walks.in_346, "no way to win from here. Undo 422 moves")
  check_long_game(466, walks.in_466, "no way to win from here. Undo 399 moves")
}
