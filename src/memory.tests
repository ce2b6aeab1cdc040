import ./helpers { play_of, win_of }
import ./progress { SavedAttempt }
import ./screen { Player, unread }

fn player_in(town: TownNumber, saved: [Entry]) -> Player {
  Player { ..Player(atlas.page(1)), state: helpers.resumed(town, saved) }
}

test "the later attempt and the better win are kept, in whichever order they come" {
  var saved: List<Entry> = [
    play_of(1, "D", second: 1),
    play_of(1, "R/DU", second: 2),
    win_of(1, "DURD"),
    win_of(1, "RD", has_star: true),
    win_of(1, "RD"),
  ]
  if each(false, true) { saved.reverse() }
  var player = player_in(1, saved)
  expect player.look().sidebar.has("Moves: 2 (par 2)") and player.look().best() == "2 ★"
  expect not player.look().text.contains(unread)
}

test "an attempt that doesn't fit is dropped, and the best is kept" {
  // She can't go left, can't slide after the win, and can't have restarted with no moves.
  var player = player_in(1, [play_of(1, each("L", "RDU", "L/R", "R/L", "/R")), win_of(1, "RD")])
  expect player.look().text.contains(unread) and player.look().best() == "2"
  expect player.play("u").message == "There's nothing to undo."
}

test "a best that isn't a real win is dropped, and the attempt is kept" {
  wrong = each(win_of(1, ""), win_of(1, "R"), win_of(1, "RDU"), win_of(1, "DURD", has_star: true))
  var player = player_in(2, [wrong, play_of(1, "R")])
  expect player.play("m").listed()[0] == "1 Frost Lane par 2 started"
  expect player.look().text.contains(unread)
  expect player.play("mp").best() is none and player.look().sidebar.has("Moves: 1 (par 2)")
}

test "a win that's come back to gives back a best that was lost" {
  (attempts, keys) = each(("RD", ""), ("RD/", "u"))
  var player = player_in(1, [play_of(1, attempts)])
  expect player.play(keys).best() == "2 ★"
}

test "a later town's entries are tried when I go there, and aren't taken in again" {
  set_time_limit(120s)
  saved: List<Entry> = [win_of(17, "U"), play_of(17, "U".repeat(20))]
  var player = player_in(16, saved)
  expect player.play("n").text.contains(unread) and player.state.game().moves.is_empty()
  player.hear_of(saved)
  expect player.look().best() is none and player.state.memory.known.play(17) is none
}

test "a false best that comes while I'm in its town is never shown" {
  set_time_limit(120s)
  var player = player_in(17, [])
  player.hear_of([win_of(17, "U")])
  expect player.look().text.contains(unread) and player.look().best() is none
}

test "a change replaces the attempt that it follows, even if the clock has been put back" {
  var player = player_in(1, [play_of(1, "R", second: 200)])
  expect player.play("unp").sidebar.has("Moves: 0 (par 2)")
}

test "a change replaces the attempt that it follows, even one dated at the end of time" {
  changed_at = Moment.epoch() + forever
  saved = Play { town: 1, par: 2, present: SavedAttempt { moves: [:right] }, changed_at }
  var player = player_in(1, [:play(Frozen.of(saved))])
  expect player.play("unp").sidebar.has("Moves: 0 (par 2)")
}

test "keys that change nothing don't replace a later attempt from another game" {
  var player = player_in(1, [])
  player.hear_of([play_of(1, "R")], second: 9)
  expect player.play("aurnp").sidebar.has("Moves: 1 (par 2)")
}

test "a cleared town has nothing to undo and keeps its best, even if the clock has been put back" {
  saved: List<Entry> = [play_of(1, "D/RD", second: 200), win_of(1, "RD", has_star: true)]
  (town, keys) = each((1, ""), (1, "np"), (2, "p"))
  var player = player_in(town, saved)
  player.state.clear(1, par: 2)
  player.hear_of(saved)
  expect player.state.page.number == town and player.state.memory.known.last_stay?.town == town
  expect player.play("{keys}u").message == "There's nothing to undo."
  expect player.look().best() == "2 ★"
}
