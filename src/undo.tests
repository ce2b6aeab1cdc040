// Undo puts everything back as it was, after a restart just as after a move.
import ./atlas
import ./helpers { at }
import ./screen { Player, practice, screen_after }

test "undo and restart put the screen back" {
  expect screen_after("wd" + each("u", "z", "\x7f")) == screen_after("w")
  expect screen_after("wdr") == screen_after("")

  // A win leaves its best behind.
  var winner = Player(practice()), fresh = Player(practice())
  restarted = winner.play("ddr")
  expect restarted.rows == fresh.look().rows and restarted.message == fresh.look().message
  expect restarted.sidebar.filter(line => line != "Best: 2 ★") == fresh.look().sidebar
  expect screen_after("u").contains("nothing to undo")
}

test "undo takes back a restart, and then that attempt's moves" {
  var player = Player(atlas.page(4))
  attempt = player.play("wawssdw")
  restored = player.play(each("ru", "rrauu"))
  expect restored == attempt
  expect restored.sidebar.has("Moves: 7 (par 9)") and restored.sidebar.has("Scoops: 1")
  expect restored.map().count("*") == 3 and restored.caretakers() == [at(1, 0)]
  expect restored.sidebar.has("Ada needs a path")

  earlier = player.play("u")
  expect earlier.sidebar.has("Moves: 6 (par 9)") and earlier.sidebar.has("Scoops: 2")
  var fresh = Player(atlas.page(4))
  expect player.play("uuuuuu") == fresh.look()
  expect player.play("u").message == "There's nothing to undo."
}

test "several restarts are taken back in turn, latest first" {
  var player = Player(atlas.page(4))
  sidebar = player.play("warar").sidebar
  expect sidebar.has("Moves: 0 (par 9)") and sidebar.has("Scoops: 4")
  for moves in [1, 0, 2, 1, 0] {
    expect player.play("u").sidebar.has("Moves: {moves} (par 9)")
  }
}

test "undo brings back a win that was restarted, but not the last town" {
  var player = Player(atlas.page(1))
  won = player.play(each("dsru", "sdrdsru"))
  expect won.sidebar.has("Moves: 2 (par 2)") and won.message.contains("not a step wasted")
  expect player.play("\r").text.contains("Town 2")
  expect player.play("u").message == "There's nothing to undo."
}
