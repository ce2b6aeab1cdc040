// A town that I come back to is just as I left it, in this game or a later one.
import server/scenarios
import ./atlas
import ./helpers { at }
import ./machine { at_home, open, press, quit, screen_of }
import ./screen { Keystroke, Player }

test "each town keeps its own moves, restarts and win, with everyone at rest" {
  var player = Player(atlas.page(2))
  keys = each("w", "wrw", "wr", "wasawd", "wasawdr")
  var stayer = Player(atlas.page(2))
  expect player.play(keys + each("np", "pn", "nap", "pdn")) == stayer.play(keys)
  for _ in 0..8 { expect player.play("u") == stayer.play("u") }
  expect player.look().message == "There's nothing to undo."
}

test "a player who keeps leaving a town sees what one who stays does" (
  keys: List<(Keystroke, Bool)>,
) {
  set_time_limit(120s)
  var leaver = Player(atlas.page(3)), stayer = Player(atlas.page(3))
  for (key, leaves) in keys.first_items(30) {
    leaver.send(key)
    stayer.send(key)
    _ = leaver.play("")
    _ = stayer.play("")
    if leaves { _ = leaver.play("naup") }
    expect leaver.look().rows == stayer.look().rows
    expect leaver.look().sidebar == stayer.look().sidebar
    expect leaver.state.history == stayer.state.history
  }
}

test "the game starts again in the last town, as it was left" with scenarios {
  at_home(() => {
    first = open("4")
    left = press(first, "wawssdwnp")
    expect left.has_moves(4, 7)
      and left.sidebar.has("Scoops: 1")
      and left.caretakers() == [at(1, 0)]
    quit(first)

    game = open()
    expect screen_of(game).rows == left.rows and screen_of(game).sidebar == left.sidebar
    expect press(game, "t").message.contains("Undo 1 move ")
    expect press(game, "u").has_moves(4, 6) and screen_of(game).sidebar.has("Scoops: 2")
    quit(game)
  })
}

test "restarts can be undone after starting again" with scenarios {
  at_home(() => {
    quit(open("4"), "warar")
    game = open()
    expect screen_of(game).has_moves(4, 0) and screen_of(game).sidebar.has("Scoops: 4")
    for moves in [1, 0, 2, 1, 0] { expect press(game, "u").has_moves(4, moves) }
    expect press(game, "u").message == "There's nothing to undo."
    quit(game)
  })
}
