// A best is the fewest moves of any win, and a win in par with no tip earns a star.
import server/scenarios
import ./atlas
import ./machine { at_home, open, press, quit, screen_of }
import ./screen { Player }

fn best_after(number: atlas.TownNumber, keys: Str) -> Text? {
  var player = Player(atlas.page(number))
  player.play(keys).best()
}

test "the best is the fewest moves of any win, and a win in par has a star" {
  var player = Player(atlas.page(1))
  expect player.play("swd").best() is none
  expect player.play("s").best() == "4"
  expect player.play("rds").best() == "2 ★"
  longer = player.play("rssddd")
  expect longer.message.starts_with("Warm bread") and longer.sidebar.has("Moves: 5 (par 2)")
  expect longer.best() == "2 ★" and player.play("u").best() == "2 ★"
  expect player.play("n").best() is none
}

test "a win counts from its key, whatever cuts the slide short" {
  expect best_after(1, "ds" + each("u", "r", "np")) == "2 ★"
}

test "a tip costs the star until a restart, and comes back with its attempt" {
  expect best_after(3, each("tawds", "awdts", "tauawds", "tnpawds", "taruwds", "tarruwds")) == "4"
  expect best_after(3, each("trawds", "trnpawds", "tarawds", "artuwds", "ntpawds")) == "4 ★"
  expect best_after(3, each("awdstus", "awdsrtawds", "tawdsrawds")) == "4 ★"
}

test "the first game is in town 1, and its best outlasts it" with scenarios {
  at_home(() => {
    first = open()
    expect press(first, "swds").best() == "4" and press(first, "rds").best() == "2 ★"
    expect press(first, "rssddd").best() == "2 ★" and press(first, "u").best() == "2 ★"
    quit(first)

    game = open()
    expect screen_of(game).has_moves(1, 4) and screen_of(game).best() == "2 ★"
    quit(game)
  })
}

test "quitting doesn't wipe out a tip" with scenarios {
  at_home(() => {
    quit(open("3"), each("tau", "t"))
    game = open()
    expect press(game, "awds").best() == "4"
      and screen_of(game).message.contains("not a step wasted")
    expect press(game, "ruus").best() == "4" and screen_of(game).message.starts_with("Warm bread")
    expect press(game, "rawds").best() == "4 ★"
    quit(game)
  })
}

test "a win with a tip earns no star when I come back to it, or undo its restart" with scenarios {
  at_home(() => {
    first = open("1")
    won = press(first, "tdsnp")
    expect won.message.starts_with("Warm bread") and won.best() == "2"
    quit(first)

    second = open()
    expect screen_of(second) == won and press(second, "m").text.contains("Won: 1  Stars: 0")
    quit(second, "mr")

    game = open()
    expect press(game, "u") == won
    expect press(game, "rds").best() == "2 ★"
    quit(game)
  })
}
