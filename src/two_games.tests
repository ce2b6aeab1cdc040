// With two games open, neither loses the other's progress. store.tests has a model of this.
import server/scenarios { wait }
import ./machine { at_home, open, press, quit, screen_of }

test "two games keep each other's progress, even if one is killed" with scenarios {
  at_home(() => {
    (first, second) = (open("1"), open("3"))
    first.type_text("ds")
    second.type_text("aw")
    wait(2s)
    first.signal(:kill)
    quit(second)

    game = open("1")
    expect screen_of(game).message.starts_with("Warm bread") and screen_of(game).best() == "2 ★"
    expect press(game, "nn").has_moves(3, 2)
    quit(game)
  })
}

test "if two games play one town, the attempt that changed last is kept, whoever quits last"
    with scenarios {
  at_home(() => {
    (early, late) = (open("1"), open("1"))
    _ = press(early, "ds")
    expect press(late, "s").has_moves(1, 1) and screen_of(late).best() == "2 ★"
    expect screen_of(early).has_moves(1, 2)
    for closing in each([early, late], [late, early]) { quit(closing, "m\rnp") }

    game = open()
    expect screen_of(game).has_moves(1, 1) and screen_of(game).best() == "2 ★"
    quit(game)
  })
}

test "a game finds a town as another left it, and the last to be quit gives the last town"
    with scenarios {
  at_home(() => {
    (first, second) = (open("2"), open("3"))
    _ = press(second, "aw")
    expect press(first, "n").has_moves(3, 2) and press(first, "n").has_moves(4, 0)
    quit(first)
    quit(second)

    game = open()
    expect screen_of(game).has_moves(3, 2)
    quit(game)
  })
}

test "a tip in a second window doesn't replace my attempt, or cost it a star" with scenarios {
  set_time_limit(120s)
  at_home(() => {
    (player, asker) = (open("3"), open("3"))
    player.type_text("aw")
    wait(each(0s, 2s))
    asker.type_text(each("t", "tr"))
    wait(each(10ms, 1s))
    for closing in each([player, asker], [asker, player]) { quit(closing) }

    game = open()
    expect screen_of(game).has_moves(3, 2) and press(game, "ds").best() == "4 ★"
    quit(game)
  })
}

test "a move after a tip in a second window makes that attempt the latest, with its tip"
    with scenarios {
  at_home(() => {
    (player, asker) = (open("3"), open("3"))
    _ = press(player, "aw")
    _ = press(asker, "ta")
    for closing in each([player, asker], [asker, player]) { quit(closing) }

    game = open()
    expect screen_of(game).has_moves(3, 1) and press(game, "wds").best() == "4"
    quit(game)
  })
}

test "a tip in a second window counts if that shows the latest attempt" with scenarios {
  at_home(() => {
    player = open("3")
    _ = press(player, "aw")
    asker = open("3")
    expect press(asker, "t").has_moves(3, 2)
    for closing in each([player, asker], [asker, player]) { quit(closing) }

    game = open()
    expect screen_of(game).has_moves(3, 2) and press(game, "ds").best() == "4"
    quit(game)
  })
}

test "three games that save at the same moment lose nothing" with scenarios {
  set_time_limit(120s)
  at_home(() => {
    games = [open("1"), open("2"), open("3")]
    simulate(only: [], () => {
      for index, game in games { game.type_text(["dsq", "wq", "awdsq"][index]) }
      for game in games { expect game.wait_for_exit(1m) == 0 }
    })

    game = open("1")
    expect press(game, "m").listed()[..3] == [
      "> 1 Frost Lane par 2 best 2 ★",
      "2 Two Porches par 6 started",
      "3 Run-Up Rise par 4 best 4 ★",
    ]
    quit(game)
  })
}

test "a game that's quit waits its turn behind another's slow save" with scenarios {
  at_home(() => {
    games = [open("1"), open("3")]
    scenarios.set_disk_fault(:slow(3s))
    for index, game in games { game.type_text(["dsq", "awdsq"][index]) }
    for game in games { expect game.wait_for_exit(1m) == 0 }
    scenarios.set_disk_fault(:ok)

    game = open()
    expect press(game, "m").text.contains("Won: 2  Stars: 2")
    quit(game)
  })
}
