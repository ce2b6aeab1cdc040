// These tests run whole games, one after another or at once, on a simulated machine that starts
// with an empty home folder.
import unix
import server/scenarios { wait, write_file }
import ./helpers { at }
import ./machine { at_home, open, press, quit, screen_of }
import ./screen { down, unread, unsaved, up }

test "it starts again in the last town, as it was left" with scenarios {
  at_home(() => {
    first = open("4")
    left = press(first, "wawssdwnp")
    expect left.has_moves(4, 7)
      and left.sidebar.has("Scoops: 1")
      and left.caretakers() == [at(1, 0)]
    quit(first)

    game = open()
    expect screen_of(game).rows == left.rows and screen_of(game).sidebar == left.sidebar
    expect press(game, "t").message.contains("Undo 1 move ")
    expect press(game, "u").has_moves(4, 6) and screen_of(game).sidebar.has("Scoops: 2")
    quit(game)
  })
}

test "restarts can be undone after starting again" with scenarios {
  at_home(() => {
    quit(open("4"), "warar")
    game = open()
    expect screen_of(game).has_moves(4, 0) and screen_of(game).sidebar.has("Scoops: 4")
    for moves in [1, 0, 2, 1, 0] { expect press(game, "u").has_moves(4, moves) }
    expect press(game, "u").message == "There's nothing to undo."
    quit(game)
  })
}

test "the first game is in town 1, and its best outlasts it" with scenarios {
  at_home(() => {
    first = open()
    expect press(first, "swds").best() == "4" and press(first, "rds").best() == "2 ★"
    expect press(first, "rssddd").best() == "2 ★" and press(first, "u").best() == "2 ★"
    quit(first)

    game = open()
    expect screen_of(game).has_moves(1, 4) and screen_of(game).best() == "2 ★"
    quit(game)
  })
}

test "quitting doesn't wipe out a tip" with scenarios {
  at_home(() => {
    quit(open("3"), each("tau", "t"))
    game = open()
    expect press(game, "awds").best() == "4"
      and screen_of(game).message.contains("not a step wasted")
    expect press(game, "ruus").best() == "4" and screen_of(game).message.starts_with("Warm bread")
    expect press(game, "rawds").best() == "4 ★"
    quit(game)
  })
}

test "the list has what earlier games did" with scenarios {
  set_time_limit(120s)
  at_home(() => {
    quit(open("1"), "ds\rw")
    game = open("40")
    shown = press(game, "wnm")
    expect shown.text.contains("Won: 1  Stars: 1") and shown.listed().size == 18
    expect shown.listed()[..3]
      == ["1 Frost Lane par 2 best 2 ★", "2 Two Porches par 6 started", "3 Run-Up Rise par 4 new"]
    expect shown.listed()[16..] == ["40 Holly Terrace par 11 started", "> 41 Sleet Bank par 11 new"]
    expect press(game, "ru\x1b[A\r").has_moves(40, 1) and screen_of(game).sidebar.has("Scoops: 7")
    expect press(game, "m").listed().size == 17
    quit(game)
  })
}

test "what was done a second ago survives a kill, a closed terminal or Ctrl-C" with scenarios {
  at_home(() => {
    first = open("2")
    first.type_text("naw")
    wait(1s)
    match each<unix.SignalKind?>(:kill, :hup, :term, none) {
      some(signal) => first.signal(signal)
      none => first.type_text("\x03")
    }

    expect first.wait_for_exit(5s) is not none
    game = open()
    expect screen_of(game).has_moves(3, 2)
    quit(game)
  })
}

test "a slow disk doesn't hold up the keys" with scenarios {
  at_home(() => {
    game = open("4")
    scenarios.set_disk_fault(:slow(2s))
    for index, key in "wawssdw".char_list() {
      game.type_text("{key}")
      expect scenarios.becomes_true(50ms, () => screen_of(game).has_moves(4, index + 1))
      wait(300ms)
    }

    scenarios.set_disk_fault(:ok)
    quit(game)
  })
}

test "a kill, a power cut or a failing disk during a save damages nothing" with scenarios {
  set_time_limit(120s)
  at_home(() => {
    quit(open("1"), "dsn")
    second = open()
    simulate(() => {
      second.type_text("w")
      wait(1s)
    })

    second.signal(:kill)
    game = open()
    expect screen_of(game).has_moves(2, 0) or screen_of(game).has_moves(2, 1)
    expect press(game, "p").best() == "2 ★" and not screen_of(game).text.contains(unread)
    quit(game)
  })
}

test "a question that's dropped or quit clears nothing, and nor does x outside the list"
    with scenarios {
  at_home(() => {
    first = open("4")
    asked = press(first, "wamx")
    expect asked.question() == "Press x again to clear Brake Street."
    expect asked.chosen() == "> 4 Brake Street par 9 started"
    moved = press(first, up)
    expect moved.question() is none and moved.chosen() == "> 3 Run-Up Rise par 4 new"
    expect press(first, "{down}x") == asked
    expect press(first, "u").question() is none and press(first, "x") == asked
    back = press(first, "m")
    expect back.has_moves(4, 2) and back.sidebar.has("Scoops: 3") and press(first, "xx") == back
    quit(first, "mx")

    game = open()
    expect screen_of(game).has_moves(4, 2)
    quit(game)
  })
}

test "a cleared town past the tour is listed until the list is closed" with scenarios {
  set_time_limit(120s)
  at_home(() => {
    first = open("40")
    expect press(first, "wrnm").listed().size == 18
    cleared = press(first, "{up}xx")
    expect cleared.listed().size == 18 and cleared.chosen() == "> 40 Holly Terrace par 11 new"
    expect press(first, "m").has_moves(41, 0)
    rows = press(first, "m").listed()
    expect rows == cleared.listed()[..16] + ["> 41 Sleet Bank par 11 new"]
    quit(first)

    game = open()
    expect screen_of(game).has_moves(41, 0) and press(game, "m").listed() == rows
    expect press(game, "mp").has_moves(40, 0) and screen_of(game).sidebar.has("Scoops: 8")
    expect press(game, "u").message == "There's nothing to undo."
    quit(game)
  })
}

test "a clearing survives a kill, and doesn't change the town that I was last in" with scenarios {
  at_home(() => {
    first = open("2")
    expect press(first, "wnawnwam{up}").chosen() == "> 3 Run-Up Rise par 4 started"
    first.type_text("xx")
    wait(1s)
    first.signal(:kill)

    game = open()
    shown = screen_of(game)
    expect shown.has_moves(4, 2)
    expect not shown.text.contains(unread) and not shown.text.contains(unsaved)
    expect press(game, "m").listed()[1..4] == [
      "2 Two Porches par 6 started",
      "3 Run-Up Rise par 4 new",
      "> 4 Brake Street par 9 started",
    ]
    quit(game)
  })
}

test "if nothing can be saved, a clearing lasts until I quit" with scenarios {
  at_home(() => {
    write_file("home/.grit-sack", "mine")
    game = open("4")
    shown = press(game, "wanm{up}xx\r")
    expect shown.has_moves(4, 0) and shown.sidebar.has("Scoops: 4") and shown.text.contains(unsaved)
    quit(game)
    expect scenarios.read_file("home/.grit-sack") == "mine"
  })
}

test "a cleared town's best and star outlast the game" with scenarios {
  at_home(() => {
    quit(open("1"), "dsmxx")
    game = open()
    expect screen_of(game).has_moves(1, 0) and screen_of(game).best() == "2 ★"
    quit(game)
  })
}

test "a town that another game is in stays cleared, unless that game plays on" with scenarios {
  at_home(() => {
    (player, clearer) = (open("3"), open("4"))
    _ = press(player, "aw")
    expect press(clearer, "wm{up}").chosen() == "> 3 Run-Up Rise par 4 started"
    _ = press(clearer, "xx")
    expect screen_of(player).has_moves(3, 2)
    (keys, moves) = each(("", 0), ("d", 3))
    quit(player, keys)
    quit(clearer)

    game = open()
    expect screen_of(game).has_moves(4, 1) and press(game, "p").has_moves(3, moves)
    quit(game)
  })
}

test "games that clear and play at the same moment lose none of it" with scenarios {
  set_time_limit(120s)
  at_home(() => {
    quit(open("1"), "dnwna")
    games = [open("1"), open("3"), open("4")]
    simulate(only: [], () => {
      for index, game in games { game.type_text(["mxxq", "mwxxq", "wq"][index]) }
      for game in games { expect game.wait_for_exit(1m) == 0 }
    })

    game = open("1")
    expect press(game, "m").listed()[..4] == [
      "> 1 Frost Lane par 2 new",
      "2 Two Porches par 6 new",
      "3 Run-Up Rise par 4 started",
      "4 Brake Street par 9 started",
    ]
    quit(game)
  })
}

test "the letters work with Caps Lock on" with scenarios {
  at_home(() => {
    game = open("4")
    expect press(game, "WA").has_moves(4, 2) and screen_of(game).sidebar.has("Scoops: 3")
    expect press(game, "U").has_moves(4, 1) and screen_of(game).sidebar.has("Scoops: 4")
    expect press(game, "MX").question() == "Press x again to clear Brake Street."
    moved = press(game, "W")
    expect moved.question() is none and moved.chosen() == "> 3 Run-Up Rise par 4 new"
    expect press(game, "SxX").chosen() == "> 4 Brake Street par 9 new"
    expect press(game, "M").has_moves(4, 0)
    game.type_text("?Q")
    expect game.wait_for_exit(5s) == 0
  })
}
