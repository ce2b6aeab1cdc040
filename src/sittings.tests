// These tests run whole games, one after another or at once, on a simulated machine that starts
// with an empty home folder.
import unix
import server/scenarios { wait }
import ./helpers { at }
import ./machine { at_home, open, press, quit, screen_of }
import ./screen { unread }

test "it starts again in the last town, as it was left" with scenarios {
  at_home(() => {
    first = open("4")
    left = press(first, "wawssdwnp")
    expect left.has_moves(4, 7)
      and left.sidebar.has("Scoops: 1")
      and left.caretakers() == [at(1, 0)]
    quit(first)

    game = open()
    expect screen_of(game).rows == left.rows and screen_of(game).sidebar == left.sidebar
    expect press(game, "t").message.contains("Undo 1 move ")
    expect press(game, "u").has_moves(4, 6) and screen_of(game).sidebar.has("Scoops: 2")
    quit(game)
  })
}

test "restarts can be undone after starting again" with scenarios {
  at_home(() => {
    quit(open("4"), "warar")
    game = open()
    expect screen_of(game).has_moves(4, 0) and screen_of(game).sidebar.has("Scoops: 4")
    for moves in [1, 0, 2, 1, 0] { expect press(game, "u").has_moves(4, moves) }
    expect press(game, "u").message == "There's nothing to undo."
    quit(game)
  })
}

test "the first game is in town 1, and its best outlasts it" with scenarios {
  at_home(() => {
    first = open()
    expect press(first, "swds").best() == "4" and press(first, "rds").best() == "2 ★"
    expect press(first, "rssddd").best() == "2 ★" and press(first, "u").best() == "2 ★"
    quit(first)

    game = open()
    expect screen_of(game).has_moves(1, 4) and screen_of(game).best() == "2 ★"
    quit(game)
  })
}

test "quitting doesn't wipe out a tip" with scenarios {
  at_home(() => {
    quit(open("3"), each("tau", "t"))
    game = open()
    expect press(game, "awds").best() == "4"
      and screen_of(game).message.contains("not a step wasted")
    expect press(game, "ruus").best() == "4" and screen_of(game).message.starts_with("Warm bread")
    expect press(game, "rawds").best() == "4 ★"
    quit(game)
  })
}

test "the list has what earlier games did" with scenarios {
  set_time_limit(120s)
  at_home(() => {
    quit(open("1"), "ds\rw")
    game = open("40")
    shown = press(game, "wnm")
    expect shown.text.contains("Won: 1  Stars: 1") and shown.listed().size == 18
    expect shown.listed()[..3]
      == ["1 Frost Lane par 2 best 2 ★", "2 Two Porches par 6 started", "3 Run-Up Rise par 4 new"]
    expect shown.listed()[16..] == ["40 Holly Terrace par 11 started", "> 41 Sleet Bank par 11 new"]
    expect press(game, "ru\x1b[A\r").has_moves(40, 1) and screen_of(game).sidebar.has("Scoops: 7")
    expect press(game, "m").listed().size == 17
    quit(game)
  })
}

test "what was done a second ago survives a kill, a closed terminal or Ctrl-C" with scenarios {
  at_home(() => {
    first = open("2")
    first.type_text("naw")
    wait(1s)
    match each<unix.SignalKind?>(:kill, :hup, :term, none) {
      some(signal) => first.signal(signal)
      none => first.type_text("\x03")
    }

    expect first.wait_for_exit(5s) is not none
    game = open()
    expect screen_of(game).has_moves(3, 2)
    quit(game)
  })
}

test "a slow disk doesn't hold up the keys" with scenarios {
  at_home(() => {
    game = open("4")
    scenarios.set_disk_fault(:slow(2s))
    for index, key in "wawssdw".char_list() {
      game.type_text("{key}")
      expect scenarios.becomes_true(50ms, () => screen_of(game).has_moves(4, index + 1))
      wait(300ms)
    }

    scenarios.set_disk_fault(:ok)
    quit(game)
  })
}

test "a kill, a power cut or a failing disk during a save damages nothing" with scenarios {
  set_time_limit(120s)
  at_home(() => {
    quit(open("1"), "dsn")
    second = open()
    simulate(() => {
      second.type_text("w")
      wait(1s)
    })

    second.signal(:kill)
    game = open()
    expect screen_of(game).has_moves(2, 0) or screen_of(game).has_moves(2, 1)
    expect press(game, "p").best() == "2 ★" and not screen_of(game).text.contains(unread)
    quit(game)
  })
}

test "the letters work with Caps Lock on" with scenarios {
  at_home(() => {
    game = open("4")
    expect press(game, "WA").has_moves(4, 2) and screen_of(game).sidebar.has("Scoops: 3")
    expect press(game, "U").has_moves(4, 1) and screen_of(game).sidebar.has("Scoops: 4")
    expect press(game, "MX").question() == "Press x again to clear Brake Street."
    moved = press(game, "W")
    expect moved.question() is none and moved.chosen() == "> 3 Run-Up Rise par 4 new"
    expect press(game, "SxX").chosen() == "> 4 Brake Street par 9 new"
    expect press(game, "M").has_moves(4, 0)
    game.type_text("?Q")
    expect game.wait_for_exit(5s) == 0
  })
}
