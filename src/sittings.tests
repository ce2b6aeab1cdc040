// These tests run whole games, one after another or at once, on a simulated machine that starts
// with an empty home folder.
import unix
import server/scenarios { HostProcess, start_command, wait, write_file }
import ./helpers { at }
import ./ledger
import ./machine { at_home, last_words, open, press, quit, screen_of }
import ./main
import ./screen { ctrl_c, down, unread, unsaved, up }

test "it starts again in the last town, as it was left" with scenarios {
  at_home(() => {
    first = open("4")
    left = press(first, "wawssdwnp")
    expect left.has_moves(4, 7)
      and left.sidebar.has("Scoops: 1")
      and left.caretakers() == [at(1, 0)]
    quit(first)

    game = open()
    expect screen_of(game).rows == left.rows and screen_of(game).sidebar == left.sidebar
    expect press(game, "t").message.contains("Undo 1 move ")
    expect press(game, "u").has_moves(4, 6) and screen_of(game).sidebar.has("Scoops: 2")
    quit(game)
  })
}

test "restarts can be undone after starting again" with scenarios {
  at_home(() => {
    quit(open("4"), "warar")
    game = open()
    expect screen_of(game).has_moves(4, 0) and screen_of(game).sidebar.has("Scoops: 4")
    for moves in [1, 0, 2, 1, 0] { expect press(game, "u").has_moves(4, moves) }
    expect press(game, "u").message == "There's nothing to undo."
    quit(game)
  })
}

test "the first game is in town 1, and its best outlasts it" with scenarios {
  at_home(() => {
    first = open()
    expect press(first, "swds").best() == "4" and press(first, "rds").best() == "2 ★"
    expect press(first, "rssddd").best() == "2 ★" and press(first, "u").best() == "2 ★"
    quit(first)

    game = open()
    expect screen_of(game).has_moves(1, 4) and screen_of(game).best() == "2 ★"
    quit(game)
  })
}

test "quitting doesn't wipe out a tip" with scenarios {
  at_home(() => {
    quit(open("3"), each("tau", "t"))
    game = open()
    expect press(game, "awds").best() == "4"
      and screen_of(game).message.contains("not a step wasted")
    expect press(game, "ruus").best() == "4" and screen_of(game).message.starts_with("Warm bread")
    expect press(game, "rawds").best() == "4 ★"
    quit(game)
  })
}

test "the list has what earlier games did" with scenarios {
  set_time_limit(120s)
  at_home(() => {
    quit(open("1"), "ds\rw")
    game = open("40")
    shown = press(game, "wnm")
    expect shown.text.contains("Won: 1  Stars: 1") and shown.listed().size == 18
    expect shown.listed()[..3]
      == ["1 Frost Lane par 2 best 2 ★", "2 Two Porches par 6 started", "3 Run-Up Rise par 4 new"]
    expect shown.listed()[16..] == ["40 Holly Terrace par 11 started", "> 41 Sleet Bank par 11 new"]
    expect press(game, "ru\x1b[A\r").has_moves(40, 1) and screen_of(game).sidebar.has("Scoops: 7")
    expect press(game, "m").listed().size == 17
    quit(game)
  })
}

test "what was done a second ago survives a kill, a closed terminal or Ctrl-C" with scenarios {
  at_home(() => {
    first = open("2")
    first.type_text("naw")
    wait(1s)
    match each<unix.SignalKind?>(:kill, :hup, :term, none) {
      some(signal) => first.signal(signal)
      none => first.type_text("\x03")
    }

    expect first.wait_for_exit(5s) is not none
    game = open()
    expect screen_of(game).has_moves(3, 2)
    quit(game)
  })
}

test "rubbish is put aside, and the game says so just once" with scenarios {
  at_home(() => {
    quit(open("1"), "ds")
    write_file("home/.grit-sack/progress", "rubbish")
    second = open()
    shown = screen_of(second)
    expect shown.has_moves(1, 0) and shown.best() is none and shown.text.contains(unread)
    quit(second, "ds")

    game = open()
    expect screen_of(game).best() == "2 ★" and not screen_of(game).text.contains(unread)
    expect scenarios.count_files_containing("rubbish") == 1
    quit(game)
  })
}

test "if nothing can be saved, the game says so, and remembers until I quit" with scenarios {
  at_home(() => {
    write_file("home/.grit-sack", "mine")
    game = open("1")
    shown = press(game, "ds")
    expect shown.message.starts_with("Warm bread") and shown.text.contains(unsaved)
    expect not shown.text.contains(unread)
    expect press(game, "\rp").message.starts_with("Warm bread") and screen_of(game).best() == "2 ★"
    quit(game)
    expect scenarios.read_file("home/.grit-sack") == "mine"
  })
}

test "it catches up, and stops saying so, once it can save again" with scenarios {
  at_home(() => {
    first = open("1")
    scenarios.set_disk_fault(:full)
    expect press(first, "dsn").text.contains(unsaved)
    scenarios.set_disk_fault(:ok)
    expect not press(first, "").text.contains(unsaved)
    first.signal(:kill)

    game = open()
    expect screen_of(game).has_moves(2, 0) and press(game, "p").best() == "2 ★"
    quit(game)
  })
}

const unread_line = "grit-sack: some saved progress couldn't be read"
const unsaved_line = "grit-sack: the latest progress couldn't be saved"
const way_back_to_16 = "To come back to Bakers' Summit, run: grit-sack 16"

// Town 16 just fits this window, so long as there's no warning.
fn open_with_no_spare_row() -> HostProcess {
  game = start_command("16", has_terminal: true)
  game.resize(80, 23)
  wait(1s)
  game
}

test "a failing save is told of in a tight window, in the help, and on the way out" with scenarios {
  at_home(() => {
    write_file("home/.grit-sack", "mine")
    first = open_with_no_spare_row()
    expect screen_of(first).text.contains("This town needs a window of 79 by 24.")
    expect screen_of(first).text.contains(unsaved)
    quit(first)
    expect last_words(first) == [unsaved_line, way_back_to_16]

    game = open("1")
    expect press(game, "ds?").text.contains(unsaved) and screen_of(game).text.contains("Bare ice")
    game.type_text(ctrl_c)
    expect game.wait_for_exit(5s) == 130 and last_words(game) == [unsaved_line]
  })
}

test "damage is told of in a tight window, and on the way out of a tiny one" with scenarios {
  at_home(() => {
    first = open("1")
    quit(first, "ds")
    expect last_words(first).is_empty()

    write_file("home/.grit-sack/progress", "rubbish")
    second = open_with_no_spare_row()
    expect screen_of(second).text.contains(unread)
    second.resize(10, 2)
    quit(second)
    expect last_words(second) == [unread_line, way_back_to_16]

    game = open()
    shown = screen_of(game)
    expect not shown.text.contains(unread) and not shown.text.contains(unsaved)
    quit(game)
    expect last_words(game) == [way_back_to_16]
  })
}

table Trouble             | is_unread: Bool | is_unsaved: Bool {
  nothing                 | false           | false
  full_disk               | false           | true
  full_disk_thats_emptied | false           | false
  rubbish                 | true            | false
  false_best              | true            | false
  rubbish_on_a_full_disk  | true            | true
}

fn cause(trouble: Trouble) {
  if trouble is :rubbish | :rubbish_on_a_full_disk {
    write_file("home/.grit-sack/progress", "rubbish")
  }

  if trouble is :false_best {
    forged = helpers.progress_of([helpers.win_of(2, "U")])
    write_file("home/.grit-sack/progress", ledger.encode(forged))
  }

  if trouble is :full_disk | :full_disk_thats_emptied | :rubbish_on_a_full_disk {
    scenarios.set_disk_fault(:full, optional: true)
  }
}

test "on the way out I'm told just what went wrong, whenever it did and whatever was showing"
    with scenarios {
  set_time_limit(120s)
  at_home(() => {
    game = open("1")
    (keys, columns, rows) = each(("", 80, 24), ("?", 80, 24), ("m", 80, 24), ("", 10, 2))
    game.resize(columns, rows)
    trouble = each(Trouble.all)
    cause(trouble)
    game.type_text("d{keys}")

    // With no wait, only the last save meets the trouble.
    if each(false, true) { wait(1s) }
    if trouble is :full_disk_thats_emptied { scenarios.set_disk_fault(:ok) }
    (key, exit_code) = each(("q", 0), (ctrl_c, 130))
    game.type_text(key)
    expect game.wait_for_exit(5s) == exit_code

    var expected = List<Text>()
    if trouble.is_unread { expected.push(unread_line) }
    if trouble.is_unsaved { expected.push(unsaved_line) }
    expect last_words(game) == expected
  })
}

test "I'm told of damage that a save was putting aside just as I quit" with scenarios {
  at_home(() => {
    game = open("1")
    scenarios.remove_file("home/.grit-sack/progress")
    write_file("home/.grit-sack/progress{each("", "/inside")}", "rubbish")
    scenarios.set_disk_fault(:slow(200ms))
    wait(100ms * each(1..=12))
    quit(game)
    expect last_words(game) == [unread_line]
  })
}

test "a slow disk doesn't hold up the keys" with scenarios {
  at_home(() => {
    game = open("4")
    scenarios.set_disk_fault(:slow(2s))
    for index, key in "wawssdw".char_list() {
      game.type_text("{key}")
      expect scenarios.becomes_true(50ms, () => screen_of(game).has_moves(4, index + 1))
      wait(300ms)
    }

    scenarios.set_disk_fault(:ok)
    quit(game)
  })
}

test "with no home folder, nothing is saved" with scenarios {
  scenarios.run(main.main, autostart: false, () => {
    game = open()
    expect press(game, "ds").text.contains(unsaved)
    quit(game)
  })
}

test "two games keep each other's progress, even if one is killed" with scenarios {
  at_home(() => {
    (first, second) = (open("1"), open("3"))
    first.type_text("ds")
    second.type_text("aw")
    wait(2s)
    first.signal(:kill)
    quit(second)

    game = open("1")
    expect screen_of(game).message.starts_with("Warm bread") and screen_of(game).best() == "2 ★"
    expect press(game, "nn").has_moves(3, 2)
    quit(game)
  })
}

test "if both play one town, the attempt that changed last is kept, whoever quits last"
    with scenarios {
  at_home(() => {
    (early, late) = (open("1"), open("1"))
    _ = press(early, "ds")
    expect press(late, "s").has_moves(1, 1) and screen_of(late).best() == "2 ★"
    expect screen_of(early).has_moves(1, 2)
    for closing in each([early, late], [late, early]) { quit(closing, "m\rnp") }

    game = open()
    expect screen_of(game).has_moves(1, 1) and screen_of(game).best() == "2 ★"
    quit(game)
  })
}

test "a tip in a second window doesn't replace my attempt, or cost it a star" with scenarios {
  set_time_limit(120s)
  at_home(() => {
    (player, asker) = (open("3"), open("3"))
    player.type_text("aw")
    wait(each(0s, 2s))
    asker.type_text(each("t", "tr"))
    wait(each(10ms, 1s))
    for closing in each([player, asker], [asker, player]) { quit(closing) }

    game = open()
    expect screen_of(game).has_moves(3, 2) and press(game, "ds").best() == "4 ★"
    quit(game)
  })
}

test "a move after that tip makes its attempt the latest, and the tip counts" with scenarios {
  at_home(() => {
    (player, asker) = (open("3"), open("3"))
    _ = press(player, "aw")
    _ = press(asker, "ta")
    for closing in each([player, asker], [asker, player]) { quit(closing) }

    game = open()
    expect screen_of(game).has_moves(3, 1) and press(game, "wds").best() == "4"
    quit(game)
  })
}

test "a tip in a second window counts if that shows the latest attempt" with scenarios {
  at_home(() => {
    player = open("3")
    _ = press(player, "aw")
    asker = open("3")
    expect press(asker, "t").has_moves(3, 2)
    for closing in each([player, asker], [asker, player]) { quit(closing) }

    game = open()
    expect screen_of(game).has_moves(3, 2) and press(game, "ds").best() == "4"
    quit(game)
  })
}

test "a game finds a town as another left it, and the last to be quit gives the last town"
    with scenarios {
  at_home(() => {
    (first, second) = (open("2"), open("3"))
    _ = press(second, "aw")
    expect press(first, "n").has_moves(3, 2) and press(first, "n").has_moves(4, 0)
    quit(first)
    quit(second)

    game = open()
    expect screen_of(game).has_moves(3, 2)
    quit(game)
  })
}

test "three games that save at the same moment lose nothing" with scenarios {
  set_time_limit(120s)
  at_home(() => {
    games = [open("1"), open("2"), open("3")]
    simulate(only: [], () => {
      for index, game in games { game.type_text(["dsq", "wq", "awdsq"][index]) }
      for game in games { expect game.wait_for_exit(1m) == 0 }
    })

    game = open("1")
    expect press(game, "m").listed()[..3] == [
      "> 1 Frost Lane par 2 best 2 ★",
      "2 Two Porches par 6 started",
      "3 Run-Up Rise par 4 best 4 ★",
    ]
    quit(game)
  })
}

test "a game that's quit waits its turn behind another's slow save" with scenarios {
  at_home(() => {
    games = [open("1"), open("3")]
    scenarios.set_disk_fault(:slow(3s))
    for index, game in games { game.type_text(["dsq", "awdsq"][index]) }
    for game in games { expect game.wait_for_exit(1m) == 0 }
    scenarios.set_disk_fault(:ok)

    game = open()
    expect press(game, "m").text.contains("Won: 2  Stars: 2")
    quit(game)
  })
}

test "a kill, a power cut or a failing disk during a save damages nothing" with scenarios {
  set_time_limit(120s)
  at_home(() => {
    quit(open("1"), "dsn")
    second = open()
    simulate(() => {
      second.type_text("w")
      wait(1s)
    })

    second.signal(:kill)
    game = open()
    expect screen_of(game).has_moves(2, 0) or screen_of(game).has_moves(2, 1)
    expect press(game, "p").best() == "2 ★" and not screen_of(game).text.contains(unread)
    quit(game)
  })
}

test "a question that's dropped or quit clears nothing, and nor does x outside the list"
    with scenarios {
  at_home(() => {
    first = open("4")
    asked = press(first, "wamx")
    expect asked.question() == "Press x again to clear Brake Street."
    expect asked.chosen() == "> 4 Brake Street par 9 started"
    moved = press(first, up)
    expect moved.question() is none and moved.chosen() == "> 3 Run-Up Rise par 4 new"
    expect press(first, "{down}x") == asked
    expect press(first, "u").question() is none and press(first, "x") == asked
    back = press(first, "m")
    expect back.has_moves(4, 2) and back.sidebar.has("Scoops: 3") and press(first, "xx") == back
    quit(first, "mx")

    game = open()
    expect screen_of(game).has_moves(4, 2)
    quit(game)
  })
}

test "a cleared town past the tour is listed until the list is closed" with scenarios {
  set_time_limit(120s)
  at_home(() => {
    first = open("40")
    expect press(first, "wrnm").listed().size == 18
    cleared = press(first, "{up}xx")
    expect cleared.listed().size == 18 and cleared.chosen() == "> 40 Holly Terrace par 11 new"
    expect press(first, "m").has_moves(41, 0)
    rows = press(first, "m").listed()
    expect rows == cleared.listed()[..16] + ["> 41 Sleet Bank par 11 new"]
    quit(first)

    game = open()
    expect screen_of(game).has_moves(41, 0) and press(game, "m").listed() == rows
    expect press(game, "mp").has_moves(40, 0) and screen_of(game).sidebar.has("Scoops: 8")
    expect press(game, "u").message == "There's nothing to undo."
    quit(game)
  })
}

test "a clearing survives a kill, and doesn't change the town that I was last in" with scenarios {
  at_home(() => {
    first = open("2")
    expect press(first, "wnawnwam{up}").chosen() == "> 3 Run-Up Rise par 4 started"
    first.type_text("xx")
    wait(1s)
    first.signal(:kill)

    game = open()
    shown = screen_of(game)
    expect shown.has_moves(4, 2)
    expect not shown.text.contains(unread) and not shown.text.contains(unsaved)
    expect press(game, "m").listed()[1..4] == [
      "2 Two Porches par 6 started",
      "3 Run-Up Rise par 4 new",
      "> 4 Brake Street par 9 started",
    ]
    quit(game)
  })
}

test "if nothing can be saved, a clearing lasts until I quit" with scenarios {
  at_home(() => {
    write_file("home/.grit-sack", "mine")
    game = open("4")
    shown = press(game, "wanm{up}xx\r")
    expect shown.has_moves(4, 0) and shown.sidebar.has("Scoops: 4") and shown.text.contains(unsaved)
    quit(game)
    expect scenarios.read_file("home/.grit-sack") == "mine"
  })
}

test "a cleared town's best and star outlast the game" with scenarios {
  at_home(() => {
    quit(open("1"), "dsmxx")
    game = open()
    expect screen_of(game).has_moves(1, 0) and screen_of(game).best() == "2 ★"
    quit(game)
  })
}

test "a town that another game is in stays cleared, unless that game plays on" with scenarios {
  at_home(() => {
    (player, clearer) = (open("3"), open("4"))
    _ = press(player, "aw")
    expect press(clearer, "wm{up}").chosen() == "> 3 Run-Up Rise par 4 started"
    _ = press(clearer, "xx")
    expect screen_of(player).has_moves(3, 2)
    (keys, moves) = each(("", 0), ("d", 3))
    quit(player, keys)
    quit(clearer)

    game = open()
    expect screen_of(game).has_moves(4, 1) and press(game, "p").has_moves(3, moves)
    quit(game)
  })
}

test "games that clear and play at the same moment lose none of it" with scenarios {
  set_time_limit(120s)
  at_home(() => {
    quit(open("1"), "dnwna")
    games = [open("1"), open("3"), open("4")]
    simulate(only: [], () => {
      for index, game in games { game.type_text(["mxxq", "mwxxq", "wq"][index]) }
      for game in games { expect game.wait_for_exit(1m) == 0 }
    })

    game = open("1")
    expect press(game, "m").listed()[..4] == [
      "> 1 Frost Lane par 2 new",
      "2 Two Porches par 6 new",
      "3 Run-Up Rise par 4 started",
      "4 Brake Street par 9 started",
    ]
    quit(game)
  })
}

test "the letters work with Caps Lock on" with scenarios {
  at_home(() => {
    game = open("4")
    expect press(game, "WA").has_moves(4, 2) and screen_of(game).sidebar.has("Scoops: 3")
    expect press(game, "U").has_moves(4, 1) and screen_of(game).sidebar.has("Scoops: 4")
    expect press(game, "MX").question() == "Press x again to clear Brake Street."
    moved = press(game, "W")
    expect moved.question() is none and moved.chosen() == "> 3 Run-Up Rise par 4 new"
    expect press(game, "SxX").chosen() == "> 4 Brake Street par 9 new"
    expect press(game, "M").has_moves(4, 0)
    game.type_text("?Q")
    expect game.wait_for_exit(5s) == 0
  })
}
