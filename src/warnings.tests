// I'm told if progress couldn't be saved or read, on the screen and when I quit.
import extra/tui { Run }
import server/scenarios { HostProcess, start_command, wait, write_file }
import ./atlas
import ./helpers
import ./ledger { Contents }
import ./machine { at_home, last_words, open, press, quit, screen_of }
import ./main
import ./screen { Player, ctrl_c, unread, unsaved }

const unread_line = "grit-sack: some saved progress couldn't be read"
const unsaved_line = "grit-sack: the latest progress couldn't be saved"
const way_back_to_16 = "To come back to Bakers' Summit, run: grit-sack 16"

// Town 16 just fits this window, so long as there's no warning.
fn open_with_no_spare_row() -> HostProcess {
  game = start_command("16", has_terminal: true)
  game.resize(80, 23)
  wait(1s)
  game
}

test "rubbish is put aside, and the game says so just once" with scenarios {
  at_home(() => {
    quit(open("1"), "ds")
    write_file("home/.grit-sack/progress", "rubbish")
    second = open()
    shown = screen_of(second)
    expect shown.has_moves(1, 0) and shown.best() is none and shown.text.contains(unread)
    quit(second, "ds")

    game = open()
    expect screen_of(game).best() == "2 ★" and not screen_of(game).text.contains(unread)
    expect scenarios.count_files_containing("rubbish") == 1
    quit(game)
  })
}

test "the warning of damage stays through a save, another town and the list" with scenarios {
  at_home(() => {
    quit(open("1"), "ds")
    write_file("home/.grit-sack/progress", "rubbish")
    game = open()
    expect press(game, "dsn").has_moves(2, 0) and screen_of(game).text.contains(unread)
    expect press(game, "m").listed().size == 16 and screen_of(game).text.contains(unread)
    quit(game)
    expect last_words(game) == [unread_line, "To come back to Two Porches, run: grit-sack 2"]
  })
}

test "if nothing can be saved, the game says so, and remembers until I quit" with scenarios {
  at_home(() => {
    write_file("home/.grit-sack", "mine")
    game = open("1")
    shown = press(game, "ds")
    expect shown.message.starts_with("Warm bread") and shown.text.contains(unsaved)
    expect not shown.text.contains(unread)
    expect press(game, "\rp").message.starts_with("Warm bread") and screen_of(game).best() == "2 ★"
    quit(game)
    expect scenarios.read_file("home/.grit-sack") == "mine"
  })
}

test "once the game can save again, it catches up and stops warning" with scenarios {
  at_home(() => {
    first = open("1")
    scenarios.set_disk_fault(:full)
    expect press(first, "dsn").text.contains(unsaved)
    scenarios.set_disk_fault(:ok)
    expect not press(first, "").text.contains(unsaved)
    first.signal(:kill)

    game = open()
    expect screen_of(game).has_moves(2, 0) and press(game, "p").best() == "2 ★"
    quit(game)
  })
}

test "with no home folder, nothing is saved" with scenarios {
  scenarios.run(main.main, autostart: false, () => {
    game = open()
    expect press(game, "ds").text.contains(unsaved)
    quit(game)
  })
}

fn height_of(words: Str, columns: Size) -> Size { tui.wrap([Run { text: words }], columns).size }

test "whatever is on the screen, so are the warnings, wherever there's room" {
  set_time_limit(120s)
  (is_damaged, is_unsaved, words) =
    each((true, false, unread), (false, true, unsaved), (true, true, "{unread} {unsaved}"))
  var player = Player(atlas.page(16))
  player.state.hear(Contents { is_damaged }, is_unsaved, now: Moment.epoch())
  keys = each("", "?", "m")
  _ = player.play(keys)
  request = "This town needs a window of 79 by 24. Enlarge it, or press q to quit."
  for columns in [10, 20, 36, 37, 54, 64, 65, 69, 78, 79, 80] {
    for rows in 1..=25 {
      player.session.resize((columns, rows))
      shown = player.look().words()
      spare_rows = rows - height_of(request, columns)
      if spare_rows >= height_of(words, columns) { expect shown.contains(words) }

      // A warning doesn't crowd out the way to get the town back.
      if keys == "" and spare_rows >= 0 {
        expect shown.contains(request) or shown.contains("BREAD")
      }
    }
  }
}

test "a failing save is told of in a tight window, in the help, and on the way out" with scenarios {
  at_home(() => {
    write_file("home/.grit-sack", "mine")
    first = open_with_no_spare_row()
    expect screen_of(first).text.contains("This town needs a window of 79 by 24.")
    expect screen_of(first).text.contains(unsaved)
    quit(first)
    expect last_words(first) == [unsaved_line, way_back_to_16]

    game = open("1")
    expect press(game, "ds?").text.contains(unsaved) and screen_of(game).text.contains("Bare ice")
    game.type_text(ctrl_c)
    expect game.wait_for_exit(5s) == 130 and last_words(game) == [unsaved_line]
  })
}

test "damage is told of in a tight window, and on the way out of a tiny one" with scenarios {
  at_home(() => {
    first = open("1")
    quit(first, "ds")
    expect last_words(first).is_empty()

    write_file("home/.grit-sack/progress", "rubbish")
    second = open_with_no_spare_row()
    expect screen_of(second).text.contains(unread)
    second.resize(10, 2)
    quit(second)
    expect last_words(second) == [unread_line, way_back_to_16]

    game = open()
    shown = screen_of(game)
    expect not shown.text.contains(unread) and not shown.text.contains(unsaved)
    quit(game)
    expect last_words(game) == [way_back_to_16]
  })
}

table Trouble             | is_unread: Bool | is_unsaved: Bool {
  nothing                 | false           | false
  full_disk               | false           | true
  full_disk_thats_emptied | false           | false
  rubbish                 | true            | false
  false_best              | true            | false
  rubbish_on_a_full_disk  | true            | true
}

fn cause(trouble: Trouble) {
  if trouble is :rubbish | :rubbish_on_a_full_disk {
    write_file("home/.grit-sack/progress", "rubbish")
  }

  if trouble is :false_best {
    forged = helpers.progress_of([helpers.win_of(2, "U")])
    write_file("home/.grit-sack/progress", ledger.encode(forged))
  }

  if trouble is :full_disk | :full_disk_thats_emptied | :rubbish_on_a_full_disk {
    scenarios.set_disk_fault(:full, optional: true)
  }
}

test "on the way out I'm told just what went wrong, whenever it did and whatever was showing"
    with scenarios {
  set_time_limit(120s)
  at_home(() => {
    game = open("1")
    (keys, columns, rows) = each(("", 80, 24), ("?", 80, 24), ("m", 80, 24), ("", 10, 2))
    game.resize(columns, rows)
    trouble = each(Trouble.all)
    cause(trouble)
    game.type_text("d{keys}")

    // With no wait, only the last save meets the trouble.
    if each(false, true) { wait(1s) }
    if trouble is :full_disk_thats_emptied { scenarios.set_disk_fault(:ok) }
    (key, exit_code) = each(("q", 0), (ctrl_c, 130))
    game.type_text(key)
    expect game.wait_for_exit(5s) == exit_code

    var expected = List<Text>()
    if trouble.is_unread { expected.push(unread_line) }
    if trouble.is_unsaved { expected.push(unsaved_line) }
    expect last_words(game) == expected
  })
}

test "I'm told of damage that a save was putting aside just as I quit" with scenarios {
  at_home(() => {
    game = open("1")
    scenarios.remove_file("home/.grit-sack/progress")
    write_file("home/.grit-sack/progress{each("", "/inside")}", "rubbish")
    scenarios.set_disk_fault(:slow(200ms))
    wait(100ms * each(1..=12))
    quit(game)
    expect last_words(game) == [unread_line]
  })
}
