// Ctrl-Z never costs progress. test/suspend.stet checks it under a real shell too.
import io
import server/scenarios { HostProcess, wait, write_file }
import ./atlas
import ./machine { at_home, last_words, leave_screen, open, press, quit, saved_progress, screen_of }
import ./screen { Player, unread, unsaved }

// Types the keys together with Ctrl-Z. The simulated machine has no shell, and lets the game go
// straight on, so this stops it as soon as it has left the screen.
fn suspend(game: HostProcess, keys: Str = "") {
  times_left = game.terminal_output().count(leave_screen)
  deadline = Clock.monotonic() + 5s
  game.type_text("{keys}\x1a")
  while game.terminal_output().count(leave_screen) == times_left {
    expect Clock.monotonic() < deadline
    wait(5ms)
  }

  game.signal(:stop)
}

// Runs `story` as if another game had been stopped in the middle of a save.
fn during_anothers_save(story: fn()) {
  scenarios.main_host().run_function(() => {
    _lock = io.lock("home/.grit-sack/") catch e { panic("{e}") }
    story()
  })
}

fn is_anyone_saving() -> Bool {
  scenarios.main_host().run_function(() => {
    _lock = io.lock("home/.grit-sack/", 0s) catch e { return e.reason is :busy }
    false
  })
}

fn expect_warning_after_suspending(game: HostProcess) {
  suspend(game, "w")
  game.signal(:cont)
  wait(50ms)
  expect screen_of(game).has_moves(4, 1) and screen_of(game).text.contains(unsaved)
}

test "a win just before Ctrl-Z survives a kill" with scenarios {
  at_home(() => {
    first = open("1")
    first.type_text("d")
    wait(1s)
    suspend(first, "s")
    first.signal(:kill)

    game = open()
    shown = screen_of(game)
    expect shown.message.starts_with("Warm bread") and shown.best() == "2 ★"
    expect not shown.text.contains(unread) and not shown.text.contains(unsaved)
    quit(game)
  })
}

type Letter = w | a | s | d | u | r | t | n | p | m | x

test "whatever I did before Ctrl-Z is saved by the time that the shell is back" (
  letters: List<Letter>,
  pause_ms: u8,
  has_help_open: Bool,
) with scenarios {
  set_time_limit(120s)
  keys = letters.first_items(12).map(letter => letter.name).join("")
  var model = Player(atlas.page(1))
  _ = model.play(keys)
  at_home(() => {
    game = open("1")
    game.type_text(if has_help_open { "{keys}?" } else { keys })
    wait(Duration.from_ms(pause_ms))
    suspend(game)
    game.signal(:kill)

    (saved, expected) = (saved_progress(), model.state.memory.known)
    expect saved.last_stay?.town == model.state.page.number
    for town in 1..=13 {
      expect saved.play(town)?.present == expected.play(town)?.present
      expect saved.play(town)?.abandoned == expected.play(town)?.abandoned
      expect saved.best(town) == expected.best(town)
    }
  })
}

test "if the save fails, Ctrl-Z still suspends, and I'm warned when I come back" with scenarios {
  at_home(() => {
    game = open("4")
    match each<scenarios.DiskFault?>(:full, :error, none) {
      some(fault) => {
        scenarios.set_disk_fault(fault, checks_next_run: false)
        expect_warning_after_suspending(game)
        scenarios.set_disk_fault(:ok)
      }
      none => during_anothers_save(() => expect_warning_after_suspending(game))
    }

    expect not press(game, "a").text.contains(unsaved)
    expect saved_progress().play(4)?.present.moves.size == 2
    quit(game)
  })
}

test "Ctrl-Z suspends even if there's nowhere to save" with scenarios {
  at_home(() => {
    write_file("home/.grit-sack", "mine")
    game = open("4")
    expect_warning_after_suspending(game)
    quit(game)
  })
}

test "Ctrl-Z waits its turn behind another game's save" with scenarios {
  at_home(() => {
    game = open("4")
    during_anothers_save(() => {
      game.type_text("w\x1a")
      wait(2.5s)
      expect not game.terminal_output().contains(leave_screen)
    })

    expect scenarios.becomes_true(1s, () => game.terminal_output().contains(leave_screen))
    expect saved_progress().play(4)?.present.moves.size == 1
    quit(game)
  })
}

test "with everything saved, Ctrl-Z doesn't wait behind another game's save" with scenarios {
  at_home(() => {
    game = open("4")
    game.type_text("w")
    wait(1s)
    during_anothers_save(() => {
      start = Clock.monotonic()
      suspend(game)
      expect Clock.monotonic() - start < 1s
      game.signal(:cont)
      wait(50ms)
      shown = screen_of(game)
      expect shown.has_moves(4, 1)
      expect not shown.text.contains(unread) and not shown.text.contains(unsaved)
    })

    quit(game)
  })
}

test "a game that's suspended during a save doesn't hold up another" with scenarios {
  at_home(() => {
    first = open("4")
    scenarios.set_disk_fault(:slow(300ms))
    first.type_text("w")
    wait(400ms)
    suspend(first)
    scenarios.set_disk_fault(:ok)

    second = open("1")
    expect not press(second, "ds").text.contains(unsaved)
    second.type_text("q")
    expect second.wait_for_exit(1s) == 0 and last_words(second).is_empty()
    third = open("1")
    expect screen_of(third).best() == "2 ★"
    quit(third)

    first.signal(:cont)
    wait(50ms)
    expect screen_of(first).has_moves(4, 1) and not screen_of(first).text.contains(unsaved)
    quit(first)
  })
}

test "whenever Ctrl-Z comes, on any disk, others can save, and my move is saved or I'm warned"
    with scenarios {
  set_time_limit(120s)
  at_home(() => {
    game = open("4")
    (sync_time, hangs) = each((0ms, false), (150ms, false), (900ms, false), (150ms, true))
    pause = 50ms * each(0..10)
    for key, moves in Map.of_pairs([("w", 1), ("u", 0)]) {
      scenarios.set_disk_fault(:slow(sync_time), optional: true)
      game.type_text(key)
      wait(pause)
      if hangs {
        scenarios.set_disk_fault(:stalled("home/.grit-sack"), optional: true)
      }

      suspend(game)
      scenarios.set_disk_fault(:ok)
      expect not is_anyone_saving()
      is_saved = saved_progress().play(4)?.present.moves.size == moves

      game.signal(:cont)
      wait(50ms)
      is_warned = screen_of(game).text.contains(unsaved)
      expect (is_saved or is_warned) and (hangs or not is_warned)
      wait(1s)
      expect saved_progress().play(4)?.present.moves.size == moves
    }

    quit(game)
  })
}

test "Ctrl-Z leaves the list open, and drops the question about clearing" with scenarios {
  at_home(() => {
    game = open("4")
    suspend(game, "wamx")
    game.signal(:cont)
    wait(50ms)
    back = screen_of(game)
    expect back.chosen() == "> 4 Brake Street par 9 started" and back.question() is none
    expect press(game, "x").question() == "Press x again to clear Brake Street."
    expect press(game, "m").has_moves(4, 2)
    quit(game)
  })
}
