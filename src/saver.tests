// Progress is saved as I play, without holding up the keys.
import io
import unix
import server/scenarios { wait }
import ./machine { at_home, open, press, quit, screen_of }
import ./screen { unread }

test "what was done a second ago survives a kill, a closed terminal or Ctrl-C" with scenarios {
  at_home(() => {
    first = open("2")
    first.type_text("naw")
    wait(1s)
    match each<unix.SignalKind?>(:kill, :hup, :term, none) {
      some(signal) => first.signal(signal)
      none => first.type_text("\x03")
    }

    expect first.wait_for_exit(5s) is not none
    game = open()
    expect screen_of(game).has_moves(3, 2)
    quit(game)
  })
}

test "a slow disk doesn't hold up the keys" with scenarios {
  at_home(() => {
    game = open("4")
    scenarios.set_disk_fault(:slow(2s))
    for index, key in "wawssdw".char_list() {
      game.type_text("{key}")
      expect scenarios.becomes_true(50ms, () => screen_of(game).has_moves(4, index + 1))
      wait(300ms)
    }

    scenarios.set_disk_fault(:ok)
    quit(game)
  })
}

test "a kill, a power cut or a failing disk during a save damages nothing" with scenarios {
  set_time_limit(120s)
  at_home(() => {
    quit(open("1"), "dsn")
    second = open()
    simulate(() => {
      second.type_text("w")
      wait(1s)
    })

    second.signal(:kill)
    game = open()
    expect screen_of(game).has_moves(2, 0) or screen_of(game).has_moves(2, 1)
    expect press(game, "p").best() == "2 ★" and not screen_of(game).text.contains(unread)
    quit(game)
  })
}

test "a command line that's refused saves nothing" with scenarios {
  at_home(() => {
    expect scenarios.run_command("3 4", has_terminal: true).exit_code == 2
    expect scenarios.main_host().run_function(() => io.list_names("home") catch e { panic("{e}") })
      == [".profile"]
  })
}
