// What each key does.
import server/scenarios
import ./atlas { Page }
import ./helpers { at, puzzle_of }
import ./machine { at_home, last_words, open, press, quit, screen_of }
import ./screen { Player, screen_after }

// She starts in the middle, and can slide each way.
fn crossroads() -> Page {
  screen.practice_page(puzzle_of("..... ..... ..B.. ..==. ...H.", 9, "DR"))
}

test "arrows, WASD and HJKL all slide" {
  expect screen_after("").contains("Scoops: 3")
  expect screen_after(each("\x1b[A", "w", "k")).contains("Scoops: 2")
}

test "each key slides her its own way" {
  (keys, end) = each(
    (["\x1b[A", "w", "k"], at(2, 0)),
    (["\x1b[B", "s", "j"], at(2, 3)),
    (["\x1b[D", "a", "h"], at(0, 2)),
    (["\x1b[C", "d", "l"], at(4, 2)),
  )
  var player = Player(crossroads())
  expect player.play(keys[each(0..3)]).caretakers() == [end]
}

test "n and p change the town, and so does Enter after a win" {
  expect screen_after(each("n", "dd\r", "nnp")).contains("Town 2: Two Porches")
  expect screen_after(each("p", "\r")) == screen_after("")
}

test "n stays in the last town that there is" with scenarios {
  set_time_limit(120s)
  at_home(() => {
    game = open("9223372036854775807")
    expect press(game, "wn").has_moves(Int.max_value(), 1)
    quit(game)
    expect last_words(game) == ["To come back to Lantern Rise, run: grit-sack 9223372036854775807"]
  })
}

test "q quits, and a key that isn't listed does nothing" {
  key = Char(u8(each(32..127)))
  var player = Player(crossroads())
  before = player.play("w")
  expect (player.play("{key}") != before) == "asdhjluzrtnmASDHJLUZRTNM?".chars.has(key)
  expect player.session.has_quit() == (key is 'q' | 'Q')
}

test "a capital does just what its small letter does, on every screen" {
  set_time_limit(120s)
  small = u8('a') + u8(each(0..26))
  var plain = Player(atlas.page(4), (70, 20)), locked = Player(atlas.page(4), (70, 20))
  keys = each("wa", "wam", "wamx", "wa?")
  expect locked.play(keys) == plain.play(keys)

  // It's pressed twice, since a second x has a job of its own.
  for _ in 0..2 {
    expect locked.play("{Char(small)}".upper_ascii()) == plain.play("{Char(small)}")
    expect locked.state.memory == plain.state.memory
    expect locked.session.has_quit() == plain.session.has_quit()
  }
}

test "the letters work with Caps Lock on" with scenarios {
  at_home(() => {
    game = open("4")
    expect press(game, "WA").has_moves(4, 2) and screen_of(game).sidebar.has("Scoops: 3")
    expect press(game, "U").has_moves(4, 1) and screen_of(game).sidebar.has("Scoops: 4")
    expect press(game, "MX").question() == "Press x again to clear Brake Street."
    moved = press(game, "W")
    expect moved.question() is none and moved.chosen() == "> 3 Run-Up Rise par 4 new"
    expect press(game, "SxX").chosen() == "> 4 Brake Street par 9 new"
    expect press(game, "M").has_moves(4, 0)
    game.type_text("?Q")
    expect game.wait_for_exit(5s) == 0
  })
}
