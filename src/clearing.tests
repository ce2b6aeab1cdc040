// Pressing x twice running in the list clears the chosen town, and nothing else.
import server/scenarios { wait, write_file }
import ./app { App }
import ./atlas
import ./helpers
import ./ledger { Contents }
import ./machine { at_home, open, press, quit, screen_of }
import ./screen { Player, down, unread, unsaved, up }

const wheel_down = "\x1b[<65;10;6M"
const click_on_town_2 = "\x1b[<0;10;4M\x1b[<0;10;4m"

// The arrows, Home, End, Page Up, Page Down, Delete, F1, Enter, Esc, Tab, Ctrl-X, Alt-X and a
// paste.
const special_keys: List<Text> = [
  "\x1b[A", "\x1b[B", "\x1b[C", "\x1b[D", "\x1b[H", "\x1b[F", "\x1b[5~", "\x1b[6~", "\x1b[3~",
  "\x1bOP", "\r", "\x1b", "\t", "\x18", "\x1bx", "\x1b[200~xx\x1b[201~",
]

test "x asks about the chosen town, and a second x clears it" {
  var player = Player(atlas.page(4)), fresh = Player(atlas.page(4))
  asked = player.play("waramx")
  expect asked.question() == "Press x again to clear Brake Street."
  expect asked.chosen() == "> 4 Brake Street par 9 started" and asked.text.contains("x clear")
  cleared = player.play("x")
  expect cleared.question() is none and cleared.chosen() == "> 4 Brake Street par 9 new"
  back = player.play("m")
  expect back == fresh.look() and back.sidebar[0] == "Scoops: 4"
  expect back.sidebar.has("Moves: 0 (par 9)")
  expect player.play("u").message == "There's nothing to undo."
}

test "the present town is cleared of its slide, its walkers, its remark and its last tip" {
  var player = Player(atlas.page(4)), fresh = Player(atlas.page(4))
  _ = player.play("wawssd")
  expect player.play(each("", "w", "wt", "wr") + "mxx" + each("m", "\r", "\x1b")) == fresh.look()
  expect player.play("t") == fresh.play("t")
}

test "clearing wipes out a tip, even in a town that's new" {
  var player = Player(atlas.page(3))
  expect player.play(each("tam", "tm", "tnmw") + each("x", "X")).question()
    == "Press x again to clear Run-Up Rise."
  expect player.play(each("x", "X") + "\rawds").best() == "4 ★"
}

test "clearing a town that I've won leaves its best and its star" {
  var player = Player(atlas.page(1))
  before = player.play(each("dsm", "dsnmw"))
  expect before.chosen() == "> 1 Frost Lane par 2 best 2 ★" and player.play("xx") == before
  back = player.play("\ru")
  expect back.message == "There's nothing to undo." and back.best() == "2 ★"
}

test "any key but x drops the question about clearing and does its usual job, as does the mouse" {
  letters =
    List.filled_by(96, index => "{Char(u8(32 + index))}").filter(key => key is not "x" | "X")
  keys = letters + special_keys + [wheel_down, click_on_town_2]
  key = keys[each(0..keys.size)]

  // In the first town, up leaves the choice where it is.
  var asked = Player(atlas.page(1)), unasked = Player(atlas.page(1))
  expect asked.play("dmx{key}") == unasked.play("dm{key}")
  expect asked.session.has_quit() == (key is "q" | "Q")
  _ = asked.play(if asked.state.roster is none { "mx" } else { "x" })
  expect asked.state.memory == unasked.state.memory
}

test "the question about clearing outlasts a wait, a resize and news from another game" {
  var player = Player(atlas.page(4))
  _ = player.play("wamx")
  player.session.advance(1h)
  player.session.resize((60, 12))
  player.hear_of([helpers.play_of(2, "U")])
  expect player.look().question() == "Press x again to clear Brake Street."
  expect player.play("x").chosen() == "> 4 Brake Street par 9 new"
}

test "the question, the chosen row and the keys are all in sight, even under a warning" {
  set_time_limit(120s)
  var player = Player(atlas.page(1), each((80, 24), (54, 11)))
  for town in 17..=30 { player.hear_of([helpers.play_of(town, "U")]) }
  is_warned = each(false, true)
  player.state.hear(Contents { is_damaged: is_warned }, is_unsaved: is_warned, now: Moment.epoch())
  _ = player.play("m")
  for town in 1..=30 {
    before = player.look()
    asked = player.play("x")
    expect asked.question() == "Press x again to clear {atlas.name(town)}."
    expect asked.chosen() is some(row) and row.starts_with("> {town} ")
    expect asked.listed() == before.listed() and not asked.text.contains("…")
    expect asked.words().contains("↑ ↓ choose Enter go there x clear m or Esc back q quit")
    _ = player.play("s")
  }
}

type ListKey = x | up | down | wheel | unlisted | reopen | visit

table keys_of(key: ListKey) -> Str {
  :x        => "x"
  :up       => "w"
  :down     => "\x1b[B"
  :wheel    => wheel_down
  :unlisted => "u"
  :reopen   => "mxxm"
  :visit    => "\rm"
}

test "just the towns with two x running on their rows are cleared, and the rest are as they were" (
  keys: List<(ListKey, Bool)>,
) {
  set_time_limit(120s)
  var player = Player(atlas.page(1)), keeper = Player(atlas.page(1))
  played = "dsnwrwntnwappm"
  expect player.play(played) == keeper.play(played)

  // The extra presses of x make clearings common.
  var cleared = Set<Int>(), is_asked = false, was_on = 2
  for (other, is_x) in keys.first_items(30) {
    key: ListKey = if is_x { :x } else { other }
    shown = player.play(keys_of(key))
    town = shown.chosen()?.words().get(1)?.to_int() else panic("no town is chosen")
    if key is :x and is_asked { cleared.add(town) }
    is_asked = (key is :x and not is_asked) or (key is :wheel and is_asked and town == was_on)
    was_on = town
    expect (shown.question() is not none) == is_asked
  }

  for town in 1..=4 {
    found = App.resume(atlas.page(town), player.state.memory)
    kept = App.resume(atlas.page(town), keeper.state.memory)
    expected = if cleared.has(town) { App.new(atlas.page(town)) } else { copy kept }
    expect found.history == expected.history
    expect found.memory.known.best(town) == kept.memory.known.best(town)
  }
}

test "a question that's dropped or quit clears nothing, and nor does x outside the list"
    with scenarios {
  at_home(() => {
    first = open("4")
    asked = press(first, "wamx")
    expect asked.question() == "Press x again to clear Brake Street."
    expect asked.chosen() == "> 4 Brake Street par 9 started"
    moved = press(first, up)
    expect moved.question() is none and moved.chosen() == "> 3 Run-Up Rise par 4 new"
    expect press(first, "{down}x") == asked
    expect press(first, "u").question() is none and press(first, "x") == asked
    back = press(first, "m")
    expect back.has_moves(4, 2) and back.sidebar.has("Scoops: 3") and press(first, "xx") == back
    quit(first, "mx")

    game = open()
    expect screen_of(game).has_moves(4, 2)
    quit(game)
  })
}

test "a cleared town past the tour is listed until the list is closed" with scenarios {
  set_time_limit(120s)
  at_home(() => {
    first = open("40")
    expect press(first, "wrnm").listed().size == 18
    cleared = press(first, "{up}xx")
    expect cleared.listed().size == 18 and cleared.chosen() == "> 40 Holly Terrace par 11 new"
    expect press(first, "m").has_moves(41, 0)
    rows = press(first, "m").listed()
    expect rows == cleared.listed()[..16] + ["> 41 Sleet Bank par 11 new"]
    quit(first)

    game = open()
    expect screen_of(game).has_moves(41, 0) and press(game, "m").listed() == rows
    expect press(game, "mp").has_moves(40, 0) and screen_of(game).sidebar.has("Scoops: 8")
    expect press(game, "u").message == "There's nothing to undo."
    quit(game)
  })
}

test "a clearing survives a kill, and doesn't change the town that I was last in" with scenarios {
  at_home(() => {
    first = open("2")
    expect press(first, "wnawnwam{up}").chosen() == "> 3 Run-Up Rise par 4 started"
    first.type_text("xx")
    wait(1s)
    first.signal(:kill)

    game = open()
    shown = screen_of(game)
    expect shown.has_moves(4, 2)
    expect not shown.text.contains(unread) and not shown.text.contains(unsaved)
    expect press(game, "m").listed()[1..4] == [
      "2 Two Porches par 6 started",
      "3 Run-Up Rise par 4 new",
      "> 4 Brake Street par 9 started",
    ]
    quit(game)
  })
}

test "if nothing can be saved, a clearing lasts until I quit" with scenarios {
  at_home(() => {
    write_file("home/.grit-sack", "mine")
    game = open("4")
    shown = press(game, "wanm{up}xx\r")
    expect shown.has_moves(4, 0) and shown.sidebar.has("Scoops: 4") and shown.text.contains(unsaved)
    quit(game)
    expect scenarios.read_file("home/.grit-sack") == "mine"
  })
}

test "a cleared town's best and star outlast the game" with scenarios {
  at_home(() => {
    quit(open("1"), "dsmxx")
    game = open()
    expect screen_of(game).has_moves(1, 0) and screen_of(game).best() == "2 ★"
    quit(game)
  })
}

test "a won town past the tour keeps its best, its star and its row when it's cleared"
    with scenarios {
  set_time_limit(120s)
  at_home(() => {
    first = open("40")
    expect press(first, "swwdaawssaw").best() == "11 ★"
    expect press(first, "mxxm").has_moves(40, 0) and screen_of(first).best() == "11 ★"
    quit(first, "n")

    game = open()
    rows = press(game, "m").listed()
    expect rows.size == 18 and rows[16] == "40 Holly Terrace par 11 best 11 ★"
    quit(game)
  })
}

test "a town that another game is in stays cleared, unless that game plays on" with scenarios {
  at_home(() => {
    (player, clearer) = (open("3"), open("4"))
    _ = press(player, "aw")
    expect press(clearer, "wm{up}").chosen() == "> 3 Run-Up Rise par 4 started"
    _ = press(clearer, "xx")
    expect screen_of(player).has_moves(3, 2)
    (keys, moves) = each(("", 0), ("d", 3))
    quit(player, keys)
    quit(clearer)

    game = open()
    expect screen_of(game).has_moves(4, 1) and press(game, "p").has_moves(3, moves)
    quit(game)
  })
}

test "games that clear and play at the same moment lose none of it" with scenarios {
  set_time_limit(120s)
  at_home(() => {
    quit(open("1"), "dnwna")
    games = [open("1"), open("3"), open("4")]
    simulate(only: [], () => {
      for index, game in games { game.type_text(["mxxq", "mwxxq", "wq"][index]) }
      for game in games { expect game.wait_for_exit(1m) == 0 }
    })

    game = open("1")
    expect press(game, "m").listed()[..4] == [
      "> 1 Frost Lane par 2 new",
      "2 Two Porches par 6 new",
      "3 Run-Up Rise par 4 started",
      "4 Brake Street par 9 started",
    ]
    quit(game)
  })
}
