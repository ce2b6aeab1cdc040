import server/scenarios
import ./helpers
import ./machine { at_home, open, press, quit, screen_of }
import ./screen { Player }

test "the list has the tour, with each town's name, par and standing" {
  var player = Player(atlas.page(1))
  shown = player.play("dsnwrntnwunpm")
  expect shown.text.contains("Won: 1  Stars: 1") and shown.listed().size == 16
  expect shown.listed()[..4] == [
    "1 Frost Lane par 2 best 2 ★",
    "2 Two Porches par 6 started",
    "3 Run-Up Rise par 4 new",
    "> 4 Brake Street par 9 new",
  ]
  expect shown.listed()[15] == "16 Bakers' Summit par 24 new"
}

test "a win without a star counts only as won" {
  var player = Player(atlas.page(1))
  shown = player.play("dsnntawdsm")
  expect shown.text.contains("Won: 2  Stars: 1")
    and shown.chosen() == "> 3 Run-Up Rise par 4 best 4"
}

test "a later town is listed while I'm in it, or have moves, restarts or a best there" {
  set_time_limit(120s)
  page = atlas.page(40)
  won = page.puzzle.solution.map(direction => "{screen.arrow_key(direction)}").join("")
  (keys, standing) = each<(Text, Text?)>(
    ("", none),
    ("twu", none),
    ("w", "started"),
    ("wr", "started"),
    (won + "u".repeat(11), "best 11 ★"),
  )
  var player = Player(page)
  later = player.play("{keys}nm").listed()[16..]
  expect later.last() is some(row) and row.starts_with("> 41 Sleet Bank")
  expect later[..later.size - 1] == match standing {
    some(words) => ["40 Holly Terrace par 11 {words}"]
    none => List<Text>()
  }
}

test "the keys for up and down move the choice, which stops at the ends" {
  (up, down) = each(("\x1b[A", "\x1b[B"), ("w", "s"), ("k", "j"))
  var player = Player(atlas.page(2))
  expect player.play("m{down}").chosen() == "> 3 Run-Up Rise par 4 new"
  expect player.play(up.repeat(5)).chosen() == "> 1 Frost Lane par 2 new"
  expect player.play(down.repeat(20)).chosen() == "> 16 Bakers' Summit par 24 new"
  expect player.play("{up}\r").text.contains("Town 15: Almshouse Walk")
}

test "m and Esc go back, and so does Enter on the present town, even after a win" {
  var player = Player(atlas.page(1))
  before = player.play(each("d", "ds"))
  expect player.play(each("msm", "ms\x1b", "m\r")) == before
}

test "q quits from the list, and no other key plays behind it" {
  key = Char(u8(each(32..128)))
  var player = Player(atlas.page(3))
  before = player.play("aw")
  opened = player.play("m")
  expect (player.play("{key}") != opened) == "wskjmxWSKJMX".chars.has(key)
  expect player.session.has_quit() == (key is 'q' | 'Q')
  if key is not 'm' | 'M' | 'q' | 'Q' {
    expect player.play("m") == before and not player.state.history.present.is_tipped
  }
}

test "the choice stays in sight in a long list, or a short window" {
  set_time_limit(120s)
  var player = Player(atlas.page(16), each((80, 24), (54, 11)))
  for town in reverse 17..=60 { player.hear_of([helpers.play_of(town, "U")]) }
  _ = player.play("m")
  key = each("s", "\x1b[B")
  for town in 16..=60 {
    expect player.look().chosen() is some(row) and row.starts_with("> {town} {atlas.name(town)} ")
    expect player.look().text.contains("Won: 0") and not player.look().text.contains("…")
    _ = player.play(key)
  }

  expect player.play("w".repeat(59)).chosen() == "> 1 Frost Lane par 2 new"
}

test "the list has what earlier games did" with scenarios {
  set_time_limit(120s)
  at_home(() => {
    quit(open("1"), "ds\rw")
    game = open("40")
    shown = press(game, "wnm")
    expect shown.text.contains("Won: 1  Stars: 1") and shown.listed().size == 18
    expect shown.listed()[..3]
      == ["1 Frost Lane par 2 best 2 ★", "2 Two Porches par 6 started", "3 Run-Up Rise par 4 new"]
    expect shown.listed()[16..] == ["40 Holly Terrace par 11 started", "> 41 Sleet Bank par 11 new"]
    expect press(game, "ru\x1b[A\r").has_moves(40, 1) and screen_of(game).sidebar.has("Scoops: 7")
    expect press(game, "m").listed().size == 17
    quit(game)
  })
}
