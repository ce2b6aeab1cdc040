import ./app { App }
import ./helpers
import ./ledger { Contents }
import ./screen { Player }

test "the list has the tour, with each town's name, par and standing" {
  var player = Player(atlas.page(1))
  shown = player.play("dsnwrntnwunpm")
  expect shown.text.contains("Won: 1  Stars: 1") and shown.listed().size == 16
  expect shown.listed()[..4] == [
    "1 Frost Lane par 2 best 2 ★",
    "2 Two Porches par 6 started",
    "3 Run-Up Rise par 4 new",
    "> 4 Brake Street par 9 new",
  ]
  expect shown.listed()[15] == "16 Bakers' Summit par 24 new"
}

test "a win without a star counts only as won" {
  var player = Player(atlas.page(1))
  shown = player.play("dsnntawdsm")
  expect shown.text.contains("Won: 2  Stars: 1")
    and shown.chosen() == "> 3 Run-Up Rise par 4 best 4"
}

test "a later town is listed while I'm in it, or have moves, restarts or a best there" {
  set_time_limit(120s)
  page = atlas.page(40)
  won = page.puzzle.solution.map(direction => "{screen.arrow_key(direction)}").join("")
  (keys, standing) = each<(Text, Text?)>(
    ("", none),
    ("twu", none),
    ("w", "started"),
    ("wr", "started"),
    (won + "u".repeat(11), "best 11 ★"),
  )
  var player = Player(page)
  later = player.play("{keys}nm").listed()[16..]
  expect later.last() is some(row) and row.starts_with("> 41 Sleet Bank")
  expect later[..later.size - 1] == match standing {
    some(words) => ["40 Holly Terrace par 11 {words}"]
    none => List<Text>()
  }
}

test "the keys for up and down move the choice, which stops at the ends" {
  (up, down) = each(("\x1b[A", "\x1b[B"), ("w", "s"), ("k", "j"))
  var player = Player(atlas.page(2))
  expect player.play("m{down}").chosen() == "> 3 Run-Up Rise par 4 new"
  expect player.play(up.repeat(5)).chosen() == "> 1 Frost Lane par 2 new"
  expect player.play(down.repeat(20)).chosen() == "> 16 Bakers' Summit par 24 new"
  expect player.play("{up}\r").text.contains("Town 15: Almshouse Walk")
}

test "m and Esc go back, and so does Enter on the present town, even after a win" {
  var player = Player(atlas.page(1))
  before = player.play(each("d", "ds"))
  expect player.play(each("msm", "ms\x1b", "m\r")) == before
}

test "q quits from the list, and no other key plays behind it" {
  key = Char(u8(each(32..128)))
  var player = Player(atlas.page(3))
  before = player.play("aw")
  opened = player.play("m")
  expect (player.play("{key}") != opened) == "wskjmxWSKJMX".chars.has(key)
  expect player.session.has_quit() == (key is 'q' | 'Q')
  if key is not 'm' | 'M' | 'q' | 'Q' {
    expect player.play("m") == before and not player.state.is_tipped
  }
}

test "the choice stays in sight in a long list, or a short window" {
  set_time_limit(120s)
  var player = Player(atlas.page(16), each((80, 24), (54, 11)))
  for town in reverse 17..=60 { player.hear_of([helpers.play_of(town, "U")]) }
  _ = player.play("m")
  key = each("s", "\x1b[B")
  for town in 16..=60 {
    expect player.look().chosen() is some(row) and row.starts_with("> {town} {atlas.name(town)} ")
    expect player.look().text.contains("Won: 0") and not player.look().text.contains("…")
    _ = player.play(key)
  }

  expect player.play("w".repeat(59)).chosen() == "> 1 Frost Lane par 2 new"
}

test "x asks about the chosen town, and a second x clears it" {
  var player = Player(atlas.page(4)), fresh = Player(atlas.page(4))
  asked = player.play("waramx")
  expect asked.question() == "Press x again to clear Brake Street."
  expect asked.chosen() == "> 4 Brake Street par 9 started" and asked.text.contains("x clear")
  cleared = player.play("x")
  expect cleared.question() is none and cleared.chosen() == "> 4 Brake Street par 9 new"
  back = player.play("m")
  expect back == fresh.look() and back.sidebar[0] == "Scoops: 4"
  expect back.sidebar.has("Moves: 0 (par 9)")
  expect player.play("u").message == "There's nothing to undo."
}

test "the present town is cleared of its slide, its walkers, its remark and its last tip" {
  var player = Player(atlas.page(4)), fresh = Player(atlas.page(4))
  _ = player.play("wawssd")
  expect player.play(each("", "w", "wt", "wr") + "mxx" + each("m", "\r", "\x1b")) == fresh.look()
  expect player.play("t") == fresh.play("t")
}

test "clearing wipes out a tip, even in a town that's new" {
  var player = Player(atlas.page(3))
  expect player.play(each("tam", "tm", "tnmw") + each("x", "X")).question()
    == "Press x again to clear Run-Up Rise."
  expect player.play(each("x", "X") + "\rawds").best() == "4 ★"
}

test "clearing a town that I've won leaves its best and its star" {
  var player = Player(atlas.page(1))
  before = player.play(each("dsm", "dsnmw"))
  expect before.chosen() == "> 1 Frost Lane par 2 best 2 ★" and player.play("xx") == before
  back = player.play("\ru")
  expect back.message == "There's nothing to undo." and back.best() == "2 ★"
}

const wheel_down = "\x1b[<65;10;6M"
const click_on_town_2 = "\x1b[<0;10;4M\x1b[<0;10;4m"

// The arrows, Home, End, Page Up, Page Down, Delete, F1, Enter, Esc, Tab, Ctrl-X, Alt-X and a
// paste.
const special_keys: List<Text> = [
  "\x1b[A", "\x1b[B", "\x1b[C", "\x1b[D", "\x1b[H", "\x1b[F", "\x1b[5~", "\x1b[6~", "\x1b[3~",
  "\x1bOP", "\r", "\x1b", "\t", "\x18", "\x1bx", "\x1b[200~xx\x1b[201~",
]

test "any other key drops the question and does its usual job, and so does the mouse" {
  letters =
    List.filled_by(96, index => "{Char(u8(32 + index))}").filter(key => key is not "x" | "X")
  keys = letters + special_keys + [wheel_down, click_on_town_2]
  key = keys[each(0..keys.size)]

  // In the first town, up leaves the choice where it is.
  var asked = Player(atlas.page(1)), unasked = Player(atlas.page(1))
  expect asked.play("dmx{key}") == unasked.play("dm{key}")
  expect asked.session.has_quit() == (key is "q" | "Q")
  _ = asked.play(if asked.state.roster is none { "mx" } else { "x" })
  expect asked.state.memory == unasked.state.memory
}

test "the question outlasts a wait, a resize and news from another game" {
  var player = Player(atlas.page(4))
  _ = player.play("wamx")
  player.session.advance(1h)
  player.session.resize((60, 12))
  player.hear_of([helpers.play_of(2, "U")])
  expect player.look().question() == "Press x again to clear Brake Street."
  expect player.play("x").chosen() == "> 4 Brake Street par 9 new"
}

test "the question, the chosen row and the keys are all in sight, even under a warning" {
  set_time_limit(120s)
  var player = Player(atlas.page(1), each((80, 24), (54, 11)))
  for town in 17..=30 { player.hear_of([helpers.play_of(town, "U")]) }
  is_warned = each(false, true)
  player.state.hear(Contents { is_damaged: is_warned }, is_unsaved: is_warned, now: Moment.epoch())
  _ = player.play("m")
  for town in 1..=30 {
    before = player.look()
    asked = player.play("x")
    expect asked.question() == "Press x again to clear {atlas.name(town)}."
    expect asked.chosen() is some(row) and row.starts_with("> {town} ")
    expect asked.listed() == before.listed() and not asked.text.contains("…")
    expect asked.words().contains("↑ ↓ choose Enter go there x clear m or Esc back q quit")
    _ = player.play("s")
  }
}

type ListKey = x | up | down | wheel | unlisted | reopen | visit

table keys_of(key: ListKey) -> Str {
  :x        => "x"
  :up       => "w"
  :down     => "\x1b[B"
  :wheel    => wheel_down
  :unlisted => "u"
  :reopen   => "mxxm"
  :visit    => "\rm"
}

test "just the towns with two x running on their rows are cleared, and the rest are as they were" (
  keys: List<(ListKey, Bool)>,
) {
  set_time_limit(120s)
  var player = Player(atlas.page(1)), keeper = Player(atlas.page(1))
  played = "dsnwrwntnwappm"
  expect player.play(played) == keeper.play(played)

  // The extra presses of x make clearings common.
  var cleared = Set<Int>(), is_asked = false, was_on = 2
  for (other, is_x) in keys.first_items(30) {
    key: ListKey = if is_x { :x } else { other }
    shown = player.play(keys_of(key))
    town = shown.chosen()?.words().get(1)?.to_int() else panic("no town is chosen")
    if key is :x and is_asked { cleared.add(town) }
    is_asked = (key is :x and not is_asked) or (key is :wheel and is_asked and town == was_on)
    was_on = town
    expect (shown.question() is not none) == is_asked
  }

  for town in 1..=4 {
    found = App.resume(atlas.page(town), player.state.memory)
    kept = App.resume(atlas.page(town), keeper.state.memory)
    expected = if cleared.has(town) { App.new(atlas.page(town)) } else { copy kept }
    expect found.game == expected.game and found.abandoned == expected.abandoned
    expect found.is_tipped == expected.is_tipped
    expect found.memory.known.best(town) == kept.memory.known.best(town)
  }
}
