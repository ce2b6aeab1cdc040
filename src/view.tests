import ./atlas
import ./helpers { puzzle_of }
import ./ledger { Contents }
import ./screen { Input, Player, Screen, message_after, practice, screen_after, unread, unsaved }

test "the screen shows the town and the keys" {
  expect screen_after("").contains("BREAD")
  expect screen_after("").contains("quit")
  expect screen_after("").contains("Town 1: Practice")
}

test "the last visit wins, and then she stays put" {
  expect screen_after("d").contains("not visited")
  expect screen_after("dd").contains("at the bakery") and screen_after("dd").contains("Warm bread")
  expect screen_after("dda") == screen_after("dd")
}

test "a win is praised at par, and not a move over" {
  page = screen.practice_page(puzzle_of("B= =. H=", 0, "D"))
  expect message_after(page, each("s", "dus", "drs"))
    == "Warm bread for everyone, and not a step wasted! Press Enter for the next town."
  expect message_after(page, each("ds", "das", "dadads"))
    == "Warm bread for everyone! Press Enter for the next town."
}

test "the visit isn't ticked, nor the win announced, until she's seen to stop" {
  var player = Player(practice())
  _ = player.play("d")
  player.session.send_keys("d")
  expect player.look().message == "Mind the ice." and not player.look().text.contains("✓")
  expect player.play("").message.starts_with("Warm bread")
}

test "a neighbor is on the way while walking, and then needs a path, even if the sack is empty" {
  var player = Player(screen.practice_page(puzzle_of("B..H =.#. ====", each(1, 2), "DDRRRU")))
  player.session.send_keys("d")
  while player.look().sidebar.last() == "Ada not visited" { player.session.advance(slide_pace) }
  expect player.look().sidebar.last() == "Ada on the way"
  expect player.play("").sidebar.last() == "Ada needs a path"
}

test "she's told when a slope stops her or the sack is empty, and not otherwise" {
  page = screen.practice_page(puzzle_of("... B.> =.. H#.", 2, "D"))
  expect message_after(page, each("", "w", "a", "du", "dau")) == "Mind the ice."
  expect message_after(page, each("d", "dd")).starts_with("Too steep!")
  expect message_after(page, "wd").starts_with("The sack is empty")
}

test "a window that's too small says so" {
  expect screen_after("", (40, 8)).contains("needs a window")
}

test "the size that it asks for is just enough" {
  expect screen_after("", each((48, 11), (49, 10))).contains("49 by 11")
  var exact = Player(practice(), (49, 11)), roomy = Player(practice())
  expect exact.play("w").rows == roomy.play("w").rows
    and exact.look().sidebar == roomy.look().sidebar
}

test "the first town's advice is whole in a narrow window" {
  var player = Player(atlas.page(1), (59, 40))
  expect player.look().text.contains("where you stop.")
}

// Checks that the window has the whole of what a roomy one has, or else asks for a size that does.
fn expect_whole_or_refused(edit player: Player, size: (Int, Int), roomy: Screen) {
  player.session.resize(size)
  if player.look().words().cut_text("needs a window of ").1 is some(rest) {
    [columns, "by", rows, ..] = rest.replace(".", "").words().list() else panic("no size is given")
    asked = (columns.to_int() else panic("no width"), rows.to_int() else panic("no height"))
    expect (asked.0 > size.0 or asked.1 > size.1) and asked.0 <= 80 and asked.1 <= 24
    player.session.resize(asked)
  }

  expect player.look().words() == roomy.words() and player.look().rows == roomy.rows
}

test "no window cuts off any of a town's squares or words" {
  set_time_limit(120s)
  var player = Player(atlas.page(each(1..=19)), (120, 40))
  is_won = each(false, true)
  if is_won {
    for direction in copy player.state.page.puzzle.solution { player.state.step(direction) }
  }

  expect_whole_in_small_windows(edit player)
}

test "nor does a warning about the saved progress" {
  set_time_limit(120s)
  var player = Player(atlas.page(each(1, 2, 3, 13, 16, 19)), (120, 40))
  player.state.hear(Contents { is_damaged: true }, is_unsaved: true, now: Moment.epoch())
  expect_whole_in_small_windows(edit player)
  player.session.resize((80, 24))
  expect player.look().text.contains("BREAD")
  expect player.play(each("", "m")).text.contains("{unread} {unsaved}")
}

fn expect_whole_in_small_windows(edit player: Player) {
  roomy = player.play("")
  (board_columns, board_rows) = (5 * roomy.rows[0].size, 2 * roomy.rows.size)
  for columns in board_columns + 23..=80 {
    for rows in board_rows + 4..=board_rows + 7 {
      expect_whole_or_refused(edit player, (columns, rows), roomy)
    }
  }
}

test "a slide is shown square by square, and the grit falls at its end" {
  var player = Player(practice())
  player.session.send_keys("w")
  for y in [1, 0] {
    expect player.look().text.contains("Scoops: 3") and player.state.shown_caretaker().y == y
    player.session.advance(slide_pace)
  }

  expect player.look().text.contains("Scoops: 2")
}

test "a win in par is praised even after a tip" {
  expect message_after(atlas.page(3), "tawds").contains("not a step wasted")
}

test "a full bakery still shows its sign" {
  var player = Player(atlas.page(16))
  for direction in copy player.state.page.puzzle.solution { player.state.step(direction) }
  shown = player.play("").text
  expect shown.contains("BREAD") and shown.contains("AC▞DB")
}

test "the help fits the screen, and the game waits behind it" {
  expect screen_after("?").contains("Bare ice") and screen_after("?").contains("to go back")
  expect screen_after("?d" + each("?", "\x1b")) == screen_after("")
}

test "the help says that a restart can be undone" {
  var player = Player(practice())
  expect player.play("?").words().contains("a restart can be undone")
}

test "the help tells of the list, the saving and the star, without scrolling" {
  var player = Player(practice())
  expect player.play("?")
    .words()
    .contains(each("m lists the towns", "saved in ~/.grit-sack", "earns a ★."))
  expect screen_after("").contains("m list")
}

test "the help can be read to its end in a small window, and says how to go back" {
  expect screen_after("?", (59, 14)).contains("to go back")
  expect screen_after("?" + screen.arrow_key(:down).repeat(30), (59, 14)).contains("The bakery.")
}

type Columns = Int where 54 <= it <= 100
type Rows = Int where 11 <= it <= 30

// No town can be played in less than 54 by 11.
test "all of the help can be read in any window that has room for a town" (
  columns: Columns,
  rows: Rows,
) {
  var player = Player(practice(), (columns, rows)), pages = player.play("?").text
  for _ in 0..30 {
    shown = player.play(screen.arrow_key(:down)).text
    expect shown.contains("to go back")
    pages.add("\n{shown}")
  }

  expect not pages.contains("…")
  for word in screen_after("?", (120, 40)).words() { expect pages.contains(word) }
}

test "the help sets each picture beside its own words" {
  (picture, words) = each(
    (",@.", "You."),
    ("░▒░▒░", "Grit."),
    ("╥─╥─╥", "Shelter."),
    ("^ ^", "An icy slope"),
    ("▟█▙", "A tree."),
    ("▗▟█▙▖", "A house."),
    ("BREAD", "The bakery."),
  )
  expect screen_after("?").lines().any(line => {
    line.trim().strip_prefix(picture) is some(rest) and rest.trim().starts_with(words)
  })
}

test "however keys and time interleave, neighbors are shown at home or on safe ground" (
  inputs: List<Input>,
  skipped: u8,
) {
  var player = Player(atlas.page(4))
  solution = copy player.state.page.puzzle.solution
  for direction in solution.first_items(skipped % 10) { player.state.step(direction) }
  for input in inputs.first_items(30) {
    player.send(input)
    _ = player.look()
    shown = player.state.shown_position()
    for neighbor in player.state.neighbors {
      is_safe = shown.visited.has(neighbor.house)
        and shown.has_footing(player.state.page.puzzle.town, neighbor.spot())
      expect neighbor.spot() == neighbor.house or is_safe
    }
  }
}
