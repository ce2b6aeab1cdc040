import ./atlas
import ./helpers { puzzle_of }
import ./screen { Input, Player, message_after, practice, screen_after }

test "the screen shows the town and the keys" {
  expect screen_after("").contains("BREAD")
  expect screen_after("").contains("quit")
  expect screen_after("").contains("Town 1: Practice")
}

test "the last visit wins, and then she stays put" {
  expect screen_after("d").contains("not visited")
  expect screen_after("dd").contains("at the bakery") and screen_after("dd").contains("Warm bread")
  expect screen_after("dda") == screen_after("dd")
}

test "a win is praised at par, and not a move over" {
  page = screen.practice_page(puzzle_of("B= =. H=", 0, "D"))
  expect message_after(page, each("s", "dus", "drs"))
    == "Warm bread for everyone, and not a step wasted! Press Enter for the next town."
  expect message_after(page, each("ds", "das", "dadads"))
    == "Warm bread for everyone! Press Enter for the next town."
}

test "the visit isn't ticked, nor the win announced, until she's seen to stop" {
  var player = Player(practice())
  _ = player.play("d")
  player.session.send_keys("d")
  expect player.look().message == "Mind the ice." and not player.look().text.contains("✓")
  expect player.play("").message.starts_with("Warm bread")
}

test "a neighbor is on the way while walking, and then needs a path, even if the sack is empty" {
  var player = Player(screen.practice_page(puzzle_of("B..H =.#. ====", each(1, 2), "DDRRRU")))
  player.session.send_keys("d")
  while player.look().sidebar.last() == "Ada not visited" { player.session.advance(slide_pace) }
  expect player.look().sidebar.last() == "Ada on the way"
  expect player.play("").sidebar.last() == "Ada needs a path"
}

test "she's told when a slope stops her or the sack is empty, and not otherwise" {
  page = screen.practice_page(puzzle_of("... B.> =.. H#.", 2, "D"))
  expect message_after(page, each("", "w", "a", "du", "dau")) == "Mind the ice."
  expect message_after(page, each("d", "dd")).starts_with("Too steep!")
  expect message_after(page, "wd").starts_with("The sack is empty")
}

test "a slide is shown square by square, and the grit falls at its end" {
  var player = Player(practice())
  player.session.send_keys("w")
  for y in [1, 0] {
    expect player.look().text.contains("Scoops: 3") and player.state.shown_caretaker().y == y
    player.session.advance(slide_pace)
  }

  expect player.look().text.contains("Scoops: 2")
}

test "a win in par is praised even after a tip" {
  expect message_after(atlas.page(3), "tawds").contains("not a step wasted")
}

test "however keys and time interleave, neighbors are shown at home or on safe ground" (
  inputs: List<Input>,
  skipped: u8,
) {
  var player = Player(atlas.page(4))
  solution = copy player.state.page.puzzle.solution
  for direction in solution.first_items(skipped % 10) { player.state.step(direction) }
  for input in inputs.first_items(30) {
    player.send(input)
    _ = player.look()
    shown = player.state.shown_position()
    for neighbor in player.state.animation.neighbors {
      is_safe = shown.visited.has(neighbor.house)
        and shown.has_footing(player.state.page.puzzle.town, neighbor.spot())
      expect neighbor.spot() == neighbor.house or is_safe
    }
  }
}
