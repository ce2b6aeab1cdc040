// Everyone is seen to move a square at a time, and no neighbor is ever seen on ice.
import ./atlas
import ./board { TestTown, TiplessKey, sampler_page, test_page }
import ./helpers { at, puzzle_of }
import ./screen { Input, Player, Screen, practice }

// Checks any frame by what's on the screen alone, as a player would judge it.
fn expect_nobody_slips(seen: Screen, sack: Size) {
  squares = seen.squares()
  for square in squares {
    for initial in square.people {
      expect square.floor is '*' | '=' | 'B' and seen.sightings(initial) == [square.spot]
      expect squares.any(home => home.door == "{initial}✓")
    }
  }

  for line in seen.sidebar.filter(it => it.ends_with("at the bakery")) {
    expect squares.any(square => square.floor == 'B' and square.people.has(line.char_list()[0]))
  }

  expect seen.caretakers().size == 1
  expect seen.sidebar[0] == "Scoops: {sack - seen.map().count("*")}"
}

// Someone who isn't seen out of doors is at home.
fn whereabouts(seen: Screen) -> List<Spot> {
  seen.squares().filter(square => square.floor == 'H').map(home => {
    seen.sightings(home.door.char_list()[0]).first() else home.spot
  })
}

// Lets time pass a frame at a time. Nobody may slip, or skip a square.
fn watch(edit player: Player, max_frames: Size) {
  var before = player.look()
  for _ in 0..max_frames {
    expect_nobody_slips(before, player.state.page.puzzle.scoops)
    player.session.advance(player.session.next_timeout() else return)
    after = player.look()
    expect before.caretakers()[0].distance(after.caretakers()[0]) <= 1
    for index, spot in whereabouts(before) { expect spot.distance(whereabouts(after)[index]) <= 1 }
    before = after
  }

  expect_nobody_slips(before, player.state.page.puzzle.scoops)
}

test "a slide is shown square by square, and the grit falls at its end" {
  var player = Player(practice())
  player.session.send_keys("w")
  for y in [1, 0] {
    expect player.look().text.contains("Scoops: 3") and player.state.shown_caretaker().y == y
    player.session.advance(slide_pace)
  }

  expect player.look().text.contains("Scoops: 2")
}

test "she's seen on each square of a slide, with no arrows, and the patch falls at its end" {
  var player = Player(sampler_page())
  _ = player.play("w")
  player.session.send_keys("d")
  for x in 1..=4 {
    seen = player.look()
    expect seen.caretakers() == [at(x, 0)] and seen.map().count("*") == 1
    expect seen.squares().all(square => square.landing is none)
    player.session.advance(player.session.next_timeout() else panic("she's still sliding"))
  }

  expect player.look().rows[0][4].floor == '*'
}

test "the visit isn't ticked, nor the win announced, until she's seen to stop" {
  var player = Player(practice())
  _ = player.play("d")
  player.session.send_keys("d")
  expect player.look().message == "Mind the ice." and not player.look().text.contains("✓")
  expect player.play("").message.starts_with("Warm bread")
}

test "a neighbor is on the way while walking, and then needs a path, even if the sack is empty" {
  var player = Player(screen.practice_page(puzzle_of("B..H =.#. ====", each(1, 2), "DDRRRU")))
  player.session.send_keys("d")
  while player.look().sidebar.last() == "Ada not visited" { player.session.advance(slide_pace) }
  expect player.look().sidebar.last() == "Ada on the way"
  expect player.play("").sidebar.last() == "Ada needs a path"
}

test "in each town, neighbors walk a square at a time on grit and shelter, at any pace of play" {
  set_time_limit(120s)
  page = test_page(each(0..=16))
  frames_per_move = each(0, 3, 1000)
  var player = Player(page)
  for direction in page.puzzle.solution {
    player.session.send_keys(screen.arrow_key(direction))
    watch(edit player, frames_per_move)
  }

  watch(edit player, 1000)
  expect whereabouts(player.look()).all(spot => spot == page.puzzle.town.bakery)
}

test "nobody slips in any town, however moves and frames interleave" (
  number: TestTown,
  skipped: u8,
  keys: List<(TiplessKey, u8)>,
) {
  set_time_limit(120s)
  page = test_page(number)
  var player = Player(page)

  // Random moves seldom bring anyone out, so this begins partway through the solution.
  solution = page.puzzle.solution
  for direction in solution[..solution.size - 1 - skipped % solution.size] {
    player.state.step(direction)
  }

  for (key, frames) in keys.first_items(20) {
    player.send(key)
    watch(edit player, frames % 16)
  }
}

test "however keys and time interleave, neighbors are shown at home or on safe ground" (
  inputs: List<Input>,
  skipped: u8,
) {
  var player = Player(atlas.page(4))
  solution = copy player.state.page.puzzle.solution
  for direction in solution.first_items(skipped % 10) { player.state.step(direction) }
  for input in inputs.first_items(30) {
    player.send(input)
    _ = player.look()
    shown = player.state.shown_position()
    for neighbor in player.state.animation.neighbors {
      is_safe = shown.visited.has(neighbor.house)
        and shown.has_footing(player.state.page.puzzle.town, neighbor.spot())
      expect neighbor.spot() == neighbor.house or is_safe
    }
  }
}
