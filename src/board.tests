// These read the board from the screen, and set it beside what the rules say.
import ./atlas { Page }
import ./footpaths
import ./game { Game }
import ./helpers { at, puzzle_of }
import ./screen { Player, Screen }
import ./town { Ground }

// It has every kind of square, which no town of the tour does.
const sampler = "..v..# .<.>.. ..^... B=.H.="

fn sampler_page() -> Page { screen.practice_page(puzzle_of(sampler, 5, "RR")) }

test "each square is drawn as its map has it, with slopes pointing uphill" {
  var player = Player(sampler_page())
  expect player.look().map() == sampler
}

test "every patch is drawn where she stopped, and undo takes it away" {
  var player = Player(sampler_page())
  expect player.play("wdsa").map() == "*.v.*# .<.>.. ..^... B=.H*="
  expect player.play("u").map() == "*.v.*# .<.>.. ..^... B=.H.="
}

test "an arrow marks where each slide would end, and there's none for a way that's blocked" {
  var player = Player(sampler_page())
  seen = player.play("w")
  expect seen.caretakers() == [at(0, 0)]
  expect seen.landings(:right) == [at(4, 0)] and seen.landings(:down) == [at(0, 3)]
  expect seen.landings(:up).is_empty() and seen.landings(:left).is_empty()
}

table symbol_for(ground: Ground) -> Char {
  :ice           => '.'
  :slope(:up)    => '^'
  :slope(:down)  => 'v'
  :slope(:left)  => '<'
  :slope(:right) => '>'
  :shelter       => '='
  :bakery        => 'B'
  :house         => 'H'
  :obstacle      => '#'
}

// Checks a screen on which everyone has stopped moving.
fn expect_board_shows(seen: Screen, model: Game) {
  (streets, now) = (model.puzzle.town, model.position)
  expect seen.rows.size == streets.height() and seen.rows[0].size == streets.width()
  for square in seen.squares() {
    floor = if now.grit.has(square.spot) { '*' } else { symbol_for(streets.ground(square.spot)) }
    is_hidden = square.spot == now.caretaker and not now.has_footing(streets, square.spot)
    expect square.floor == if is_hidden { '?' } else { floor }
  }

  expect seen.caretakers() == [now.caretaker]
  for direction in Direction.all {
    next = if model.is_won() { none } else { now.after(streets, direction) }
    expect seen.landings(direction) == if next is some(it) { [it.caretaker] } else { List<Spot>() }
  }

  for index, house in streets.houses {
    initial = "ABCD".char_list()[index]
    tick = if now.visited.has(house) { "✓" } else { "" }
    expect seen.rows[house.y][house.x].door == "{initial}{tick}"
    expect seen.sightings(initial) == footpaths.route(streets, now, house)[1..].last_items(1)
  }
}

// Town 0 is the sampler.
type TestTown = Int where 0 <= it <= 16

fn test_page(number: TestTown) -> Page {
  if number == 0 { sampler_page() } else { atlas.page(number) }
}

test "the board is true at each move of each town's solution, and of undoing it" {
  set_time_limit(120s)
  page = test_page(each(0..=16))
  var player = Player(page), model = Game.new(page.puzzle)
  for direction in page.puzzle.solution {
    expect model.step(direction)
    expect_board_shows(player.play(screen.arrow_key(direction)), model)
  }

  while model.undo() { expect_board_shows(player.play("u"), model) }
}

type Move = slide(Direction) | recorded | undo | restart

test "the board is true after any moves, in any town" (number: TestTown, moves: List<Move>) {
  set_time_limit(120s)
  page = test_page(number)
  var player = Player(page), model = Game.new(page.puzzle)
  for move in moves.first_items(30) {
    var keys = ""
    direction = match move {
      :slide(way) => way
      :recorded => page.puzzle.solution.get(model.past.size)
      :undo | :restart => none
    }

    if direction is some(way) {
      if not model.is_won() { _ = model.step(way) }
      keys = screen.arrow_key(way)
    }

    if move is :undo {
      _ = model.undo()
      keys = "u"
    }

    if move is :restart {
      model = Game.new(page.puzzle)
      keys = "r"
    }

    expect_board_shows(player.play(keys), model)
  }
}
