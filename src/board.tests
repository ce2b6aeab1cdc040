// These read the board and the words around it from the screen, and set them beside the rules.
import colors { ColorSupport }
import ./atlas { Page }
import ./footpaths
import ./game { Game }
import ./helpers { at, puzzle_of }
import ./screen { Keystroke, Player, Screen }
import ./town { Ground }

// It has every kind of square, which no town of the tour does.
const sampler = "..v..# .<.>.. ..^... B=.H.="

pub fn sampler_page() -> Page { screen.practice_page(puzzle_of(sampler, 5, "RR")) }

test "each square is drawn as its map has it, with slopes pointing uphill" {
  var player = Player(sampler_page())
  expect player.look().map() == sampler
}

test "every patch is drawn where she stopped, and undo takes it away" {
  var player = Player(sampler_page())
  expect player.play("wdsa").map() == "*.v.*# .<.>.. ..^... B=.H*="
  expect player.play("u").map() == "*.v.*# .<.>.. ..^... B=.H.="
}

test "an arrow marks where each slide would end, and there's none for a way that's blocked" {
  var player = Player(sampler_page())
  seen = player.play("w")
  expect seen.caretakers() == [at(0, 0)]
  expect seen.landings(:right) == [at(4, 0)] and seen.landings(:down) == [at(0, 3)]
  expect seen.landings(:up).is_empty() and seen.landings(:left).is_empty()
}

test "shelter can be seen on a terminal with 16 colors" {
  var player = Player(sampler_page())
  roof = player.runs_on(:ansi16).first_where(run => run.text.contains("╥")) else panic("no shelter")
  expect roof.style.color != roof.style.background
}

table symbol_for(ground: Ground) -> Char {
  :ice           => '.'
  :slope(:up)    => '^'
  :slope(:down)  => 'v'
  :slope(:left)  => '<'
  :slope(:right) => '>'
  :shelter       => '='
  :bakery        => 'B'
  :house         => 'H'
  :obstacle      => '#'
}

fn expect_board_shows(seen: Screen, model: Game) {
  (streets, now) = (model.puzzle.town, model.position)
  expect seen.rows.size == streets.height() and seen.rows[0].size == streets.width()
  for square in seen.squares() {
    floor = if now.grit.has(square.spot) { '*' } else { symbol_for(streets.ground(square.spot)) }
    is_hidden = square.spot == now.caretaker and not now.has_footing(streets, square.spot)
    expect square.floor == if is_hidden { '?' } else { floor }
  }

  expect seen.caretakers() == [now.caretaker]
  for direction in Direction.all {
    next = if model.is_won() { none } else { now.after(streets, direction) }
    expect seen.landings(direction) == if next is some(it) { [it.caretaker] } else { List<Spot>() }
  }

  for index, house in streets.houses {
    initial = "ABCD".char_list()[index]
    tick = if now.visited.has(house) { "✓" } else { "" }
    expect seen.rows[house.y][house.x].door == "{initial}{tick}"
    expect seen.sightings(initial) == footpaths.route(streets, now, house)[1..].last_items(1)
  }
}

fn expect_words_show(seen: Screen, model: Game, wins: [Size]) {
  (streets, now) = (model.puzzle.town, model.position)
  (moves, par) = (model.moves.size, model.puzzle.solution.size)
  var sidebar: List<Text> = ["Scoops: {now.scoops}"]
  sidebar.push(("● ".repeat(now.scoops) + "○ ".repeat(model.puzzle.scoops - now.scoops)).trim())
  sidebar.push("Moves: {moves} (par {par})")
  if wins.min() is some(best) {
    sidebar.push("Best: {best}" + if best == par { " ★" } else { "" })
  }

  for index, house in streets.houses {
    status = if not now.visited.has(house) {
      "not visited"
    } else if footpaths.is_connected(streets, now, house) {
      "at the bakery"
    } else {
      "needs a path"
    }

    sidebar.push("{["Ada", "Boris", "Cleo", "Dev"][index]} {status}")
  }

  expect seen.sidebar == sidebar
  expect seen.message.contains("Warm bread") == model.is_won()
  expect seen.message.contains("not a step wasted") == (model.is_won() and moves <= par)
}

// Checks a screen on which everyone has stopped moving. `wins` has the length of each win so far,
// none of them with a tip.
fn expect_screen_shows(seen: Screen, model: Game, wins: [Size] = []) {
  expect_board_shows(seen, model)
  expect_words_show(seen, model, wins)
}

// Town 0 is the sampler.
pub type TestTown = Int where 0 <= it <= 16

pub fn test_page(number: TestTown) -> Page {
  if number == 0 { sampler_page() } else { atlas.page(number) }
}

test "the screen is true at each move of each town's solution, and of undoing it" {
  set_time_limit(120s)
  page = test_page(each(0..=16))
  var player = Player(page), model = Game.new(page.puzzle), wins = List<Size>()
  for direction in page.puzzle.solution {
    expect model.step(direction)
    if model.is_won() { wins.push(model.moves.size) }
    expect_screen_shows(player.play(screen.arrow_key(direction)), model, wins)
  }

  while model.undo() { expect_screen_shows(player.play("u"), model, wins) }
}

test "nothing is drawn in its background's color, however few colors the terminal has" {
  set_time_limit(120s)
  page = test_page(each(0..=16))
  palette = each(ColorSupport.all)
  var player = Player(page)
  for keys in page.puzzle.solution.map(direction => "{screen.arrow_key(direction)}") + ["?"] {
    // Once as she sets off, and again when everyone has stopped.
    player.session.send_keys(keys)
    for run in player.runs_on(palette) { expect screen.is_legible(run) }
    _ = player.play("")
    for run in player.runs_on(palette) { expect screen.is_legible(run) }
  }
}

// A tip draws nothing on the board, and is slow to find in the larger towns.
pub type TiplessKey = Keystroke where it is not :tip

test "the screen is true after any moves, in any town" (number: TestTown, keys: List<TiplessKey>) {
  set_time_limit(120s)
  page = test_page(number)
  var player = Player(page), model = Game.new(page.puzzle)

  // The game as it was before each step that undo can take back.
  var history = List<Game>(), wins = List<Size>()
  for key in keys.first_items(30) {
    player.send(key)
    seen = player.play("")
    before = copy model
    if key.direction(model) is some(direction) and not model.is_won() { _ = model.step(direction) }

    if key is :restart { model = Game.new(page.puzzle) }
    if model != before { history.push(before) }
    if key is :undo and history.pop() is some(earlier) { model = earlier }
    if model.is_won() { wins.push(model.moves.size) }
    expect_screen_shows(seen, model, wins)
  }
}

test "a full bakery still shows its sign" {
  var player = Player(atlas.page(16))
  for direction in copy player.state.page.puzzle.solution { player.state.step(direction) }
  shown = player.play("").text
  expect shown.contains("BREAD") and shown.contains("AC▞DB")
}
