import ./atlas
import ./footpaths
import ./helpers { moves_of, puzzle_of }
import ./screen { Player, message_after, screen_after }
import ./town { Town }

fn game_after(moves: Str) -> Game {
  var attempt = Game.new(puzzle_of("B=.H ..##", 1, "RR"))
  for direction in moves_of(moves) { expect attempt.step(direction) }

  attempt
}

test "on the recorded solution, the tip is its next move" {
  expect for_game(game_after(each("", "R")), max_searched: 0) == :go(:right)
}

test "after a harmless detour, the tip goes on from there" {
  expect for_game(game_after("RL")) == :go(:right)
}

test "after a wasted scoop, the tip says how far to go back" {
  expect for_game(game_after("RDL")) == :dead_end(2)
  expect for_game(game_after("D")) == :dead_end(1)
}

test "a search that gives up doesn't call it a dead end" {
  expect for_game(game_after("RL"), max_searched: 0) == :unsure(1)
}

// Chapel Bank, from the tour.
fn hillside() -> Game {
  Game.new(puzzle_of("....... ...H... ^^^^^^^ ..#.B.H ....#.. ...=...", 4, "RDLUDRULL"))
}

test "doing as the tips say always leads to a win" (moves: List<Direction>, is_hurried: Bool) {
  var attempt = hillside()
  for direction in moves.first_items(12) {
    if not attempt.is_won() { _ = attempt.step(direction) }
  }

  for _ in 0..50 {
    if attempt.is_won() { break }
    match for_game(attempt, max_searched: if is_hurried { 20 } else { max_positions }) {
      :go(direction) => expect attempt.step(direction)
      :dead_end(undos) | :unsure(undos) => for _ in 0..undos { expect attempt.undo() }
    }
  }

  expect attempt.is_won()
}

// Tries every position that can be reached, with no limit and none of the solver's shortcuts.
fn can_be_won(streets: Town, from: Position) -> Bool {
  var waiting: List<Position> = [from], seen = Set.of([from])
  while waiting.pop() is some(current) {
    if footpaths.is_won(streets, current) { return true }
    for direction in Direction.all {
      next = current.after(streets, direction) else continue
      if seen.add(next) { waiting.push(next) }
    }
  }

  false
}

type SmallTown = Int where 1 <= it <= 8

// She makes some of the recorded moves, and then her own.
fn wandered(number: SmallTown, recorded: u8, moves: [Direction]) -> Game {
  var attempt = Game.new(atlas.page(number).puzzle)
  solution = copy attempt.puzzle.solution
  for direction in solution.first_items(recorded % 4) + moves.first_items(30) {
    if attempt.step(direction) and attempt.is_won() { expect attempt.undo() }
  }

  attempt
}

test "the town can be won after a tip's undos, and not after fewer" (
  number: SmallTown,
  recorded: u8,
  moves: List<Direction>,
) {
  var attempt = wandered(number, recorded, moves)
  match for_game(attempt) {
    :go(direction) => expect attempt.step(direction)
    :dead_end(undos) => for _ in 0..undos {
      expect not can_be_won(attempt.puzzle.town, attempt.position) and attempt.undo()
    }
    :unsure(_) => panic("no search is too large in these towns")
  }

  expect can_be_won(attempt.puzzle.town, attempt.position)
}

test "whatever the limit on a search, the undos end at the latest tip that names a direction" (
  number: SmallTown,
  recorded: u8,
  moves: List<Direction>,
  max_searched: u8,
) {
  var attempt = wandered(number, recorded, moves)
  if for_game(attempt, max_searched) is :dead_end(undos) | :unsure(undos) {
    for _ in 0..undos {
      expect for_game(attempt, max_searched) is not :go(_) and attempt.undo()
    }
  }

  expect for_game(attempt, max_searched) is :go(_)
}

fn is_on_track(attempt: Game) -> Bool {
  attempt.puzzle.replay().first_items(attempt.moves.size + 1) == attempt.past + [attempt.position]
}

test "a tip that has searched all that it may goes back to the recorded solution" (
  number: SmallTown,
  recorded: u8,
  moves: List<Direction>,
) {
  var attempt = wandered(number, recorded, moves)
  if for_game(attempt, max_in_all: 0) is :dead_end(undos) {
    for _ in 0..undos { expect not is_on_track(attempt) and attempt.undo() }
    expect is_on_track(attempt)
  }
}

test "t gives a tip, or says how far to undo" {
  page = screen.practice_page(puzzle_of("B=.H ..##", 1, "RR"))
  expect screen_after("t").contains("Try right")
  expect message_after(page, "t") == "Try right →"
  expect message_after(page, "st")
    == "There's no way to win from here. Undo 1 move to get back on track."
  expect message_after(page, "dsat").contains("Undo 2 moves")
  expect message_after(page, "ddt") == message_after(page, "dd")
}

test "a tip asks to undo only as far as the mistake" {
  (number, keys, undos, words, then) = each(
    (4, "wawssdw", 1, "1 move", "Try right →"),
    (4, "wawssdwdada", 5, "5 moves", "Try right →"),
    (16, "asadwsaadsas", 5, "5 moves", "Try down ↓"),
  )
  var player = Player(atlas.page(number))
  expect player.play("{keys}t").message
    == "There's no way to win from here. Undo {words} to get back on track."
  expect player.play("u".repeat(undos) + "t").message == then
}

test "a tip goes by the present attempt alone" {
  expect message_after(atlas.page(4), each("wawssdwdadatrwawssdwt", "wawssdwrtut"))
    == message_after(atlas.page(4), "wawssdwt")
  expect message_after(atlas.page(4), "wawssdwtrt") == "Try left ←"
}

test "a tip that's asked for again is the same, until a move, an undo or a restart" {
  page = screen.practice_page(puzzle_of("B=.H ..##", 1, "RR"))
  keys = each("", "s", "d", "u", "r")
  expect message_after(page, "st{keys}t") == message_after(page, "s{keys}t")
}

test "following the tips wins a town at par, in a terminal of 80 by 24" {
  set_time_limit(120s)
  var player = Player(atlas.page(each(1..=19)))
  expect player.look().text.words().list().join(" ").contains(player.state.page.advice)
  for _ in player.state.page.puzzle.solution {
    player.session.send_keys("t")
    shown = player.look().text
    direction =
      Direction.all.first_where(way => shown.contains("Try {way.name}")) else panic("no tip")
    player.send(:slide(direction))
  }

  shown = player.play("").text
  expect shown.contains("not a step wasted")
  expect shown.count("at the bakery") == player.state.page.puzzle.town.houses.size
}
