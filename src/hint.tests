import ./atlas
import ./footpaths
import ./helpers { moves_of, puzzle_of }
import ./position { Position }
import ./town { Town }

fn game_after(moves: Str) -> Game {
  var attempt = Game.new(puzzle_of("B=.H ..##", 1, "RR"))
  for direction in moves_of(moves) { expect attempt.step(direction) }

  attempt
}

test "on the recorded solution, the hint is its next move" {
  expect for_game(game_after(each("", "R")), max_searched: 0) == :go(:right)
}

test "after a harmless detour, the hint goes on from there" {
  expect for_game(game_after("RL")) == :go(:right)
}

test "after a wasted scoop, the hint says how far to go back" {
  expect for_game(game_after("RDL")) == :dead_end(2)
  expect for_game(game_after("D")) == :dead_end(1)
}

test "a search that gives up doesn't call it a dead end" {
  expect for_game(game_after("RL"), max_searched: 0) == :unsure(1)
}

// Chapel Bank, from the tour.
fn hillside() -> Game {
  Game.new(puzzle_of("....... ...H... ^^^^^^^ ..#.B.H ....#.. ...=...", 4, "RDLUDRULL"))
}

test "doing as the tips say always leads to a win" (moves: List<Direction>, is_hurried: Bool) {
  var attempt = hillside()
  for direction in moves.first_items(12) {
    if not attempt.is_won() { _ = attempt.step(direction) }
  }

  for _ in 0..50 {
    if attempt.is_won() { break }
    match for_game(attempt, max_searched: if is_hurried { 20 } else { max_positions }) {
      :go(direction) => expect attempt.step(direction)
      :dead_end(undos) | :unsure(undos) => for _ in 0..undos { expect attempt.undo() }
    }
  }

  expect attempt.is_won()
}

// Tries every position that can be reached, with no limit and none of the solver's shortcuts.
fn can_be_won(streets: Town, from: Position) -> Bool {
  var waiting: List<Position> = [from], seen = Set.of([from])
  while waiting.pop() is some(current) {
    if footpaths.is_won(streets, current) { return true }
    for direction in Direction.all {
      next = current.after(streets, direction) else continue
      if seen.add(next) { waiting.push(next) }
    }
  }

  false
}

type SmallTown = Int where 1 <= it <= 8

// She makes some of the recorded moves, and then her own.
fn wandered(number: SmallTown, recorded: u8, moves: [Direction]) -> Game {
  var attempt = Game.new(atlas.page(number).puzzle)
  solution = copy attempt.puzzle.solution
  for direction in solution.first_items(recorded % 4) + moves.first_items(30) {
    if attempt.step(direction) and attempt.is_won() { expect attempt.undo() }
  }

  attempt
}

test "the town can be won after a tip's undos, and not after fewer" (
  number: SmallTown,
  recorded: u8,
  moves: List<Direction>,
) {
  var attempt = wandered(number, recorded, moves)
  match for_game(attempt) {
    :go(direction) => expect attempt.step(direction)
    :dead_end(undos) => for _ in 0..undos {
      expect not can_be_won(attempt.puzzle.town, attempt.position) and attempt.undo()
    }
    :unsure(_) => panic("no search is too large in these towns")
  }

  expect can_be_won(attempt.puzzle.town, attempt.position)
}

test "whatever the limit on a search, the undos end at the latest tip that names a direction" (
  number: SmallTown,
  recorded: u8,
  moves: List<Direction>,
  max_searched: u8,
) {
  var attempt = wandered(number, recorded, moves)
  if for_game(attempt, max_searched) is :dead_end(undos) | :unsure(undos) {
    for _ in 0..undos {
      expect for_game(attempt, max_searched) is not :go(_) and attempt.undo()
    }
  }

  expect for_game(attempt, max_searched) is :go(_)
}

fn is_on_track(attempt: Game) -> Bool {
  attempt.puzzle.replay().first_items(attempt.past.size + 1) == attempt.past + [attempt.position]
}

test "a tip that has searched all that it may goes back to the recorded solution" (
  number: SmallTown,
  recorded: u8,
  moves: List<Direction>,
) {
  var attempt = wandered(number, recorded, moves)
  if for_game(attempt, max_in_all: 0) is :dead_end(undos) {
    for _ in 0..undos { expect not is_on_track(attempt) and attempt.undo() }
    expect is_on_track(attempt)
  }
}
