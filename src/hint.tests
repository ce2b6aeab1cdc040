import ./helpers { puzzle_of }

fn game_after(moves: Str) -> Game {
  var attempt = Game.new(puzzle_of("B=.H ..##", 1, "RR"))
  for direction in grid.parse_moves(moves) else panic("bad moves") {
    expect attempt.step(direction)
  }

  attempt
}

test "on the recorded solution, the hint is its next move" {
  expect for_game(game_after(each("", "R")), max_searched: 0) == :go(:right)
}

test "after a harmless detour, the hint goes on from there" {
  expect for_game(game_after("RL")) == :go(:right)
}

test "after a wasted scoop, the hint says how far to go back" {
  expect for_game(game_after("RDL")) == :dead_end(2)
  expect for_game(game_after("D")) == :dead_end(1)
}

test "a search that gives up doesn't call it a dead end" {
  expect for_game(game_after("RL"), max_searched: 0) == :unsure(1)
}

// Chapel Bank, from the tour.
fn hillside() -> Game {
  Game.new(puzzle_of("....... ...H... ^^^^^^^ ..#.B.H ....#.. ...=...", 4, "RDLUDRULL"))
}

test "doing as the tips say always leads to a win" (moves: List<Direction>, is_hurried: Bool) {
  var attempt = hillside()
  for direction in moves.first_items(12) {
    if not attempt.is_won() { _ = attempt.step(direction) }
  }

  for _ in 0..50 {
    if attempt.is_won() { break }
    match for_game(attempt, max_searched: if is_hurried { 20 } else { max_positions }) {
      :go(direction) => expect attempt.step(direction)
      :dead_end(undos) | :unsure(undos) => {
        // The last of the undos, and no earlier one, puts her back on the recorded solution.
        for _ in 0..undos { expect not is_on_track(attempt) and attempt.undo() }
        expect is_on_track(attempt)
      }
    }
  }

  expect attempt.is_won()
}

fn is_on_track(attempt: Game) -> Bool {
  attempt.puzzle.replay().first_items(attempt.past.size + 1) == attempt.past + [attempt.position]
}
