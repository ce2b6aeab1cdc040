import ./helpers { puzzle_of }

fn game_after(moves: Str) -> Game {
  var attempt = Game.new(puzzle_of("B=.H ..##", 1, "RR"))
  for direction in grid.parse_moves(moves) else panic("bad moves") {
    expect attempt.step(direction)
  }

  attempt
}

test "on the recorded solution, the hint is its next move" {
  expect for_game(game_after(each("", "R")), max_searched: 0) == :go(:right)
}

test "after a harmless detour, the hint goes on from there" {
  expect for_game(game_after("RL")) == :go(:right)
}

test "after a wasted scoop, the hint says how far to go back" {
  expect for_game(game_after("RDL")) == :dead_end(2)
  expect for_game(game_after("D")) == :dead_end(1)
}

test "a search that gives up doesn't call it a dead end" {
  expect for_game(game_after("RL"), max_searched: 0) == :unsure(1)
}
