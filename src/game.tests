import ./helpers { at, puzzle_of }

fn hillside() -> Puzzle { puzzle_of("B..>.# =..### H#####", 3, "D") }

test "undo turns grit back into ice, so a ruined climb works again" {
  var game = Game.new(hillside())
  for direction in [Direction.down, :right, :up, :left] { expect game.step(direction) }
  expect game.position.slide(game.puzzle.town, :right).end == at(2, 0)

  for _ in 0..4 { expect game.undo() }
  expect game.position == game.puzzle.start() and not game.undo()
  expect game.position.slide(game.puzzle.town, :right).end == at(4, 0)
}

test "undo retraces any moves, one at a time" (moves: List<Direction>) {
  var game = Game.new(hillside()), before = List<Game>()
  for direction in moves {
    earlier = copy game
    if game.step(direction) { before.push(earlier) }
  }

  for earlier in reverse before { expect game.undo() and game == earlier }
  expect not game.undo()
}

test "a game's moves play it again, whatever was undone" (steps: List<Direction?>) {
  var game = Game.new(puzzle_of("H..... ...#.. ..==.H ..B... ===...", 4, "LUDRULRRR"))
  for step in steps {
    if step is some(direction) and not game.is_won() {
      _ = game.step(direction)
    } else {
      _ = game.undo()
    }
  }

  expect Game.replay(game.puzzle, game.moves) == game
}

test "moves aren't played again if one can't be made, or comes after the win" {
  expect Game.replay(hillside(), [:down]) is some(game) and game.is_won()
  expect Game.replay(hillside(), [:left]) is none
  expect Game.replay(hillside(), [:down, :up]) is none
}
