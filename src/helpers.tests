// Shorthand for the tests.
import ./grid { Spot }
import ./position { Position }
import ./puzzle { Puzzle }
import ./town { Town }

pub fn at(x: Int, y: Int) -> Spot { Spot { x, y } }

pub fn town_of(map: Str) -> Town {
  Town.parse(map) catch e { panic("bad map: {e}") }
}

// Returns the position after these moves, each of which has to be possible.
pub fn played(map: Str, scoops: Size, moves: Str) -> Position {
  town = town_of(map)
  var current = Position.start(town, scoops)
  for direction in grid.parse_moves(moves) else panic("bad moves") {
    current = current.after(town, direction) else panic("she can't go {direction}")
  }

  current
}

pub fn puzzle_of(map: Str, scoops: Size, solution: Str) -> Puzzle {
  moves = grid.parse_moves(solution) else panic("bad moves")
  Puzzle.of(town_of(map), scoops, moves) else panic("that doesn't solve it")
}
