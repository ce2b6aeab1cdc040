// A town, a sack and the recorded solution. There's no way to make one that can't be won.
import ./footpaths
import ./grid { Direction }
import ./position { Position }
import ./town { Town }

pub type Puzzle {
  pub readonly town: Town,
  pub readonly scoops: Size,
  pub readonly solution: List<Direction>,
}
  claim is_solution(@town, @scoops, @solution)

// Whether each of these moves can be made in turn, and the town is won after the last.
fn is_solution(town: Town, scoops: Size, moves: [Direction]) -> Bool {
  var current = Position.start(town, scoops)
  for direction in moves { current = current.after(town, direction) else return false }
  footpaths.is_won(town, current)
}

// Returns none unless the solution wins the town.
pub fn Puzzle.of(take town: Town, scoops: Size, take solution: List<Direction>) -> Puzzle? {
  claim (result is not none) == is_solution(town, scoops, solution)

  if is_solution(town, scoops, solution) { Puzzle { town, scoops, solution } } else { none }
}

pub fn Puzzle.start(self) -> Position { Position.start(@town, @scoops) }

// Returns the starting position, and the one after each move of the solution.
pub fn Puzzle.replay(self) -> List<Position> {
  var positions: List<Position> = [@start()]
  for index, direction in @solution {
    positions.push(
      positions[index].after(@town, direction) else panic("a solution's moves can be made")
    )
  }

  positions
}
