// A town, a sack and the recorded solution. There's no way to make one that can't be won.
import ./footpaths
import ./grid { Direction }
import ./position { Position }
import ./town { Town }

pub type Puzzle {
  pub readonly town: Town,
  pub readonly scoops: Size,
  pub readonly solution: List<Direction>,
}
  claim wins(@town, @scoops, @solution)

// Where these moves lead from the start, or none if one of them can't be made.
spec fn outcome(town: Town, scoops: Size, moves: [Direction]) -> Position? {
  last = moves.last() else return Position.start(town, scoops)
  before = try outcome(town, scoops, moves[..moves.size - 1])
  before.after(town, last)
}

// Whether each of these moves can be made in turn, and the town is won after the last.
spec fn wins(town: Town, scoops: Size, moves: [Direction]) -> Bool {
  end = outcome(town, scoops, moves) else return false
  every house in town.houses {
    end.visited.has(house) and footpaths.can_reach_bakery(town, end, house)
  }
}

// No later moves make up for one that can't be made.
proof fn stays_blocked(town: Town, scoops: Size, moves: [Direction], count: Size) {
  require count <= moves.size and outcome(town, scoops, moves[..count]) is none
  claim outcome(town, scoops, moves) is none

  if count < moves.size { stays_blocked(town, scoops, moves[..moves.size - 1], count) }
}

fn is_solution(town: Town, scoops: Size, moves: [Direction]) -> Bool {
  claim result == wins(town, scoops, moves)

  var current = Position.start(town, scoops)
  for done, direction in moves {
    invariant outcome(town, scoops, moves[..done]) == current

    current = current.after(town, direction) else {
      proof stays_blocked(town, scoops, moves, done + 1)
      return false
    }
  }

  footpaths.is_won(town, current)
}

// Returns none unless the solution wins the town.
pub fn Puzzle.of(take town: Town, scoops: Size, take solution: List<Direction>) -> Puzzle? {
  claim (result is not none) == wins(town, scoops, solution)
  claim if result is some(made) {
    made.town == town and made.scoops == scoops and made.solution == solution
  }

  if is_solution(town, scoops, solution) { Puzzle { town, scoops, solution } } else { none }
}

pub fn Puzzle.start(self) -> Position { Position.start(@town, @scoops) }

// Returns the starting position, and the one after each move of the solution.
pub fn Puzzle.replay(self) -> List<Position> {
  claim result.size == @solution.size + 1
  claim every done, reached in result { outcome(@town, @scoops, @solution[..done]) == reached }

  var positions: List<Position> = [@start()]
  for index, direction in @solution {
    positions.push(
      positions[index].after(@town, direction) else panic("a solution's moves can be made")
    )
  }

  positions
}
