// What to tell a player who asks for help.
import ./game { Game }
import ./grid { Direction }
import ./solver

// This keeps a hint under a second or so.
const max_positions = 300_000

pub type Hint =
  | go(Direction)
  // The town can't be won from here, and this many undos lead back to the recorded solution.
  | dead_end(undos: Size)
  // The same, when the search couldn't tell whether there's a way on.
  | unsure(undos: Size)

pub fn for_game(game: Game, max_searched: Size = max_positions) -> Hint {
  require not game.is_won()

  followed = moves_followed(game)
  undos = game.past.size - followed
  if undos == 0 { return :go(game.puzzle.solution[followed]) }
  match solver.solve(game.puzzle.town, game.position, max_searched) {
    :solved(moves) => :go(moves[0])
    :impossible => :dead_end(undos)
    :gave_up => :unsure(undos)
  }
}

// How many of the player's first moves are those of the recorded solution.
fn moves_followed(game: Game) -> Size {
  positions = game.past + [game.position]
  for index, direction in game.puzzle.solution {
    if index == game.past.size
        or positions[index].after(game.puzzle.town, direction) != positions[index + 1] {
      return index
    }
  }

  game.puzzle.solution.size
}
