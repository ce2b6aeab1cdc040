// What to tell a player who asks for help.
import ./game { Game }
import ./grid { Direction }
import ./position { Position }
import ./solver { Solver }

// How many positions one search may see, and how many different ones a tip may have seen when it
// begins another. These keep a tip within about two seconds, and README.md gives them.
const max_positions = 300_000
const max_positions_in_all = 1_200_000

pub type Tip =
  | go(Direction)
  // The town can't be won from here, and this many undos lead back to the latest position from
  // which it's known that it can.
  | dead_end(undos: Size)
  // The same, when the search couldn't tell whether there's a way on.
  | unsure(undos: Size)

pub fn Tip.words(self) -> Text {
  match self {
    :go(direction) => "Try {direction.name} {direction.arrow}"
    :dead_end(undos) => "There's no way to win from here. Undo {undos.with_noun("move", "moves")} to get back on track."
    :unsure(undos) =>
      "It's hard to tell from here. Undo {undos.with_noun("move", "moves")} to get back on track."
  }
}

// A search that gives up is too slow to reach from the screen in a test.
expect Tip.unsure(3).words() == "It's hard to tell from here. Undo 3 moves to get back on track."

pub fn for_game(
  game: Game,
  max_searched: Size = max_positions,
  max_in_all: Size = max_positions_in_all,
) -> Tip {
  require not game.is_won()

  // The undos are of this attempt's moves.
  claim if result is :dead_end(undos) | :unsure(undos) { 1 <= undos <= game.moves.size }

  followed = moves_followed(game)
  if followed == game.moves.size { return :go(game.puzzle.solution[followed]) }
  var searches = Solver.new(game.puzzle.town)
  answer = searches.solve(game.position, max_searched)
  if answer is :solved(moves) { return :go(moves[0]) }

  // A position that's too large to search may come between two that are solved, so this can't
  // bisect. It needn't search the recorded solution, which is known to win.
  var tried: Set<Position> = Set.of([game.position]), kept = followed
  for index in reverse followed + 1..game.moves.size {
    if searches.size() > max_in_all { break }
    earlier = game.past[index]
    if tried.add(earlier) and searches.solve(earlier, max_searched) is :solved(_) {
      kept = index
      break
    }
  }

  undos = game.moves.size - kept
  if answer is :impossible { :dead_end(undos) } else { :unsure(undos) }
}

// How many of the player's first moves are those of the recorded solution.
fn moves_followed(game: Game) -> Size {
  claim result <= game.moves.size

  positions = game.past + [game.position]
  for index, direction in game.puzzle.solution {
    if index == game.moves.size
        or positions[index].after(game.puzzle.town, direction) != positions[index + 1] {
      return index
    }
  }

  game.puzzle.solution.size
}
