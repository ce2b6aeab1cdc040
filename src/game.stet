// A puzzle and the moves that have been made in it, which can be undone.
import ./footpaths
import ./grid { Direction }
import ./position { Position }
import ./puzzle { Puzzle }
import ./town { Town }

pub type Game {
  pub readonly puzzle: Puzzle,
  pub readonly position: Position,
  // The position before each move so far.
  pub readonly past: List<Position> = [],
  // Count the moves by this list, and use `past` only for its positions.
  pub readonly moves: List<Direction> = [],
}
  // Every scoop that she set out with is in the sack or on the ground, however she moves and
  // undoes.
  claim @position.scoops + @position.grit.size == @puzzle.scoops
  claim every earlier in @past { earlier.scoops + earlier.grit.size == @puzzle.scoops }

  // The rules are proved of one move, and this says that nothing but moves has changed the game.
  claim is_start(@puzzle, @past.first() else @position)
  claim @moves.size == @past.size
  claim every i in 1..@past.size { @past[i - 1].after(@puzzle.town, @moves[i - 1]) == @past[i] }
  claim if @past.last() is some(before) {
    before.after(@puzzle.town, @moves[@past.size - 1]) == @position
  }

  // She's never inside a wall, and no scoop is wasted on a wall, on shelter or on another patch.
  claim is_sound(@puzzle.town, @position)
  claim every earlier in @past { is_sound(@puzzle.town, earlier) }

spec fn is_start(puzzle: Puzzle, position: Position) -> Bool {
  position.caretaker == puzzle.town.bakery
    and position.scoops == puzzle.scoops
    and position.grit.is_empty()
    and position.visited.is_empty()
}

spec fn is_sound(town: Town, position: Position) -> Bool {
  town.ground(position.caretaker) is not :house | :obstacle and every i, patch in position.grit {
    town.ground(patch) is :ice | :slope(_) and every j in 0..i { position.grit[j] != patch }
  }
}

pub spec fn Game.stops_at_win(self) -> Bool {
  every earlier in @past { not footpaths.is_won(@puzzle.town, earlier) }
}

pub spec fn Game.is_played_by(self, puzzle: Puzzle, moves: [Direction]) -> Bool {
  @puzzle == puzzle and @moves == moves and @stops_at_win()
}

pub fn Game.new(take puzzle: Puzzle) -> Game {
  claim result.puzzle == puzzle and result.moves.is_empty()

  Game { position: puzzle.start(), puzzle }
}

// Plays these moves from the start. Returns none if one of them can't be made, or comes after a
// win.
pub fn Game.replay(take puzzle: Puzzle, moves: [Direction]) -> Game? {
  claim if result is some(played) { played.is_played_by(old puzzle, moves) }

  // A game's moves give back that very game, with all that undo can reach.
  claim every original: Game {
    if original.is_played_by(old puzzle, moves) { result == original }
  }

  var played = Game.new(copy puzzle)
  for done, direction in moves {
    // The moves so far give a real game, which is the beginning of any game that has them all.
    invariant played.is_played_by(puzzle, moves[..done])
    invariant every original: Game {
      if original.is_played_by(puzzle, moves) {
        played.past == original.past[..done]
          and played.position == (original.past.get(done) else original.position)
      }
    }

    if played.is_won() or not played.step(direction) { return none }
  }

  played
}

pub fn Game.is_won(self) -> Bool {
  claim result == every house in @puzzle.town.houses {
    @position.visited.has(house) and footpaths.can_reach_bakery(@puzzle.town, @position, house)
  }

  footpaths.is_won(@puzzle.town, @position)
}

// Returns false if she can't move that way.
pub fn Game.step(edit self, direction: Direction) -> Bool {
  claim match (old @position).after(@puzzle.town, direction) {
    some(next) => result and @position == next and @past == old @past + [old @position]
    none => not result and @position == old @position and @past == old @past
  }

  claim @moves == if result { old @moves + [direction] } else { old @moves }
  claim @puzzle == old @puzzle

  next = @position.after(@puzzle.town, direction) else return false
  @past.push(replace(edit @position, next))
  @moves.push(direction)
  true
}

// Returns false if there's no move to take back.
pub fn Game.undo(edit self) -> Bool {
  claim result == not (old @past).is_empty()
  claim if result { @past + [@position] == old @past } else { self == old self }
  claim @puzzle == old @puzzle

  @position = @past.pop() else return false
  _ = @moves.pop()
  true
}

// Undo restores the whole game: the caretaker, the ice, the grit, the sack and the visits.
pub fn undo_restores(game: Game, direction: Direction) -> Bool {
  claim result

  var changed = copy game
  if changed.step(direction) { _ = changed.undo() }
  changed == game
}
