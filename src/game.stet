// One attempt at a puzzle, with its history.
import ./footpaths
import ./grid { Direction }
import ./position { Position }
import ./puzzle { Puzzle }

pub type Game {
  pub readonly puzzle: Puzzle,
  pub readonly position: Position,
  // The position before each move so far.
  pub readonly past: List<Position> = [],
}
  // Every scoop that she set out with is in the sack or on the ground, however she moves and
  // undoes.
  claim @position.scoops + @position.grit.size == @puzzle.scoops
  claim every earlier in @past { earlier.scoops + earlier.grit.size == @puzzle.scoops }

pub fn Game.new(take puzzle: Puzzle) -> Game { Game { position: puzzle.start(), puzzle } }

pub fn Game.is_won(self) -> Bool { footpaths.is_won(@puzzle.town, @position) }

// Returns false if she can't move that way.
pub fn Game.step(edit self, direction: Direction) -> Bool {
  claim match (old @position).after(@puzzle.town, direction) {
    some(next) => result and @position == next and @past == old @past + [old @position]
    none => not result and @position == old @position and @past == old @past
  }

  claim @puzzle == old @puzzle

  next = @position.after(@puzzle.town, direction) else return false
  @past.push(replace(edit @position, next))
  true
}

// Returns false if there's no move to take back.
pub fn Game.undo(edit self) -> Bool {
  claim result == not (old @past).is_empty()
  claim if result { @past + [@position] == old @past } else { self == old self }
  claim @puzzle == old @puzzle

  @position = @past.pop() else return false
  true
}

// Undo restores the whole game: the caretaker, the ice, the grit, the sack and the visits.
pub fn undo_restores(game: Game, direction: Direction) -> Bool {
  claim result

  var changed = copy game
  if changed.step(direction) { _ = changed.undo() }
  changed == game
}
