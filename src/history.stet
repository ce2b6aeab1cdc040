// All that undo can reach in one town: the present attempt, and the ones that were restarted.
import ./game { Game }
import ./grid { Direction }
import ./progress { Play, SavedAttempt }
import ./puzzle { Puzzle }

// `is_tipped` is whether a tip has been given in it, even before moves that were undone.
pub data Attempt { game: Game, is_tipped: Bool = false }

pub fn Attempt.saved(self) -> SavedAttempt {
  SavedAttempt { moves: @game.moves, is_tipped: @is_tipped }
}

pub type History {
  pub readonly present: Attempt,
  // The attempts that were restarted, earliest first. They're frozen, since the whole state is
  // copied for each key and each frame.
  pub readonly abandoned: List<Frozen<Attempt>> = [],
}
  claim every attempt in @abandoned {
    attempt.game.puzzle == @present.game.puzzle and not attempt.game.moves.is_empty()
  }
  claim @present.game.stops_at_win() and every attempt in @abandoned { attempt.game.stops_at_win() }

pub fn History.new(take puzzle: Puzzle) -> History {
  History { present: Attempt { game: Game.new(puzzle) } }
}

// Returns false if she can't move that way.
pub fn History.step(edit self, direction: Direction) -> Bool {
  proved require not @present.game.is_won()

  @present.game.step(direction)
}

// Takes back the last move, or else the restart that began this attempt. Returns false if there's
// neither.
pub fn History.undo(edit self) -> Bool {
  if @present.game.undo() { return true }
  restarted = @abandoned.pop() else return false
  @present = restarted.value
  true
}

// Returns false, and changes nothing, if the present attempt has no moves.
pub fn History.restart(edit self) -> Bool {
  if @present.game.moves.is_empty() { return false }
  fresh = Attempt { game: Game.new(@present.game.puzzle) }
  @abandoned.push(Frozen.of(replace(edit @present, fresh)))
  true
}

pub fn History.set_tipped(edit self, is_tipped: Bool) { @present.is_tipped = is_tipped }

// Whether there are no moves and no restarts. There may be a tip.
pub spec fn History.is_empty(self) -> Bool {
  @present.game.moves.is_empty() and @abandoned.is_empty()
}

// Whether a play has just these moves and restarts, whatever it says of the present attempt's tip.
pub spec fn History.has_moves_of(self, puzzle: Puzzle, play: Play) -> Bool {
  @present.game.is_played_by(puzzle, play.present.moves)
    and @abandoned.size == play.abandoned.size
    and every i, attempt in @abandoned {
      attempt.game.is_played_by(puzzle, play.abandoned[i].moves)
        and attempt.is_tipped == play.abandoned[i].is_tipped
    }
}

pub spec fn History.is_saved_as(self, puzzle: Puzzle, play: Play) -> Bool {
  @has_moves_of(puzzle, play) and @present.is_tipped == play.present.is_tipped
}

// Returns none if any of the play's attempts doesn't fit the town.
pub fn History.replay(puzzle: Puzzle, play: Play) -> History? {
  claim if result is some(replayed) { replayed.is_saved_as(puzzle, play) }
  claim every original: History {
    if original.is_saved_as(puzzle, play) { result == original }
  }

  var abandoned = List<Frozen<Attempt>>()
  for saved in play.abandoned {
    if saved.moves.is_empty() { return none }
    abandoned.push(Frozen.of(try Attempt.replay(puzzle, saved)))
  }

  History { present: try Attempt.replay(puzzle, play.present), abandoned }
}

fn Attempt.replay(puzzle: Puzzle, saved: SavedAttempt) -> Attempt? {
  Attempt { game: try Game.replay(puzzle, saved.moves), is_tipped: saved.is_tipped }
}
