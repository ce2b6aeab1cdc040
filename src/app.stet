// The state of the interface, and what the player can do to it.
import ./game { Game }
import ./grid { Direction }
import ./hint
import ./puzzle { Puzzle }
import ./town { Town }

pub type App {
  pub readonly game: Game,
  // A remark on the last key, or nothing.
  pub readonly notice: Text = "",
}

pub fn App.new() -> App {
  streets = Town.parse("..... ..... B=.H#") catch _ { panic("the map is valid") }
  App { game: Game.new(Puzzle.of(streets, 3, [:right, :right]) else panic("that solves it")) }
}

pub fn App.step(edit self, direction: Direction) {
  if @game.is_won() { return }
  slide = @game.position.slide(@game.puzzle.town, direction)
  _ = @game.step(direction)
  @notice = if slide.stopper is :steepness {
    "Too steep! Each square of slope takes two squares of run-up."
  } else {
    ""
  }
}

pub fn App.undo(edit self) {
  @notice = if @game.undo() { "" } else { "There's nothing to undo." }
}

pub fn App.restart(edit self) { self = App { game: Game.new(@game.puzzle) } }

pub fn App.give_hint(edit self) {
  if @game.is_won() { return }
  @notice = match hint.for_game(@game) {
    :go(direction) => "Try {direction.name} {direction.arrow}"
    :dead_end(undos) => "There's no way to win from here. Undo {undos.with_noun("move", "moves")} to get back on track."
    :unsure(undos) =>
      "It's hard to tell from here. Undo {undos.with_noun("move", "moves")} to get back on track."
  }
}
