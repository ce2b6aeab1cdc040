// Moves, undos and restarts.
part of app

pub fn App.step(edit self, direction: Direction) {
  claim @keeps_scores_and_other_towns_of(old self)
  claim @remembers_any_change_since(old self)

  // After a win she can't slide. Before it, a key makes just the move that the rules give.
  claim if (old self).game().is_won() {
    self == old self
  } else if (old self).game().position.after(@game().puzzle.town, direction) is some(next) {
    @game().position == next
      and @game().past == (old self).game().past + [(old self).game().position]
  } else {
    @game() == (old self).game()
  }

  claim @page == old @page
    and @history.abandoned == old @history.abandoned
    and @history.present.is_tipped == old @history.present.is_tipped

  // A win counts from its key.
  claim if @game().is_won() and not (old self).game().is_won() { @has_scored_since(old @memory) }

  if @game().is_won() { return }
  @animation.end_glide(@history.present.game)
  before = copy @game().position
  slide = before.slide(@game().puzzle.town, direction)
  if @history.step(direction) {
    @animation.begin_glide(before.squares_entered(@page.puzzle.town, direction))
    @tip = none
    @remember()
  }

  @notice = if slide.stopper is :steepness {
    "Too steep! Each square of slope takes two squares of run-up."
  } else if @game().position.scoops == 0 {
    "The sack is empty, so your stops leave no more grit."
  } else {
    ""
  }
}

// Takes back the last move, or else the restart that began this attempt.
pub fn App.undo(edit self) {
  claim @keeps_scores_and_other_towns_of(old self)
  claim @remembers_any_change_since(old self)

  claim if not (old self).game().moves.is_empty() {
    @game().past + [@game().position] == (old self).game().past
      and @history.abandoned == old @history.abandoned
      and @history.present.is_tipped == old @history.present.is_tipped
  } else if not (old @history.abandoned).is_empty() {
    @history.abandoned + [Frozen.of(@history.present)] == old @history.abandoned
  } else {
    @history == old @history
  }

  claim @page == old @page and not @is_gliding()

  is_undone = @history.undo()
  @notice = if is_undone { "" } else { "There's nothing to undo." }
  @tip = none
  @animation = Animation.at_rest(@history.present.game)
  if is_undone { @remember() }
}

pub fn App.restart(edit self) {
  claim @keeps_scores_and_other_towns_of(old self)

  // With no moves made, a restart only wipes out a tip.
  claim if (old self).game().moves.is_empty() {
    @remembers_tip_only_if_latest(old self)
  } else {
    @remembers_any_change_since(old self)
  }

  claim @page == old @page
    and @game().moves.is_empty()
    and not @is_gliding()
    and not @history.present.is_tipped

  // No attempt is lost, and a restart with no moves made is no step for undo.
  claim if (old self).game().moves.is_empty() {
    @game() == (old self).game()
      and @history.abandoned == old @history.abandoned
      and @keeps_moves_of(old self)
  } else {
    @history.abandoned == old @history.abandoned + [Frozen.of(old @history.present)]
  }

  is_restarted = @history.restart()
  @notice = ""
  @tip = none
  @animation = Animation.at_rest(@history.present.game)
  if is_restarted { @remember() } else { @set_tipped(false) }
}

// Undo after a restart restores the whole game with its moves, even if r was pressed twice.
pub fn undo_restores_attempt(app: App, is_pressed_twice: Bool) -> Bool {
  require not app.game().moves.is_empty()
  claim result

  var changed = copy app
  changed.restart()
  if is_pressed_twice { changed.restart() }
  changed.undo()
  changed.history == app.history
}
