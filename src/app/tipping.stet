// Giving a tip, and marking the attempt that has had one.
part of app

pub fn App.give_tip(edit self) {
  claim @keeps_scores_and_other_towns_of(old self)
  claim @remembers_tip_only_if_latest(old self)

  // A tip loses no move, even one that another game has made.
  claim @keeps_moves_of(old self)

  claim @game() == (old self).game() and @history.abandoned == old @history.abandoned
  claim @history.present.is_tipped == (old @history.present.is_tipped or not @game().is_won())

  if @game().is_won() { return }
  tip = @tip else tips.for_game(@game())
  @tip = tip
  @notice = tip.words()
  @set_tipped(true)
}

fn App.set_tipped(edit self, is_tipped: Bool) {
  claim @keeps_scores_and_other_towns_of(old self)
  claim @remembers_tip_only_if_latest(old self) and @keeps_moves_of(old self)
  claim identical(self, App { ..old self, history: @history, memory: @memory })
  claim @history.present == Attempt { ..old @history.present, is_tipped }
  claim @history.abandoned == old @history.abandoned

  if @history.present.is_tipped == is_tipped { return }
  @history.set_tipped(is_tipped)
  @memory.note_tip(@page, @history_changed_at, is_tipped)
}

// Asking again for a tip takes no search, even after the animation or a step that can't move her.
pub fn asking_again_is_free(take app: App, direction: Direction) {
  claim tips.for_game.calls.size <= 1

  app.give_tip()
  app.glide_on()
  app.walk_neighbors()
  if app.game().position.after(app.game().puzzle.town, direction) is none { app.step(direction) }
  app.give_tip()
}
