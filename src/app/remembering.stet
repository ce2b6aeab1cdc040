// What passes between the attempt on the screen and the game's memory.
part of app

// Comes back to a town as it was left, with everyone at rest.
pub fn App.resume(take page: Page, take memory: Memory) -> App {
  claim result.page == old page and not result.is_gliding() and result.is_up_to_date()
  claim every left: App {
    if left.page == old page and left.is_remembered_by(old memory) {
      result.history == left.history
    }
  }

  claim every town: TownNumber {
    town == result.page.number or result.memory.known.play(town) == (old memory).known.play(town)
  }

  claim if (old memory).has_real_best(old page) {
    result.memory.known.keeps_scores_of((old memory).known)
  }

  memory.check(page)
  memory.note_stay(page.number)
  play = memory.known.play(page.number) else return App.new(page, memory)
  history = History.replay(page.puzzle, play.value) else panic("it was just checked")
  var resumed = App {
    page,
    history_changed_at: play.changed_at,
    animation: Animation.at_rest(history.present.game),
    history,
    memory,
  }

  resumed.score_any_win()
  resumed
}

// Call this after each change to the attempt's moves or restarts, and at no other time, or it could
// replace a later attempt from another game.
fn App.remember(edit self) {
  claim @is_remembered_by(@memory)
    and @is_up_to_date()
    and @keeps_scores_and_other_towns_of(old self)
  claim if @game().is_won() { @has_scored_since(old @memory) }
  claim identical(self, App {
    ..old self,
    memory: @memory,
    history_changed_at: @history_changed_at,
  })

  @memory.note_play(@page, @history)
  @history_changed_at = @memory.latest_change_in(@page.number)
  @score_any_win()
}

// A win that's come back to counts again, which mends a best that was lost to damage.
fn App.score_any_win(edit self) {
  if not @game().is_won() { return }
  par = @page.puzzle.solution.size
  has_star = @game().moves.size <= par and not @history.present.is_tipped
  @memory.note_win(Win { town: @page.number, par, moves: @game().moves, has_star })
}

// Takes in what the saver has found, and the time.
pub fn App.hear(edit self, found: Contents, is_unsaved: Bool, now: Moment) {
  claim @history == old @history and @memory.known.keeps_scores_of(old @memory.known)

  @memory.learn_all(found, @page)
  @memory.is_unsaved = is_unsaved
  @memory.now = now
}

pub fn App.note_stay(edit self) { @memory.note_stay(@page.number) }
