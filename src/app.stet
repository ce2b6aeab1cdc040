// The state of the interface, and what the player can do to it.
import ./animation { Animation }
import ./atlas { Page, TownNumber }
import ./game { Game }
import ./grid { Direction, Spot }
import ./tips { Tip }
import ./history { Attempt, History }
import ./ledger { Contents }
import ./memory { Memory }
import ./position { Position }
import ./progress { Win }
import ./roster { Roster }

pub type App {
  pub readonly page: Page,
  pub readonly history: History,
  // When this attempt last changed, other than by a tip. The memory has a later time once it has
  // heard of another game's change to this town.
  changed_at: Moment? = none,
  pub readonly animation: Animation,
  // A remark on the last key, or nothing.
  pub readonly notice: Text = "",
  // The tip for the game as it stands, once it has been asked for, since finding one can be slow.
  tip: Tip? = none,
  pub is_help_open: Bool = false,
  // The list of towns, while it's open.
  pub roster: Roster? = none,
  pub readonly memory: Memory,
}
  claim @history.present.game.puzzle == @page.puzzle

  // The best that's shown is the length of a real win, whatever was saved.
  claim @memory.has_real_best(@page)

  // A tip that's given again is never out of date.
  claim if @tip is some(known) {
    not @history.present.game.is_won() and known == tips.for_game(@history.present.game)
  }

  // Every neighbor's walk is safe, at every moment of the animation.
  claim @animation.fits(@history.present.game)

// No neighbor is ever shown on bare ice, in another's house, or out of doors before their visit.
pub proof fn nobody_is_shown_on_ice(app: App) {
  claim every neighbor in app.animation.neighbors {
    neighbor.spot() == neighbor.house
      or (app.shown_position().visited.has(neighbor.house)
        and app.shown_position().has_footing(app.game().puzzle.town, neighbor.spot())
        and not app.game().puzzle.town.ground(neighbor.spot()).is_solid())
  }
}

// Begins a town afresh, whatever is remembered of it.
pub fn App.new(take page: Page, take memory: Memory = Memory.new()) -> App {
  proved require memory.has_real_best(page)
  claim result.page == page and result.history.is_empty() and not result.is_gliding()

  history = History.new(page.puzzle)
  App { page, animation: Animation.at_rest(history.present.game), history, memory }
}

// The present attempt's game.
pub fn App.game(self) -> read Game { @history.present.game }

// Whether this town's attempt, its restarts and their tips are all in a memory.
spec fn App.is_remembered_by(self, memory: Memory) -> Bool {
  memory.known.play(@page.number) is some(play) and @history.is_saved_as(@page.puzzle, play.value)
}

// Whether the attempt on the screen is the latest that this game knows of.
spec fn App.is_up_to_date(self) -> Bool {
  @changed_at == @memory.changed_at(@page.number) and match @memory.known.play(@page.number) {
    some(play) => @history.has_moves_of(@page.puzzle, play.value)
    none => @history.is_empty()
  }
}

// What every key in a town has to do: leave the other towns' attempts alone, and keep every score.
spec fn App.keeps_the_rest_of(self, before: App) -> Bool {
  @memory.known.keeps_scores_of(before.memory.known) and every town: TownNumber {
    town == @page.number or @memory.known.play(town) == before.memory.known.play(town)
  }
}

spec fn App.is_unchanged_since(self, before: App) -> Bool {
  @history == before.history and @changed_at == before.changed_at and @memory == before.memory
}

// A move, an undo or a restart that changes the attempt makes it the latest, and it's remembered.
spec fn App.follows(self, before: App) -> Bool {
  @keeps_the_rest_of(before)
    and ((@is_remembered_by(@memory) and @is_up_to_date()) or @is_unchanged_since(before))
}

// Giving a tip or wiping one out is remembered if the attempt is the latest. It never makes it the
// latest, and leaves alone one that another game has changed since.
spec fn App.follows_by_tip(self, before: App) -> Bool {
  @keeps_the_rest_of(before)
    and @changed_at == before.changed_at
    and @memory.changed_at(@page.number) == before.memory.changed_at(@page.number)
    and if before.is_up_to_date() {
      (@is_remembered_by(@memory) and @is_up_to_date()) or @is_unchanged_since(before)
    } else if before.changed_at != before.memory.changed_at(@page.number) {
      @memory.known.play(@page.number) == before.memory.known.play(@page.number)
    }
}

// Whether every town's remembered moves and restarts are just as they were.
spec fn App.keeps_moves_of(self, before: App) -> Bool {
  every town: TownNumber {
    if before.memory.known.play(town) is some(earlier) {
      @memory.known.play(town) is some(play) and play.value.has_moves_of(earlier.value)
    }
  }
}

// Whether this attempt has been counted as a win, which adds a star just when it's in par with no
// tip.
spec fn App.has_scored_since(self, before: Memory) -> Bool {
  had_star = before.known.best(@page.number) is some(earlier) and earlier.has_star
  earns_star = @game().moves.size <= @page.puzzle.solution.size and not @history.present.is_tipped
  @memory.known.best(@page.number) is some(best)
    and best.moves.size <= @game().moves.size
    and best.has_star == (had_star or earns_star)
}

// Comes back to a town as it was left, with everyone at rest.
pub fn App.resume(take page: Page, take memory: Memory) -> App {
  claim result.page == old page and not result.is_gliding() and result.is_up_to_date()
  claim every left: App {
    if left.page == old page and left.is_remembered_by(old memory) {
      result.history == left.history
    }
  }

  claim every town: TownNumber {
    town == result.page.number or result.memory.known.play(town) == (old memory).known.play(town)
  }

  claim if (old memory).has_real_best(old page) {
    result.memory.known.keeps_scores_of((old memory).known)
  }

  memory.check(page)
  memory.note_stay(page.number)
  play = memory.known.play(page.number) else return App.new(page, memory)
  history = History.replay(page.puzzle, play.value) else panic("it was just checked")
  var resumed = App {
    page,
    changed_at: play.changed_at,
    animation: Animation.at_rest(history.present.game),
    history,
    memory,
  }

  resumed.score_any_win()
  resumed
}

// Call this after each change to the attempt's moves or restarts, and at no other time, or it could
// replace a later attempt from another game.
fn App.remember(edit self) {
  claim @is_remembered_by(@memory) and @is_up_to_date() and @keeps_the_rest_of(old self)
  claim if @game().is_won() { @has_scored_since(old @memory) }
  claim identical(self, App { ..old self, memory: @memory, changed_at: @changed_at })

  @memory.note_play(@page, @history)
  @changed_at = @memory.changed_at(@page.number)
  @score_any_win()
}

fn App.set_tipped(edit self, is_tipped: Bool) {
  claim @follows_by_tip(old self) and @keeps_moves_of(old self)
  claim identical(self, App { ..old self, history: @history, memory: @memory })
  claim @history.present == Attempt { ..old @history.present, is_tipped }
  claim @history.abandoned == old @history.abandoned

  if @history.present.is_tipped == is_tipped { return }
  @history.set_tipped(is_tipped)
  @memory.note_tip(@page, @changed_at, is_tipped)
}

// A win that's come back to counts again, which mends a best that was lost to damage.
fn App.score_any_win(edit self) {
  if not @game().is_won() { return }
  par = @page.puzzle.solution.size
  has_star = @game().moves.size <= par and not @history.present.is_tipped
  @memory.note_win(Win { town: @page.number, par, moves: @game().moves, has_star })
}

// Takes in what the saver has found, and the time.
pub fn App.hear(edit self, found: Contents, is_unsaved: Bool, now: Moment) {
  claim @history == old @history and @memory.known.keeps_scores_of(old @memory.known)

  @memory.learn_all(found, @page)
  @memory.is_unsaved = is_unsaved
  @memory.now = now
}

pub fn App.note_stay(edit self) { @memory.note_stay(@page.number) }

pub fn App.next_town(edit self) { @turn_to(@page.number.checked_add(1) else return) }
pub fn App.previous_town(edit self) { @turn_to(TownNumber.of(@page.number - 1) else return) }

pub fn App.open_roster(edit self) { @roster = Roster.new(@page, @memory.known) }

pub fn App.go_to_chosen_town(edit self) {
  open = @roster.take() else return
  if open.chosen_town() != @page.number { @turn_to(open.chosen_town()) }
}

// Whether a town has no moves, restarts or tip left, either remembered or on the screen.
spec fn App.has_no_attempt_in(self, town: TownNumber) -> Bool {
  @memory.known.play(town) is some(play)
    and play.abandoned.is_empty()
    and play.present.moves.is_empty()
    and not play.present.is_tipped
    and if town == @page.number {
      @history.is_empty()
        and not @history.present.is_tipped
        and not @is_gliding()
        and @is_up_to_date()
    }
}

// Whether nothing but one town's attempt has changed: no other town, no score, and not where I am.
spec fn App.differs_only_in(self, town: TownNumber, before: App) -> Bool {
  @page == before.page
    and @memory.known.last_stay == before.memory.known.last_stay
    and (town == @page.number or @history == before.history)
    and every other: TownNumber {
      @memory.known.best(other) == before.memory.known.best(other)
        and (other == town or @memory.known.play(other) == before.memory.known.play(other))
    }
}

// What x does in the list. The first asks about the chosen town, and the second clears it.
pub fn App.ask_or_clear(edit self) {
  claim if (old @roster) is some(asked) and asked.is_asking {
    @has_no_attempt_in(asked.chosen_town()) and @differs_only_in(asked.chosen_town(), old self)
  } else {
    identical(self, App { ..old self, roster: @roster })
  }

  // The list stays open on the same town, and a third x only asks again.
  claim match old @roster {
    some(before) => @roster is some(after)
      and after.chosen == before.chosen
      and after.is_asking != before.is_asking
    none => @roster is none
  }

  edit open = @roster else return
  if not open.is_asking {
    open.is_asking = true
    return
  }

  open.mark_cleared()
  row = copy open.chosen_row()
  @clear(row.town, row.par)
}

// Forgets a town's moves, restarts and tip, but not its best, which nothing may take away. It's
// given the par, since building the town would take a noticeable time.
pub fn App.clear(edit self, town: TownNumber, par: Size) {
  claim @has_no_attempt_in(town) and @differs_only_in(town, old self)
  claim @roster == old @roster

  @memory.note_clearing(town, par)
  if town == @page.number {
    @history = History.new(@page.puzzle)
    @changed_at = @memory.changed_at(town)
    @notice = ""
    @tip = none
    @animation = Animation.at_rest(@history.present.game)
  }
}

fn App.turn_to(edit self, number: TownNumber) { self = App.resume(atlas.page(number), @memory) }

pub fn App.shown_position(self) -> read Position { @animation.shown_position(@game()) }
pub fn App.shown_caretaker(self) -> Spot { @animation.shown_caretaker(@game()) }
pub fn App.is_gliding(self) -> Bool { @animation.is_gliding() }

pub fn App.step(edit self, direction: Direction) {
  claim @follows(old self)

  // After a win she can't slide. Before it, a key makes just the move that the rules give.
  claim if (old self).game().is_won() {
    self == old self
  } else if (old self).game().position.after(@game().puzzle.town, direction) is some(next) {
    @game().position == next
      and @game().past == (old self).game().past + [(old self).game().position]
  } else {
    @game() == (old self).game()
  }

  claim @page == old @page
    and @history.abandoned == old @history.abandoned
    and @history.present.is_tipped == old @history.present.is_tipped

  // A win counts from its key.
  claim if @game().is_won() and not (old self).game().is_won() { @has_scored_since(old @memory) }

  if @game().is_won() { return }
  @animation.end_glide(@history.present.game)
  before = copy @game().position
  slide = before.slide(@game().puzzle.town, direction)
  if @history.step(direction) {
    @animation.begin_glide(before.squares_entered(@page.puzzle.town, direction))
    @tip = none
    @remember()
  }

  @notice = if slide.stopper is :steepness {
    "Too steep! Each square of slope takes two squares of run-up."
  } else if @game().position.scoops == 0 {
    "The sack is empty, so your stops leave no more grit."
  } else {
    ""
  }
}

pub fn App.glide_on(edit self) {
  claim @history == old @history

  @animation.glide_on(@history.present.game)
}

pub fn App.walk_neighbors(edit self) {
  claim @history == old @history

  @animation.walk_neighbors()
}

// Takes back the last move, or else the restart that began this attempt.
pub fn App.undo(edit self) {
  claim @follows(old self)

  claim if not (old self).game().moves.is_empty() {
    @game().past + [@game().position] == (old self).game().past
      and @history.abandoned == old @history.abandoned
      and @history.present.is_tipped == old @history.present.is_tipped
  } else if not (old @history.abandoned).is_empty() {
    @history.abandoned + [Frozen.of(@history.present)] == old @history.abandoned
  } else {
    @history == old @history
  }

  claim @page == old @page and not @is_gliding()

  is_undone = @history.undo()
  @notice = if is_undone { "" } else { "There's nothing to undo." }
  @tip = none
  @animation = Animation.at_rest(@history.present.game)
  if is_undone { @remember() }
}

pub fn App.restart(edit self) {
  claim if (old self).game().moves.is_empty() {
    @follows_by_tip(old self)
  } else {
    @follows(old self)
  }

  claim @page == old @page
    and @game().moves.is_empty()
    and not @is_gliding()
    and not @history.present.is_tipped

  // No attempt is lost, and a restart with no moves made is no step for undo.
  claim if (old self).game().moves.is_empty() {
    @game() == (old self).game()
      and @history.abandoned == old @history.abandoned
      and @keeps_moves_of(old self)
  } else {
    @history.abandoned == old @history.abandoned + [Frozen.of(old @history.present)]
  }

  is_restarted = @history.restart()
  @notice = ""
  @tip = none
  @animation = Animation.at_rest(@history.present.game)
  if is_restarted { @remember() } else { @set_tipped(false) }
}

// Undo after a restart restores the whole game with its moves, even if r was pressed twice.
pub fn undo_restores_attempt(app: App, is_pressed_twice: Bool) -> Bool {
  require not app.game().moves.is_empty()
  claim result

  var changed = copy app
  changed.restart()
  if is_pressed_twice { changed.restart() }
  changed.undo()
  changed.history == app.history
}

pub fn App.give_tip(edit self) {
  claim @follows_by_tip(old self)

  // A tip loses no move, even one that another game has made.
  claim @keeps_moves_of(old self)

  claim @game() == (old self).game() and @history.abandoned == old @history.abandoned
  claim @history.present.is_tipped == (old @history.present.is_tipped or not @game().is_won())

  if @game().is_won() { return }
  tip = @tip else tips.for_game(@game())
  @tip = tip
  @notice = tip.words()
  @set_tipped(true)
}

// Asking again for a tip takes no search, even after the animation or a step that can't move her.
pub fn asking_again_is_free(take app: App, direction: Direction) {
  claim tips.for_game.calls.size <= 1

  app.give_tip()
  app.glide_on()
  app.walk_neighbors()
  if app.game().position.after(app.game().puzzle.town, direction) is none { app.step(direction) }
  app.give_tip()
}
