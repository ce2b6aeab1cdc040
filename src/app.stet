// The state of the interface, and what the player can do to it.
import ./atlas { Page, TownNumber }
import ./game { Game }
import ./grid { Direction, Spot }
import ./tips { Tip }
import ./ledger { Contents }
import ./memory { Memory }
import ./neighbors { Neighbor }
import ./position { Position }
import ./progress { Attempt, SavedAttempt, Win }
import ./roster { Roster }

pub type App {
  pub readonly page: Page,
  pub readonly game: Game,
  // Whether a tip has been given in this attempt, even before moves that were undone.
  pub readonly is_tipped: Bool = false,
  // The attempts at this town that were restarted, earliest first. They're frozen, since the whole
  // state is copied for each key and each frame.
  pub readonly abandoned: List<Frozen<Attempt>> = [],
  // When this attempt last changed, other than by a tip. The memory has a later time once it has
  // heard of another game's change to this town.
  changed_at: Moment? = none,
  pub readonly neighbors: List<Neighbor>,
  // A move is made at once, and shown afterward. These are the squares that she's yet to be shown
  // sliding over, beginning with the one that she's shown on.
  pub readonly glide: List<Spot> = [],
  // A remark on the last key, or nothing.
  pub readonly notice: Text = "",
  // The tip for the game as it stands, once it has been asked for, since finding one can be slow.
  tip: Tip? = none,
  pub is_help_open: Bool = false,
  // The list of towns, while it's open.
  pub roster: Roster? = none,
  pub readonly memory: Memory,
}
  claim @game.puzzle == @page.puzzle
  claim every attempt in @abandoned {
    attempt.game.puzzle == @page.puzzle and not attempt.game.moves.is_empty()
  }
  claim @game.stops_at_win() and every attempt in @abandoned { attempt.game.stops_at_win() }
  claim @glide.is_empty() or not @game.moves.is_empty()

  // The best that's shown is the length of a real win, whatever was saved.
  claim @memory.has_real_best(@page)

  // A tip that's given again is never out of date.
  claim if @tip is some(known) { not @game.is_won() and known == tips.for_game(@game) }

  // Each house has its neighbor, whose walk is safe on the grit that's shown, at every moment of
  // the animation.
  claim @neighbors.size == @game.puzzle.town.houses.size
  claim every index, neighbor in @neighbors {
    neighbor.house == @game.puzzle.town.houses[index]
      and neighbor.fits(@game.puzzle.town, shown(@game, @glide))
  }

spec fn shown(game: Game, glide: [Spot]) -> Position {
  if glide.is_empty() { game.position } else { game.past.last() else game.position }
}

// No neighbor is ever shown on bare ice, in another's house, or out of doors before their visit.
pub proof fn nobody_is_shown_on_ice(app: App) {
  claim every neighbor in app.neighbors {
    neighbor.spot() == neighbor.house
      or (app.shown_position().visited.has(neighbor.house)
        and app.shown_position().has_footing(app.game.puzzle.town, neighbor.spot())
        and not app.game.puzzle.town.ground(neighbor.spot()).is_solid())
  }
}

// Begins a town afresh, whatever is remembered of it.
pub fn App.new(take page: Page, take memory: Memory = Memory.new()) -> App {
  proved require memory.has_real_best(page)
  claim result.page == page and result.game.moves.is_empty() and not result.is_gliding()
  claim result.abandoned.is_empty()

  fresh = Game.new(page.puzzle)
  App { page, neighbors: neighbors.settled(fresh), game: fresh, memory }
}

// Whether this town's attempt, its restarts and their tips are all in a memory.
spec fn App.is_remembered_by(self, memory: Memory) -> Bool {
  memory.known.play(@page.number) is some(play)
    and play.present.describes(@page.puzzle, @game, @is_tipped)
    and play.value.describes_restarts(@page.puzzle, @abandoned)
}

// Whether the attempt on the screen is the latest that this game knows of.
spec fn App.is_up_to_date(self) -> Bool {
  @changed_at == @memory.changed_at(@page.number) and match @memory.known.play(@page.number) {
    some(play) => @game.is_played_by(@page.puzzle, play.present.moves)
      and play.value.describes_restarts(@page.puzzle, @abandoned)
    none => @game.moves.is_empty() and @abandoned.is_empty()
  }
}

spec fn App.has_attempt_of(self, other: App) -> Bool {
  @game == other.game and @is_tipped == other.is_tipped and @abandoned == other.abandoned
}

// What every key in a town has to do: leave the other towns' attempts alone, and keep every score.
spec fn App.keeps_the_rest_of(self, before: App) -> Bool {
  @memory.known.keeps_scores_of(before.memory.known) and every town: TownNumber {
    town == @page.number or @memory.known.play(town) == before.memory.known.play(town)
  }
}

spec fn App.is_unchanged_since(self, before: App) -> Bool {
  @has_attempt_of(before) and @changed_at == before.changed_at and @memory == before.memory
}

// A move, an undo or a restart that changes the attempt makes it the latest, and it's remembered.
spec fn App.follows(self, before: App) -> Bool {
  @keeps_the_rest_of(before)
    and ((@is_remembered_by(@memory) and @is_up_to_date()) or @is_unchanged_since(before))
}

// Giving a tip or wiping one out is remembered if the attempt is the latest. It never makes it the
// latest, and leaves alone one that another game has changed since.
spec fn App.follows_by_tip(self, before: App) -> Bool {
  @keeps_the_rest_of(before)
    and @changed_at == before.changed_at
    and @memory.changed_at(@page.number) == before.memory.changed_at(@page.number)
    and if before.is_up_to_date() {
      (@is_remembered_by(@memory) and @is_up_to_date()) or @is_unchanged_since(before)
    } else if before.changed_at != before.memory.changed_at(@page.number) {
      @memory.known.play(@page.number) == before.memory.known.play(@page.number)
    }
}

// Whether every town's remembered moves and restarts are just as they were.
spec fn App.keeps_moves_of(self, before: App) -> Bool {
  every town: TownNumber {
    if before.memory.known.play(town) is some(earlier) {
      @memory.known.play(town) is some(play) and play.value.has_moves_of(earlier.value)
    }
  }
}

// Whether this attempt has been counted as a win, which adds a star just when it's in par with no
// tip.
spec fn App.has_scored_since(self, before: Memory) -> Bool {
  had_star = before.known.best(@page.number) is some(earlier) and earlier.has_star
  earns_star = @game.moves.size <= @page.puzzle.solution.size and not @is_tipped
  @memory.known.best(@page.number) is some(best)
    and best.moves.size <= @game.moves.size
    and best.has_star == (had_star or earns_star)
}

// Comes back to a town as it was left, with everyone at rest.
pub fn App.resume(take page: Page, take memory: Memory) -> App {
  claim result.page == old page and not result.is_gliding() and result.is_up_to_date()
  claim every left: App {
    if left.page == old page and left.is_remembered_by(old memory) { result.has_attempt_of(left) }
  }

  claim every town: TownNumber {
    town == result.page.number or result.memory.known.play(town) == (old memory).known.play(town)
  }

  claim if (old memory).has_real_best(old page) {
    result.memory.known.keeps_scores_of((old memory).known)
  }

  memory.check(page)
  memory.note_stay(page.number)
  play = memory.known.play(page.number) else return App.new(page, memory)
  (abandoned, played) = play.value.replay(page.puzzle) else panic("it was just checked")
  is_tipped = play.present.is_tipped
  var resumed = App {
    page,
    is_tipped,
    abandoned,
    changed_at: play.changed_at,
    neighbors: neighbors.settled(played),
    game: played,
    memory,
  }

  resumed.score_any_win()
  resumed
}

// Call this after each change to the attempt's moves or restarts, and at no other time, or it could
// replace a later attempt from another game.
fn App.remember(edit self) {
  claim @is_remembered_by(@memory) and @is_up_to_date() and @keeps_the_rest_of(old self)
  claim if @game.is_won() { @has_scored_since(old @memory) }
  claim identical(self, App { ..old self, memory: @memory, changed_at: @changed_at })

  @memory.note_play(
    @page,
    @abandoned.map(it => SavedAttempt { moves: it.game.moves, is_tipped: it.is_tipped }),
    SavedAttempt { moves: @game.moves, is_tipped: @is_tipped },
  )
  @changed_at = @memory.changed_at(@page.number)
  @score_any_win()
}

fn App.set_tipped(edit self, is_tipped: Bool) {
  claim @follows_by_tip(old self) and @keeps_moves_of(old self)
  claim identical(self, App { ..old self, is_tipped, memory: @memory })

  if @is_tipped == is_tipped { return }
  @is_tipped = is_tipped
  @memory.note_tip(@page, @changed_at, is_tipped)
}

// A win that's come back to counts again, which mends a best that was lost to damage.
fn App.score_any_win(edit self) {
  if not @game.is_won() { return }
  par = @page.puzzle.solution.size
  has_star = @game.moves.size <= par and not @is_tipped
  @memory.note_win(Win { town: @page.number, par, moves: @game.moves, has_star })
}

// Takes in what the saver has found, and the time.
pub fn App.hear(edit self, found: Contents, is_unsaved: Bool, now: Moment) {
  claim @has_attempt_of(old self) and @memory.known.keeps_scores_of(old @memory.known)

  @memory.learn_all(found, @page)
  @memory.is_unsaved = is_unsaved
  @memory.now = now
}

pub fn App.note_stay(edit self) { @memory.note_stay(@page.number) }

pub fn App.next_town(edit self) { @turn_to(@page.number.checked_add(1) else return) }
pub fn App.previous_town(edit self) { @turn_to(TownNumber.of(@page.number - 1) else return) }

pub fn App.open_roster(edit self) { @roster = Roster.new(@page, @memory.known) }

pub fn App.go_to_chosen_town(edit self) {
  open = @roster.take() else return
  if open.chosen_town() != @page.number { @turn_to(open.chosen_town()) }
}

// Whether a town has no moves, restarts or tip left, either remembered or on the screen.
spec fn App.has_no_attempt_in(self, town: TownNumber) -> Bool {
  @memory.known.play(town) is some(play)
    and play.abandoned.is_empty()
    and play.present.moves.is_empty()
    and not play.present.is_tipped
    and if town == @page.number {
      @game.moves.is_empty()
        and @abandoned.is_empty()
        and not @is_tipped
        and not @is_gliding()
        and @is_up_to_date()
    }
}

// Whether nothing but one town's attempt has changed: no other town, no score, and not where I am.
spec fn App.differs_only_in(self, town: TownNumber, before: App) -> Bool {
  @page == before.page
    and @memory.known.last_stay == before.memory.known.last_stay
    and (town == @page.number or @has_attempt_of(before))
    and every other: TownNumber {
      @memory.known.best(other) == before.memory.known.best(other)
        and (other == town or @memory.known.play(other) == before.memory.known.play(other))
    }
}

// What x does in the list. The first asks about the chosen town, and the second clears it.
pub fn App.ask_or_clear(edit self) {
  claim if (old @roster) is some(asked) and asked.is_asking {
    @has_no_attempt_in(asked.chosen_town()) and @differs_only_in(asked.chosen_town(), old self)
  } else {
    identical(self, App { ..old self, roster: @roster })
  }

  // The list stays open on the same town, and a third x only asks again.
  claim match old @roster {
    some(before) => @roster is some(after)
      and after.chosen == before.chosen
      and after.is_asking != before.is_asking
    none => @roster is none
  }

  edit open = @roster else return
  if not open.is_asking {
    open.is_asking = true
    return
  }

  open.mark_cleared()
  row = copy open.chosen_row()
  @clear(row.town, row.par)
}

// Forgets a town's moves, restarts and tip, but not its best, which nothing may take away. It's
// given the par, since building the town would take a noticeable time.
pub fn App.clear(edit self, town: TownNumber, par: Size) {
  claim @has_no_attempt_in(town) and @differs_only_in(town, old self)
  claim @roster == old @roster

  @memory.note_clearing(town, par)
  if town == @page.number {
    changed_at = @memory.changed_at(town)
    self = App { ..App.new(@page, @memory), changed_at, roster: @roster }
  }
}

fn App.turn_to(edit self, number: TownNumber) { self = App.resume(atlas.page(number), @memory) }

// The grit, the sack and the visits to show, which don't change until she's seen to stop.
pub fn App.shown_position(self) -> read Position {
  claim result == shown(@game, @glide)

  if @is_gliding() { @game.past[@game.past.size - 1] } else { @game.position }
}

pub fn App.shown_caretaker(self) -> Spot { @glide.first() else @game.position.caretaker }

pub fn App.is_gliding(self) -> Bool { not @glide.is_empty() }

pub fn App.step(edit self, direction: Direction) {
  claim @follows(old self)

  // After a win she can't slide. Before it, a key makes just the move that the rules give.
  claim if (old @game).is_won() {
    self == old self
  } else if (old @game).position.after(@game.puzzle.town, direction) is some(next) {
    @game.position == next and @game.past == (old @game).past + [(old @game).position]
  } else {
    @game == old @game
  }

  claim @page == old @page and @abandoned == old @abandoned and @is_tipped == old @is_tipped

  // A win counts from its key.
  claim if @game.is_won() and not (old @game).is_won() { @has_scored_since(old @memory) }

  if @game.is_won() { return }
  @end_glide()
  before = copy @game.position
  slide = before.slide(@game.puzzle.town, direction)
  if @game.step(direction) {
    @glide = before.squares_entered(@game.puzzle.town, direction)
    @tip = none
    @remember()
  }

  @notice = if slide.stopper is :steepness {
    "Too steep! Each square of slope takes two squares of run-up."
  } else if @game.position.scoops == 0 {
    "The sack is empty, so your stops leave no more grit."
  } else {
    ""
  }
}

// Shows her one square further along her slide.
pub fn App.glide_on(edit self) {
  claim @game == old @game and @abandoned == old @abandoned

  if @glide.size > 1 { _ = @glide.remove(0) } else { @end_glide() }
}

fn App.end_glide(edit self) {
  prove every neighbor in @neighbors { neighbor.has_safe_trail(@game.puzzle.town, @game.position) }

  @glide.clear()
  for edit neighbor in @neighbors { neighbor.reroute(@game) }
}

pub fn App.walk_neighbors(edit self) {
  claim @game == old @game and @abandoned == old @abandoned

  for edit neighbor in @neighbors { neighbor.walk() }
}

// Takes back the last move, or else the restart that began this attempt.
pub fn App.undo(edit self) {
  claim @follows(old self)

  claim if not (old @game).moves.is_empty() {
    @game.past + [@game.position] == (old @game).past
      and @abandoned == old @abandoned
      and @is_tipped == old @is_tipped
  } else if not (old @abandoned).is_empty() {
    @abandoned + [Frozen.of(Attempt { game: @game, is_tipped: @is_tipped })] == old @abandoned
  } else {
    @game == old @game and @abandoned.is_empty()
  }

  claim @page == old @page and not @is_gliding()

  can_undo = not @game.moves.is_empty() or not @abandoned.is_empty()
  if not @game.undo() and @abandoned.pop() is some(attempt) {
    @game = attempt.game
    @is_tipped = attempt.is_tipped
  }

  @notice = if can_undo { "" } else { "There's nothing to undo." }
  @tip = none
  @glide.clear()
  @neighbors = neighbors.settled(@game)
  if can_undo { @remember() }
}

pub fn App.restart(edit self) {
  claim if (old @game).moves.is_empty() { @follows_by_tip(old self) } else { @follows(old self) }

  claim @page == old @page and @game.moves.is_empty() and not @is_gliding() and not @is_tipped

  // No attempt is lost, and a restart with no moves made is no step for undo.
  claim if (old @game).moves.is_empty() {
    @game == old @game and @abandoned == old @abandoned and @keeps_moves_of(old self)
  } else {
    @abandoned
      == old @abandoned + [Frozen.of(Attempt { game: old @game, is_tipped: old @is_tipped })]
  }

  var abandoned = copy @abandoned
  has_moves = not @game.moves.is_empty()
  if has_moves {
    abandoned.push(Frozen.of(Attempt { game: @game, is_tipped: @is_tipped }))
  } else {
    @set_tipped(false)
  }

  self = App { ..App.new(@page, @memory), abandoned, changed_at: @changed_at }
  if has_moves { @remember() }
}

// Undo after a restart restores the whole game with its moves, even if r was pressed twice.
pub fn undo_restores_attempt(app: App, is_pressed_twice: Bool) -> Bool {
  require not app.game.moves.is_empty()
  claim result

  var changed = copy app
  changed.restart()
  if is_pressed_twice { changed.restart() }
  changed.undo()
  changed.game == app.game
    and changed.abandoned == app.abandoned
    and changed.is_tipped == app.is_tipped
}

pub fn App.give_tip(edit self) {
  claim @follows_by_tip(old self)

  // A tip loses no move, even one that another game has made.
  claim @keeps_moves_of(old self)

  claim @game == old @game and @abandoned == old @abandoned
  claim @is_tipped == (old @is_tipped or not @game.is_won())

  if @game.is_won() { return }
  tip = @tip else tips.for_game(@game)
  @tip = tip
  @notice = tip.words()
  @set_tipped(true)
}

// Asking again for a tip takes no search, even after the animation or a step that can't move her.
pub fn asking_again_is_free(take app: App, direction: Direction) {
  claim tips.for_game.calls.size <= 1

  app.give_tip()
  app.glide_on()
  app.walk_neighbors()
  if app.game.position.after(app.game.puzzle.town, direction) is none { app.step(direction) }
  app.give_tip()
}
