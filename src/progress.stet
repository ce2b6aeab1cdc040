// What's remembered of each town. It holds moves and never positions, so that the only way back to
// a position is to play the rules.
import json { Json }
import ./atlas { TownNumber }
import ./game { Game }
import ./grid { Direction }
import ./history { History }
import ./puzzle { Puzzle }

// The saved form of an `Attempt`.
pub data SavedAttempt { moves: List<Direction> = [], is_tipped: Bool = false }

// The saved form of a town's `History`.
pub data Play {
  town: TownNumber,
  par: Size,
  abandoned: List<SavedAttempt> = [],
  present: SavedAttempt = SavedAttempt {},
  // The time of its last move, undo, restart with moves or clearing, if it has had one.
  changed_at: Moment?,
  // The time that a tip was last given or wiped out, if that was since.
  tip_changed_at: Moment? = none,
}

fn is_later(time: Moment?, other: Moment?) -> Bool {
  time is some(this) and not (other is some(that) and that >= this)
}

// The attempt that changed last is kept. A tip is no such change, and counts only between two
// copies of the very same attempt.
pub fn Play.replaces(self, other: Play) -> Bool {
  claim if @changed_at is some(time) and other.changed_at is some(earlier) and time > earlier {
    result
  } else if @changed_at is not none and other.changed_at is none {
    result
  } else if result {
    @changed_at == other.changed_at and @has_moves_of(other)
  }

  if @changed_at != other.changed_at { return is_later(@changed_at, other.changed_at) }
  is_later(@tip_changed_at, other.tip_changed_at)
    and @present.moves == other.present.moves
    and @abandoned == other.abandoned
}

pub spec fn Play.has_moves_of(self, other: Play) -> Bool {
  @present.moves == other.present.moves and @abandoned == other.abandoned
}

pub fn Play.is_started(self) -> Bool { not @present.moves.is_empty() or not @abandoned.is_empty() }

pub data Win { town: TownNumber, par: Size, moves: List<Direction>, has_star: Bool }

// Whether legal moves win the town just so, and in par if there's a star.
pub spec fn Win.is_real(self, puzzle: Puzzle) -> Bool {
  (not @has_star or @moves.size <= puzzle.solution.size)
    and any played: Game { played.is_played_by(puzzle, @moves) and played.is_won() }
}

pub fn Win.fits(self, puzzle: Puzzle) -> Bool {
  claim result == @is_real(puzzle)

  if @has_star and @moves.size > puzzle.solution.size { return false }
  Game.replay(puzzle, @moves) is some(played) and played.is_won()
}

fn Win.improves_on(self, other: Win) -> Bool {
  @moves.size < other.moves.size or (@has_star and not other.has_star)
}

fn Win.or_better(self, other: Win) -> Win {
  shorter = if other.moves.size < @moves.size { other } else { self }
  Win { ..shorter, has_star: @has_star or other.has_star }
}

// As in "4", or "2 ★".
pub fn Win.score(self) -> Text {
  if @has_star { "{@moves.size} ★" } else { "{@moves.size}" }
}

// That the player was in a town at some time.
pub data Stay { town: TownNumber, at: Moment }

// One piece of progress, which is trusted or not as a whole.
pub type Entry = play(Frozen<Play>) | win(Win) | stay(Stay)

pub Entry is Json { is_saved = true }

pub fn Entry.town(self) -> TownNumber {
  match self {
    :play(play) => play.town
    :win(win) => win.town
    :stay(stay) => stay.town
  }
}

pub fn Entry.fits(self, puzzle: Puzzle) -> Bool {
  match self {
    :play(play) => History.replay(puzzle, play.value) is not none
    :win(win) => win.fits(puzzle)
    :stay(_) => true
  }
}

// The maps are frozen, since the whole state is copied for each key and each frame.
pub type Progress {
  plays: Frozen<Map<TownNumber, Frozen<Play>>> = Frozen.of(Map()),
  bests: Frozen<Map<TownNumber, Win>> = Frozen.of(Map()),
  pub readonly last_stay: Stay? = none,
}
  claim every town, play in @plays.value { play.town == town }
  claim every town, best in @bests.value { best.town == town }

pub spec fn Win.is_as_good_as(self, other: Win) -> Bool {
  @moves.size <= other.moves.size and (@has_star or not other.has_star)
}

// Whether no best is gone or worse, and no star is gone.
pub spec fn Progress.keeps_scores_of(self, before: Progress) -> Bool {
  every town: TownNumber {
    if before.best(town) is some(earlier) {
      @best(town) is some(best) and best.is_as_good_as(earlier)
    }
  }
}

pub fn Progress.new() -> Progress { Progress {} }

pub fn Progress.play(self, town: TownNumber) -> Frozen<Play>? { @plays.value.get(town) }

pub fn Progress.best(self, town: TownNumber) -> read Win? { @bests.value.get(town) }

pub fn Progress.entries(self) -> List<Entry> {
  var entries = List<Entry>()
  for _, play in @plays.value { entries.push(:play(play)) }
  for _, best in @bests.value { entries.push(:win(best)) }
  if @last_stay is some(stay) { entries.push(:stay(stay)) }
  entries
}

// The par of each town that has moves, restarts or a best. It's kept so that the town needn't be
// built to be listed.
pub fn Progress.pars(self) -> Map<TownNumber, Size> {
  var pars = Map<TownNumber, Size>()
  for town, best in @bests.value { pars[town] = best.par }
  for town, play in @plays.value {
    if play.value.is_started() { pars[town] = play.par }
  }

  pars
}

// Whether an entry has something that isn't here: a later attempt, a later tip in the same attempt,
// a shorter win, a first star or a later stay.
pub fn Progress.lacks(self, entry: Entry) -> Bool {
  match entry {
    :play(play) => if @play(play.town) is some(known) {
      play.value.replaces(known.value)
    } else {
      true
    }
    :win(win) => if @best(win.town) is some(known) { win.improves_on(known) } else { true }
    :stay(stay) => is_later(stay.at, @last_stay?.at)
  }
}

// Takes in whatever an entry has that's lacking here, so entries may come in any order, and more
// than once.
pub fn Progress.add(edit self, entry: Entry) {
  claim @keeps_scores_of(old self)

  // A win counts, and no other entry touches a best.
  claim if entry is :win(win) { @best(win.town) is some(best) and best.is_as_good_as(win) }
  claim every town: TownNumber {
    @best(town) == (old self).best(town) or (entry is :win(win) and win.town == town)
  }

  // An attempt is replaced just by a later one in its own town, or by itself with a later tip.
  claim every town: TownNumber {
    @play(town)
      == if entry is :play(play)
          and play.town == town
          and not ((old self).play(town) is some(known) and not play.value.replaces(known.value)) {
            play
          } else {
            (old self).play(town)
          }
  }

  if not @lacks(entry) { return }
  match entry {
    :play(play) => @plays.edit_value(plays => plays[play.town] = play)
    :win(win) => {
      best = if @best(win.town) is some(known) { known.or_better(win) } else { copy win }
      @bests.edit_value(bests => bests[win.town] = best)
    }
    :stay(stay) => @last_stay = stay
  }
}

// Removes what's here for the entry's town, if it's an attempt or a win.
pub fn Progress.remove(edit self, entry: Entry) {
  match entry {
    :play(play) => _ = @plays.edit_value(plays => plays.swap_remove(play.town))
    :win(win) => _ = @bests.edit_value(bests => bests.swap_remove(win.town))
    :stay(_) => {}
  }
}
