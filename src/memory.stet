// What one running game knows of the player's progress, from its own play and from what was saved.
import ./atlas { Page, TownNumber }
import ./history { History }
import ./ledger { Contents }
import ./progress { Entry, Play, Progress, Stay, Win }

pub type Memory {
  pub readonly known: Progress = Progress.new(),
  // The part of that which was done in this game.
  own: Progress = Progress.new(),
  // Saved entries that turned out not to fit their towns.
  pub readonly rejected: List<Entry> = [],
  // This rises with each change to those three, so that the saver needn't compare them.
  pub readonly version: Int = 0,
  // The time that a change is stamped with.
  pub now: Moment = Moment.epoch(),
  pub has_met_damage: Bool = false,
  pub is_unsaved: Bool = false,
}

pub fn Memory.new() -> Memory { Memory {} }

pub spec fn Memory.has_real_best(self, page: Page) -> Bool {
  if @known.best(page.number) is some(best) { best.is_real(page.puzzle) }
}

// A change counts as later than the one that it follows, even if the clock has been put back.
fn Memory.stamp_after(self, earlier: Moment?) -> Moment {
  if earlier is some(time) { max(@now, time + 1us) } else { @now }
}

fn Memory.note(edit self, entry: Entry) {
  @known.add(entry)
  @own.add(entry)
  @version += 1
}

pub fn Memory.note_stay(edit self, town: TownNumber) {
  @note(:stay(Stay { town, at: @stamp_after(@known.last_stay?.at) }))
}

// The time of the latest change to a town's attempt that this game knows of, whichever game made
// it. A tip is no such change.
pub fn Memory.latest_change_in(self, town: TownNumber) -> Moment? { @known.play(town)?.changed_at }

pub fn Memory.note_play(edit self, page: Page, history: History) {
  @replace_play(Play {
    town: page.number,
    par: page.puzzle.solution.size,
    abandoned: history.abandoned.map(attempt => attempt.value.saved()),
    present: history.present.saved(),
    changed_at: @stamp_after(@latest_change_in(page.number)),
  })

  @note_stay(page.number)
}

// Notes that a tip was given or wiped out in the attempt that last changed at `changed_at`. If that
// one has been replaced since, its tip is of no account.
pub fn Memory.note_tip(edit self, page: Page, changed_at: Moment?, is_tipped: Bool) {
  if changed_at == @latest_change_in(page.number) {
    var play = @known.play(page.number).map(it => copy it.value)
      else Play { town: page.number, par: page.puzzle.solution.size, changed_at: none }
    play.present.is_tipped = is_tipped
    play.tip_changed_at = @stamp_after(play.tip_changed_at)
    @replace_play(play)
  }

  @note_stay(page.number)
}

// This leaves an empty attempt. With none at all, the old one would come back from the saved file,
// or from another game.
pub fn Memory.note_clearing(edit self, town: TownNumber, par: Size) {
  @replace_play(Play { town, par, changed_at: @stamp_after(@latest_change_in(town)) })
}

fn Memory.replace_play(edit self, take play: Play) {
  entry: Entry = :play(Frozen.of(play))

  // No stamp is later than the clock's very last moment, which a saved attempt could claim.
  @known.remove(entry)
  @note(entry)
}

pub fn Memory.note_win(edit self, take win: Win) { @note(:win(win)) }

// Takes in a saved entry. It's tried at once if its town is of the tour or is `present`. Any other
// would take too long to build, and is left to `check`.
pub fn Memory.learn(edit self, entry: Entry, present: read Page? = none) {
  claim @known.keeps_scores_of(old @known)
  claim if present is some(page) and (old self).has_real_best(page) { @has_real_best(page) }

  if not @known.lacks(entry) or @rejected.has(entry) { return }
  is_misfit = if present is some(page) and page.number == entry.town() {
    not entry.fits(page.puzzle)
  } else {
    entry.town() <= atlas.tour_size and not entry.fits(atlas.page(entry.town()).puzzle)
  }

  if is_misfit { return @reject(entry) }
  @known.add(entry)
  @version += 1
}

pub fn Memory.learn_all(edit self, saved: Contents, present: read Page? = none) {
  claim @known.keeps_scores_of(old @known)
  claim if present is some(page) and (old self).has_real_best(page) { @has_real_best(page) }

  if saved.is_damaged { @has_met_damage = true }
  for entry in saved.entries { @learn(entry, present) }
}

// Forgets whatever is known of this town that doesn't fit it.
pub fn Memory.check(edit self, page: Page) {
  claim @has_real_best(page)
  claim if (old self).has_real_best(page) { @known.keeps_scores_of(old @known) }

  if @known.play(page.number) is some(play) { @check_entry(:play(play), page) }
  if @known.best(page.number) is some(best) { @check_entry(:win(best), page) }
}

fn Memory.check_entry(edit self, entry: Entry, page: Page) {
  if entry.fits(page.puzzle) { return }
  @known.remove(entry)
  @reject(entry)
}

fn Memory.reject(edit self, entry: Entry) {
  @rejected.push(entry)
  @version += 1
  @has_met_damage = true
}

// Returns what to save in place of these entries. What this game has only read is left out, since
// another may have rejected it since, unless it's needed to mend a file that isn't whole.
pub fn Memory.merged_with(self, saved: [Entry], is_whole: Bool) -> Progress {
  var merged = Progress.new()
  for entry in saved {
    if not @rejected.has(entry) { merged.add(entry) }
  }

  for entry in (if is_whole { @own } else { @known }).entries() { merged.add(entry) }
  merged
}
