// The terms in which the claims say what happens to the player's progress.
part of app

// Whether this town's attempt, its restarts and their tips are all in a memory.
spec fn App.is_remembered_by(self, memory: Memory) -> Bool {
  memory.known.play(@page.number) is some(play) and @history.is_saved_as(@page.puzzle, play.value)
}

// Whether the attempt on the screen is the latest that this game knows of.
spec fn App.is_up_to_date(self) -> Bool {
  @history_changed_at == @memory.latest_change_in(@page.number)
    and match @memory.known.play(@page.number) {
      some(play) => @history.has_moves_of(@page.puzzle, play.value)
      none => @history.is_empty()
    }
}

spec fn App.is_unchanged_since(self, before: App) -> Bool {
  @history == before.history
    and @history_changed_at == before.history_changed_at
    and @memory == before.memory
}

// What every key in a town has to do: leave the other towns' attempts alone, and keep every score.
spec fn App.keeps_scores_and_other_towns_of(self, before: App) -> Bool {
  @memory.known.keeps_scores_of(before.memory.known) and every town: TownNumber {
    town == @page.number or @memory.known.play(town) == before.memory.known.play(town)
  }
}

// Whether the attempt on the screen is now remembered as the latest, unless nothing has changed.
spec fn App.remembers_any_change_since(self, before: App) -> Bool {
  (@is_remembered_by(@memory) and @is_up_to_date()) or @is_unchanged_since(before)
}

// Giving a tip or wiping one out is remembered if the attempt is the latest. It never makes it the
// latest, and leaves alone one that another game has changed since.
spec fn App.remembers_tip_only_if_latest(self, before: App) -> Bool {
  @history_changed_at == before.history_changed_at
    and @memory.latest_change_in(@page.number) == before.memory.latest_change_in(@page.number)
    and if before.is_up_to_date() {
      @remembers_any_change_since(before)
    } else if before.history_changed_at != before.memory.latest_change_in(@page.number) {
      @memory.known.play(@page.number) == before.memory.known.play(@page.number)
    }
}

// Whether every town's remembered moves and restarts are just as they were.
spec fn App.keeps_moves_of(self, before: App) -> Bool {
  every town: TownNumber {
    if before.memory.known.play(town) is some(earlier) {
      @memory.known.play(town) is some(play) and play.value.has_moves_of(earlier.value)
    }
  }
}

// Whether this attempt has been counted as a win, which adds a star just when it's in par with no
// tip.
spec fn App.has_scored_since(self, before: Memory) -> Bool {
  had_star = before.known.best(@page.number) is some(earlier) and earlier.has_star
  earns_star = @game().moves.size <= @page.puzzle.solution.size and not @history.present.is_tipped
  @memory.known.best(@page.number) is some(best)
    and best.moves.size <= @game().moves.size
    and best.has_star == (had_star or earns_star)
}
