// Clearing a town from the list.
part of app

// What x does in the list. The first asks about the chosen town, and the second clears it.
pub fn App.ask_or_clear(edit self) {
  claim if (old @roster) is some(asked) and asked.is_asking {
    @has_no_attempt_in(asked.chosen_town()) and @differs_only_in(asked.chosen_town(), old self)
  } else {
    identical(self, App { ..old self, roster: @roster })
  }

  // The list stays open on the same town, and a third x only asks again.
  claim match old @roster {
    some(before) => @roster is some(after)
      and after.chosen == before.chosen
      and after.is_asking != before.is_asking
    none => @roster is none
  }

  edit open = @roster else return
  if not open.is_asking {
    open.is_asking = true
    return
  }

  open.mark_cleared()
  row = copy open.chosen_row()
  @clear(row.town, row.par)
}

// Forgets a town's moves, restarts and tip, but not its best, which nothing may take away. It's
// given the par, since building the town would take a noticeable time.
pub fn App.clear(edit self, town: TownNumber, par: Size) {
  claim @has_no_attempt_in(town) and @differs_only_in(town, old self)
  claim @roster == old @roster

  @memory.note_clearing(town, par)
  if town == @page.number {
    @history = History.new(@page.puzzle)
    @history_changed_at = @memory.latest_change_in(town)
    @notice = ""
    @tip = none
    @animation = Animation.at_rest(@history.present.game)
  }
}

// Whether a town has no moves, restarts or tip left, either remembered or on the screen.
spec fn App.has_no_attempt_in(self, town: TownNumber) -> Bool {
  @memory.known.play(town) is some(play)
    and play.abandoned.is_empty()
    and play.present.moves.is_empty()
    and not play.present.is_tipped
    and if town == @page.number {
      @history.is_empty()
        and not @history.present.is_tipped
        and not @is_gliding()
        and @is_up_to_date()
    }
}

// Whether nothing but one town's attempt has changed: no other town, no score, and not where I am.
spec fn App.differs_only_in(self, town: TownNumber, before: App) -> Bool {
  @page == before.page
    and @memory.known.last_stay == before.memory.known.last_stay
    and (town == @page.number or @history == before.history)
    and every other: TownNumber {
      @memory.known.best(other) == before.memory.known.best(other)
        and (other == town or @memory.known.play(other) == before.memory.known.play(other))
    }
}
