// The state of the interface. What the player can do to it is in the parts.
part app/playing, app/tipping, app/traveling, app/clearing, app/remembering, app/promises

import ./animation { Animation }
import ./atlas { Page, TownNumber }
import ./game { Game }
import ./grid { Direction, Spot }
import ./history { Attempt, History }
import ./ledger { Contents }
import ./memory { Memory }
import ./position { Position }
import ./progress { Win }
import ./roster { Roster }
import ./tips { Tip }

pub type App {
  pub readonly page: Page,
  pub readonly history: History,
  // When this window's history last changed, other than by a tip. `memory.latest_change_in` gives a
  // later time once this game has heard of another's change to the town.
  history_changed_at: Moment? = none,
  pub readonly animation: Animation,
  // A remark on the last key, or nothing.
  pub readonly notice: Text = "",
  // The tip for the game as it stands, once it has been asked for, since finding one can be slow.
  tip: Tip? = none,
  pub is_help_open: Bool = false,
  // The list of towns, while it's open.
  pub roster: Roster? = none,
  pub readonly memory: Memory,
}
  claim @history.present.game.puzzle == @page.puzzle

  // The best that's shown is the length of a real win, whatever was saved.
  claim @memory.has_real_best(@page)

  // A tip that's given again is never out of date.
  claim if @tip is some(known) {
    not @history.present.game.is_won() and known == tips.for_game(@history.present.game)
  }

  // Every neighbor's walk is safe, at every moment of the animation.
  claim @animation.fits(@history.present.game)

// No neighbor is ever shown on bare ice, in another's house, or out of doors before their visit.
pub proof fn nobody_is_shown_on_ice(app: App) {
  claim every neighbor in app.animation.neighbors {
    neighbor.spot() == neighbor.house
      or (app.shown_position().visited.has(neighbor.house)
        and app.shown_position().has_footing(app.game().puzzle.town, neighbor.spot())
        and not app.game().puzzle.town.ground(neighbor.spot()).is_solid())
  }
}

// Begins a town afresh, whatever is remembered of it.
pub fn App.new(take page: Page, take memory: Memory = Memory.new()) -> App {
  proved require memory.has_real_best(page)
  claim result.page == page and result.history.is_empty() and not result.is_gliding()

  history = History.new(page.puzzle)
  App { page, animation: Animation.at_rest(history.present.game), history, memory }
}

// The present attempt's game.
pub fn App.game(self) -> read Game { @history.present.game }

pub fn App.shown_position(self) -> read Position {
  claim result == @animation.shown_position(@game())

  @animation.shown_position(@game())
}

pub fn App.shown_caretaker(self) -> Spot { @animation.shown_caretaker(@game()) }
pub fn App.is_gliding(self) -> Bool { @animation.is_gliding() }

pub fn App.glide_on(edit self) {
  claim @history == old @history

  @animation.glide_on(@history.present.game)
}

pub fn App.walk_neighbors(edit self) {
  claim @history == old @history

  @animation.walk_neighbors()
}
