// What's remembered of each town. It holds moves and never positions, so that the only way back to
// a position is to play the rules.
import ./atlas { TownNumber }
import ./grid { Direction }

pub data Attempt { moves: List<Direction> = [], is_tipped: Bool = false }

// All that undo can reach in a town. `abandoned` has the restarted attempts, earliest first.
pub data Play {
  town: TownNumber,
  par: Size,
  abandoned: List<Attempt> = [],
  present: Attempt = Attempt {},
}

pub fn Play.is_started(self) -> Bool { not @present.moves.is_empty() or not @abandoned.is_empty() }

pub data Win { town: TownNumber, par: Size, moves: List<Direction>, has_star: Bool }

// The maps are frozen, since the whole state is copied for each key and each frame.
pub type Progress {
  plays: Frozen<Map<TownNumber, Frozen<Play>>> = Frozen.of(Map()),
  bests: Frozen<Map<TownNumber, Win>> = Frozen.of(Map()),
}

pub fn Progress.new() -> Progress { Progress {} }

pub fn Progress.play(self, town: TownNumber) -> Frozen<Play>? { @plays.value.get(town) }

pub fn Progress.best(self, town: TownNumber) -> read Win? { @bests.value.get(town) }

// The par of each town that has moves, restarts or a best. It's kept so that the town needn't be
// built to be listed.
pub fn Progress.pars(self) -> Map<TownNumber, Size> {
  var pars = Map<TownNumber, Size>()
  for town, best in @bests.value { pars[town] = best.par }
  for town, play in @plays.value {
    if play.value.is_started() { pars[town] = play.par }
  }

  pars
}

pub fn Progress.add_play(edit self, take play: Frozen<Play>) {
  @plays.edit_value(plays => plays[play.town] = play)
}

pub fn Progress.add_win(edit self, win: Win) {
  best = if @best(win.town) is some(known) { known.or_better(win) } else { copy win }
  @bests.edit_value(bests => bests[win.town] = best)
}

fn Win.or_better(self, other: Win) -> Win {
  shorter = if other.moves.size < @moves.size { other } else { self }
  Win { ..shorter, has_star: @has_star or other.has_star }
}

// As in "4", or "2 ★".
pub fn Win.score(self) -> Text {
  if @has_star { "{@moves.size} ★" } else { "{@moves.size}" }
}
