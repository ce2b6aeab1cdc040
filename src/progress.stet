// What's remembered of each town. It holds moves and never positions, so that the only way back to
// a position is to play the rules.
import ./atlas { TownNumber }
import ./grid { Direction }

pub data Attempt { moves: List<Direction> = [] }

// All that undo can reach in a town. `abandoned` has the restarted attempts, earliest first.
pub data Play { town: TownNumber, abandoned: List<Attempt> = [], present: Attempt = Attempt {} }

// It's frozen, since the whole state is copied for each key and each frame.
pub type Progress { plays: Frozen<Map<TownNumber, Frozen<Play>>> = Frozen.of(Map()) }

pub fn Progress.new() -> Progress { Progress {} }

pub fn Progress.play(self, town: TownNumber) -> Frozen<Play>? { @plays.value.get(town) }

pub fn Progress.add_play(edit self, take play: Frozen<Play>) {
  @plays.edit_value(plays => plays[play.town] = play)
}
