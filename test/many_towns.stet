// A large saved file, for the scripts.
import io
import /src/atlas
import /src/grid { Direction }
import /src/ledger
import /src/progress { SavedAttempt, Play, Progress, Win }

// Each of 200 later towns has a best and 50 restarts. They aren't opened, so the moves needn't fit.
pub fn save() {
  var played = Progress.new()
  attempt = SavedAttempt { moves: List.filled(20, Direction.up) }
  for town in atlas.tour_size + 1..=atlas.tour_size + 200 {
    abandoned = List.filled(50, attempt)
    played.add(:play(Frozen.of(Play { town, par: 20, abandoned, changed_at: Clock.now() })))
    played.add(:win(Win { town, par: 20, moves: copy attempt.moves, has_star: true }))
  }

  io.save(".grit-sack/progress", ledger.encode(played))
}
