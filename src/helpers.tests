// Shorthand for the tests.
import ./app { App }
import ./atlas { TownNumber }
import ./grid { Direction, Spot }
import ./memory { Memory }
import ./position { Position }
import ./progress { SavedAttempt, Entry, Play, Progress, Win }
import ./puzzle { Puzzle }
import ./town { Town }

pub fn at(x: Int, y: Int) -> Spot { Spot { x, y } }

pub fn moves_of(letters: Str) -> List<Direction> {
  grid.parse_moves(letters) else panic("bad moves")
}

pub fn town_of(map: Str) -> Town {
  Town.parse(map) catch e { panic("bad map: {e}") }
}

// Returns the position after these moves, each of which has to be possible.
pub fn played(map: Str, scoops: Size, moves: Str) -> Position {
  town = town_of(map)
  var current = Position.start(town, scoops)
  for direction in moves_of(moves) {
    current = current.after(town, direction) else panic("she can't go {direction}")
  }

  current
}

pub fn puzzle_of(map: Str, scoops: Size, solution: Str) -> Puzzle {
  Puzzle.of(town_of(map), scoops, moves_of(solution)) else panic("that doesn't solve it")
}

// `attempts` has a slash at each restart, as in "UL/L/".
pub fn play_of(town: TownNumber, attempts: Str, second: u8 = 1) -> Entry {
  var abandoned = attempts.split('/').map(letters => SavedAttempt { moves: moves_of(letters) })
  present = abandoned.pop() else panic("there's always a last part")
  changed_at = Moment.from_seconds(second)
  :play(Frozen.of(Play { town, par: 20, abandoned, present, changed_at }))
}

pub fn win_of(town: TownNumber, moves: Str, has_star: Bool = false) -> Entry {
  :win(Win { town, par: 20, moves: moves_of(moves), has_star })
}

pub fn progress_of(entries: [Entry]) -> Progress {
  var all = Progress.new()
  for entry in entries { all.add(entry) }
  all
}

// A game that has started in this town, with these entries in the saved file.
pub fn resumed(town: TownNumber, saved: [Entry]) -> App {
  var memory = Memory.new()
  for entry in saved { memory.learn(entry) }
  App.resume(atlas.page(town), memory)
}
