import random
import ./atlas
import ./helpers { town_of }
import ./puzzle { Puzzle }

fn answer(map: Str, scoops: Size, max_positions: Size = 1000) -> Answer {
  streets = town_of(map)
  solve(streets, Position.start(streets, scoops), max_positions)
}

test "the solver finds a way, or says that there's none, or that it gave up" {
  expect answer("B=.H", 1) == :solved([:right, :right])
  expect answer("B=.H", 0) == :impossible
  expect answer("B..H", 9) == :impossible
  expect answer("B====H", 0, max_positions: 2) == :gave_up
}

// Tries every sequence of moves, with none of the solver's shortcuts.
fn can_win_within(streets: Town, from: Position, moves: Int) -> Bool {
  footpaths.is_won(streets, from)
    or (moves > 0 and Direction.all.any(direction => {
      from.after(streets, direction) is some(next) and can_win_within(streets, next, moves - 1)
    }))
}

test "the solver's answers agree with trying every sequence of moves" (seed: Int) {
  var rng = random.new(seed)
  var squares = "BH......==#^>".char_list()
  rng.shuffle(edit squares)
  var map = ""
  for index, symbol in squares + ['.', '='] {
    map.add(if index % 5 == 4 { "{symbol} " } else { "{symbol}" })
  }

  streets = town_of(map)
  scoops = rng.below(4)
  start = Position.start(streets, scoops)
  match solve(streets, start, 100_000) {
    :solved(moves) => {
      expect Puzzle.of(streets, scoops, moves) is not none
      expect not can_win_within(streets, start, moves.size - 1)
    }
    other => expect other == :impossible and not can_win_within(streets, start, 7)
  }
}

test "earlier searches never change an answer" (searches: List<(Direction, u8)>) {
  hillside = atlas.page(6).puzzle
  var solver = Solver.new(hillside.town), current = hillside.start()
  for (direction, max_positions) in searches {
    current = current.after(hillside.town, direction) else hillside.start()
    limit = 10 * Int(max_positions)
    expect solver.solve(current, limit) == solve(hillside.town, current, limit)
  }
}

// The maps above are too small to reach a fingerprint's second word.
test "each square of the largest town has a mark of its own" {
  streets = town_of("B.......... " + "........... ".repeat(8))
  var seen = Set<[u64; 2]>()
  for y in 0..9 {
    for x in 0..11 {
      var marks = [u64(0); 2]
      mark(edit marks, streets, Spot { x, y })
      expect marks != [0, 0] and seen.add(marks)
    }
  }
}
