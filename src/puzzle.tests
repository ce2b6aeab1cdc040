import ./helpers { moves_of, town_of }

fn accepts(map: Str, scoops: Size, moves: Str) -> Bool {
  Puzzle.of(town_of(map), scoops, moves_of(moves)) is not none
}

test "a solution that wins is accepted" { expect accepts("B=.H", 1, "RR") }

test "a solution is refused if it stops short, runs out of grit or walks into a wall" {
  (scoops, moves) = each((1, ""), (1, "R"), (0, "RR"), (1, "URR"))
  expect not accepts("B=.H", scoops, moves)
}

test "a solution is refused if it skips a visit, or walks into a wall after the win" {
  expect accepts("H=B=H", 0, "RLL")
  expect not accepts("H=B=H", 0, each("R", "L", "RLLL"))
}
