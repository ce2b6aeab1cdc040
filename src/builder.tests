import ./helpers { puzzle_of }

const small = Plan { width: 7, height: 6, houses: 2, scoops: 6 }

// A sketch panics if its houses or shelter spoil the walk that it was built around.
test "a town is built around its walk, as planned" (seed: Int) {
  var rng = random.new(seed)
  for _ in 0..5 {
    draft = sketch(edit rng, small) else continue
    expect draft.town.width() == 7 and draft.town.height() == 6 and draft.town.houses.size == 2
    expect review.of(draft).spills == 6
  }
}

test "a finished town has a climb and a brake, no spare scoop and no shorter solution" {
  built = build(each(0..8), small, tries: 100)
  found = review.of(built)
  expect found.climbs > 0 and found.brakes > 0 and found.spills == built.scoops
  expect solver.solve(built.town, built.start(), 100_000) is :solved(moves)
    and moves.size == built.solution.size
}

test "the seed decides the town" {
  expect build(1, small, tries: 100) == build(1, small, tries: 100)
  expect build(1, small, tries: 100) != build(2, small, tries: 100)
}

test "a smaller sack can open a shortcut, which is noticed" {
  map = "..H#....# .===..#.. .##=..... ^^^====== ..H..B... ......... ........H"
  tight = tightened(puzzle_of(map, 8, "DURLLRDLURLDRURDL")) else panic("it can be solved")
  expect tight.scoops == 3 and tight.solution.size == 9 and not is_par_shortest(tight)
  expect is_par_shortest(puzzle_of(map, 3, "LRRDLDUR"))
}

test "a town whose par can be beaten is passed over, however appealing" {
  map = "....... ...H... ^^^^^^^ ..#.B.H ....#.. ...=..."
  (direct, padded) = (puzzle_of(map, 4, "RDLUDRULL"), puzzle_of(map, 4, "RDLUDUDRULL"))
  expect shortlist([direct, padded], 1) == [padded]
  expect best_of([direct, padded]) == direct and best_of([padded]) is none
}
