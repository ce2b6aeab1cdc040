import ./grid
import ./review
import ./solver

test "each town of the tour has its shortest solution recorded, and no spare scoop" {
  set_time_limit(120s)
  recorded = page(each(1..=tour.size)).puzzle
  expect review.of(recorded).spills == recorded.scoops
  expect solver.solve(recorded.town, recorded.start(), 100_000) is :solved(moves)
    and moves.size == recorded.solution.size
}

test "towns go on after the tour, to the last number" {
  set_time_limit(120s)
  expect page(tour.size + 1).name == "Sleet Hill"
  expect page(Int.max_value()).puzzle.town.houses.size >= 3
}

test "built towns stay the same, since a change would cost players their saved progress there" {
  set_time_limit(120s)
  (number, moves) = each((17, "UDDULUDDRU"), (18, "URLDDL"), (19, "LUDRRUDDRULD"))
  expect grid.parse_moves(moves) == page(number).puzzle.solution
}
