import ./helpers { at, played, town_of }

fn route_after(map: Str, scoops: Size, moves: Str) -> List<Spot> {
  town = town_of(map)
  route(town, played(map, scoops, moves), town.houses[0])
}

fn wins(map: Str, scoops: Size, moves: Str) -> Bool {
  is_won(town_of(map), played(map, scoops, moves))
}

test "a neighbor stays in until the visit, however safe the way" {
  expect route_after("B==H", 0, "R") == [at(3, 0)] and not wins("B==H", 0, "R")
  expect route_after("B==H", 0, "RR") == [at(3, 0), at(2, 0), at(1, 0), at(0, 0)]
  expect wins("B==H", 0, "RR")
}

test "grit carries a neighbor, and bare ice doesn't" {
  expect wins("B=.H", 1, "RR")
  expect not wins("B=.H", 0, "RR")
}

test "a neighbor walks as far as the gap, and waits there" {
  expect route_after("B.=.H", 1, "RR") == [at(4, 0), at(3, 0), at(2, 0)]
}

test "a neighbor goes the long way round to wait nearer the bakery" {
  expect route_after("B..H= #=#.= #====", 1, "R") == [at(3, 0), at(2, 0)]
  expect route_after("B..H= #=#.= #====", 0, "R")
    == [at(3, 0), at(4, 0), at(4, 1), at(4, 2), at(3, 2), at(2, 2), at(1, 2), at(1, 1)]
}

test "a neighbor stays home if every safe square is further from the bakery" {
  expect route_after("B..H=", 0, "R") == [at(3, 0)]
}

test "squares that touch only at a corner aren't a route" {
  expect not wins("B.. #=H", 0, "R") and not wins("B.# #=H", 0, "RD")
  expect wins("B.# #=H", 1, "RD")
}

test "a neighbor may leave by any side of the house" {
  expect route_after("B.. =H. ###", 0, "RD") == [at(1, 1), at(0, 1), at(0, 0)]
}

test "nobody walks through another's house" {
  map = "B=H=H .#... ....."
  expect not wins(map, 0, "RLDRU")
  expect played(map, 0, "RLDRU").visited.size == 2
}

test "every neighbor is needed for a win" {
  expect not wins("H=B=H", 0, "R") and wins("H=B=H", 0, "RLL")
}
