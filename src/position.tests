import ./helpers { at, played, town_of }

test "she slides until she bumps into something, and spills a scoop there" {
  position = played(each("B...H", "B...#H", "B... H###"), 3, "R")
  expect position.caretaker == at(3, 0) and position.grit == [at(3, 0)] and position.scoops == 2
}

test "shelter stops her, and costs nothing" {
  position = played("B.=..H", 3, "R")
  expect position.caretaker == at(2, 0) and position.grit.is_empty() and position.scoops == 3
}

test "a step into a wall isn't a move" {
  town = town_of("BH")
  expect Position.start(town, 3).after(town, each(Direction.all)) is none
}

test "an old patch is a new stopping place, and costs nothing" {
  map = "..... B..#. H...."

  // The first visit to the top row leaves a patch in the middle of it.
  position = played(map, 9, "RUL" + "R")
  expect position.caretaker == at(2, 0) and position.scoops == 6
}

test "with an empty sack she still slides, but leaves nothing" {
  position = played("B.. H..", 1, "RD")
  expect position.caretaker == at(2, 1) and position.grit == [at(2, 0)] and position.scoops == 0
}

test "each square of slope takes two squares of run-up" {
  (map, x) = each(("B.>>..H", 1), ("B..>>..H", 3), ("B...>>..H", 4), ("B....>>..H", 8))
  expect played(map, 1, "R").grit == [at(x, 0)]
}

test "she can't start up a slope from a standstill" {
  town = town_of("B>.H")
  expect Position.start(town, 3).after(town, :right) is none
}

test "going down or across a slope is like any other ice" {
  expect played(each("B<<>.H", "B^v>.H"), 1, "R").caretaker == at(4, 0)
}

test "a patch in the run-up ruins a climb" {
  map = "B..>.H ...###"
  expect played(map, 9, "R").caretaker == at(4, 0)
  expect played(map, 9, "DRU" + "L" + "R").caretaker == at(2, 0)
  expect played(map, 0, "DRU" + "L" + "R").caretaker == at(4, 0)
}

test "a gritted slope needs no run-up" {
  expect played("B=>H ...#", 9, "DRU" + "L" + "R").caretaker == at(2, 0)
}

test "stopping beside a house is a visit, and sliding past it isn't" {
  expect played("B... #H#H", 0, "R").visited == [at(3, 1)]
  expect played("B... #H#H", 0, "RL").visited == [at(3, 1)]
  expect played("B..H ##H#", 0, "R").visited == [at(3, 0), at(2, 1)]
}
