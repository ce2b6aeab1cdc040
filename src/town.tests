test "a map gives the squares, the bakery and the houses" {
  town = Town.parse("H^# =BH")
  expect town.width() == 3 and town.height() == 2
  expect town.bakery == Spot { x: 1, y: 1 }
  expect town.houses == [Spot { x: 0, y: 0 }, Spot { x: 2, y: 1 }]
  expect town.ground(Spot { x: 1, y: 0 }) == :slope(:up)
}

test "each symbol is its own kind of square, and a slope's points uphill" {
  expect Town.parse(".^v<>=BH#").rows[0] == [
    :ice,
    :slope(:up),
    :slope(:down),
    :slope(:left),
    :slope(:right),
    :shelter,
    :bakery,
    :house,
    :obstacle,
  ]
}

test "a town is walled in" {
  (x, y) = each((-1, 0), (3, 0), (0, -1), (0, 1))
  expect Town.parse("B.H").ground(Spot { x, y }) == :obstacle
}

test "a map that makes no town is refused" {
  expect Town.parse("B?H") fails :unknown_symbol('?')
  expect Town.parse("B.H ..") fails :uneven_rows
  expect Town.parse(each("", "..H", "BBH")) fails :not_one_bakery
}
