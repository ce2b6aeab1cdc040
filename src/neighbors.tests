import ./helpers { at, puzzle_of }

test "a neighbor turns back, through the house, when grit opens a way on its other side" {
  var attempt = Game.new(puzzle_of("B=.H ...= ##==", 1, "RR"))
  expect attempt.step(:right) and attempt.step(:right)
  var ada = Neighbor { ..settled(attempt)[0], trail: [at(3, 0), at(3, 1), at(3, 2)] }
  var walked = List<Spot>()
  while ada.is_walking() {
    ada.walk()
    walked.push(ada.spot())
  }

  expect walked == [at(3, 1), at(3, 0), at(2, 0), at(1, 0), at(0, 0)]
}
