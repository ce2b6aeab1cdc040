import ./grid { Direction }
import ./helpers { at, puzzle_of }

test "a neighbor turns back, through the house, when grit opens a way on its other side" {
  var attempt = Game.new(puzzle_of("B=.H ...= ##==", 1, "RR"))
  expect attempt.step(:right) and attempt.step(:right)
  var ada = Neighbor { ..settled(attempt)[0], trail: [at(3, 0), at(3, 1), at(3, 2)] }
  var walked = List<Spot>()
  while ada.is_walking() {
    ada.walk()
    walked.push(ada.spot())
  }

  expect walked == [at(3, 1), at(3, 0), at(2, 0), at(1, 0), at(0, 0)]
}

// This happened on the recorded solution of town 79.
test "a neighbor who has arrived stays in the bakery when grit opens a shorter way" {
  var attempt = Game.new(puzzle_of("B.H === =## =H#", 1, "DRRLLDD"))
  for direction in [Direction.down, :right, :right, :left] { expect attempt.step(direction) }
  var ada = copy settled(attempt)[0]
  expect ada.spot() == at(0, 0)

  expect attempt.step(:up) and attempt.position.grit == [at(1, 0)]
  ada.reroute(attempt)
  expect ada.spot() == at(0, 0) and not ada.is_walking()
}

// This is town 94, with the last three moves made before Dev can take a step.
test "a neighbor who has turned back goes on from the first square of the new route" {
  map = "H...H...... .....=..... ====^====^^ ..#=.=.#=.. ...#....==. "
    + "...#B...#== ....#...... #...#..H..H .........#."
  var attempt = Game.new(puzzle_of(map, 8, "ULRDRDRLUULU"))
  for direction in [Direction.right, :down, :right, :up, :left, :up] {
    expect attempt.step(direction)
  }

  var dev = Neighbor { ..settled(attempt)[3], trail: [at(10, 7)] }
  for _ in 0..5 { dev.walk() }
  expect dev.spot() == at(8, 4)

  for direction in [Direction.up, :down, :right] {
    expect attempt.step(direction)
    dev.reroute(attempt)
  }

  var walked = List<Spot>()
  for _ in 0..3 {
    dev.walk()
    walked.push(dev.spot())
  }

  expect walked == [at(9, 4), at(9, 3), at(8, 3)]
}
