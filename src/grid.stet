// Squares and directions. The top left square is (0, 0), and y grows down the screen.
import json { Json }

pub data Spot { x: Int, y: Int }

pub table Direction | letter: Char | arrow: Str {
  up                | 'U'          | "↑"
  down              | 'D'          | "↓"
  left              | 'L'          | "←"
  right             | 'R'          | "→"
}

// Most of the saved progress is moves, so they're kept short.
pub Direction is Json {
  up as "U"
  down as "D"
  left as "L"
  right as "R"
}

pub fn Spot.next(self, direction: Direction) -> Spot { @ahead(direction, 1) }

pub fn Spot.ahead(self, direction: Direction, count: Int) -> Spot {
  match direction {
    :up => Spot { x: @x, y: @y - count }
    :down => Spot { x: @x, y: @y + count }
    :left => Spot { x: @x - count, y: @y }
    :right => Spot { x: @x + count, y: @y }
  }
}

// Counts steps along rows and columns, so squares that share a side are 1 apart.
pub fn Spot.distance(self, other: Spot) -> Int { (@x - other.x).abs() + (@y - other.y).abs() }

// The claims about slides and visits rest on these: a slide's squares are a straight line with no
// gaps, and the squares that are 1 away are just the four sides.
pub proof fn lines_are_straight(from: Spot, direction: Direction, count: Size, other: Spot) {
  claim from.ahead(direction, count).x == from.x or from.ahead(direction, count).y == from.y
  claim from.distance(from.ahead(direction, count)) == count
  claim from.ahead(direction, count).next(direction) == from.ahead(direction, count + 1)
  claim (from.distance(other) == 1)
    == (other == from.next(:up)
      or other == from.next(:down)
      or other == from.next(:left)
      or other == from.next(:right))
}

// Reads moves that are written as letters, as in "UDLR".
pub fn parse_moves(letters: Str) -> List<Direction>? {
  var moves = List<Direction>()
  for letter in letters.chars {
    moves.push(try Direction.all.first_where(way => way.letter == letter))
  }

  moves
}

expect parse_moves("RU") is some(moves) and moves == [:right, :up]
expect parse_moves("RX") is none
expect Spot { x: 2, y: 2 }.next(:up) == Spot { x: 2, y: 1 }
expect Spot { x: 2, y: 2 }.distance(Spot { x: 3, y: 0 }) == 3
