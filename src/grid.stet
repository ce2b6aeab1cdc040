// Squares and directions. The top left square is (0, 0), and y grows down the screen.

pub data Spot { x: Int, y: Int }

pub table Direction | dx: Int | dy: Int | arrow: Str {
  up                | 0       | -1      | "↑"
  down              | 0       | 1       | "↓"
  left              | -1      | 0       | "←"
  right             | 1       | 0       | "→"
}

pub fn Spot.next(self, direction: Direction) -> Spot {
  Spot { x: @x + direction.dx, y: @y + direction.dy }
}

// Counts steps along rows and columns, so squares that share a side are 1 apart.
pub fn Spot.distance(self, other: Spot) -> Int { (@x - other.x).abs() + (@y - other.y).abs() }

expect Spot { x: 2, y: 2 }.next(:up) == Spot { x: 2, y: 1 }
expect Spot { x: 2, y: 2 }.distance(Spot { x: 3, y: 0 }) == 3
