// The part of a town that never changes: its streets and buildings.
import ./grid { Direction, Spot }

pub type Ground = ice | slope(uphill: Direction) | shelter | bakery | house | obstacle

pub fn Ground.is_solid(self) -> Bool { self is :house | :obstacle }
pub fn Ground.is_sheltered(self) -> Bool { self is :shelter | :bakery }

pub type Town {
  pub readonly rows: List<List<Ground>>,
  pub readonly bakery: Spot,
  pub readonly houses: List<Spot>,
}
  // The claims about visits and the win rest on these: `houses` lists each of the map's houses once
  // and nothing else, and `bakery` is its only bakery.
  claim every spot: Spot { @houses.has(spot) == has_ground(@rows, spot, :house) }
  claim is_in_reading_order(@houses)
  claim every spot: Spot { (spot == @bakery) == has_ground(@rows, spot, :bakery) }
  claim is_rectangle(@rows)

spec fn has_ground(rows: [List<Ground>], spot: Spot, ground: Ground) -> Bool {
  0 <= spot.y < rows.size and 0 <= spot.x < rows[spot.y].size and rows[spot.y][spot.x] == ground
}

spec fn is_rectangle(rows: [List<Ground>]) -> Bool {
  every row in rows { row.size == rows[0].size }
}

spec fn is_in_reading_order(spots: [Spot]) -> Bool {
  every j in 0..spots.size {
    every i in 0..j {
      spots[i].y < spots[j].y or (spots[i].y == spots[j].y and spots[i].x < spots[j].x)
    }
  }
}

pub type MapError = unknown_symbol(Char) | uneven_rows | not_one_bakery

pub fn Town.new(take rows: List<List<Ground>>) -> Town {
  claim if succeeds { result.rows == old rows }

  if rows.any(row => row.size != rows[0].size) { fail MapError.uneven_rows }
  [bakery] = find_all(rows, :bakery) else fail MapError.not_one_bakery
  Town { houses: find_all(rows, :house), rows, bakery }
}

fn find_all(rows: [List<Ground>], wanted: Ground) -> List<Spot> {
  claim every spot: Spot { result.has(spot) == has_ground(rows, spot, wanted) }
  claim is_in_reading_order(result)

  var found = List<Spot>()
  for y, row in rows {
    for x, ground in row {
      // It has found just the wanted squares that come before this one, in reading order.
      invariant every spot: Spot {
        found.has(spot)
          == (has_ground(rows, spot, wanted) and (spot.y < y or (spot.y == y and spot.x < x)))
      }

      if ground == wanted { found.push(Spot { x, y }) }
    }
  }

  found
}

// A slope's symbol points uphill.
table ground_for(symbol: Char) -> Ground? {
  '.'  => :ice
  '^'  => :slope(:up)
  'v'  => :slope(:down)
  '<'  => :slope(:left)
  '>'  => :slope(:right)
  '='  => :shelter
  'B'  => :bakery
  'H'  => :house
  '#'  => :obstacle
  else => none
}

// Reads a map that has one word for each row, and one symbol for each square.
pub fn Town.parse(map: Str) -> Town {
  Town.new(map.words().map(word => word.char_list()
    .map(symbol => { ground_for(symbol) else fail MapError.unknown_symbol(symbol) })))
}

pub fn Town.width(self) -> Size { @rows[0].size }
pub fn Town.height(self) -> Size { @rows.size }

pub fn Town.contains(self, spot: Spot) -> Bool {
  0 <= spot.x < @width() and 0 <= spot.y < @height()
}

// The town is walled in, so every square outside it is an obstacle.
pub fn Town.ground(self, spot: Spot) -> Ground {
  claim result == if @contains(spot) { @rows[spot.y][spot.x] } else { :obstacle }
  claim (result is :house) == @houses.has(spot)
  claim (result is :bakery) == (spot == @bakery)

  if 0 <= spot.y < @rows.size and 0 <= spot.x < @rows[spot.y].size {
    @rows[spot.y][spot.x]
  } else {
    :obstacle
  }
}
