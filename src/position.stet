// The part of a town that changes, and the rules of a move.
import ./grid { Direction, Spot }
import ./town { Town }

// How many squares of run-up it takes to coast up one square of slope.
const run_up_per_climb = 2

pub type Position {
  pub readonly caretaker: Spot,
  pub readonly scoops: Size,
  // The patches, in the order that they were spilled.
  pub readonly grit: List<Spot> = [],
  // The houses that she has stopped beside.
  pub readonly visited: List<Spot> = [],
}

pub fn Position.start(town: Town, scoops: Size) -> Position {
  claim result.caretaker == town.bakery and result.scoops == scoops and result.grit.is_empty()
  claim result.visited.is_empty()

  Position { caretaker: town.bakery, scoops }
}

// Whether a square is safe to stand on. Any other open square is bare ice.
pub fn Position.has_footing(self, town: Town, spot: Spot) -> Bool {
  claim result == (town.ground(spot) is :shelter | :bakery or @grit.has(spot))

  town.ground(spot).is_sheltered() or @grit.has(spot)
}

pub type Stopper = footing | bump | steepness

// A slide of length 0 is one that couldn't begin.
pub data Slide { length: Size, end: Spot, stopper: Stopper }

// How many of the next `count` squares in this direction are bare ice that rises that way.
spec fn Position.climbs(self, town: Town, direction: Direction, count: Int) -> Int {
  if count <= 0 { return 0 }
  spot = @caretaker.ahead(direction, count)
  is_climb = town.ground(spot) == :slope(direction) and not @grit.has(spot)
  @climbs(town, direction, count - 1) + if is_climb { 1 } else { 0 }
}

// Whether the next `count` squares have two of run-up for each one that has to be climbed.
spec fn Position.has_run_up(self, town: Town, direction: Direction, count: Int) -> Bool {
  climbs = @climbs(town, direction, count)
  count - climbs >= 2 * climbs
}

pub fn Position.slide(self, town: Town, direction: Direction) -> Slide {
  claim result.end == @caretaker.ahead(direction, result.length)

  // She enters nothing solid, climbs nothing without a run-up, and passes over no grit or shelter.
  claim every count in 1..=result.length {
    not town.ground(@caretaker.ahead(direction, count)) is :house | :obstacle
      and @has_run_up(town, direction, count)
  }

  claim every count in 1..result.length {
    not @has_footing(town, @caretaker.ahead(direction, count))
  }

  // She stops only because something stops her.
  claim match result.stopper {
    :footing => result.length > 0 and @has_footing(town, result.end)
    :bump => town.ground(result.end.next(direction)) is :house | :obstacle
    :steepness => not @has_run_up(town, direction, result.length + 1)
  }

  var end = @caretaker, length: Size = 0, run_up = 0
  loop {
    invariant end == @caretaker.ahead(direction, length)
    invariant run_up >= 0 and run_up == length - 3 * @climbs(town, direction, length)

    next = end.next(direction)
    ground = town.ground(next)
    if ground.is_solid() { return Slide { length, end, stopper: :bump } }
    if @has_footing(town, next) {
      return Slide { length: length + 1, end: next, stopper: :footing }
    }

    run_up += if ground == :slope(direction) { -run_up_per_climb } else { 1 }
    if run_up < 0 { return Slide { length, end, stopper: :steepness } }
    end = next
    length += 1
  }
}

// Returns the squares of a slide in order, without the one that she starts on.
pub fn Position.squares_entered(self, town: Town, direction: Direction) -> List<Spot> {
  claim result.size == @slide(town, direction).length
  claim every index, spot in result { spot == @caretaker.ahead(direction, index + 1) }

  List.filled_by(@slide(town, direction).length, index => @caretaker.ahead(direction, index + 1))
}

// Returns the position after a step in this direction, or none if she can't move that way.
pub fn Position.after(self, town: Town, direction: Direction) -> Position? {
  claim (result is none) == (@slide(town, direction).length == 0)
  claim if result is some(next) { next.caretaker == @slide(town, direction).end }

  // A stop on bare ice spills exactly one scoop while any remain, and no other stop spills any.
  claim if result is some(next) {
    if @scoops > 0 and not @has_footing(town, next.caretaker) {
      next.scoops == @scoops - 1 and next.grit == @grit + [next.caretaker]
    } else {
      next.scoops == @scoops and next.grit == @grit
    }
  }

  // Grit is never made or lost, and none is spilled inside a wall.
  claim if result is some(next) {
    next.scoops + next.grit.size == @scoops + @grit.size
      and not town.ground(next.caretaker).is_solid()
  }

  // A house is visited by stopping beside it, and stays visited.
  claim if result is some(next) {
    every house in town.houses {
      next.visited.has(house) == (@visited.has(house) or house.distance(next.caretaker) == 1)
    }
  }

  slide = @slide(town, direction)
  if slide.length == 0 { return none }

  visited = town.houses.filter(house => @visited.has(house) or house.distance(slide.end) == 1)
  var next = Position { caretaker: slide.end, scoops: @scoops, grit: copy @grit, visited }
  if slide.stopper is not :footing and @scoops > 0 {
    next.scoops -= 1
    next.grit.push(slide.end)
  }

  next
}
