// The neighbors as the player sees them: who they are, and how far they've walked.
import extra/tui { Color }
import ./footpaths
import ./game { Game }
import ./grid { Spot }
import ./position { Position }
import ./town { Town }

pub data Person { name: Text, color: Color }

// They're given to a town's houses in order. Each name has its own initial.
pub const people = [
  Person { name: "Ada", color: :numbered(218) },
  Person { name: "Boris", color: :numbered(156) },
  Person { name: "Cleo", color: :numbered(228) },
  Person { name: "Dev", color: :numbered(87) },
]

pub fn Person.initial(self) -> Str { @name.first_bytes(1) }

pub table Status | words: Str {
  indoors        | "not visited"
  walking        | "on the way"
  stranded       | "needs a path"
  arrived        | "at the bakery"
}

// `trail` is a way back from where they stand, and `route` is the way that they mean to go. Both
// begin with the house.
pub type Neighbor {
  pub readonly person: Person,
  pub readonly house: Spot,
  trail: List<Spot>,
  route: List<Spot>,
}

// Whether a walk begins at a house, keeps to grit and shelter, and leaves only after the visit.
spec fn may_walk(town: Town, position: Position, house: Spot, walk: [Spot]) -> Bool {
  walk.first() == house
    and footpaths.is_safe_walk(town, position, walk)
    and (position.visited.has(house) or walk.size == 1)
}

pub spec fn Neighbor.has_safe_trail(self, town: Town, position: Position) -> Bool {
  may_walk(town, position, @house, @trail)
}

// Whether all of their walk is safe in this position, and ends as near the bakery as it can.
pub spec fn Neighbor.fits(self, town: Town, position: Position) -> Bool {
  @has_safe_trail(town, position)
    and may_walk(town, position, @house, @route)
    and if position.visited.has(@house) {
      footpaths.is_nearest(town, position, @house, @route[@route.size - 1])
    }
}

// Returns a game's neighbors, each already at the end of their route.
pub fn settled(game: Game) -> List<Neighbor> {
  claim result.size == game.puzzle.town.houses.size
  claim every index, neighbor in result {
    neighbor.house == game.puzzle.town.houses[index]
      and neighbor.fits(game.puzzle.town, game.position)
      and not neighbor.is_walking()
  }

  town = game.puzzle.town
  List.filled_by(town.houses.size, index => {
    house = town.houses[index]
    route = footpaths.route(town, game.position, house)
    Neighbor { person: people[index], house, trail: route, route }
  })
}

pub fn Neighbor.spot(self) -> Spot { @trail[@trail.size - 1] }

pub fn Neighbor.is_walking(self) -> Bool { @spot() != @route[@route.size - 1] }

pub fn Neighbor.status(self, town: Town, position: Position) -> Status {
  claim (result is :walking) == @is_walking()
  claim if @fits(town, position) and not @is_walking() {
    is_visited = position.visited.has(@house)
    has_way = footpaths.can_reach_bakery(town, position, @house)
    match result {
      :indoors => not is_visited and @spot() == @house
      :stranded =>
        is_visited and not has_way and footpaths.is_nearest(town, position, @house, @spot())
      :arrived => is_visited and has_way and @spot() == town.bakery
      :walking => false
    }
  }

  if @is_walking() { return :walking }
  if not position.visited.has(@house) { return :indoors }
  if @spot() == town.bakery { :arrived } else { :stranded }
}

// Call this after a move. It's no good after an undo, which may take the grit from under a trail.
pub fn Neighbor.reroute(edit self, game: Game) {
  claim @house == old @house and @spot() == (old self).spot()
  claim if (old self).has_safe_trail(game.puzzle.town, game.position) {
    @fits(game.puzzle.town, game.position)
  }

  @route = footpaths.route(game.puzzle.town, game.position, @house)
}

// Takes one step along the route, or one step back toward it if new grit has moved it.
pub fn Neighbor.walk(edit self) {
  claim @house == old @house
  claim every town: Town {
    every position: Position {
      if (old self).fits(town, position) { @fits(town, position) }
    }
  }

  // Nobody who's on their route steps off it, goes back along it, or stops short of its end.
  claim @route == old @route
  claim if @route.find((old self).spot()) is some(index) {
    @spot() == @route[min(index + 1, @route.size - 1)]
  }

  if @route.find(@spot()) is some(index) {
    @trail = copy @route.first_items(index + 2)
  } else {
    _ = @trail.pop()
  }
}
