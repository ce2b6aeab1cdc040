// Where the neighbors can walk, and so whether a town is won.
import ./grid { Spot }
import ./position { Position }
import ./town { Town }

// Whether each square after the first is gritted or sheltered, and shares a side with the last.
pub spec fn is_safe_walk(town: Town, position: Position, walk: [Spot]) -> Bool {
  every i in 1..walk.size { is_safe_step(town, position, walk[i - 1], walk[i]) }
}

spec fn is_safe_step(town: Town, position: Position, from: Spot, to: Spot) -> Bool {
  (from.x - to.x).abs() + (from.y - to.y).abs() == 1
    and (town.ground(to) is :shelter | :bakery or position.grit.has(to))
}

pub spec fn can_reach(town: Town, position: Position, house: Spot, goal: Spot) -> Bool {
  any walk: [Spot] {
    walk.first() == house and walk.last() == goal and is_safe_walk(town, position, walk)
  }
}

pub spec fn can_reach_bakery(town: Town, position: Position, house: Spot) -> Bool {
  can_reach(town, position, house, town.bakery)
}

spec fn steps_to_bakery(town: Town, spot: Spot) -> Int {
  (spot.x - town.bakery.x).abs() + (spot.y - town.bakery.y).abs()
}

// Whether no square that can be reached from a house is nearer to the bakery than `spot`.
pub spec fn is_nearest(town: Town, position: Position, house: Spot, spot: Spot) -> Bool {
  every other: Spot {
    if can_reach(town, position, house, other) {
      steps_to_bakery(town, spot) <= steps_to_bakery(town, other)
    }
  }
}

// Whether no safe step leads from this square to one that isn't among `walks`.
spec fn is_explored(
  town: Town,
  position: Position,
  walks: Map<Spot, List<Spot>>,
  from: Spot,
) -> Bool {
  every to: Spot {
    if is_safe_step(town, position, from, to) { walks.has(to) }
  }
}

// A safe walk can't leave a set of squares that are all explored.
proof fn stays_within(
  town: Town,
  position: Position,
  walks: Map<Spot, List<Spot>>,
  walk: [Spot],
  at: Int,
) {
  require every end, _ in walks { is_explored(town, position, walks, end) }
  require 0 <= at < walk.size and walks.has(walk[0]) and is_safe_walk(town, position, walk)
  claim walks.has(walk[at])

  if at > 0 { stays_within(town, position, walks, walk, at - 1) }
}

// Every square of the first `rows` rows of a town.
spec fn squares(town: Town, rows: Int) -> [Spot] {
  claim every spot: Spot {
    if town.contains(spot) and spot.y < rows { result.has(spot) }
  }

  if rows <= 0 { return [] }
  row = range_list(0, town.width()).map(x => Spot { x, y: rows - 1 })
  prove every spot: Spot {
    if town.contains(spot) and spot.y == rows - 1 { row[spot.x] == spot and row.has(spot) }
  }

  squares(town, rows - 1) + row
}

// Returns each square that can be reached from a house, with a shortest walk to it.
fn walks_from(town: Town, position: Position, house: Spot) -> Map<Spot, List<Spot>> {
  claim terminates
  claim result.has(house)
  claim every end, walk in result {
    walk.first() == house and walk.last() == end and is_safe_walk(town, position, walk)
  }

  claim every goal: Spot { result.has(goal) == can_reach(town, position, house, goal) }

  var walks = Map<Spot, List<Spot>>(), queue: List<Spot> = [house], done: Size = 0
  walks[house] = [house]

  // The search ends, since each square that joins the queue leaves this list.
  spec var unseen = squares(town, town.height()) + position.grit
  while done < queue.size {
    decreases unseen.size + queue.size - done
    invariant every spot: Spot {
      if position.has_footing(town, spot) { walks.has(spot) or unseen.has(spot) }
    }

    invariant every spot: Spot { walks.has(spot) == queue.has(spot) }
    invariant every end, walk in walks {
      walk.first() == house and walk.last() == end and is_safe_walk(town, position, walk)
    }

    invariant every i in 0..done { is_explored(town, position, walks, queue[i]) }

    from = queue[done]
    sides = [from.next(:up), from.next(:down), from.next(:left), from.next(:right)]
    spec work = unseen.size + queue.size
    for side, to in sides {
      invariant unseen.size + queue.size <= work
      invariant every i in 0..side {
        if position.has_footing(town, sides[i]) { walks.has(sides[i]) }
      }

      if position.has_footing(town, to) and not walks.has(to) {
        so_far = walks.get(from) else panic("every square in the queue has a walk")
        walks[to] = so_far + [to]
        queue.push(to)
        spec unseen = unseen.filter(spot => spot != to)
      }
    }

    done += 1
  }

  prove every end, _ in walks { is_explored(town, position, walks, end) }
  prove every walk: [Spot] {
    if walk.first() == house and is_safe_walk(town, position, walk) {
      walks.has(walk[walk.size - 1])
    }
  } by {
    if walk.first() == house and is_safe_walk(town, position, walk) {
      stays_within(town, position, walks, walk, walk.size - 1)
    }
  }

  walks
}

// Returns the walk of the neighbor who lives in a house, beginning with the house itself. It ends
// at the bakery, or else as near to it as they can safely get.
pub fn route(town: Town, position: Position, house: Spot) -> List<Spot> {
  claim result.first() == house and is_safe_walk(town, position, result)

  // Nobody comes out before their visit.
  claim if not position.visited.has(house) { result.size == 1 }

  // After it, they get to the bakery if there's any safe way there.
  claim if position.visited.has(house) and can_reach_bakery(town, position, house) {
    result.last() == town.bakery
  }

  // If there's none, no square that they could safely reach is nearer to it than where they wait.
  claim if position.visited.has(house) {
    is_nearest(town, position, house, result[result.size - 1])
  }

  if not position.visited.has(house) { return [house] }
  walks = walks_from(town, position, house)
  goal = walks.keys().min_by(spot => spot.distance(town.bakery)) else panic("the house is a key")
  walks.get(goal) else panic("the goal is a key")
}

// Whether the way from a house to the bakery is unbroken, visited or not.
pub fn is_connected(town: Town, position: Position, house: Spot) -> Bool {
  claim result == can_reach_bakery(town, position, house)

  walks_from(town, position, house).has(town.bakery)
}

pub fn is_won(town: Town, position: Position) -> Bool {
  claim result == every house in town.houses {
    position.visited.has(house) and can_reach_bakery(town, position, house)
  }

  town.houses.all(house => position.visited.has(house))
    and town.houses.all(house => is_connected(town, position, house))
}
