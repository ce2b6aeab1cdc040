// The neighbors as the player sees them: who they are, and how far they've got.
import extra/tui { Color }
import ./footpaths
import ./game { Game }
import ./grid { Spot }

pub data Person { name: Str, color: Color }

// They're given to a town's houses in order. Each name has its own initial.
const people = [
  Person { name: "Ada", color: :numbered(218) },
  Person { name: "Boris", color: :numbered(156) },
  Person { name: "Cleo", color: :numbered(228) },
  Person { name: "Dev", color: :numbered(87) },
]

pub fn Person.initial(self) -> Str { @name.first_bytes(1) }

pub table Status | words: Str {
  indoors        | "not visited"
  stranded       | "needs a path"
  arrived        | "at the bakery"
}

pub data Neighbor { person: Person, house: Spot, spot: Spot, status: Status }

pub fn all(game: Game) -> List<Neighbor> {
  town = game.puzzle.town
  List.filled_by(town.houses.size, index => {
    house = town.houses[index]
    spot = footpaths.route(town, game.position, house).last() else house
    status: Status = if not game.position.visited.has(house) {
      :indoors
    } else if spot == town.bakery {
      :arrived
    } else {
      :stranded
    }

    Neighbor { person: people[index], house, spot, status }
  })
}
