// Draws the town, and everyone in it.
import extra/tui { Frame }
import ./art { Sprite }
import ./game { Game }
import ./grid { Direction, Spot }
import ./neighbors { Neighbor }

pub fn size(game: Game) -> (Size, Size) {
  town = game.puzzle.town
  (town.width() * art.square_columns, town.height() * art.square_rows)
}

pub fn draw(edit frame: Frame, game: Game, folk: [Neighbor]) {
  for y in 0..game.puzzle.town.height() {
    for x in 0..game.puzzle.town.width() {
      floor(game, Spot { x, y }).draw(edit frame, Spot { x, y })
    }
  }

  draw_landings(edit frame, game)
  draw_caretaker(edit frame, game, game.position.caretaker)
  draw_neighbors(edit frame, folk, game.position.caretaker)
}

fn floor(game: Game, spot: Spot) -> Sprite {
  if game.position.grit.has(spot) {
    art.grit
  } else {
    art.ground_sprite(game.puzzle.town.ground(spot), spot)
  }
}

// Marks where a step in each direction would end.
fn draw_landings(edit frame: Frame, game: Game) {
  for direction in Direction.all {
    slide = game.position.slide(game.puzzle.town, direction)
    if slide.length > 0 {
      art.draw_landing(edit frame, slide.end, direction, floor(game, slide.end))
    }
  }
}

fn draw_caretaker(edit frame: Frame, game: Game, spot: Spot) {
  sprite = if spot == game.puzzle.town.bakery {
    art.caretaker_in_bakery
  } else {
    art.caretaker(floor(game, spot))
  }

  sprite.draw(edit frame, spot)
}

fn draw_neighbors(edit frame: Frame, folk: [Neighbor], caretaker: Spot) {
  for index, neighbor in folk {
    art.draw_house(edit frame, neighbor.house, neighbor.person, neighbor.status is not :indoors)
    if neighbor.spot == neighbor.house { continue }

    is_crowded = neighbor.status is :arrived
      or neighbor.spot == caretaker
      or folk.count(other => other.spot == neighbor.spot) > 1
    if is_crowded {
      art.draw_badge(edit frame, neighbor.spot, neighbor.person, index)
    } else {
      art.draw_neighbor(edit frame, neighbor.spot, neighbor.person)
    }
  }
}
