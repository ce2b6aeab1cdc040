// Draws the town, and everyone in it.
import extra/tui { Frame }
import ./app { App }
import ./art { Sprite }
import ./grid { Direction, Spot }
import ./town { Town }

pub fn size(streets: Town) -> (Size, Size) {
  (streets.width() * art.square_columns, streets.height() * art.square_rows)
}

pub fn draw(edit frame: Frame, state: App) {
  streets = state.game().puzzle.town
  for y in 0..streets.height() {
    for x in 0..streets.width() {
      spot = Spot { x, y }
      floor(state, spot).draw(edit frame, spot)
    }
  }

  draw_caretaker(edit frame, state)
  draw_neighbors(edit frame, state)
  if not state.is_gliding() and not state.game().is_won() { draw_landings(edit frame, state) }
}

fn floor(state: App, spot: Spot) -> Sprite {
  if state.shown_position().grit.has(spot) { return art.grit }
  art.ground_sprite(state.game().puzzle.town.ground(spot), spot)
}

// Marks where a step in each direction would end.
fn draw_landings(edit frame: Frame, state: App) {
  for direction in Direction.all {
    slide = state.game().position.slide(state.game().puzzle.town, direction)
    if slide.length > 0 { art.draw_landing(edit frame, slide.end, direction) }
  }
}

fn draw_caretaker(edit frame: Frame, state: App) {
  spot = state.shown_caretaker()
  is_inside = spot == state.game().puzzle.town.bakery
  pose: art.Pose = if is_inside {
    :in_bakery
  } else if state.is_gliding() {
    :sliding
  } else {
    :standing
  }

  art.draw_caretaker(edit frame, spot, pose)
}

fn draw_neighbors(edit frame: Frame, state: App) {
  for index, neighbor in state.animation.neighbors {
    is_visited = state.shown_position().visited.has(neighbor.house)
    art.draw_house(edit frame, neighbor.house, neighbor.person, is_visited)
    spot = neighbor.spot()
    if spot == neighbor.house { continue }

    is_crowded = spot == state.game().puzzle.town.bakery
      or spot == state.shown_caretaker()
      or state.animation.neighbors.count(other => other.spot() == spot) > 1
    if is_crowded {
      art.draw_badge(edit frame, spot, neighbor.person, index)
    } else {
      art.draw_neighbor(edit frame, spot, neighbor.person)
    }
  }
}
