// Draws the town, and everyone in it.
import extra/tui { Frame }
import ./app { App }
import ./art
import ./grid { Spot }

pub fn draw(edit frame: Frame, app: App) {
  for y, row in app.town.rows {
    for x, ground in row {
      spot = Spot { x, y }
      floor = if app.position.grit.has(spot) { art.grit } else { art.ground_sprite(ground, spot) }
      sprite = if spot != app.position.caretaker {
        floor
      } else if ground is :bakery {
        art.caretaker_in_bakery
      } else {
        art.caretaker(floor)
      }

      sprite.draw(edit frame, spot)
    }
  }
}
