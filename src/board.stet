// Draws the town, and everyone in it.
import extra/tui { Frame }
import ./app { App }
import ./art
import ./grid { Spot }

pub fn draw(edit frame: Frame, app: App) {
  for y, row in app.town.rows {
    for x, ground in row {
      spot = Spot { x, y }
      art.ground_sprite(ground, spot).draw(edit frame, spot)
    }
  }
}
