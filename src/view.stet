// What the screen shows, and what each key does.
import extra/term_ui as ui
import ./app { App }
import ./board

pub fn show(edit app: App) {
  ui.canvas((edit frame) => board.draw(edit frame, app))
  if ui.is_pressed(:char('q'), help: "quit") { ui.quit() }
  ui.key_help()
}
