// What the screen shows, and what each key does.
import extra/term_ui as ui
import extra/tui { Key }
import ./app { App }
import ./board
import ./grid { Direction }

table keys_for(direction: Direction) -> [Key; 3] {
  :up    => [:up, :char('w'), :char('k')]
  :down  => [:down, :char('s'), :char('j')]
  :left  => [:left, :char('a'), :char('h')]
  :right => [:right, :char('d'), :char('l')]
}

pub fn show(edit app: App) {
  ui.canvas((edit frame) => board.draw(edit frame, app))
  ui.label("Scoops: {app.position.scoops}")
  for direction in Direction.all {
    if keys_for(direction).any(key => ui.is_pressed(key)) { app.step(direction) }
  }

  if ui.is_pressed(:char('q'), help: "quit") { ui.quit() }
  ui.key_help()
}
