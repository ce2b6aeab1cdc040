// What each key does, on each screen. A screen listens only for the keys that have a job there,
// since any key that's listened for costs a pass of the view.
import extra/term_ui as ui
import extra/tui { Key }
import ./app { App }
import ./grid { Direction }

pub fn handle_keys(edit app: App) {
  if is_letter_pressed('q') { ui.quit() }
  if app.roster is not none {
    handle_in_roster(edit app)
  } else if app.is_help_open {
    handle_in_help(edit app)
  } else {
    handle_in_town(edit app)
  }
}

fn handle_in_town(edit app: App) {
  for direction in Direction.all {
    if is_direction_pressed(direction) { app.step(direction) }
  }

  if is_letter_pressed('u') or is_letter_pressed('z') or ui.is_pressed(:backspace) { app.undo() }
  if is_letter_pressed('r') { app.restart() }
  if is_letter_pressed('t') { app.give_tip() }
  if is_letter_pressed('n') or (app.game().is_won() and ui.is_pressed(:enter)) { app.next_town() }
  if is_letter_pressed('p') { app.previous_town() }
  if is_letter_pressed('m') { app.open_roster() }
  if ui.is_pressed(:char('?')) { app.is_help_open = true }
}

fn handle_in_roster(edit app: App) {
  edit roster = app.roster else return

  // This sees every key, even one that the list's widget takes, or that nothing does.
  ui.intercept_keys(event => {
    is_x = event is :key(key, :plain) and keys_for_letter('x').has(key)
    if not is_x { roster.is_asking = false }
    false
  })

  if is_direction_pressed(:up) { roster.move_up() }
  if is_direction_pressed(:down) { roster.move_down() }
  if is_letter_pressed('x') { app.ask_or_clear() }
  if ui.is_pressed(:enter) { app.go_to_chosen_town() }
  if is_letter_pressed('m') or ui.is_pressed(:escape) { app.roster = none }
}

// The help's widget takes the keys that scroll it.
fn handle_in_help(edit app: App) {
  if ui.is_pressed(:char('?')) or ui.is_pressed(:escape) { app.is_help_open = false }
}

// A capital counts too, since Caps Lock may be on.
fn keys_for_letter(letter: Char) -> [Key; 2] { [:char(letter), :char(letter.upper_ascii())] }

fn is_letter_pressed(letter: Char) -> Bool {
  keys_for_letter(letter).any(key => ui.is_pressed(key))
}

table arrow_and_letters_for(direction: Direction) -> (Key, [Char; 2]) {
  :up    => (:up, ['w', 'k'])
  :down  => (:down, ['s', 'j'])
  :left  => (:left, ['a', 'h'])
  :right => (:right, ['d', 'l'])
}

fn is_direction_pressed(direction: Direction) -> Bool {
  (arrow, letters) = arrow_and_letters_for(direction)
  ui.is_pressed(arrow) or letters.any(letter => is_letter_pressed(letter))
}
