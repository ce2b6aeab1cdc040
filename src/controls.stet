// What each key does, on each screen.
import extra/term_ui as ui
import extra/tui { Event, Key }
import ./app { App }
import ./grid { Direction }

// A key that has no job here goes on to the widgets, which scroll the help and the list, and then
// to term_ui's own Ctrl-C and Ctrl-Z.
pub fn handle_keys(edit app: App) {
  ui.intercept_keys(event => {
    pressed = plain_key(event)
    if pressed is not some(:char('x')) { app.drop_question() }
    key = pressed else return false
    handle_key(edit app, key)
  })
}

// Returns none for a paste, or a key with Ctrl or Alt. A capital becomes its small letter, since
// Caps Lock may be on.
fn plain_key(event: Event) -> Key? {
  :key(key, :plain) = event else return none
  if key is :char(letter) { Key.char(letter.lower_ascii()) } else { key }
}

table direction_for(key: Key) -> Direction? {
  :up or :char('w') or :char('k')    => :up
  :down or :char('s') or :char('j')  => :down
  :left or :char('a') or :char('h')  => :left
  :right or :char('d') or :char('l') => :right
  else                               => none
}

// Returns whether the key has a job on the screen that's showing, as do the three below.
fn handle_key(edit app: App, key: Key) -> Bool {
  if key is :char('q') {
    ui.quit()
    true
  } else if app.roster is not none {
    handle_in_roster(edit app, key)
  } else if app.is_help_open {
    handle_in_help(edit app, key)
  } else {
    handle_in_town(edit app, key)
  }
}

fn handle_in_town(edit app: App, key: Key) -> Bool {
  match key {
    :char('u' | 'z') | :backspace => app.undo()
    :char('r') => app.restart()
    :char('t') => app.give_tip()
    :char('n') => app.next_town()
    :enter if app.game().is_won() => app.next_town()
    :char('p') => app.previous_town()
    :char('m') => app.open_roster()
    :char('?') => app.is_help_open = true
    else => app.step(direction_for(key) else return false)
  }

  true
}

fn handle_in_roster(edit app: App, key: Key) -> Bool {
  edit roster = app.roster else panic("the list is open")
  match key {
    :char('x') => app.ask_or_clear()
    :enter => app.go_to_chosen_town()
    :char('m') | :escape => app.roster = none
    _ if direction_for(key) is some(:up) => roster.move_up()
    _ if direction_for(key) is some(:down) => roster.move_down()
    else => return false
  }

  true
}

fn handle_in_help(edit app: App, key: Key) -> Bool {
  if key is not :char('?') | :escape { return false }
  app.is_help_open = false
  true
}
