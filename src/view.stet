// What the screen shows.
import extra/term_ui as ui
import extra/tui { Run, Style }
import ./animation { slide_pace, walking_pace }
import ./app { App }
import ./art
import ./board
import ./controls
import ./help

const sidebar_columns = 24

// The title takes one row, and the keys take two, or else one and a gap.
const title_and_key_rows = 3

const bold = Style { bold: true }
const dim = Style { dim: true }

// Runs one pass of the interface, which takes any key and then draws what's showing.
pub fn show(edit app: App) {
  controls.handle_keys(edit app)
  if app.roster is not none {
    show_warning(app)
    if edit app.roster is some(roster) { roster.show() }
  } else if app.is_help_open {
    show_warning(app)
    help.show()
  } else {
    ui.with_size((columns, rows) => {
      if has_room_for_town(app, columns, rows) {
        show_town(app, columns)
      } else {
        show_request(app, columns, rows)
      }
    })

    animate(edit app)
  }
}

fn animate(edit app: App) {
  if app.is_gliding() and ui.every("slide", slide_pace) { app.glide_on() }
  if app.animation.is_anyone_walking() and ui.every("walk", walking_pace) { app.walk_neighbors() }
}

fn rows_for(words: Str, columns: Size) -> Size { tui.wrap([Run { text: words }], columns).size }

// Any remark fits in two rows, but a town's advice may take more in a narrow window.
fn message_rows(app: App, columns: Size) -> Size { max(2, rows_for(app.page.advice, columns)) }

// What's wrong with the saved progress, or nothing.
fn warning(app: App) -> Text {
  var sentences = List<Text>()
  if app.memory.has_met_damage { sentences.push("Some saved progress couldn't be read.") }
  if app.memory.is_unsaved { sentences.push("Progress isn't being saved.") }
  sentences.join(" ")
}

fn warning_rows(app: App, columns: Size) -> Size {
  if warning(app).is_empty() { 0 } else { rows_for(warning(app), columns) }
}

fn show_warning(app: App) {
  if warning(app).is_empty() { return }
  ui.text(warning(app), style: Style { color: :yellow }, align: :center)
}

fn needed_columns(app: App) -> Size { board.size(app.game().puzzle.town).0 + sidebar_columns }

// This depends on the width, since the advice and the warnings wrap.
fn needed_rows(app: App, columns: Size) -> Size {
  board_rows = board.size(app.game().puzzle.town).1
  board_rows + title_and_key_rows + message_rows(app, columns) + warning_rows(app, columns)
}

fn has_room_for_town(app: App, columns: Size, rows: Size) -> Bool {
  columns >= needed_columns(app) and rows >= needed_rows(app, columns)
}

// It counts the rows at the width that it asks for, and not at the present one, so that a window of
// just that size is enough.
fn request_for_room(app: App) -> Text {
  columns = needed_columns(app)
  "This town needs a window of {columns} by {needed_rows(app, columns)}. Enlarge it, or press q to quit."
}

fn show_request(app: App, columns: Size, rows: Size) {
  request = request_for_room(app)
  ui.text(request)
  if rows >= rows_for(request, columns) + warning_rows(app, columns) { show_warning(app) }
}

fn show_town(app: App, columns: Size) {
  (board_columns, board_rows) = board.size(app.game().puzzle.town)
  ui.label(
    "The Leaking Grit Sack · Town {app.page.number}: {app.page.name}",
    style: bold,
    align: :center,
  )
  show_warning(app)
  ui.spacer()
  ui.row(() => {
    ui.spacer()
    ui.canvas(
      :fixed(board_columns),
      :fixed(board_rows),
      (edit frame) => board.draw(edit frame, app),
    )
    ui.column(width: :fixed(sidebar_columns), padding: (1, 0), () => sidebar(app))
    ui.spacer()
  })

  ui.spacer()
  ui.column(height: :fixed(message_rows(app, columns)), () => message(app))
  key_line()
}

fn sidebar(app: App) {
  shown = app.shown_position()
  ui.label("Scoops: {shown.scoops}", style: bold)
  ui.styled_text(
    [
      Run { text: "● ".repeat(shown.scoops), style: Style { color: art.sand } },
      Run { text: "○ ".repeat(shown.grit.size), style: dim },
    ],
    wraps: false,
  )
  ui.label("Moves: {app.game().moves.size} (par {app.game().puzzle.solution.size})")
  if app.memory.known.best(app.page.number) is some(best) { ui.label("Best: {best.score()}") }
  ui.label("")
  for neighbor in app.animation.neighbors {
    status = neighbor.status(app.game().puzzle.town, shown)
    ui.styled_text([
      Run { text: " {neighbor.person.name} ".pad_end(7), style: art.coat(neighbor.person) },
      Run {
        text: " {status.words}",
        style: Style { dim: status is :indoors, bold: status is :arrived },
      },
    ])
  }
}

fn message(app: App) {
  if app.game().is_won() and not app.is_gliding() {
    praise = if app.game().moves.size <= app.game().puzzle.solution.size {
      ", and not a step wasted"
    } else {
      ""
    }

    ui.text(
      "Warm bread for everyone{praise}! Press Enter for the next town.",
      style: Style { color: :green, bold: true },
      align: :center,
    )
  } else if app.notice.is_empty() or app.game().is_won() {
    ui.text(app.page.advice, align: :center)
  } else {
    ui.text(app.notice, style: Style { color: :yellow }, align: :center)
  }
}

fn key_line() {
  keys = [
    ("arrows", "slide"),
    ("u", "undo"),
    ("r", "restart"),
    ("t", "tip"),
    ("n/p", "town"),
    ("m", "list"),
    ("?", "help"),
    ("q", "quit"),
  ]
  runs = keys.flat_map(((key, action)) => [
    Run { text: " {key} ", style: bold },
    Run { text: "{action} ", style: dim },
  ])
  ui.styled_text(runs, align: :center)
}
