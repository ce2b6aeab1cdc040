// A player who types keys and reads the screen. It knows the pictures only by their looks, and uses
// nothing from art or board, so that a slip there can't be on both sides of a test.
import colors { ColorSupport }
import extra/term_ui as ui
import extra/tui { Frame, Run }
import ./app { App }
import ./atlas { Page }
import ./game { Game }
import ./grid { Direction, Spot }
import ./helpers
import ./ledger { Contents }
import ./progress { Entry }
import ./puzzle { Puzzle }
import ./view

// `floor` is a map's symbol, or * for grit, or ? for bare ground that a figure hides.
pub data Square {
  spot: Spot,
  floor: Char,
  // A house's initial, followed by its tick if it has one.
  door: Text,
  has_caretaker: Bool,
  // The initials of the neighbors who are here.
  people: List<Char>,
  landing: Direction?,
}

// `sidebar` and `message` have no blank lines, and just one space between words.
pub data Screen { text: Text, rows: List<List<Square>>, sidebar: List<Text>, message: Text }

// The two warnings about progress.
pub const unread = "Some saved progress couldn't be read."
pub const unsaved = "Progress isn't being saved."

table floor_for(top_row: Str) -> Char? {
  "     " => '.'
  " ^ ^ " => '^'
  " v v " => 'v'
  " < < " => '<'
  " > > " => '>'
  "╥─╥─╥" => '='
  "░▒░▒░" => '*'
  "BREAD" => 'B'
  "▗▟█▙▖" => 'H'
  " ▟█▙ " => '#'
  else    => none
}

// A figure covers the middle of a square, and leaves its edges.
table floor_around(edge: Char) -> Char? {
  ' '  => '?'
  '╥'  => '='
  '░'  => '*'
  else => none
}

table landing_for(symbol: Char) -> Direction? {
  '↑'  => :up
  '↓'  => :down
  '←'  => :left
  '→'  => :right
  else => none
}

fn text_of(symbols: [Char]) -> Text { symbols.map(symbol => "{symbol}").join("") }
fn squeezed(line: Str) -> Text { line.words().list().join(" ") }

pub fn is_legible(run: Run) -> Bool {
  run.text.is_blank() or run.style.background is :usual or run.style.color != run.style.background
}

fn read_square(spot: Spot, top: [Char], bottom: [Char]) -> Square {
  has_figure = top[2] == '@' or top[1] == '('
  seen = if has_figure { floor_around(top[0]) } else { floor_for(text_of(top)) }
  floor = seen else panic("nobody could tell what {text_of(top)} is")
  if floor is '^' | 'v' | '<' | '>' { expect bottom[1] == floor and bottom[3] == floor }
  marks = (if has_figure { top + bottom } else { copy bottom }).filter(
    symbol => symbol is 'A'..='Z' | '✓'
  )
  Square {
    spot,
    floor,
    door: if floor == 'H' { text_of(marks) } else { "" },
    has_caretaker: top[2] == '@' or bottom[2] == '@',
    people: if floor == 'H' { [] } else { marks.sorted() },
    landing: landing_for(bottom[2]),
  }
}

// The board is the first block of cells that have a background. A screen with no line of keys, such
// as the help, is read only as text.
pub fn read_screen(frame: Frame) -> Screen {
  text = frame.text()
  lines = text.lines().map(line => line.char_list() + List.filled(frame.columns, ' '))
  painted = frame.runs().map(runs => {
    runs.flat_map(run => List.filled(run.text.char_count(), run.style.background is not :usual))
  })

  keys_row = text.lines().find_where(line => line.contains("arrows slide"))
    else return Screen { text, rows: [], sidebar: [], message: "" }
  top = painted.find_where(row => row.has(true)) else panic("there's no board")
  expect frame.runs().all(runs => runs.all(run => is_legible(run)))
  left = painted[top].find(true) else panic("the row is painted")
  width = painted[top].count(is_painted => is_painted) / 5
  height = painted.count(row => row.get(left) == true) / 2
  rows = List.filled_by(height, y => List.filled_by(width, x => {
    (column, row) = (left + 5 * x, top + 2 * y)
    read_square(Spot { x, y }, lines[row][column..column + 5], lines[row + 1][column..column + 5])
  }))

  message_row = keys_row - 2
  sidebar = lines[top..message_row].map(line => squeezed(text_of(line[left + 5 * width..])))
  message = squeezed(text_of(lines[message_row] + lines[message_row + 1]))
  Screen { text, rows, sidebar: sidebar.filter(line => not line.is_empty()), message }
}

// All of the text, with just one space between words, wherever the lines were broken.
pub fn Screen.words(self) -> Text { squeezed(@text) }

pub fn Screen.has_moves(self, town: Int, moves: Int) -> Bool {
  @text.contains("Town {town}:") and @text.contains("Moves: {moves} (")
}

// What the sidebar gives as the best, if it has that line.
pub fn Screen.best(self) -> Text? {
  @sidebar.filter_map(line => line.strip_prefix("Best: ").map(score => "{score}")).first()
}

// The rows of the list of towns, with just one space between words. The chosen one begins with >.
// The scroll bar is left out.
pub fn Screen.listed(self) -> List<Text> {
  @text.lines()
    .filter(line => line.contains("  par "))
    .map(line => squeezed(line.replace("┃", "").replace("│", "")))
}

pub fn Screen.chosen(self) -> Text? { @listed().first_where(row => row.starts_with(">")) }

// The list's question about clearing a town, if it's being asked.
pub fn Screen.question(self) -> Text? {
  @text.lines().first_where(line => line.contains("Press x")).map(line => squeezed(line))
}

pub fn Screen.squares(self) -> List<Square> { @rows.flat_map(row => copy row) }

// The floors, in the form that `Town.parse` reads.
pub fn Screen.map(self) -> Text { @rows.map(row => text_of(row.map(it => it.floor))).join(" ") }

pub fn Screen.caretakers(self) -> List<Spot> {
  @squares().filter(square => square.has_caretaker).map(square => square.spot)
}

pub fn Screen.landings(self, direction: Direction) -> List<Spot> {
  @squares().filter(square => square.landing == direction).map(square => square.spot)
}

// Where a neighbor is seen out of doors.
pub fn Screen.sightings(self, initial: Char) -> List<Spot> {
  @squares().filter(square => square.people.has(initial)).map(square => square.spot)
}

// A Session runs the view with no terminal.
pub data Player { state: App, session: ui.Session }

pub fn Player.new(take page: Page, size: (Int, Int) = (80, 24)) -> Player {
  Player { state: App.new(page), session: ui.Session.new(size) }
}

pub fn practice_page(take puzzle: Puzzle) -> Page {
  Page { number: 1, name: "Practice", advice: "Mind the ice.", puzzle }
}

pub table arrow_key(direction: Direction) -> Str {
  :up    => "\x1b[A"
  :down  => "\x1b[B"
  :right => "\x1b[C"
  :left  => "\x1b[D"
}

pub const up = "\x1b[A"
pub const down = "\x1b[B"
pub const ctrl_c = "\x03"

// What a generated player does next. `recorded_move` is the solution's, for as many moves as have
// been made.
pub type Input = slide(Direction) | recorded_move | undo | restart | tip | wait(u8) | resize(u8, u8)

pub type Keystroke = Input where it is not :wait(_) | :resize(_, _)

// The way that an input tries to slide her, if it does.
pub fn Input.direction(self, game: Game) -> Direction? {
  match self {
    :slide(direction) => direction
    :recorded_move => game.puzzle.solution.get(game.moves.size)
    else => none
  }
}

// The game takes the input when the screen is next drawn.
pub fn Player.send(edit self, input: Input) {
  match input {
    :slide(_) | :recorded_move => if input.direction(@state.game()) is some(direction) {
      @session.send_keys(arrow_key(direction))
    }
    :undo => @session.send_keys("u")
    :restart => @session.send_keys("r")
    :tip => @session.send_keys("t")
    :wait(ms) => @session.advance(Duration.from_ms(ms))
    :resize(columns, rows) => @session.resize((columns / 2, rows / 8))
  }
}

// Tells the game of entries that another game has saved.
pub fn Player.hear_of(edit self, take entries: List<Entry>, second: u8 = 0) {
  @state.hear(Contents { entries }, is_unsaved: false, now: Moment.from_seconds(second))
}

fn Player.render(edit self) -> Frame {
  @session.render((edit provider) => with ui.View = edit provider { view.show(edit @state) })
}

pub fn Player.look(edit self) -> Screen { read_screen(@render()) }

// Types these keys, and returns the screen once everyone has stopped moving.
pub fn Player.play(edit self, keys: Str) -> Screen {
  @session.send_keys(keys)
  loop {
    frame = @render()
    @session.advance(@session.next_timeout() else return read_screen(frame))
  }
}

// The runs of text on the screen, in the colors that a terminal with this palette would give them.
pub fn Player.runs_on(edit self, palette: ColorSupport) -> List<Run> {
  var terminal = tui.Pane.new(80, 24, 0)
  _ = terminal.push(@render().runs().map(runs => tui.format_runs(runs, palette)).join("\r\n").bytes)
  terminal.frame(0).runs().flat_map(runs => copy runs)
}

pub fn practice() -> Page {
  practice_page(helpers.puzzle_of("..... ..... B=.H#", 3, "RR"))
}

pub fn screen_after(keys: Str, size: (Int, Int) = (80, 24)) -> Text {
  var player = Player(practice(), size)
  player.play(keys).text
}

pub fn message_after(page: Page, keys: Str) -> Text {
  var player = Player(page)
  player.play(keys).message
}
