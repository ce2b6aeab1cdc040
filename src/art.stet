// The pictures of the squares. Each has a shape of its own, so the game can be played without
// color.
import extra/tui { Color, Frame, Style }
import ./grid { Direction, Spot }
import ./neighbors { Person }
import ./town { Ground }

pub const square_columns = 5
pub const square_rows = 2

pub data Sprite { rows: [Str; 2], style: Style }

const snow: Color = :numbered(255)
const ink: Color = :numbered(16)
const night: Color = :numbered(236)
const gold: Color = :numbered(220)
pub const sand: Color = :numbered(180)

// Ice is checkered, so that a run-up is easy to count.
fn backdrop(ground: Ground, spot: Spot) -> Color {
  is_even = (spot.x + spot.y) % 2 == 0
  match ground {
    :ice => :numbered(if is_even { 153 } else { 189 })
    :slope(_) => :numbered(if is_even { 74 } else { 75 })
    :shelter => :numbered(95)
    :bakery => :numbered(124)
    :house | :obstacle => night
  }
}

pub fn ground_sprite(ground: Ground, spot: Spot) -> Sprite {
  background = backdrop(ground, spot)
  (rows, color): ([Str; 2], Color) = match ground {
    :ice => (["     ", "  .  "], snow)
    :slope(uphill) => (slope_rows(uphill), snow)
    :shelter => (["╥─╥─╥", "║ ║ ║"], :numbered(187))
    :bakery => (["BREAD", "▞▚▞▚▞"], gold)
    :house => ([" ▄█▄ ", "▐▄▄▄▌"], snow)
    :obstacle => ([" ▟█▙ ", "▝▀█▀▘"], :numbered(65))
  }

  Sprite { rows, style: Style { color, background } }
}

table slope_rows(uphill: Direction) -> [Str; 2] {
  :up    => [" ^ ^ ", " ^ ^ "]
  :down  => [" v v ", " v v "]
  :left  => [" < < ", " < < "]
  :right => [" > > ", " > > "]
}

pub const grit = Sprite {
  rows: ["░▒░▒░", "▒░▒░▒"],
  style: Style { color: :numbered(137), background: sand },
}

pub fn Sprite.draw(self, edit frame: Frame, spot: Spot) {
  for row, text in @rows { put(edit frame, spot, 0, row, text, @style) }
}

// Writes at a column and row within a square.
fn put(edit frame: Frame, spot: Spot, column: Int, row: Int, text: Str, style: Style) {
  frame.put(spot.x * square_columns + column, spot.y * square_rows + row, text, style)
}

pub fn coat(person: Person) -> Style { Style { color: ink, background: person.color, bold: true } }

// The door has its owner's initial, until the visit puts a tick there.
pub fn draw_house(edit frame: Frame, spot: Spot, person: Person, is_visited: Bool) {
  put(edit frame, spot, 0, 0, "▗▟█▙▖", Style { color: snow, background: night })
  put(
    edit frame,
    spot,
    0,
    1,
    if is_visited { "▌{person.initial()} ✓▐" } else { "▌ {person.initial()} ▐" },
    Style { ..coat(person), color: night },
  )
}

pub type Pose = standing | sliding | in_bakery

// She's drawn smaller in the bakery, so that its sign still shows.
pub fn draw_caretaker(edit frame: Frame, spot: Spot, pose: Pose) {
  red_coat = Style { color: snow, background: :numbered(160), bold: true }
  rows: List<Str> = match pose {
    :standing => [",@.", "/ \\"]
    :sliding => ["\\@/", "_/>"]
    :in_bakery => ["", "\\@/"]
  }

  for row, text in rows { put(edit frame, spot, 1, row, text, red_coat) }
}

pub fn draw_neighbor(edit frame: Frame, spot: Spot, person: Person) {
  put(edit frame, spot, 1, 0, "({person.initial()})", coat(person))
  put(edit frame, spot, 1, 1, "/ \\", coat(person))
}

// In a crowd, each neighbor is only an initial. Each has a place of their own along the bottom row,
// clear of the bakery's sign and of the middle, where a landing is marked.
pub fn draw_badge(edit frame: Frame, spot: Spot, person: Person, place: Size) {
  put(edit frame, spot, [0, 4, 1, 3][place], 1, person.initial(), coat(person))
}

pub fn draw_landing(edit frame: Frame, spot: Spot, direction: Direction) {
  put(edit frame, spot, 2, 1, direction.arrow, Style { color: ink, background: snow, bold: true })
}
