// The pictures of the squares. Each has a shape of its own, so the game can be played without
// color.
import extra/tui { Color, Frame, Style }
import ./grid { Direction, Spot }
import ./town { Ground }

pub const square_columns = 5
pub const square_rows = 2

pub data Sprite { rows: [Str; 2], style: Style }

const snow: Color = :numbered(255)
pub const gold: Color = :numbered(220)

// Ice is checkered, so that a run-up is easy to count.
pub fn backdrop(ground: Ground, spot: Spot) -> Color {
  is_even = (spot.x + spot.y) % 2 == 0
  match ground {
    :ice => :numbered(if is_even { 153 } else { 189 })
    :slope(_) => :numbered(if is_even { 74 } else { 75 })
    :shelter => :numbered(95)
    :bakery => :numbered(124)
    :house | :obstacle => :numbered(236)
  }
}

pub fn ground_sprite(ground: Ground, spot: Spot) -> Sprite {
  background = backdrop(ground, spot)
  (rows, color): ([Str; 2], Color) = match ground {
    :ice => (["     ", "  .  "], snow)
    :slope(uphill) => (slope_rows(uphill), snow)
    :shelter => (["╥─╥─╥", "║ ║ ║"], :numbered(138))
    :bakery => (["BREAD", "▞▚▞▚▞"], gold)
    :house => ([" ▄█▄ ", "▐▄▄▄▌"], snow)
    :obstacle => ([" ▟█▙ ", "▝▀█▀▘"], :numbered(65))
  }

  Sprite { rows, style: Style { color, background } }
}

table slope_rows(uphill: Direction) -> [Str; 2] {
  :up    => [" ^ ^ ", " ^ ^ "]
  :down  => [" v v ", " v v "]
  :left  => [" < < ", " < < "]
  :right => [" > > ", " > > "]
}

const grit_color: Color = :numbered(180)

pub const grit = Sprite {
  rows: ["░▒░▒░", "▒░▒░▒"],
  style: Style { color: :numbered(137), background: grit_color },
}

// She stands on whatever is drawn `under` her.
pub fn caretaker(under: Sprite) -> Sprite {
  Sprite {
    rows: [" \\@/ ", " / \\ "],
    style: Style { ..under.style, color: :numbered(16), bold: true },
  }
}

// She's drawn smaller in the bakery, so that its sign still shows.
pub const caretaker_in_bakery = Sprite {
  rows: ["BREAD", " \\@/ "],
  style: Style { color: gold, background: :numbered(124), bold: true },
}

pub fn Sprite.draw(self, edit frame: Frame, spot: Spot) {
  for row, text in @rows {
    frame.put(spot.x * square_columns, spot.y * square_rows + row, text, @style)
  }
}
