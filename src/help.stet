// The page that explains the squares and the keys.
import extra/term_ui as ui
import extra/tui { Frame, Style }
import ./art
import ./grid { Spot }
import ./neighbors
import ./town { Ground }

const corner = Spot { x: 0, y: 0 }

pub fn show() {
  ui.column(padding: (2, 0), () => {
    ui.scroll("help", () => explanations())
    ui.label("Press ? or Esc to go back, or ↑ ↓ to scroll.", style: Style { dim: true })
  })
}

fn explanations() {
  ui.text("Visit every neighbor, and leave each of them a safe way to the bakery.", style: Style {
    bold: true,
  })

  ui.label("")
  entry("You. Each step is a slide, which goes on until something stops you.", (edit frame) => {
    art.draw_caretaker(edit frame, corner, :standing)
  })

  ground_entry(:ice, "Bare ice. Stopping here spills one scoop of grit, while you have any.")
  entry(
    "Grit. It stops later slides for free, and neighbors can walk on it.",
    (edit frame) => art.grit.draw(edit frame, corner),
  )
  ground_entry(:shelter, "Shelter. It works like grit that was there from the start.")
  ground_entry(
    :slope(:up),
    "An icy slope, pointing uphill. Each square that you climb uses up two squares of run-up from the same slide.",
  )
  ground_entry(:obstacle, "A tree. It stops you, as houses and the edge of town do.")
  entry(
    "A house. Stop beside it to visit. Its owner then walks out along grit and shelter, but never on ice or across a corner.",
    (edit frame) => art.draw_house(edit frame, corner, neighbors.people[0], is_visited: false),
  )
  ground_entry(:bakery, "The bakery. You win when everyone can get here, wherever you are.")
  ui.label("")
  ui.text(
    "Slide with the arrows, WASD or HJKL. Undo with u, z or Backspace. r restarts, and a restart can be undone too. t gives a tip, n and p change the town, m lists the towns, and q quits. Each town's attempt and best are saved in ~/.grit-sack. Par with no tip since your last restart earns a ★."
  )
}

fn entry(words: Str, picture: fn(edit Frame)) {
  ui.row(gap: 2, () => {
    ui.canvas(:fixed(art.square_columns), :fixed(art.square_rows), picture)
    ui.text(words, width: :fill)
  })
}

fn ground_entry(ground: Ground, words: Str) {
  entry(words, (edit frame) => art.ground_sprite(ground, corner).draw(edit frame, corner))
}
