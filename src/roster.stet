// The list of towns. It builds none of them, since each would take a noticeable time.
import extra/term_ui as ui
import extra/tui { Style }
import ./atlas { Page, TownNumber }
import ./progress { Progress, Win }

pub data Row { town: TownNumber, par: Size, best: Win?, is_started: Bool }

// The rows are frozen, since the whole state is copied for each key.
pub data Roster { rows: Frozen<List<Row>>, chosen: Size }

pub fn Roster.new(present: Page, progress: Progress) -> Roster {
  var pars = progress.pars()
  for town in 1..=atlas.tour_size { pars[town] = atlas.page(town).puzzle.solution.size }
  pars[present.number] = present.puzzle.solution.size

  rows = pars
    .map((town, par) => Row {
      town,
      par,
      best: copy progress.best(town),
      is_started: progress.play(town) is some(play) and play.value.is_started(),
    })
    .sorted_by(row => row.town)
  chosen = rows.find_where(row => row.town == present.number) else panic("it was just added")
  Roster { rows: Frozen.of(rows), chosen }
}

pub fn Roster.chosen_town(self) -> TownNumber { @rows.value[@chosen].town }

pub fn Roster.move_up(edit self) {
  if @chosen > 0 { @chosen -= 1 }
}

pub fn Roster.move_down(edit self) {
  if @chosen + 1 < @rows.value.size { @chosen += 1 }
}

fn Row.standing(self) -> Text {
  if @best is some(best) { "best {best.score()}" } else if @is_started { "started" } else { "new" }
}

// The longest name, such as Toboggan Terrace, has this many letters.
const name_columns = 16

pub fn Roster.show(edit self) {
  rows = copy @rows
  won = rows.value.count(row => row.best is not none)
  stars = rows.value.count(row => row.best is some(best) and best.has_star)
  number_columns = "{rows.value[rows.value.size - 1].town}".size
  chosen = @chosen
  ui.column(padding: (2, 0), () => {
    ui.label("Won: {won}  Stars: {stars}", style: Style { bold: true })
    ui.label("")
    @chosen = ui.list("towns", rows.value.size, chosen, index => {
      row = rows.value[index]
      ui.label(
        [
          if index == chosen { ">" } else { " " },
          "{row.town}".pad_start(number_columns),
          atlas.name(row.town).pad_end(name_columns),
          "par {row.par}".pad_end(6),
          row.standing(),
        ].join("  ")
      )
    })

    ui.text("↑ ↓ choose  Enter go there  m or Esc back  q quit", style: Style { dim: true })
  })
}
