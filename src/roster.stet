// The list of towns. It builds none of them, since each would take a noticeable time.
import extra/term_ui as ui
import extra/tui { Style }
import ./atlas { Page, TownNumber }
import ./progress { Progress, Win }

pub data Row { town: TownNumber, par: Size, best: Win?, is_started: Bool }

// The rows are frozen, since the whole state is copied for each key.
pub type Roster {
  pub readonly rows: Frozen<List<Row>>,
  pub readonly chosen: Size,
  // Whether the last key was a first x on the chosen row.
  pub is_asking: Bool = false,
}

pub fn Roster.new(present: Page, progress: Progress) -> Roster {
  var pars = progress.pars()
  for town in 1..=atlas.tour_size { pars[town] = atlas.page(town).puzzle.solution.size }
  pars[present.number] = present.puzzle.solution.size

  rows = pars
    .map((town, par) => Row {
      town,
      par,
      best: copy progress.best(town),
      is_started: progress.play(town) is some(play) and play.value.is_started(),
    })
    .sorted_by(row => row.town)
  chosen = rows.find_where(row => row.town == present.number) else panic("it was just added")
  Roster { rows: Frozen.of(rows), chosen }
}

pub fn Roster.chosen_row(self) -> read Row { @rows.value[@chosen] }

pub fn Roster.chosen_town(self) -> TownNumber { @chosen_row().town }

// The mouse can move the choice with no key, and the question mustn't pass to another town.
fn Roster.choose(edit self, index: Size) {
  if index != @chosen { @is_asking = false }
  @chosen = index
}

pub fn Roster.move_up(edit self) {
  if @chosen > 0 { @choose(@chosen - 1) }
}

pub fn Roster.move_down(edit self) {
  if @chosen + 1 < @rows.value.size { @choose(@chosen + 1) }
}

pub fn Roster.mark_cleared(edit self) {
  chosen = @chosen
  @rows.edit_value(rows => rows[chosen].is_started = false)
  @is_asking = false
}

fn Roster.question(self) -> Text {
  if @is_asking { "Press x again to clear {atlas.name(@chosen_town())}." } else { "" }
}

fn Row.standing(self) -> Text {
  if @best is some(best) { "best {best.score()}" } else if @is_started { "started" } else { "new" }
}

// The longest name, such as Toboggan Terrace, has this many letters.
const name_columns = 16

pub fn Roster.show(edit self) {
  rows = copy @rows
  won = rows.value.count(row => row.best is not none)
  stars = rows.value.count(row => row.best is some(best) and best.has_star)
  number_columns = "{rows.value[rows.value.size - 1].town}".size
  chosen = @chosen
  ui.column(padding: (2, 0), () => {
    ui.label("Won: {won}  Stars: {stars}", style: Style { bold: true })
    ui.label(@question(), style: Style { color: :yellow })
    selected = ui.list("towns", rows.value.size, chosen, index => {
      row = rows.value[index]
      ui.label(
        [
          if index == chosen { ">" } else { " " },
          "{row.town}".pad_start(number_columns),
          atlas.name(row.town).pad_end(name_columns),
          "par {row.par}".pad_end(6),
          row.standing(),
        ].join("  ")
      )
    })

    @choose(selected)
    ui.text("↑ ↓ choose  Enter go there  x clear  m or Esc back  q quit", style: Style {
      dim: true,
    })
  })
}
