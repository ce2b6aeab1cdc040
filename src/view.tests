// A Session runs the view with no terminal.
import ./atlas { Page }
import ./helpers { puzzle_of }

fn practice() -> App {
  App.new(Page {
    number: 1,
    name: "Practice",
    advice: "",
    puzzle: puzzle_of("..... ..... B=.H#", 3, "RR"),
  })
}

fn render(edit session: ui.Session, edit state: App) -> Text {
  session.render((edit provider) => with ui.View = edit provider { show(edit state) }).text()
}

// Returns the text on the screen once everyone has stopped moving.
fn settle(edit session: ui.Session, edit state: App) -> Text {
  loop {
    shown = render(edit session, edit state)
    session.advance(session.next_timeout() else return shown)
  }
}

fn screen_after(keys: Str, size: (Int, Int) = (80, 24)) -> Text {
  var state = practice(), session = ui.Session.new(size)
  session.send_keys(keys)
  settle(edit session, edit state)
}

test "the screen shows the town and the keys" {
  expect screen_after("").contains("BREAD")
  expect screen_after("").contains("quit")
}

test "arrows, WASD and HJKL all slide" {
  expect screen_after("").contains("Scoops: 3")
  expect screen_after(each("\x1b[A", "w", "k")).contains("Scoops: 2")
}

test "the last visit wins, and then she stays put" {
  expect screen_after("d").contains("not visited")
  expect screen_after("dd").contains("at the bakery") and screen_after("dd").contains("Warm bread")
  expect screen_after("dda") == screen_after("dd")
}

test "undo and restart put the screen back" {
  expect screen_after("wd" + each("u", "z", "\x7f")) == screen_after("w")
  expect screen_after("ddr") == screen_after("")
  expect screen_after("u").contains("nothing to undo")
}

test "a window that's too small says so" {
  expect screen_after("", (40, 8)).contains("needs a window")
}

test "t gives a hint" { expect screen_after("t").contains("Try right") }

test "a slide is shown square by square, and the grit falls at its end" {
  var state = practice(), session = ui.Session.new((80, 24))
  session.send_keys("w")
  for y in [1, 0] {
    expect render(edit session, edit state).contains("Scoops: 3") and state.shown_caretaker().y == y
    session.advance(slide_pace)
  }

  expect render(edit session, edit state).contains("Scoops: 2")
}

test "n and p change the town, and so does Enter after a win" {
  expect screen_after(each("n", "dd\r", "nnp")).contains("Town 2: Two Porches")
  expect screen_after(each("p", "\r")) == screen_after("")
}

test "following the tips wins a town at par, in a terminal of 80 by 24" {
  set_time_limit(120s)
  var state = App.new(atlas.page(each(1..=19))), session = ui.Session.new((80, 24))
  expect render(edit session, edit state).words().list().join(" ").contains(state.page.advice)
  for _ in state.page.puzzle.solution {
    session.send_keys("t")
    shown = render(edit session, edit state)
    direction =
      Direction.all.first_where(way => shown.contains("Try {way.name}")) else panic("no tip")
    session.send_event(:key(keys_for(direction)[0], :plain))
  }

  shown = settle(edit session, edit state)
  expect shown.contains("not a step wasted")
  expect shown.count("at the bakery") == state.page.puzzle.town.houses.size
}

test "a full bakery still shows its sign" {
  var state = App.new(atlas.page(16)), session = ui.Session.new((80, 24))
  for direction in copy state.page.puzzle.solution { state.step(direction) }
  shown = settle(edit session, edit state)
  expect shown.contains("BREAD") and shown.contains("AC▞DB")
}

test "the help fits the screen, and the game waits behind it" {
  expect screen_after("?").contains("Bare ice") and screen_after("?").contains("to go back")
  expect screen_after("?d" + each("?", "\x1b")) == screen_after("")
}

type Input = slide(Direction) | recorded_move | undo | restart | tip | wait(u8) | resize(u8, u8)

test "however keys and time interleave, neighbors are shown at home or on safe ground" (
  inputs: List<Input>,
  skipped: u8,
) {
  var state = App.new(atlas.page(4)), session = ui.Session.new((80, 24))
  solution = copy state.page.puzzle.solution
  for direction in solution.first_items(skipped % 10) { state.step(direction) }
  for input in inputs.first_items(30) {
    match input {
      :slide(direction) => session.send_event(:key(keys_for(direction)[0], :plain))
      :recorded_move => if solution.get(state.game.past.size) is some(direction) {
        state.step(direction)
      }
      :undo => session.send_keys("u")
      :restart => session.send_keys("r")
      :tip => session.send_keys("t")
      :wait(ms) => session.advance(Duration.from_ms(ms))
      :resize(columns, rows) => session.resize((columns / 2, rows / 8))
    }

    _ = render(edit session, edit state)
    shown = state.shown_position()
    for neighbor in state.neighbors {
      is_safe = shown.visited.has(neighbor.house)
        and shown.has_footing(state.page.puzzle.town, neighbor.spot())
      expect neighbor.spot() == neighbor.house or is_safe
    }
  }
}
