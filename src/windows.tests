// A window shows the whole of a town and its words, or else asks for a size that does.
import ./atlas
import ./ledger { Contents }
import ./screen { Player, Screen, practice, screen_after, unread, unsaved }

// Checks that the window has the whole of what a roomy one has, or else asks for a size that does.
fn expect_whole_or_refused(edit player: Player, size: (Int, Int), roomy: Screen) {
  player.session.resize(size)
  if player.look().words().cut_text("needs a window of ").1 is some(rest) {
    [columns, "by", rows, ..] = rest.replace(".", "").words().list() else panic("no size is given")
    asked = (columns.to_int() else panic("no width"), rows.to_int() else panic("no height"))
    expect (asked.0 > size.0 or asked.1 > size.1) and asked.0 <= 80 and asked.1 <= 24
    player.session.resize(asked)
  }

  expect player.look().words() == roomy.words() and player.look().rows == roomy.rows
}

fn expect_whole_in_small_windows(edit player: Player) {
  roomy = player.play("")
  (board_columns, board_rows) = (5 * roomy.rows[0].size, 2 * roomy.rows.size)
  for columns in board_columns + 23..=80 {
    for rows in board_rows + 4..=board_rows + 7 {
      expect_whole_or_refused(edit player, (columns, rows), roomy)
    }
  }
}

test "a window that's too small asks for a size that's just enough" {
  expect screen_after("", each((48, 11), (49, 10), (40, 8))).contains("needs a window of 49 by 11")
  var exact = Player(practice(), (49, 11)), roomy = Player(practice())
  expect exact.play("w").rows == roomy.play("w").rows
    and exact.look().sidebar == roomy.look().sidebar
}

test "the keys still work behind the request for a larger window" {
  var player = Player(atlas.page(16), (60, 20))
  request = player.look()
  expect request.text.contains("This town needs a window of 79 by 23.")
  expect player.play("wsau") == request
  player.session.resize((80, 24))
  expect player.look().has_moves(16, 2)
}

test "the first town's advice is whole in a narrow window" {
  var player = Player(atlas.page(1), (59, 40))
  expect player.look().text.contains("where you stop.")
}

test "no window cuts off any of a town's squares or words" {
  set_time_limit(120s)
  var player = Player(atlas.page(each(1..=19)), (120, 40))
  is_won = each(false, true)
  if is_won {
    for direction in copy player.state.page.puzzle.solution { player.state.step(direction) }
  }

  expect_whole_in_small_windows(edit player)
}

test "no window cuts off a town's squares or words under the warnings" {
  set_time_limit(120s)
  var player = Player(atlas.page(each(1, 2, 3, 13, 16, 19)), (120, 40))
  player.state.hear(Contents { is_damaged: true }, is_unsaved: true, now: Moment.epoch())
  expect_whole_in_small_windows(edit player)
  player.session.resize((80, 24))
  expect player.look().text.contains("BREAD")
  expect player.play(each("", "m")).text.contains("{unread} {unsaved}")
}
