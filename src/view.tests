// A Session runs the view with no terminal.

// Returns the text on the screen after these keys are typed.
fn screen_after(keys: Str) -> Text {
  var app = App.new(), session = ui.Session.new((80, 24))
  session.send_keys(keys)
  frame = session.render((edit provider) => with ui.View = edit provider { show(edit app) })
  frame.text()
}

test "the screen shows the town and the keys" {
  expect screen_after("").contains("BREAD")
  expect screen_after("").contains("quit")
}

test "arrows, WASD and HJKL all slide" {
  expect screen_after("").contains("Scoops: 3")
  expect screen_after(each("\x1b[A", "w", "k")).contains("Scoops: 2")
}
