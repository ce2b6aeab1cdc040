import ./atlas
import ./screen { Player, practice, screen_after }

test "the help fits the screen, and the game waits behind it" {
  expect screen_after("?").contains("Bare ice") and screen_after("?").contains("to go back")
  expect screen_after("?d" + each("?", "\x1b")) == screen_after("")
}

test "no key gives a tip, changes the attempt or leaves the town behind the help" {
  var player = Player(atlas.page(3))
  opened = player.play("aw?")
  for key in "tmrunp".chars { expect player.play("{key}") == opened }
  expect player.play("?").has_moves(3, 2) and player.play("ds").best() == "4 ★"
}

test "the help says that a restart can be undone" {
  var player = Player(practice())
  expect player.play("?").words().contains("a restart can be undone")
}

test "the help tells of the list, the saving and the star, without scrolling" {
  var player = Player(practice())
  expect player.play("?")
    .words()
    .contains(each("m lists the towns", "saved in ~/.grit-sack", "earns a ★."))
  expect screen_after("").contains("m list")
}

test "the help sets each picture beside its own words" {
  (picture, words) = each(
    (",@.", "You."),
    ("░▒░▒░", "Grit."),
    ("╥─╥─╥", "Shelter."),
    ("^ ^", "An icy slope"),
    ("▟█▙", "A tree."),
    ("▗▟█▙▖", "A house."),
    ("BREAD", "The bakery."),
  )
  expect screen_after("?").lines().any(line => {
    line.trim().strip_prefix(picture) is some(rest) and rest.trim().starts_with(words)
  })
}

test "the help can be read to its end in a small window, and says how to go back" {
  expect screen_after("?", (59, 14)).contains("to go back")
  expect screen_after("?" + screen.arrow_key(:down).repeat(30), (59, 14)).contains("The bakery.")
}

type Columns = Int where 54 <= it <= 100
type Rows = Int where 11 <= it <= 30

// No town can be played in less than 54 by 11.
test "all of the help can be read in any window that has room for a town" (
  columns: Columns,
  rows: Rows,
) {
  var player = Player(practice(), (columns, rows)), pages = player.play("?").text
  for _ in 0..30 {
    shown = player.play(screen.arrow_key(:down)).text
    expect shown.contains("to go back")
    pages.add("\n{shown}")
  }

  expect not pages.contains("…")
  for word in screen_after("?", (120, 40)).words() { expect pages.contains(word) }
}
