import ./atlas
import ./helpers { puzzle_of }
import ./screen { message_after, screen_after }

test "the screen shows the town and the keys" {
  expect screen_after("").contains("BREAD")
  expect screen_after("").contains("quit")
  expect screen_after("").contains("Town 1: Practice")
}

test "the last visit wins, and then she stays put" {
  expect screen_after("d").contains("not visited")
  expect screen_after("dd").contains("at the bakery") and screen_after("dd").contains("Warm bread")
  expect screen_after("dda") == screen_after("dd")
}

test "a win is praised at par, and not a move over" {
  page = screen.practice_page(puzzle_of("B= =. H=", 0, "D"))
  expect message_after(page, each("s", "dus", "drs"))
    == "Warm bread for everyone, and not a step wasted! Press Enter for the next town."
  expect message_after(page, each("ds", "das", "dadads"))
    == "Warm bread for everyone! Press Enter for the next town."
}

test "she's told when a slope stops her or the sack is empty, and not otherwise" {
  page = screen.practice_page(puzzle_of("... B.> =.. H#.", 2, "D"))
  expect message_after(page, each("", "w", "a", "du", "dau")) == "Mind the ice."
  expect message_after(page, each("d", "dd")).starts_with("Too steep!")
  expect message_after(page, "wd").starts_with("The sack is empty")
}

test "a win in par is praised even after a tip" {
  expect message_after(atlas.page(3), "tawds").contains("not a step wasted")
}
