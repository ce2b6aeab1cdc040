// The towns in order: a tour of fixed ones, and then built ones without end.
import ./builder { Plan }
import ./grid
import ./puzzle { Puzzle }
import ./town { Town }

pub type TownNumber = Int where it >= 1, "has to be 1 or more"

pub data Page { number: TownNumber, name: Text, advice: Text, puzzle: Puzzle }

// `Town.parse` says what a map's symbols mean.
data Record { name: Str, advice: Text, map: Str, scoops: Size, solution: Str }

const tour = [
  Record {
    name: "Frost Lane",
    advice: "Slide with the arrow keys, and stop beside Ada's house to visit her. "
      + "She walks only on shelter and on the grit that you spill where you stop.",
    map: """
      B...#..
      =#....#
      ===.H..
      #..#.##
      """,
    scoops: 2,
    solution: "RD",
  },
  Record {
    name: "Two Porches",
    advice: "The small arrows show where each slide would end. "
      + "Squares of a path have to share a side.",
    map: """
      ...H..
      ..=...
      .....B
      ......
      ..=.=.
      """,
    scoops: 3,
    solution: "ULDLUR",
  },
  Record {
    name: "Run-Up Rise",
    advice: "A slope points uphill, and takes two squares of run-up for each of its own. "
      + "Grit in the run-up spoils it, but u takes any move back.",
    map: """
      ....>H
      ...B>.
      .#..##
      """,
    scoops: 4,
    solution: "LURD",
  },
  Record {
    name: "Brake Street",
    advice: "An old patch stops you for free, even in the open. "
      + "Leave one where you'll want to turn.",
    map: """
      H.....
      ...#..
      ..==.H
      ..B...
      ===...
      """,
    scoops: 4,
    solution: "LUDRULRRR",
  },
  Record {
    name: "Last Scoop",
    advice: "An empty sack leaves no grit, but you can still slide, and still visit.",
    map: """
      ....>H.
      ...B>..
      ....>..
      .=.=>..
      """,
    scoops: 3,
    solution: "DLURLDRUU",
  },
  Record {
    name: "Chapel Bank",
    advice: "Climb while the ice is still clean.",
    map: """
      .......
      ...H...
      ^^^^^^^
      ..#.B.H
      ....#..
      ...=...
      """,
    scoops: 4,
    solution: "RDLUDRULL",
  },
  Record {
    name: "Millers' End",
    advice: "There's no shelter here, so every stop counts.",
    map: """
      ..<....
      ..<....
      ..<H...
      ..<...#
      ..<B#..
      .H<....
      """,
    scoops: 5,
    solution: "URDLRULDD",
  },
  Record {
    name: "Kettle Row",
    advice: "Sliding across a slope is as easy as sliding on the flat.",
    map: """
      =..>H..
      .B.>...
      =..>.#.
      ..H>...
      ...>...
      """,
    scoops: 4,
    solution: "RDLURLDRUU",
  },
  Record {
    name: "Long Tumble",
    advice: "This hill is two squares deep, so it takes four of run-up.",
    map: """
      .....>>..
      H....>>..
      ..=.=>=.=
      ..H..>>..
      #....=>.=
      B....>=..
      """,
    scoops: 5,
    solution: "RULLLDRDRURDLL",
  },
  Record {
    name: "Cobblers' Brow",
    advice: "Work out which squares need grit, and then how to stop on each.",
    map: """
      ........
      .##H....
      ^^^^^H^^
      .#....=.
      .#..=...
      ..B...=.
      ...=..=.
      """,
    scoops: 5,
    solution: "UDRULDRDLURDL",
  },
  Record {
    name: "Three Chimneys",
    advice: "One patch can serve several neighbors.",
    map: """
      .=..==>..
      ...#.>>..
      ..B..>>..
      H#..H>=..
      ...=.H>..
      .....>>..
      ...=.>=..
      """,
    scoops: 6,
    solution: "RDRDLUURULDULDL",
  },
  Record {
    name: "Widow's Slip",
    advice: "A climb that runs out halfway is a way to stop, too.",
    map: """
      ..H<==.B..
      ..<<#=....
      ..<<.==..=
      ..H<......
      ..<<#.H...
      ..<#...=.=
      ..<#......
      """,
    scoops: 6,
    solution: "DRULUDDLUDRULLD",
  },
  Record {
    name: "High Steps",
    advice: "A neighbor may leave by any side of the house.",
    map: """
      ....=.=H.
      ^^#^^==^#
      ^=^=^=^#^
      ..=..=#..
      ...H.....
      .H.#B#.#.
      ....#.=..
      .........
      """,
    scoops: 6,
    solution: "ULDRDLULLDRDLURR",
  },
  Record {
    name: "Market Scarp",
    advice: "The whole street is waiting for its bread.",
    map: """
      ...#.#H>...
      ......>>...
      .....=>>...
      .....=>>...
      .#H.B.>>..#
      ..==#.>>#..
      H=..H.>>..#
      """,
    scoops: 7,
    solution: "LURLDRRUUULDDDLU",
  },
  Record {
    name: "Almshouse Walk",
    advice: "Mind which run-ups you still need.",
    map: """
      ....=..==.
      ....=..#=.
      ....H==.=.
      ^^^^#^^^^^
      ..H.B.H.H#
      ....#.....
      ......#...
      .....=#...
      """,
    scoops: 7,
    solution: "LDRURULDRDRDLDLURR",
  },
  Record {
    name: "Bakers' Summit",
    advice: "This is the last town of the tour, but the road goes on.",
    map: """
      ...#.H.....
      ..#.B#...#.
      H^=^#^^^^^^
      #^^H^^^^^^^
      H....=.=#..
      ...........
      #...=..=...
      ..=...#....
      ..##.....#.
      """,
    scoops: 8,
    solution: "UDLDLDRURDLLUDRRULLRDLUL",
  },
]

// Built towns take these in turn. The largest just fits a terminal of 80 by 24.
const plans = [
  Plan { width: 9, height: 7, houses: 3, scoops: 8 },
  Plan { width: 10, height: 8, houses: 3, scoops: 9 },
  Plan { width: 11, height: 9, houses: 4, scoops: 10 },
]

// The lists' sizes have no common factor, so every pairing comes up before a name repeats.
const name_starts = ["Sleet", "Icicle", "Mitten", "Crumpet", "Rime", "Toboggan", "Lantern", "Holly"]
const name_ends = ["Hill", "Brow", "Terrace", "Bank", "Rise", "Fell", "Steps"]

pub const tour_size = tour.size

pub fn name(number: TownNumber) -> Text {
  if tour.get(number - 1) is some(record) { return record.name }
  beyond = number - 1 - tour.size
  "{name_starts[beyond % name_starts.size]} {name_ends[beyond % name_ends.size]}"
}

pub fn page(number: TownNumber) -> Page {
  if tour.get(number - 1) is some(record) {
    return Page { number, name: record.name, advice: record.advice, puzzle: record.puzzle() }
  }

  beyond = number - 1 - tour.size
  Page {
    number,
    name: name(number),
    advice: "Visit every neighbor, and leave each a safe way to the bakery.",
    puzzle: builder.build(number, plans[beyond % plans.size]),
  }
}

fn Record.puzzle(self) -> Puzzle {
  streets = Town.parse(@map) catch e { panic("the map of {@name} is wrong: {e}") }
  moves = grid.parse_moves(@solution) else panic("the solution of {@name} is misspelled")
  Puzzle.of(streets, @scoops, moves) else panic("the solution of {@name} doesn't win")
}
