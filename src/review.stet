// Measures how much a solution makes of the game's ideas.
import ./footpaths
import ./puzzle { Puzzle }

pub data Review {
  // Moves of more than one square.
  long_slides: Size = 0,
  spills: Size = 0,
  // Patches that a neighbor walks over in the end.
  route_patches: Size = 0,
  // Slides that an earlier patch stops, where she would have gone on.
  brakes: Size = 0,
  // Slides that coast up a slope.
  climbs: Size = 0,
  // Climbs that a later patch would have ruined, so that the order of the moves matters.
  fragile_climbs: Size = 0,
}

pub fn of(puzzle: Puzzle) -> Review {
  town = puzzle.town
  positions = puzzle.replay()
  final = positions[puzzle.solution.size]
  walked = town.houses.flat_map(house => footpaths.route(town, final, house))
  var review = Review {
    spills: final.grit.size,
    route_patches: final.grit.count(patch => walked.has(patch)),
  }

  for index, direction in puzzle.solution {
    before = positions[index]
    squares = before.squares_entered(town, direction)
    end = positions[index + 1].caretaker
    if squares.size > 1 { review.long_slides += 1 }
    if before.grit.has(end)
        and not town.ground(end.next(direction)).is_solid()
        and squares.size > 1 {
      review.brakes += 1
    }

    last_climb = squares.find_last_where(
      spot => town.ground(spot) == :slope(direction) and not before.grit.has(spot)
    )
    if last_climb is some(top) {
      review.climbs += 1
      if squares[..top].any(spot => final.grit.has(spot)) { review.fragile_climbs += 1 }
    }
  }

  review
}
