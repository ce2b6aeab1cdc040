// A move is made at once, and shown afterward. This is how far the showing has got.
import ./game { Game }
import ./grid { Spot }
import ./neighbors { Neighbor }
import ./position { Position }

// How long it takes to cross one square.
pub const slide_pace = 35ms
pub const walking_pace = 150ms

pub type Animation {
  pub readonly neighbors: List<Neighbor>,
  // The squares that she's yet to be shown sliding over, beginning with the one that she's shown
  // on.
  glide: List<Spot> = [],
}

// Whether each house has its neighbor, whose walk is safe on the grit that's shown.
pub spec fn Animation.fits(self, game: Game) -> Bool {
  (@glide.is_empty() or not game.moves.is_empty())
    and @neighbors.size == game.puzzle.town.houses.size
    and every index, neighbor in @neighbors {
      neighbor.house == game.puzzle.town.houses[index]
        and neighbor.fits(game.puzzle.town, shown(game, @glide))
    }
}

spec fn shown(game: Game, glide: [Spot]) -> Position {
  if glide.is_empty() { game.position } else { game.past.last() else game.position }
}

pub fn Animation.at_rest(game: Game) -> Animation {
  Animation { neighbors: neighbors.settled(game) }
}

pub fn Animation.is_gliding(self) -> Bool { not @glide.is_empty() }

pub fn Animation.is_anyone_walking(self) -> Bool {
  @neighbors.any(neighbor => neighbor.is_walking())
}

// The grit, the sack and the visits to show, which don't change until she's seen to stop.
pub fn Animation.shown_position(self, game: Game) -> read Position {
  claim result == shown(game, @glide)

  if @is_gliding() { game.past[game.past.size - 1] } else { game.position }
}

pub fn Animation.shown_caretaker(self, game: Game) -> Spot {
  @glide.first() else game.position.caretaker
}

pub fn Animation.begin_glide(edit self, take squares: List<Spot>) { @glide = squares }

// Shows her one square further along her slide.
pub fn Animation.glide_on(edit self, game: Game) {
  proved require @fits(game)

  if @glide.size > 1 { _ = @glide.remove(0) } else { @end_glide(game) }
}

// Shows her at the end of her slide, and sends the neighbors along any grit that it has spilled.
pub fn Animation.end_glide(edit self, game: Game) {
  proved require @fits(game)
  claim @fits(game) and not @is_gliding()

  prove every neighbor in @neighbors { neighbor.has_safe_trail(game.puzzle.town, game.position) }

  @glide.clear()
  for edit neighbor in @neighbors { neighbor.reroute(game) }
}

pub fn Animation.walk_neighbors(edit self) {
  for edit neighbor in @neighbors { neighbor.walk() }
}
