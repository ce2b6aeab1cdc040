// Builds a town around its solution. It records a walk through bare streets, and then puts houses
// beside the walk's stops, and shelter where the walk never went, so that the walk is a win.
import random { Rng }
import ./grid { Direction, Spot }
import ./position { Position }
import ./puzzle { Puzzle }
import ./review
import ./solver
import ./town { Ground, Town }

pub data Plan { width: Size, height: Size, houses: Size, scoops: Size }
  where width >= 6 and height >= 6 and 1 <= houses < scoops

const obstacle_chance = 0.15

// How many sketches are solved, and how many positions each search may see.
const max_solved = 40
const max_searched = 20_000

// The rows of a town that's being built.
type Site { rows: List<List<Ground>> }

fn Site.set(edit self, spot: Spot, ground: Ground) { @rows[spot.y][spot.x] = ground }

fn Site.town(self) -> Town {
  Town.new(@rows) catch e { panic("a site is a valid town: {e}") }
}

// Lays out ice with one hillside across it, some obstacles and the bakery.
fn bare_streets(edit rng: Rng, plan: Plan) -> Site {
  uphill = [Direction.up, :up, :left, :right][rng.below(4)]
  span = if uphill is :up { plan.height } else { plan.width }
  depth = if span >= 8 { rng.between(1, 2) } else { 1 }
  foot = rng.between(2 * depth + 1, span - depth - 1)

  var site = Site { rows: List.filled(plan.height, List.filled(plan.width, Ground.ice)) }
  var lowland = List<Spot>()
  for y in 0..plan.height {
    for x in 0..plan.width {
      altitude = match uphill {
        :up => plan.height - 1 - y
        :down => y
        :left => plan.width - 1 - x
        :right => x
      }

      if altitude < foot { lowland.push(Spot { x, y }) }
      if foot <= altitude < foot + depth { site.set(Spot { x, y }, :slope(uphill)) }
      if rng.chance(obstacle_chance) { site.set(Spot { x, y }, :obstacle) }
    }
  }

  site.set(lowland[rng.below(lowland.size)], :bakery)
  site
}

// `track` has every square that she entered, and `bumped` those that she ran into.
data Walk {
  moves: List<Direction> = [],
  end: Position,
  track: Set<Spot> = Set(),
  bumped: Set<Spot> = Set(),
}

// How likely a walk is to take a step. It favors using patches as brakes, and joining them up.
fn allure(streets: Town, from: Position, direction: Direction) -> F64 {
  slide = from.slide(streets, direction)
  if slide.stopper is :footing {
    is_brake = slide.length > 1 and not streets.ground(slide.end.next(direction)).is_solid()
    if is_brake { 8.0 } else { 1.0 }
  } else if Direction.all.any(side => from.has_footing(streets, slide.end.next(side))) {
    3.0
  } else {
    1.0
  }
}

// Wanders until the sack is empty, and never goes back to a square unless she has spilled since.
fn record_walk(edit rng: Rng, streets: Town, scoops: Size) -> Walk? {
  var walk = Walk { end: Position.start(streets, scoops) }
  var since_spill = List<Spot>()
  while walk.end.scoops > 0 {
    since_spill.push(walk.end.caretaker)
    choices = Direction.all.filter(way => not since_spill.has(walk.end.slide(streets, way).end))
    direction = choices[try rng.weighted(choices.map(way => allure(streets, walk.end, way)))]
    next = try walk.end.after(streets, direction)
    walk.moves.push(direction)
    walk.track.extend(walk.end.squares_entered(streets, direction))
    if next.scoops < walk.end.scoops {
      walk.bumped.add(next.caretaker.next(direction))
      since_spill.clear()
    }

    walk.end = next
  }

  walk
}

// The shelter that has to be built to join a square to the bakery, and the patches on that way.
data Link { shelters: List<Spot> = [], patches: List<Spot> = [] }

// Finds the link with the fewest new shelters for every square that can have one. Shelter would
// change the walk if it were built on the track, or in place of something that she bumped into.
fn links_to_bakery(streets: Town, walk: Walk) -> Map<Spot, Link> {
  var links = Map<Spot, Link>(), queue = Deque<(Spot, Link)>()
  queue.push_back((streets.bakery, Link {}))
  while queue.pop_front() is some((spot, link)) {
    if links.has(spot) { continue }
    for direction in Direction.all {
      next = spot.next(direction)
      if links.has(next) or not streets.contains(next) { continue }
      if walk.end.grit.has(next) {
        queue.push_front((next, Link { shelters: link.shelters, patches: link.patches + [next] }))
      } else if streets.ground(next).is_sheltered() {
        queue.push_front((next, link))
      } else if not walk.track.has(next)
          and not walk.bumped.has(next)
          and streets.ground(next) is not :house {
        queue.push_back((next, Link { shelters: link.shelters + [next], patches: link.patches }))
      }
    }

    links[spot] = link
  }

  links
}

// Builds the house whose way to the bakery makes the best use of patches that aren't `needed` yet,
// and the shelter for that way. Returns false if no house would need a new patch.
fn add_house(edit site: Site, walk: Walk, edit needed: Set<Spot>) -> Bool {
  streets = site.town()
  links = links_to_bakery(streets, walk)
  var plots = List<(Spot, Link)>()
  for doorstep in walk.end.grit {
    link = links.get(doorstep) else continue
    if needed.has(doorstep) { continue }
    for direction in Direction.all {
      plot = doorstep.next(direction)
      is_free = streets.contains(plot)
        and streets.ground(plot) is :ice | :obstacle
        and not walk.track.has(plot)
        and not link.shelters.has(plot)
      if is_free { plots.push((plot, link)) }
    }
  }

  (plot, link) = plots.max_by(
    ((_, way)) => 3 * way.patches.count(patch => not needed.has(patch)) - way.shelters.size
  ) else return false
  site.set(plot, :house)
  for spot in link.shelters { site.set(spot, :shelter) }
  needed.extend(link.patches)
  true
}

// Returns none if this try's walk leaves no room for the houses.
fn sketch(edit rng: Rng, plan: Plan) -> Puzzle? {
  var site = bare_streets(edit rng, plan), needed = Set<Spot>()
  walk = try record_walk(edit rng, site.town(), plan.scoops)
  for _ in 0..plan.houses {
    if not add_house(edit site, walk, edit needed) { return none }
  }

  Puzzle.of(site.town(), plan.scoops, walk.moves) else panic("the town was built around this walk")
}

// Records the shortest solution in place of the walk, and leaves only the scoops that it uses.
fn tightened(draft: Puzzle) -> Puzzle? {
  :solved(moves) = solver.solve(draft.town, draft.start(), max_searched) else return none
  shortest = try Puzzle.of(draft.town, draft.scoops, moves)
  Puzzle.of(draft.town, review.of(shortest).spills, moves)
}

// Higher is better. It's none for a town whose solution doesn't both climb and stop on old grit.
fn appeal(draft: Puzzle) -> Int? {
  found = review.of(draft)
  if found.climbs == 0 or found.brakes == 0 { return none }
  shelters = draft.town.rows.sum(row => row.count(ground => ground is :shelter))
  ideas = 5 * found.brakes + 8 * min(found.fragile_climbs, 1)
  ideas + 2 * found.long_slides + 2 * found.route_patches - shelters
}

// Returns at most `count` drafts, with the most appealing first.
fn shortlist(drafts: [Puzzle], count: Size) -> List<Puzzle> {
  var rated = List<(Int, Size)>()
  for index, draft in drafts { rated.push((appeal(draft) else continue, index)) }
  rated.sort_by_int(((score, _)) => -score)
  rated.first_items(count).map(((_, index)) => drafts[index])
}

// Tightening can leave a shortcut, since a sack that runs out sooner puts fewer patches in the way.
fn is_par_shortest(draft: Puzzle) -> Bool {
  solver.solve(draft.town, draft.start(), max_searched) is :solved(moves)
    and moves.size == draft.solution.size
}

// Returns the most appealing draft that can't be won in fewer moves than its par.
fn best_of(drafts: [Puzzle]) -> Puzzle? {
  shortlist(drafts, drafts.size).first_where(draft => is_par_shortest(draft))
}

// The same seed always gives the same town. More `tries` take longer, and give a better one.
pub fn build(seed: Int, plan: Plan, tries: Size = 4000) -> Puzzle {
  require tries > 0

  var rng = random.new(seed)
  loop {
    var sketches = List<Puzzle>()
    for _ in 0..tries { sketches.push(sketch(edit rng, plan) else continue) }

    // A shortcut may spoil a sketch, but solving is too slow to try on all of them.
    finished = shortlist(sketches, max_solved).filter_map(draft => tightened(draft))
    if best_of(finished) is some(best) { return best }
  }
}
