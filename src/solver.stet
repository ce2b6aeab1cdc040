// Finds the shortest way to win, by a breadth-first search that plays the real rules.
import ./footpaths
import ./grid { Direction, Spot }
import ./position { Position }
import ./town { Town }

pub type Answer = solved(List<Direction>) | impossible | gave_up

// Two positions play alike if they have the same fingerprint, whichever patch was spilled first.
// `marks` has a bit for each square, which is set if it's gritted or is a visited house.
data Fingerprint { caretaker: Spot, marks: [u64; 2] }

fn fingerprint(town: Town, position: Position) -> Fingerprint {
  var marks = [u64(0); 2]
  for spot in position.grit { mark(edit marks, town, spot) }
  for spot in position.visited { mark(edit marks, town, spot) }
  Fingerprint { caretaker: position.caretaker, marks }
}

fn mark(edit marks: [u64; 2], town: Town, spot: Spot) {
  square = spot.y * town.width() + spot.x
  marks[square / 64] |= u64(1) << (square % 64)
}

// With an empty sack, a broken route can never be mended.
fn is_hopeless(town: Town, position: Position) -> Bool {
  position.scoops == 0
    and not town.houses.all(house => footpaths.is_connected(town, position, house))
}

// For each direction, the index of the node that it leads to, or none if she can't move that way.
type Exits = [u32?; 4]

// What's known of a position.
type Node = won | hopeless | unexplored(Box<Position>) | explored(Exits)

fn judge(town: Town, take position: Position) -> Node {
  if footpaths.is_won(town, position) { return :won }
  if is_hopeless(town, position) { :hopeless } else { :unexplored(Box.of(position)) }
}

// Remembers the moves that its searches have played, so that another search over the same ground is
// quick. That never changes an answer. All of its searches have to be of the same puzzle, since a
// fingerprint leaves out the sack.
pub type Solver { town: Town, nodes: Map<Fingerprint, Node> = Map() }

pub fn Solver.new(take town: Town) -> Solver {
  require town.width() * town.height() <= 128

  Solver { town }
}

// How many different positions its searches have seen.
pub fn Solver.size(self) -> Size { @nodes.size }

// Adds the position if it's new. Unless `may_be_over`, it's known to be neither won nor hopeless.
fn Solver.index_of(edit self, take position: Position, may_be_over: Bool) -> u32 {
  key = fingerprint(@town, position)
  if @nodes.position(key) is some(index) { return u32(index) }
  node = if may_be_over { judge(@town, position) } else { Node.unexplored(Box.of(position)) }
  u32(@nodes.position_or_insert(key, node))
}

fn Solver.exits(edit self, index: u32) -> Exits {
  if @nodes.value_at(index) is :explored(known) { return known }
  var exits: Exits = [none; 4]
  :unexplored(before) = replace(edit @nodes.value_at(index), :explored(exits))
    else panic("no search goes on from a win or a hopeless position")
  for direction in Direction.all {
    next = before.after(@town, direction) else continue

    // Walking routes is the slow part, and they change only with a spill or a visit.
    has_changed = next.scoops != before.scoops or next.visited.size != before.visited.size
    exits[Int(direction)] = @index_of(next, may_be_over: has_changed)
  }

  @nodes.value_at(index) = :explored(exits)
  exits
}

// `arrival` is the index of the step that this was reached from, and the move that was made there.
data Step { node: u32, arrival: (Size, Direction)? }

fn moves_to(steps: [Step], last: Size) -> List<Direction> {
  var moves = List<Direction>(), at = last
  while steps[at].arrival is some((parent, direction)) {
    moves.push(direction)
    at = parent
  }

  moves.reversed()
}

// Gives up once this search has seen more than `max_positions`, whether or not they're new.
pub fn Solver.solve(edit self, start: Position, max_positions: Size) -> Answer {
  first = @index_of(start, may_be_over: true)
  if @nodes.value_at(first) is :won { return :solved([]) }
  if @nodes.value_at(first) is :hopeless { return :impossible }

  var steps: List<Step> = [Step { node: first, arrival: none }], at: Size = 0
  var is_seen = List.filled(@size(), false), seen: Size = 1
  is_seen[first] = true
  while at < steps.size {
    if seen > max_positions { return :gave_up }
    exits = @exits(steps[at].node)
    is_seen.grow_to(@size(), false)
    for direction in Direction.all {
      next = exits[Int(direction)] else continue
      if replace(edit is_seen[next], true) { continue }
      seen += 1
      match @nodes.value_at(next) {
        :won => return :solved(moves_to(steps, at) + [direction])
        :hopeless => {}
        :unexplored(_) | :explored(_) => steps.push(Step { node: next, arrival: (at, direction) })
      }
    }

    at += 1
  }

  :impossible
}

// Makes a single search.
pub fn solve(town: Town, start: Position, max_positions: Size) -> Answer {
  var solver = Solver.new(town)
  solver.solve(start, max_positions)
}
