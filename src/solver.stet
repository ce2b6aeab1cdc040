// Finds the shortest way to win, by a breadth-first search that plays the real rules.
import ./footpaths
import ./grid { Direction, Spot }
import ./position { Position }
import ./town { Town }

pub type Answer = solved(List<Direction>) | impossible | gave_up

// Two positions play alike if they have the same fingerprint, whichever patch was spilled first.
// `marks` has a bit for each square, which is set if it's gritted or is a visited house.
data Fingerprint { caretaker: Spot, marks: [u64; 2] }

fn fingerprint(town: Town, position: Position) -> Fingerprint {
  var marks = [u64(0); 2]
  for spot in position.grit { mark(edit marks, town, spot) }
  for spot in position.visited { mark(edit marks, town, spot) }
  Fingerprint { caretaker: position.caretaker, marks }
}

fn mark(edit marks: [u64; 2], town: Town, spot: Spot) {
  square = spot.y * town.width() + spot.x
  marks[square / 64] |= u64(1) << (square % 64)
}

// `arrival` is the index of the node that this was reached from, and the move that was made there.
data Node { position: Position, arrival: (Size, Direction)? }

fn moves_to(nodes: [Node], last: Size) -> List<Direction> {
  var moves = List<Direction>(), at = last
  while nodes[at].arrival is some((parent, direction)) {
    moves.push(direction)
    at = parent
  }

  moves.reversed()
}

// With an empty sack, a broken route can never be mended.
fn is_hopeless(town: Town, position: Position) -> Bool {
  position.scoops == 0
    and not town.houses.all(house => footpaths.is_connected(town, position, house))
}

// Gives up once it has seen more than `max_positions`.
pub fn solve(town: Town, start: Position, max_positions: Size) -> Answer {
  require town.width() * town.height() <= 128

  if footpaths.is_won(town, start) { return :solved([]) }
  var nodes: List<Node> = [Node { position: start, arrival: none }], at: Size = 0
  var seen = Set.of([fingerprint(town, start)])
  while at < nodes.size {
    if seen.size > max_positions { return :gave_up }
    for direction in Direction.all {
      next = nodes[at].position.after(town, direction) else continue
      if not seen.add(fingerprint(town, next)) { continue }

      // Walking routes is the slow part, and they change only with a spill or a visit.
      before = nodes[at].position
      has_changed = next.scoops != before.scoops or next.visited.size != before.visited.size
      if has_changed and footpaths.is_won(town, next) {
        return :solved(moves_to(nodes, at) + [direction])
      }

      if has_changed and is_hopeless(town, next) { continue }
      nodes.push(Node { position: next, arrival: (at, direction) })
    }

    at += 1
  }

  :impossible
}
