// A slow, plain world, written from README.md's rules. It goes a block at a time, looks at the
// whole world every time, and calls none of the package's code.
import rubble { Material, Position, Reach }

// More sideways steps than any reach allows, unless it's unlimited.
pub const endless = 1 << 20

pub data Model { reaches: List<Reach>, blocks: Map<Position, Material> = Map() }

// A piece's blocks before the fall, and how far it drops.
pub data Drop { blocks: Set<Position>, distance: Int }

pub fn lowered(p: Position, distance: Int) -> Position { Position { ..p, y: p.y - distance } }

fn touching(p: Position) -> [Position; 6] {
  [
    lowered(p, 1),
    lowered(p, -1),
    Position { ..p, x: p.x - 1 },
    Position { ..p, x: p.x + 1 },
    Position { ..p, z: p.z - 1 },
    Position { ..p, z: p.z + 1 },
  ]
}

fn allows(reach: Reach, steps: Int) -> Bool {
  match reach {
    :blocks(limit) => steps <= limit
    :unlimited => true
  }
}

// Walks back from a block toward the ground, counting sideways steps. Fewer are always better, so
// the steps up and down are tried first. The lowest come first only to save time. With `spare`,
// the path has to allow that many more sideways steps after it has come to the block.
pub fn Model.is_supported(self, block: Position, spare: Int = 0) -> Bool {
  var seen = Set<Position>(), waiting = Deque.of([(block, spare)])
  while waiting.pop_front() is some((here, steps)) {
    if here.y == 0 { return true }
    if seen.has(here) { continue }
    seen.add(here)
    reach = @reaches[@blocks.get(here) else panic("only blocks are visited")]
    for next in reverse touching(here) {
      material = @blocks.get(next) else continue
      if next.y != here.y {
        waiting.push_front((next, steps))
      } else if allows(reach, steps + 1) and allows(@reaches[material], steps + 1) {
        waiting.push_back((next, steps + 1))
      }
    }
  }

  false
}

// A block is supported exactly if the one under it is, since a path may go both up and down.
pub fn Model.loose(self) -> Set<Position> {
  var found = Set<Position>()
  for block in @blocks.keys().sorted_by(p => p.y) {
    below = lowered(block, 1)
    if if @blocks.has(below) { found.has(below) } else { not @is_supported(block) } {
      found.add(block)
    }
  }

  found
}

pub fn pieces_of(loose: Set<Position>) -> List<Set<Position>> {
  var pieces = List<Set<Position>>()
  for start in loose {
    if pieces.any(piece => piece.has(start)) { continue }
    var piece = Set<Position>(), waiting: List<Position> = [start]
    while waiting.pop() is some(block) {
      if loose.has(block) and not piece.has(block) {
        piece.add(block)
        waiting.extend(touching(block))
      }
    }

    pieces.push(piece)
  }

  pieces
}

// Lets the pieces fall together, one block at a time, until they've all stopped.
pub fn Model.drops(self, pieces: [Set<Position>]) -> List<Drop> {
  var drops = pieces.map(blocks => Drop { blocks, distance: 0 })
  var stopped = Set.of(@blocks.keys().filter(block => not pieces.any(piece => piece.has(block))))
  var moving = List.filled_by(pieces.size, n => n)
  while not moving.is_empty() {
    blocked = moving.find_where(n => drops[n].blocks.any(block => {
      next = lowered(block, drops[n].distance + 1)
      next.y < 0 or stopped.has(next)
    }))

    if blocked is some(at) {
      drop = drops[moving.remove(at)]
      for block in drop.blocks { stopped.add(lowered(block, drop.distance)) }
    } else {
      for n in moving { drops[n].distance += 1 }
    }
  }

  drops
}

pub fn Model.apply(edit self, drops: [Drop]) {
  var moved = Map<Position, Material>()
  for block, material in @blocks {
    distance = drops.first_where(drop => drop.blocks.has(block))?.distance else 0
    moved[lowered(block, distance)] = material
  }

  @blocks = moved
}
