// The part of the world that a search has come to. It's whole runs of blocks, and has every block
// that touches an open one, except at its edge.
import ./grid { Cell }

// An area's blocks in one cell.
pub data Spot {
  anchored: u64 = 0,  // Those that are known to be anchored.
  open: u64 = 0,      // The rest.
  edge: u64 = 0,
  seeds: u64 = 0,  // Those in or next to the changes that the area is around.

  // A verdict keeps its marks here, so that a neighbor takes only one lookup.
  supported: u64 = 0,
  reached: u64 = 0,
}

pub data Area {
  spots: Map<Cell, Spot> = Map(),
  has_anchors: Bool = false,

  // Whether pieces with no seed are wanted too. An edit may loosen those, but a landing can't.
  is_far_reaching: Bool = false,
}

// The spot for a cell, which is added if it's new.
pub inline fn Area.at(edit self, cell: Cell) -> edit Spot { @spots.get_or_insert(cell, Spot {}) }
