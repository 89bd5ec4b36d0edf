// Boxes of blocks, and the cells that they're in.
import ./grid { Grid, Patch }
import ./piece { Position }
import ./words

// A box of blocks. Both corners are inside it.
pub data Region { low: Position, high: Position }

// The region with two opposite corners, which may come in any order.
pub inline fn Region.between(from: Position, to: Position) -> Region {
  Region { low: from, high: from }.around(Region { low: to, high: to })
}

inline fn Region.layer_count(self) -> Int { (@high.y >> 6) - (@low.y >> 6) + 1 }

pub inline fn Region.cell_count(self) -> Int {
  (@high.x - @low.x + 1) * (@high.z - @low.z + 1) * @layer_count()
}

// The region's blocks in each of its cells in turn, in the order that `World.fill` changes them.
pub fn Region.patch_to_fill(self, grid: Grid, number: Int) -> Patch {
  require 0 <= number < @cell_count()

  width = @high.x - @low.x + 1
  (row, x) = (number / width, @low.x + number % width)
  (z, layer) = (@low.z + row / @layer_count(), (@low.y >> 6) + row % @layer_count())
  cell = grid.cell_in(grid.column_at(x, z), layer)
  Patch { cell, bits: words.in_layer(layer, @low.y, @high.y) }
}

// Whether two regions overlap, or meet at a face, an edge or a corner.
pub inline fn Region.meets(self, other: Region) -> Bool {
  (@low.x - 1 <= other.high.x and other.low.x <= @high.x + 1)
    and (@low.z - 1 <= other.high.z and other.low.z <= @high.z + 1)
    and (@low.y - 1 <= other.high.y and other.low.y <= @high.y + 1)
}

// The smallest region that holds both.
pub inline fn Region.around(self, other: Region) -> Region {
  (low, high) = (other.low, other.high)
  Region {
    low: Position { x: min(@low.x, low.x), y: min(@low.y, low.y), z: min(@low.z, low.z) },
    high: Position { x: max(@high.x, high.x), y: max(@high.y, high.y), z: max(@high.z, high.z) },
  }
}
