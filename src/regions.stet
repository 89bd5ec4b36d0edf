// Keeps a short account of where the world has been changed, as boxes.
import ./grid { Grid, Patch }
import ./piece { Position }
import ./words

// A box of blocks. Both corners are inside it.
pub data Region { low: Position, high: Position }

// The region with two opposite corners, which may come in any order.
pub inline fn Region.between(from: Position, to: Position) -> Region {
  Region { low: from, high: from }.around(Region { low: to, high: to })
}

// The region from the lowest of a patch's blocks to the highest.
pub fn Region.of(grid: Grid, patch: Patch) -> Region {
  (x, z) = grid.place_of(grid.column_of(patch.cell))
  y = grid.layer_of(patch.cell) * 64
  Region {
    low: Position { x, y: y + patch.bits.trailing_zeros(), z },
    high: Position { x, y: y + patch.bits.bit_width() - 1, z },
  }
}

inline fn Region.layer_count(self) -> Int { (@high.y >> 6) - (@low.y >> 6) + 1 }

pub inline fn Region.cell_count(self) -> Int {
  (@high.x - @low.x + 1) * (@high.z - @low.z + 1) * @layer_count()
}

// The region's blocks in each of its cells in turn, from the top of a column down.
pub fn Region.patch(self, grid: Grid, number: Int) -> Patch {
  require 0 <= number < @cell_count()

  (column, layer) = (number / @layer_count(), (@high.y >> 6) - number % @layer_count())
  width = @high.x - @low.x + 1
  cell = grid.cell_in(grid.column_at(@low.x + column % width, @low.z + column / width), layer)
  Patch { cell, bits: words.in_layer(layer, @low.y, @high.y) }
}

// The same, in the order that `World.fill` changes them.
pub fn Region.patch_to_fill(self, grid: Grid, number: Int) -> Patch {
  require 0 <= number < @cell_count()

  width = @high.x - @low.x + 1
  (row, x) = (number / width, @low.x + number % width)
  (z, layer) = (@low.z + row / @layer_count(), (@low.y >> 6) + row % @layer_count())
  cell = grid.cell_in(grid.column_at(x, z), layer)
  Patch { cell, bits: words.in_layer(layer, @low.y, @high.y) }
}

// Whether two regions overlap, or meet at a face, an edge or a corner.
pub inline fn Region.meets(self, other: Region) -> Bool {
  (@low.x - 1 <= other.high.x and other.low.x <= @high.x + 1)
    and (@low.z - 1 <= other.high.z and other.low.z <= @high.z + 1)
    and (@low.y - 1 <= other.high.y and other.low.y <= @high.y + 1)
}

// The smallest region that holds both.
pub inline fn Region.around(self, other: Region) -> Region {
  (low, high) = (other.low, other.high)
  Region {
    low: Position { x: min(@low.x, low.x), y: min(@low.y, low.y), z: min(@low.z, low.z) },
    high: Position { x: max(@high.x, high.x), y: max(@high.y, high.y), z: max(@high.z, high.z) },
  }
}

// Changes that follow on from each other share a region, as long as they fill a quarter of its
// cells. So a big structure is one region, even if it's built a block at a time.
pub type Changes {
  regions: List<Region> = [],
  filled: Int = 0,  // How many cells of the last region have been changed, counting repeats.

  // Loading a map may make any number of scattered changes. Past this many, all but the newest
  // share a region, which keeps the list to about a byte for each cell of a large world.
  most: Size,
}

pub fn Changes.new(grid: Grid) -> Changes {
  Changes { most: max(Int(grid.cell_count) / 64, 1 << 15) }
}

// Adds a change, which may be only part of the region that one call edited.
pub inline fn Changes.add(edit self, region: Region, edited: Region) {
  if edit @regions.last() is some(last) and last.meets(edited) {
    both = last.around(region)
    @filled += region.cell_count()
    if both.cell_count() <= 4 * @filled {
      last = both
      return
    }
  }

  if @regions.size > @most and @regions.pop() is some(last) {
    @regions[@most - 1] = @regions[@most - 1].around(last)
  }

  @regions.push(region)
  @filled = region.cell_count()
}

pub inline fn Changes.clear(edit self) { @regions.clear() }

// Hands over the regions, in the order that they were changed.
pub fn Changes.take_all(edit self) -> List<Region> { @regions.take() }
