// Numbers the world's cells. A cell is one word of one column, and a layer is the cells at one
// height. Each layer is ringed with cells that are always empty, so a flood can look at any block's
// four neighbors without testing for an edge.
import ./blocks { Move }
import ./piece { Mask }
import ./words { has }

// Heights and coordinates are kept in 16 bits, and cells are numbered in 32.
pub const max_side = 1 << 15
pub const max_blocks = 1 << 32

pub type Side = Int where 1 <= it <= max_side
pub type Cell = u32

// Passing over cells is quick, but in a tall world a column has hundreds. So that's paid for too.
pub inline fn units_to_pass(cell_count: Size) -> Size { cell_count / 8 }

// Some of the blocks of one cell.
pub data Patch { cell: Cell, bits: u64 }

pub spec fn Patch.has(self, cell: Int, bit: Int) -> Bool {
  cell == @cell and 0 <= bit < 64 and words.has(@bits, bit)
}

// The same blocks of some cells that are side by side, including both ends.
pub data Row { first: Cell, last: Cell, bits: u64 } where first <= last

pub inline fn Row.length(self) -> Int { Int(@last) - @first + 1 }

pub type Grid {
  pub readonly width: Side,
  pub readonly height: Side,
  pub readonly depth: Side,
  pub readonly layer_size: u32,
  pub readonly cell_count: u32,
}
  claim @layer_size > 0

pub fn Grid.new(width: Side, height: Side, depth: Side) -> Grid {
  require width * height * depth <= max_blocks

  // One empty cell is both the end of a row and the start of the next.
  layer_size = u32((width + 1) * (depth + 2))
  Grid { width, height, depth, layer_size, cell_count: layer_size * u32(height.ceil_div(64)) }
}

pub inline fn Grid.contains(self, x: Int, y: Int, z: Int) -> Bool {
  0 <= x < @width and 0 <= y < @height and 0 <= z < @depth
}

// A column is known by its cell in the lowest layer.
pub inline fn Grid.column_at(self, x: Int, z: Int) -> Cell {
  require 0 <= x < @width, 0 <= z < @depth
  claim @width + 1 <= result < (@width + 1) * (@depth + 1)

  Cell((z + 1) * (@width + 1) + x)
}

// The cell that is some layers up from another.
pub inline fn Grid.cell_in(self, from: Cell, layers: Int) -> Cell {
  Cell(Int(from) + layers * @layer_size)
}

pub inline fn Grid.patch_of(self, mask: Mask) -> Patch {
  Patch { cell: @cell_in(@column_at(mask.x, mask.z), mask.y >> 6), bits: mask.bits }
}

pub inline fn Grid.column_of(self, cell: Cell) -> Cell { cell % @layer_size }

pub inline fn Grid.layer_of(self, cell: Cell) -> Int { cell / @layer_size }

// The x and z of a column that's inside the world.
pub inline fn Grid.place_of(self, column: Cell) -> (Int, Int) {
  row = u32(@width + 1)
  (column % row, Int(column / row) - 1)
}

// Visits the four cells beside one that's inside the world. A loop over them wouldn't be unrolled.
// That makes four copies of `visit`, so the floods keep what it seldom does in functions of their
// own.
pub inline fn Grid.each_beside(self, cell: Cell, visit: fn(Cell)) {
  row = u32(@width + 1)
  visit(cell - 1)
  visit(cell + 1)
  visit(cell - row)
  visit(cell + row)
}

// The same for a row, without the cells that are in it.
pub inline fn Grid.each_beside_row(self, row: Row, visit: fn(Cell)) {
  visit(row.first - 1)
  visit(row.last + 1)
  for cell in row.first..=row.last {
    visit(Cell(cell - (@width + 1)))
    visit(Cell(cell + (@width + 1)))
  }
}

pub inline fn Grid.above(self, cell: Cell) -> Cell? {
  if cell < @cell_count - @layer_size { cell + @layer_size } else { none }
}

pub inline fn Grid.below(self, cell: Cell) -> Cell? {
  if cell >= @layer_size { cell - @layer_size } else { none }
}

pub inline fn Grid.touches_ground(self, cell: Cell, bits: u64) -> Bool {
  (cell < @layer_size) & ((bits & 1) != 0)
}

// Visits the blocks that touch some of a cell's from the cells above and below it.
pub inline fn Grid.each_end(self, cell: Cell, bits: u64, visit: fn(Cell, u64)) {
  if (bits & 1) != 0 and @below(cell) is some(under) { visit(under, u64(1) << 63) }
  if (bits >> 63) != 0 and @above(cell) is some(over) { visit(over, 1) }
}

// Visits the blocks of other cells that would share a face with a patch.
pub inline fn Grid.each_touching(self, patch: Patch, visit: fn(Cell, u64)) {
  @each_end(patch.cell, patch.bits, visit)
  @each_beside(patch.cell, other => visit(other, patch.bits))
}

pub inline fn Grid.each_end_of_row(self, row: Row, visit: fn(Cell, u64)) {
  if (row.bits & (1 | (u64(1) << 63))) == 0 { return }
  for cell in row.first..=row.last { @each_end(Cell(cell), row.bits, visit) }
}

// Where some of a cell's blocks are after a drop that leaves them above the ground. They may be
// split between two cells. A part that's empty has no particular cell.
pub inline fn Grid.lowered(self, cell: Cell, bits: u64, drop: Int) -> [Patch; 2] {
  require drop >= 0
  spec move = @move(cell, bits, drop)
  claim every other: Cell {
    every bit in 0..64 {
      move.starts_above(other, bit, drop)
        == (result[0].has(other, bit) or result[1].has(other, bit))
    }
  }

  claim every bit in 0..64 { not has(bits, bit) or move.landing_cell(bit) >= 0 }

  upper = Patch { cell: @cell_in(cell, -(drop >> 6)), bits: bits >> (drop & 63) }
  spilled = bits.rotate_right(drop & 63) & ~upper.bits
  proof words.split_by_a_drop(bits, drop & 63)

  prove every bit in 0..64 {
    move.landing_cell(bit) == upper.cell - if bit < (drop & 63) { Int(@layer_size) } else { 0 }
  }

  [Patch { cell: if spilled != 0 { upper.cell - @layer_size } else { cell }, bits: spilled }, upper]
}

pub spec fn Grid.move(self, cell: Cell, bits: u64, drop: Int) -> Move {
  Move { cell, bits, drop, layer_size: @layer_size }
}
