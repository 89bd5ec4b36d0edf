// Numbers the world's columns. The world is ringed with columns that are always empty, so a flood
// can look at any block's four neighbors without testing for an edge.

import ./bits { Span }

// Heights and coordinates are kept in 16 bits, and columns and runs are numbered in 32.
pub const max_side = 1 << 15
pub const max_blocks = 1 << 32

pub type Side = Int where 1 <= it <= max_side
pub type Column = u32

pub data Layout { width: Side, height: Side, depth: Side }

// One empty column is both the end of a row and the start of the next.
fn Layout.row_size(self) -> Int { @width + 1 }

pub fn Layout.column_count(self) -> Int { @row_size() * (@depth + 2) }

pub fn Layout.column_at(self, x: Int, z: Int) -> Column {
  require 0 <= x < @width, 0 <= z < @depth
  claim @row_size() <= result < @column_count() - @row_size()

  Column((z + 1) * @row_size() + x)
}

// The x and z of a column that's inside the world.
pub fn Layout.place_of(self, column: Column) -> (Int, Int) {
  (Int(column) % @row_size(), Int(column) / @row_size() - 1)
}

// The four columns that share a face with one that's inside the world.
pub inline fn Layout.neighbors(self, column: Column) -> [Column; 4] {
  row = Column(@row_size())
  [column - 1, column + 1, column - row, column + row]
}

// A stretch of one column.
pub data Strip { column: Column, heights: Span }
