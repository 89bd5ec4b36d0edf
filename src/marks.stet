// A small set of blocks, by cell. Unlike a table of owners, it takes no room for the world's size.
import ./grid { Cell, Patch }

pub type Marks { by_cell: Map<Cell, u64> = Map(), pub readonly block_count: Int = 0 }

pub fn Marks.new() -> Marks { Marks {} }

pub inline fn Marks.is_empty(self) -> Bool { @block_count == 0 }

pub inline fn Marks.of(self, cell: Cell) -> u64 { @by_cell.get(cell) else 0 }

pub inline fn Marks.cell_count(self) -> Size { @by_cell.size }

// The blocks of each cell in turn. Removing blocks may change the order.
pub inline fn Marks.patch(self, number: Size) -> Patch {
  Patch { cell: @by_cell.key_at(number), bits: @by_cell.value_at(number) }
}

pub inline fn Marks.each(self, visit: fn(Patch)) {
  for cell, bits in @by_cell { visit(Patch { cell, bits }) }
}

// Adds some blocks, and returns whether they're the first in their cell.
pub fn Marks.add(edit self, cell: Cell, bits: u64) -> ignorable Bool {
  require bits != 0

  edit marked = @by_cell.get_or_insert(cell, 0)
  @block_count += (bits & ~marked).count_ones()
  replace(edit marked, marked | bits) == 0
}

pub fn Marks.add_all(edit self, other: Marks) {
  other.each(patch => { @add(patch.cell, patch.bits) })
}

pub fn Marks.remove(edit self, cell: Cell, bits: u64) {
  edit marked = @by_cell.get(cell) else return
  @block_count -= (bits & marked).count_ones()
  marked &= ~bits
  if marked == 0 { @by_cell.swap_remove(cell) }
}
