// A random pile of blocks, as cells that know nothing of their support, and as a plain model.
import random { Rng }
import /tests/model { Model }
import ./cells { Cells }
import ./grid { Grid, Patch }
import ./materials { Material, Reach }
import ./piece { Position }
import ./words

pub data Pile { cells: Cells, model: Model, floor: Int }

// The pile stands on pillars, and half of the time it's where two layers of cells meet.
pub fn Pile.new(edit rng: Rng) -> Pile {
  reaches = List.filled_by(rng.between(1, 4), _ => {
    if rng.chance(0.3) { Reach.unlimited } else { :blocks(u16(rng.below(5))) }
  })

  floor = if rng.chance(0.5) { 62 } else { 1 }
  grid = Grid(rng.between(4, 24), floor + 4, rng.between(1, 8))
  var pile = Pile { cells: Cells(grid, reaches), model: Model { reaches }, floor }
  for _ in 0..rng.between(1, 3) {
    top = pile.anywhere(edit rng)
    for y in 0..=top.y {
      pile.set(Position { ..top, y }, Material(rng.below(reaches.size)))
    }
  }

  for _ in 0..rng.between(1, 2 * grid.width * grid.depth / 3) {
    (start, material) = (pile.anywhere(edit rng), Material(rng.below(reaches.size)))
    for x in start.x..min(start.x + rng.between(1, 9), grid.width) {
      pile.set(Position { ..start, x }, material)
    }
  }

  pile
}

pub fn Pile.anywhere(self, edit rng: Rng) -> Position {
  grid = @cells.grid
  Position { x: rng.below(grid.width), y: @floor + rng.below(4), z: rng.below(grid.depth) }
}

pub fn Pile.patch(self, block: Position) -> Patch {
  cell = @cells.grid.cell_in(@cells.grid.column_at(block.x, block.z), block.y >> 6)
  Patch { cell, bits: words.between(block.y & 63, block.y & 63) }
}

pub fn Pile.set(edit self, block: Position, material: Material?) {
  Patch { cell, bits } = @patch(block)
  if material is some(solid) and @cells.has_material(solid) {
    @cells.put(cell, bits, solid)
    @model.blocks[block] = solid
  } else {
    @cells.remove(cell, bits)
    @model.blocks.swap_remove(block)
  }
}

pub fn Pile.positions(self, patches: [Patch]) -> Set<Position> {
  var found = Set<Position>()
  for patch in patches {
    (x, z) = @cells.grid.place_of(@cells.grid.column_of(patch.cell))
    for bit in 0..64 {
      y = @cells.grid.layer_of(patch.cell) * 64 + bit
      if words.has(patch.bits, bit) { found.add(Position { x, y, z }) }
    }
  }

  found
}
