// The plain picture of a world that the claims speak of: for each cell, a list of its 64 blocks.
// None of this is built into a program.
part proofs/blocks

import ./words { has }

// A material, or none for air.
pub type Voxel = Int?

pub spec fn count_in(blocks: [List<Voxel>], material: Int) -> Int {
  blocks.sum(cell => cell.count_of(some(material)))
}

// The world with some of a cell's blocks replaced.
pub spec fn with_blocks(blocks: [List<Voxel>], cell: Int, bits: u64, new: Voxel) -> [List<Voxel>] {
  if not 0 <= cell < blocks.size or blocks[cell].size != 64 { return blocks }
  blocks.with_item_at(cell, range_list(0, 64)
    .map(bit => if has(bits, bit) { new } else { blocks[cell][bit] }))
}

// Some of a cell's blocks, which go straight down. A cell is `layer_size` after the one under it.
pub spec data Move { cell: Int, bits: u64, drop: Int, layer_size: Int }

// Whether one of the moving blocks starts some way above a place.
pub spec fn Move.starts_above(self, cell: Int, bit: Int, distance: Int) -> Bool {
  bit + distance >= 0
    and cell + (bit + distance) / 64 * @layer_size == @cell
    and has(@bits, (bit + distance) % 64)
}

// Whether each block of a move is now `drop` lower, with air where it was, and nothing else
// changed.
pub spec fn Move.turns(self, before: [List<Voxel>], after: [List<Voxel>]) -> Bool {
  is_world(before)
    and is_world(after)
    and after.size == before.size
    and 0 <= @cell < before.size
    and every cell in 0..after.size {
      every bit in 0..64 {
        after[cell][bit]
          == if @starts_above(cell, bit, @drop) {
            before[@cell][(bit + @drop) % 64]
          } else if @starts_above(cell, bit, 0) {
            none
          } else {
            before[cell][bit]
          }
      }
    }
}

// Whether each block of a move has a place to land, which is air or is left by another of them.
pub spec fn Move.has_room(self, blocks: [List<Voxel>]) -> Bool {
  is_world(blocks)
    and @drop >= 0
    and @layer_size > 0
    and 0 <= @cell < blocks.size
    and (every bit in 0..64 { not has(@bits, bit) or @landing_cell(bit) >= 0 })
    and every cell in 0..blocks.size {
      every bit in 0..64 {
        if @starts_above(cell, bit, @drop) {
          blocks[cell][bit] is none or @starts_above(cell, bit, 0)
        }
      }
    }
}

pub spec fn Move.landing_cell(self, bit: Int) -> Int {
  @cell - (@drop - bit + 63) / 64 * @layer_size
}

pub spec fn is_world(blocks: [List<Voxel>]) -> Bool {
  every cell in blocks { cell.size == 64 }
}

pub spec fn have_same_counts(one: [List<Voxel>], other: [List<Voxel>]) -> Bool {
  every material: u16 { count_in(one, material) == count_in(other, material) }
}
