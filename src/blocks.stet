// The plain picture of a world that the claims speak of: for each cell, a list of its 64 blocks.
// None of this is built into a program.
import ./words { has }

// A material, or none for air.
pub type Block = Int?

pub spec fn count_in(blocks: [List<Block>], material: Int) -> Int {
  blocks.sum(cell => cell.count_of(some(material)))
}

// The world with some of a cell's blocks replaced.
pub spec fn with_blocks(blocks: [List<Block>], cell: Int, bits: u64, new: Block) -> [List<Block>] {
  if not 0 <= cell < blocks.size or blocks[cell].size != 64 { return blocks }
  blocks.with_item_at(cell, range_list(0, 64)
    .map(bit => if has(bits, bit) { new } else { blocks[cell][bit] }))
}
