// What a game is told about a falling piece.

// y is up, and the blocks at y = 0 stand on the ground.
pub data Position { x: Int, y: Int, z: Int }

// Up to 64 blocks of one column. Bit n stands for the block at y + n, and y is a multiple of 64.
pub data Mask { x: u16, y: u16, z: u16, bits: u64 }

// Loose blocks that are joined by their faces. All positions are from before the fall, so a block's
// material is now found `drop` lower in the world.
pub data Piece {
  drop: Int,
  block_count: Int,
  low: Position,  // The corners of the smallest box that holds the piece. Both are inside it.
  high: Position,
  masks: List<Mask>,  // No two have the same position, and none is empty.
}

// Unpacks the masks.
pub fn Piece.positions(self) -> List<Position> {
  var found = List<Position>()
  found.reserve_exact(@masks.sum(mask => mask.bits.count_ones()))
  for mask in @masks {
    var rest = mask.bits
    while rest != 0 {
      found.push(Position { x: mask.x, y: Int(mask.y) + rest.trailing_zeros(), z: mask.z })
      rest &= rest - 1
    }
  }

  found
}
