// A move keeps the counts, because it's the same as moving one block at a time, lowest first.
part of blocks

pub proof fn move_keeps_counts(move: Move, before: [List<Voxel>], after: [List<Voxel>]) {
  require move.turns(before, after), move.has_room(before)
  claim have_same_counts(before, after)

  moved_so_far(move, before, 64)

  // Both ways leave the same block in every place.
  prove after == one_by_one(move, before, 64)
}

spec fn with_block(blocks: [List<Voxel>], cell: Int, bit: Int, new: Voxel) -> [List<Voxel>] {
  if 0 <= cell < blocks.size and 0 <= bit < blocks[cell].size {
    blocks.with_item_at(cell, blocks[cell].with_item_at(bit, new))
  } else {
    blocks
  }
}

proof fn one_block_changes(blocks: [List<Voxel>], cell: Int, bit: Int, new: Voxel) {
  require is_world(blocks), 0 <= cell < blocks.size, 0 <= bit < 64
  claim is_world(with_block(blocks, cell, bit, new))
  claim every material: u16 {
    count_in(with_block(blocks, cell, bit, new), material)
      == count_in(blocks, material)
        - Int(blocks[cell][bit] == Int(material))
        + Int(new == Int(material))
  }
}

// The world once the blocks below some bit have moved.
spec fn one_by_one(move: Move, blocks: [List<Voxel>], end: Int) -> [List<Voxel>] {
  require end <= 64, is_world(blocks), 0 <= move.cell < blocks.size
  decreases end
  claim is_world(result) and result.size == blocks.size

  if end <= 0 { return blocks }
  (bit, earlier) = (end - 1, one_by_one(move, blocks, end - 1))
  if not has(move.bits, bit) { return earlier }
  lifted = with_block(earlier, move.cell, bit, none)
  with_block(
    lifted,
    move.landing_cell(bit),
    (bit - move.drop).floor_mod(64),
    blocks[move.cell][bit],
  )
}

spec fn block_so_far(move: Move, blocks: [List<Voxel>], end: Int, cell: Int, bit: Int) -> Voxel {
  require is_world(blocks), 0 <= move.cell < blocks.size, 0 <= cell < blocks.size, 0 <= bit < 64

  if move.starts_above(cell, bit, move.drop) and (bit + move.drop) % 64 < end {
    blocks[move.cell][(bit + move.drop) % 64]
  } else if move.starts_above(cell, bit, 0) and bit < end {
    none
  } else {
    blocks[cell][bit]
  }
}

// A block lands in just one place, which is no higher than it was.
proof fn lands_once(move: Move, from: Int) {
  require 0 <= from < 64, move.drop >= 0, move.layer_size > 0, has(move.bits, from)
  claim move.starts_above(move.landing_cell(from), (from - move.drop).floor_mod(64), move.drop)
  claim ((from - move.drop).floor_mod(64) + move.drop) % 64 == from
  claim move.landing_cell(from) <= move.cell
  claim move.landing_cell(from) < move.cell or (from - move.drop).floor_mod(64) == from - move.drop
}

proof fn comes_from(move: Move, cell: Int, bit: Int) {
  require 0 <= bit < 64, move.drop >= 0, move.layer_size > 0

  spec from = (bit + move.drop) % 64
  claim if move.starts_above(cell, bit, move.drop) {
    cell == move.landing_cell(from)
      and bit == (from - move.drop).floor_mod(64)
      and (cell < move.cell or (cell == move.cell and from == bit + move.drop))
  }
}

proof fn moved_so_far(move: Move, blocks: [List<Voxel>], end: Int) {
  require 0 <= end <= 64, move.has_room(blocks)
  decreases end

  spec now = one_by_one(move, blocks, end)
  claim every cell in 0..blocks.size {
    every bit in 0..64 { now[cell][bit] == block_so_far(move, blocks, end, cell, bit) }
  }

  claim have_same_counts(blocks, now)

  if end == 0 { return }
  from = end - 1
  moved_so_far(move, blocks, from)
  if not has(move.bits, from) { return }

  earlier = one_by_one(move, blocks, from)
  (to_cell, to_bit) = (move.landing_cell(from), (from - move.drop).floor_mod(64))
  lifted = with_block(earlier, move.cell, from, none)
  lands_once(move, from)
  comes_from(move, move.cell, from)
  prove earlier[move.cell][from] == blocks[move.cell][from]
  prove earlier[to_cell][to_bit] == block_so_far(move, blocks, from, to_cell, to_bit)
  prove lifted[to_cell][to_bit] is none
  one_block_changes(earlier, move.cell, from, none)
  one_block_changes(lifted, to_cell, to_bit, blocks[move.cell][from])
  prove now == with_block(lifted, to_cell, to_bit, blocks[move.cell][from])
  prove every cell in 0..blocks.size {
    every bit in 0..64 { now[cell][bit] == block_so_far(move, blocks, end, cell, bit) }
  } by {
    comes_from(move, cell, bit)
    prove earlier[cell][bit] == block_so_far(move, blocks, from, cell, bit)
  }
}

// Counting the bits of a mask counts the blocks that it picks out.
pub proof fn ones_count_blocks(mask: u64, cell: [Voxel], material: Int) {
  require cell.size == 64, every bit in 0..64 { has(mask, bit) == (cell[bit] == material) }
  claim mask.count_ones() == cell.count_of(material)

  prove every end in 0..65 { lowest_ones(mask, end) == cell[..end].count_of(material) } by {
    if end > 0 { one_more_bit(mask, end - 1) }
  }
}

spec fn lowest_ones(mask: u64, end: Int) -> Int {
  require 0 <= end <= 64

  if end == 64 { mask.count_ones() } else { (mask & ~(u64.max_value() <<% end)).count_ones() }
}

proof fn one_more_bit(mask: u64, bit: Int) {
  require 0 <= bit < 64
  claim lowest_ones(mask, bit + 1) == lowest_ones(mask, bit) + Int(has(mask, bit)) by bits
}
