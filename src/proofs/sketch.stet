// How a cell's ranks follow its coats, and what changing those does to its blocks.
part of sketch

// Whether each solid block has the rank of its material.
spec fn Redrawn.is_ranked(self, cells: Cells, cell: Cell) -> Bool {
  if @ranks.size != cells.all_ranks().plane_count { return @ranks.is_empty() and @coats.is_empty() }
  every bit in 0..64 {
    if has(@solid, bit) {
      number_at(@ranks, bit)
        == cells.all_ranks().rank_of(under_coats(@coats, cells.pattern_at(cell, bit), bit))
    }
  }
}

proof fn stripped(coats: [Coat], before: [Coat], bits: u64) {
  require coats.size == before.size
  require every at in 0..coats.size {
    coats[at] == Coat { ..before[at], bits: before[at].bits & ~bits }
  }

  claim every bit in 0..64 {
    every under: Int {
      under_coats(coats, under, bit)
        == if has(bits, bit) { under } else { under_coats(before, under, bit) }
    }
  }

  if not coats.is_empty() {
    stripped(coats[..coats.size - 1], before[..coats.size - 1], bits)
  }
}

proof fn without_empty_coats(coats: [Coat]) {
  claim every bit in 0..64 {
    every under: Int {
      under_coats(coats.filter(coat => coat.bits != 0), under, bit)
        == under_coats(coats, under, bit)
    }
  }

  if not coats.is_empty() { without_empty_coats(coats[..coats.size - 1]) }
}

proof fn widened(coats: [Coat], at: Int, bits: u64) {
  require 0 <= at < coats.size, every coat in coats { (coat.bits & bits) == 0 }

  spec wider = coats.with_item_at(at, Coat { ..coats[at], bits: coats[at].bits | bits })
  claim every bit in 0..64 {
    every under: Int {
      under_coats(wider, under, bit)
        == if has(bits, bit) { Int(coats[at].material) } else { under_coats(coats, under, bit) }
    }
  }

  if at < coats.size - 1 { widened(coats[..coats.size - 1], at, bits) }
}
