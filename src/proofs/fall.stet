// Why looking down a word at a time finds what looking down a block at a time does.
part of fall

proof fn through_air(cells: any Terrain, cell: Cell, low: Int, high: Int) {
  require 0 <= low <= high <= 64, every bit in low..high { not cells.is_solid(cell, bit) }
  decreases high

  spec lower = floor_under(cells, cell, low)
  claim floor_under(cells, cell, high) == Floor { ..lower, gap: lower.gap + high - low }

  if low < high { through_air(cells, cell, low, high - 1) }
}

proof fn highest_bit(word: u64) {
  require word != 0
  claim has(word, word.bit_width() - 1)
  claim every bit in 0..64 { bit < word.bit_width() or not has(word, bit) }
}
