// A few bits for each block of the world. Each of them is kept apart, as a plane of packed columns,
// so that one instruction looks at 64 blocks. A column's planes are side by side in memory.
import ./layout { Column, Layout }

// How far ahead in its queue a flood prefetches. Its front hops from row to row, so without that it
// mostly waits for memory.
pub const prefetch_distance = 6

pub type Planes { pub readonly count: u8, pub readonly words_per_column: u16, words: List<u64> }

pub fn Planes.new(layout: Layout, count: u8) -> Planes {
  words_per_column = layout.height.ceil_div(64)
  words = List.filled(layout.column_count() * count * words_per_column, u64(0))
  Planes { count, words_per_column: u16(words_per_column), words }
}

pub inline fn Planes.column(self, column: Column, plane: Int) -> edit [u64] {
  start = (Int(column) * @count + plane) * @words_per_column
  @words[start..start + @words_per_column]
}

pub inline fn Planes.word(self, column: Column, plane: Int, word: Int) -> edit u64 {
  @words[(Int(column) * @count + plane) * @words_per_column + word]
}

// Starts loading one word of each plane into the cache.
pub inline fn Planes.prefetch(self, column: Column, word: Int) {
  for plane in 0..Int(@count) {
    @words.prefetch((Int(column) * @count + plane) * @words_per_column + word)
  }
}
