// A list that grows by doubling is copied each time, which lengthens a frame and leaves a hole in
// the heap. Past a few megabytes it has pages of its own instead, which are moved without a copy
// and cost nothing until they're used. So the lists that can get that far skip the sizes in
// between.

const small_bytes = 128 << 10
const large_bytes = 5 << 20

// Call this before adding to a list whose items take about that many bytes.
pub inline fn skip_middle_sizes<T: Plain>(edit list: List<T>, item_bytes: Int) {
  require item_bytes > 0

  if small_bytes / item_bytes <= list.size < large_bytes / item_bytes {
    list.reserve(large_bytes / item_bytes - list.size)
  }
}
