// A first-in, first-out queue of plain values, in a ring. It's a good deal lighter than a Deque,
// which has to mark its empty slots.

pub type Queue<T: Plain> {
  ring: List<T> = [],  // Its size is zero or a power of two.

  // The items are numbered from head up to tail, and an item's slot is its number's low bits.
  head: Size = 0,
  tail: Size = 0,
}
  claim @head <= @tail

pub fn Queue.new() -> Queue<T> { Queue {} }

pub inline fn Queue.is_empty(self) -> Bool { @head == @tail }

pub inline fn Queue.count(self) -> Int { @tail - @head }

pub inline fn Queue.push(edit self, item: T) {
  if @count() == @ring.size { @grow(item) }
  @ring[@tail & (@ring.size - 1)] = item
  @tail += 1
}

// Two copies of a full ring, end to end, have every item in its slot for the larger size.
fn Queue.grow(edit self, filler: T) {
  size = @ring.size
  @ring.grow_by(max(size, 16), filler)
  @ring.copy_items(0, size, size)
}

// The item that has `ahead` others before it.
pub inline fn Queue.peek(self, ahead: Size = 0) -> T? {
  if ahead < @count() { @ring[(@head + ahead) & (@ring.size - 1)] } else { none }
}

pub inline fn Queue.pop(edit self) -> ignorable T? {
  item = try @peek()
  @head += 1
  item
}
