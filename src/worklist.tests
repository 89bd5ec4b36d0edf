test "a worklist gives back each cell once" (steps: List<u8?>) {
  var list = Worklist(Grid(15, 1, 14)), expected = Set<Cell>()
  for step in steps {
    if step is some(cell) {
      list.add(cell)
      expected.add(cell)
    } else if list.pop() is some(cell) {
      expect expected.has(cell)
      expected.swap_remove(cell)
    } else {
      expect expected.is_empty()
    }

    expect list.is_empty() == expected.is_empty()
    for cell in 0..256 { expect list.has(Cell(cell)) == expected.has(Cell(cell)) }
  }
}

test "cells can be added and popped many at a time" (first: u8, mask: u64, most: u8) {
  var many = Worklist(Grid(31, 1, 14)), single = Worklist(Grid(31, 1, 14))
  many.add_many(first, mask)
  for n in 0..64 {
    if words.has(mask, n) { single.add(Cell(first + n)) }
  }

  while many.pop() is some(cell) {
    expect single.pop() == cell
    count = min(many.count_following(cell), most)
    many.pop_following(cell, count)
    for n in 1..=count { expect single.pop() == Cell(cell + n) }
  }

  expect single.is_empty()
}
