import ./table { Sparse }

type Step = add(u8) | add_many(u8, u64) | remove(u8, u8) | pop

test "a worklist gives back each cell once" (steps: List<Step>) {
  expect_each_once(Worklist<Dense>(Grid(19, 1, 14)), steps)
  expect_each_once(Worklist<Sparse>(Grid(19, 1, 14)), steps)
}

fn expect_each_once<L: Layout>(take list: Worklist<L>, steps: [Step]) {
  var expected = Set<Cell>()
  for step in steps {
    match step {
      :add(cell) => {
        list.add(cell)
        expected.add(cell)
      }
      :add_many(first, mask) => {
        list.add_many(first, mask)
        for n in 0..64 {
          if words.has(mask, n) { expected.add(Cell(Int(first) + n)) }
        }
      }
      :remove(first, more) => {
        last = Cell(min(Int(first) + more, first | 63))
        list.remove(first, last)
        expected.retain(cell => not first <= cell <= last)
      }
      :pop => if list.pop() is some((cell, _)) {
        expect expected.has(cell)
        expected.swap_remove(cell)
      } else {
        expect expected.is_empty()
      }
    }

    expect list.is_empty() == expected.is_empty()
  }

  var following = 0
  for cell in reverse 0..320 {
    expect list.has(Cell(cell)) == expected.has(Cell(cell))
    expect list.count_following(Cell(cell)) == following
    following = if expected.has(Cell(cell)) and cell % 64 != 0 { following + 1 } else { 0 }
  }
}

test "a cell comes out with the cause that it was first listed for" (calls: List<(u8, u8)?>) {
  var list = Worklist<Dense>(Grid(100, 1, 1)), expected = Map<Cell, Cause>()
  for call in calls + List.filled(calls.size, none) {
    if call is some((cell, cause)) {
      list.add(cell, cause % 3)
      _ = expected.get_or_insert(cell, cause % 3)
    } else if list.pop() is some((cell, cause)) {
      expect expected.swap_remove(cell) == cause
    }
  }

  expect expected.is_empty() and list.causes.is_empty()
}
