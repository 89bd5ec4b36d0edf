test "a worklist gives back each cell once" (steps: List<u8?>) {
  var list = Worklist(Grid(15, 1, 14)), expected = Set<Cell>()
  for step in steps {
    if step is some(cell) {
      list.add(cell)
      expected.add(cell)
    } else if list.pop() is some(cell) {
      expect expected.has(cell)
      expected.swap_remove(cell)
    } else {
      expect expected.is_empty()
    }

    expect list.is_empty() == expected.is_empty()
    for cell in 0..256 { expect list.has(Cell(cell)) == expected.has(Cell(cell)) }
  }
}
