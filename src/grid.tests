test "each cell has its own number, and its neighbors are the cells around it or padding" {
  grid = Grid(3, 130, 2)
  var places = Map<Cell, (Int, Int, Int)>()
  for n in 0..18 {
    (x, layer, z) = (n % 3, n / 3 % 3, n / 9)
    cell = grid.cell_in(grid.column_at(x, z), layer)
    expect grid.place_of(grid.column_of(cell)) == (x, z) and grid.layer_of(cell) == layer
    places[cell] = (x, layer, z)
  }

  expect places.size == 18
  for cell, (x, layer, z) in places {
    expect grid.above(cell).map(over => places.get(over) == (x, layer + 1, z)) else (layer == 2)
    expect grid.below(cell).map(under => places.get(under) == (x, layer - 1, z)) else (layer == 0)
    var beside = List<Cell>()
    grid.each_beside(cell, other => beside.push(other))
    for n, (dx, dz) in [(-1, 0), (1, 0), (0, -1), (0, 1)] {
      other = beside[n]
      expect other < grid.cell_count
      expect places.has(other) == grid.contains(x + dx, 0, z + dz)
      if places.get(other) is some(place) { expect place == (x + dx, layer, z + dz) }
    }
  }
}

test "the cells of the largest worlds can be numbered" {
  (width, height, depth) = each((32_768, 4, 32_768), (4, 32_768, 32_768), (32_768, 32_768, 4))
  expect Grid(width, height, depth).cell_count < 1 << 31
}
