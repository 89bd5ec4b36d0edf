fn block(x: Int, y: Int, z: Int) -> Region {
  Region { low: Position { x, y, z }, high: Position { x, y, z } }
}

fn Region.holds(self, other: Region) -> Bool { @around(other) == self }

test "a region's patches have each of its blocks once" (one: (u8, u8, u8), other: (u8, u8, u8)) {
  grid = Grid(5, 256, 4)
  region = block(one.0 % 5, one.1, one.2 % 4).around(block(other.0 % 5, other.1, other.2 % 4))
  patches = List.filled_by(region.cell_count(), n => region.patch_to_fill(grid, n))
  for n in 0..5 * 256 * 4 {
    (x, y, z) = (n % 5, n / 20, n / 5 % 4)
    cell = grid.cell_in(grid.column_at(x, z), y >> 6)
    copies = patches.count(patch => patch.cell == cell and words.has(patch.bits, y & 63))
    expect copies == Int(region.holds(block(x, y, z)))
  }
}
