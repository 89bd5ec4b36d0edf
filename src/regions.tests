fn block(x: Int, y: Int, z: Int) -> Region {
  Region { low: Position { x, y, z }, high: Position { x, y, z } }
}

fn Changes.add_alone(edit self, region: Region) { @add(region, region) }

fn Region.holds(self, other: Region) -> Bool { @around(other) == self }

test "a region's patches have each of its blocks once" (one: (u8, u8, u8), other: (u8, u8, u8)) {
  grid = Grid(5, 256, 4)
  region = block(one.0 % 5, one.1, one.2 % 4).around(block(other.0 % 5, other.1, other.2 % 4))
  patches = List.filled_by(region.cell_count(), n => region.patch(grid, n))
  for n in 0..5 * 256 * 4 {
    (x, y, z) = (n % 5, n / 20, n / 5 % 4)
    cell = grid.cell_in(grid.column_at(x, z), y >> 6)
    copies = patches.count(patch => patch.cell == cell and words.has(patch.bits, y & 63))
    expect copies == Int(region.holds(block(x, y, z)))
  }
}

test "every change is in a region, however many there are" (blocks: List<(u8, u8, u8)>) {
  var changes = Changes { most: each(2, 1000) }
  added = blocks.map(((x, y, z)) => block(x % 6, y % 6 + 61, z % 6))
  for region in added { changes.add_alone(region) }
  regions = changes.take_all()
  expect added.all(change => regions.any(region => region.holds(change)))
  expect regions.size <= changes.most + 1
}

test "a slab that's built a block at a time is one region, and a chip near it is another" {
  var changes = Changes(Grid(40, 8, 40))
  for n in 0..30 * 30 * 3 { changes.add_alone(block(n % 30, n / 900, n / 30 % 30)) }
  changes.add_alone(block(31, 0, 5))
  expect changes.take_all() == [block(0, 0, 0).around(block(29, 2, 29)), block(31, 0, 5)]
}

test "the regions of a long bent line aren't much larger than it is" {
  var changes = Changes(Grid(500, 8, 500))
  for n in 0..1000 { changes.add_alone(block(min(n, 499), 0, max(n - 500, 0))) }
  expect changes.take_all().sum(region => region.cell_count()) <= 4000
}

test "the cuts of one trench are one region" {
  var changes = Changes(Grid(90, 8, 8))
  for x in 0..90 by 3 {
    changes.add(block(x, 2, 4), block(0, 2, 4).around(block(89, 2, 4)))
  }

  expect changes.take_all().size == 1
}
