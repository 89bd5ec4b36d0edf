import random
import ./piece { Position }

fn Changes.add_block(edit self, block: Position, length: Int = 1) {
  cell = @grid.cell_in(@grid.column_at(block.x, block.z), block.y >> 6)
  @add(Row { first: cell, last: Cell(cell + length - 1), bits: u64(1) << (block.y & 63) })
}

fn blocks_in(grid: Grid, site: [Row]) -> List<Position> {
  var blocks = List<Position>()
  for row in site {
    (x, z) = grid.place_of(grid.column_of(row.first))
    for n in 0..64 * row.length() {
      y = grid.layer_of(row.first) * 64 + n % 64
      if words.has(row.bits, n % 64) { blocks.push(Position { x: x + n / 64, y, z }) }
    }
  }

  blocks
}

// The blocks that can be reached from one, by faces, edges and corners.
fn all_that_meet(blocks: Set<Position>, start: Position) -> Set<Position> {
  var found = Set<Position>(), waiting: List<Position> = [start]
  while waiting.pop() is some(p) {
    if found.has(p) or not blocks.has(p) { continue }
    found.add(p)
    for n in 0..27 {
      waiting.push(Position { x: p.x + n % 3 - 1, y: p.y + n / 3 % 3 - 1, z: p.z + n / 9 - 1 })
    }
  }

  found
}

test "the sites have each changed block once, along with just those that it meets" (seed: u32) {
  var rng = random.new(seed)
  grid = Grid(rng.between(1, 9), 70, rng.between(1, 5))
  beams = List.filled_by(rng.between(1, 30), _ => {
    start = Position { x: rng.below(grid.width), y: rng.between(58, 69), z: rng.below(grid.depth) }
    (start, if rng.chance(0.6) { 1 } else { rng.between(1, grid.width - start.x) })
  })

  // The same edits are made so many times that the list may have to be shortened.
  var changes = Changes { grid, most: 200 }, blocks = Set<Position>()
  for _ in 0..rng.below(1000) {
    (start, length) = beams[rng.below(beams.size)]
    changes.add_block(start, length)
    for n in 0..length { blocks.add(Position { ..start, x: start.x + n }) }
  }

  sites = changes.take_sites().map(site => blocks_in(grid, site))
  expect sites.sum(site => site.size) == blocks.size
    and Set.of(sites.flat_map(site => site)) == blocks
  expect sites.all(site => Set.of(site) == all_that_meet(blocks, site[0]))
  expect changes.take_sites().is_empty()
}

test "of too many scattered changes, the first and the last are kept in order" {
  grid = Grid(400, 8, 1)
  var changes = Changes { grid, most: 10 }
  blocks = List.filled_by(each(21, 200), n => Position { x: n * 14 % 400, y: 3, z: 0 })
  for block in blocks { changes.add_block(block) }
  expect changes.take_sites().flat_map(site => blocks_in(grid, site))
    == blocks.first_items(5) + blocks.last_items(5)

  changes.keep_at_least(200)
  for block in blocks { changes.add_block(block) }
  expect changes.take_sites().flat_map(site => blocks_in(grid, site)) == blocks
}

test "so are those of too many runs in a few cells" {
  grid = Grid(20, 64, 1)
  var changes = Changes { grid, most: 10 }
  for x in [6, 2, 8, 4] {
    for y in 0..12 by 2 { changes.add_block(Position { x, y, z: 0 }) }
  }

  expect changes.take_sites().map(site => blocks_in(grid, site)[0].x)
    == [6, 6, 6, 6, 6, 4, 4, 4, 4, 4]
}

test "the cuts of one trench are bundled, but not with a chip that's over them or far away" {
  grid = Grid(90, 8, 20)
  var changes = Changes(grid)
  for n in 0..30 { changes.add_block(Position { x: n * 21 % 90, y: 2, z: 4 }) }
  changes.add_block(Position { x: 3, y: 4, z: 4 })
  changes.add_block(Position { x: 3, y: 2, z: 9 })
  sites = changes.take_sites()
  expect bundle(grid, sites, 100).map(rows => cell_count(rows)) == [30, 1, 1]
  expect bundle(grid, sites, 20).map(rows => cell_count(rows)).sorted() == [1, 1, 10, 20]
}
