import random
import /tests/palette { stone, wood }
import ./cells { Cells }
import ./materials { Material }

// Some cells, and the stages that the anchors report to.
type Rig { cells: Cells, anchors: Anchors, levels: Levels, fall: Fall }

fn Rig.new(width: Int, height: Int, depth: Int) -> Rig {
  grid = Grid(width, height, depth)
  Rig {
    cells: Cells(grid, [:unlimited, :blocks(9)]),
    anchors: Anchors(grid),
    levels: Levels(grid),
    fall: Fall(grid),
  }
}

fn Rig.cell_at(self, x: Int, y: Int, z: Int) -> Cell {
  @cells.grid.cell_in(@cells.grid.column_at(x, z), y >> 6)
}

// Fills from low up to, but not including, high.
fn Rig.fill(edit self, x: Int, z: Int, low: Int, high: Int, material: Material?) {
  for y in low..high {
    (cell, bit) = (@cell_at(x, y, z), words.between(y & 63, y & 63))
    if material is some(solid) { @cells.put(cell, bit, solid) } else { @cells.remove(cell, bit) }
    @anchors.add_change(cell, untracked)
  }
}

// Returns how many units of work it took.
fn Rig.catch_up(edit self, limit: Int = 1_000_000) -> ignorable Int {
  var fuel = limit
  var ledger = Ledger()
  @anchors.run(edit @cells, edit fuel, edit @levels, edit @fall, edit ledger)
  limit - fuel
}

fn Rig.marked(self) -> Set<(Int, Int, Int)> {
  var found = Set<(Int, Int, Int)>()
  grid = @cells.grid
  for n in 0..grid.width * grid.height * grid.depth {
    (x, y, z) = (n % grid.width, n / grid.width % grid.height, n / grid.width / grid.height)
    if words.has(@cells.anchored(@cell_at(x, y, z)), y & 63) { found.add((x, y, z)) }
  }

  found
}

fn Rig.get(self, x: Int, y: Int, z: Int) -> Material? {
  if @cells.grid.contains(x, y, z) { @cells.get(@cells.grid.column_at(x, z), y) } else { none }
}

// Floods up from the ground, a block at a time.
fn Rig.plainly_anchored(self) -> Set<(Int, Int, Int)> {
  var found = Set<(Int, Int, Int)>()
  grid = @cells.grid
  var waiting = List.filled_by(grid.width * grid.depth, n => (n % grid.width, 0, n / grid.width))
  while waiting.pop() is some((x, y, z)) {
    if found.has((x, y, z)) { continue }
    material = @get(x, y, z) else continue
    found.add((x, y, z))
    waiting.extend([(x, y - 1, z), (x, y + 1, z)])
    for (dx, dz) in [(-1, 0), (1, 0), (0, -1), (0, 1)] {
      if material == stone and @get(x + dx, y, z + dz) == stone {
        waiting.push((x + dx, y, z + dz))
      }
    }
  }

  found
}

test "a stone arm is anchored, and a wooden one isn't" {
  var rig = Rig(3, 70, 1)
  rig.fill(0, 0, 66, 67, stone)
  rig.fill(2, 0, 66, 67, wood)
  rig.fill(1, 0, 0, 70, stone)
  rig.catch_up()
  expect rig.marked().has((0, 66, 0))
  expect rig.marked().size == 71
}

test "the marks catch up with any edits, whenever those interrupt them" (seed: u32) {
  var rng = random.new(seed), rig = Rig(4, 70, 3)
  for round in 0..6 {
    for _ in 0..if round == 0 { 40 } else { rng.between(1, 12) } {
      low = if rng.chance(0.1) { 0 } else { rng.between(58, 67) }
      material: Material? = if round > 0 and rng.chance(0.5) {
        none
      } else if rng.chance(0.8) {
        stone
      } else {
        wood
      }

      rig.fill(rng.below(4), rng.below(3), low, max(low, 58) + rng.between(1, 3), material)
      rig.catch_up(limit: rng.below(5))
    }

    rig.catch_up()
    expect rig.marked() == rig.plainly_anchored()
  }
}

// A slab at y = 5, held by one pillar in its first corner.
fn slab_on_a_pillar(side: Int) -> Rig {
  var rig = Rig(side + 3, 8, side)
  for z in 0..side {
    for x in 0..side {
      rig.fill(x, z, if x + z == 0 { 0 } else { 5 }, 6, stone)
    }
  }

  rig
}

test "cutting off an arm takes the same work however far away the ground is" {
  costs = [8, 40].map(side => {
    var rig = slab_on_a_pillar(side)
    for x in side..side + 3 { rig.fill(x, side - 3, 5, 6, stone) }
    rig.catch_up()
    rig.fill(side, side - 3, 5, 6, none)
    work = rig.catch_up()
    expect rig.marked().size == side * side + 5
    work
  })

  expect costs[0] == costs[1] and costs[0] < 20
}

test "racers around a hole stop once they've met" {
  var rig = slab_on_a_pillar(40)
  rig.catch_up()
  rig.fill(30, 30, 5, 6, none)
  expect rig.catch_up() < 20
  expect rig.marked().size == 40 * 40 + 4
}

test "cutting the only pillar unmarks all that it held, even at the ground" {
  y = each(0, 2)
  var rig = slab_on_a_pillar(10)
  rig.catch_up()
  rig.fill(0, 0, y, y + 1, none)
  rig.catch_up()
  expect rig.marked().size == y
}

test "one cut can start as many racers as there's room for" {
  var rig = Rig(3, 192, 3)
  rig.fill(1, 1, 0, 192, stone)
  for (x, z) in [(0, 1), (2, 1), (1, 0), (1, 2)] {
    for y in 0..192 by 2 { rig.fill(x, z, y, y + 1, stone) }
  }

  rig.catch_up()
  rig.fill(1, 1, 64, 128, none)
  rig.catch_up()
  expect rig.marked().size == 64 + 4 * 32
}

test "a dig in solid rock needs no race" {
  var rig = Rig(3, 20, 3)
  for n in 0..9 { rig.fill(n % 3, n / 3, 0, 20, stone) }
  rig.catch_up()
  rig.fill(1, 1, 5, 9, none)
  expect rig.catch_up() == 1
  expect rig.marked() == rig.plainly_anchored()
}

test "a cut in a thicket of stone and wood parts just what it should" (seed: u32) {
  var rng = random.new(seed), rig = Rig(3, 70, 3)
  floor = if rng.chance(0.5) { 1 } else { 60 }
  rig.fill(rng.below(3), rng.below(3), 0, floor + rng.below(6), stone)
  for n in 0..9 * 7 {
    y = floor + n / 9
    if rng.chance(0.7) {
      rig.fill(n % 3, n / 3 % 3, y, y + 1, if rng.chance(0.85) { stone } else { wood })
    }
  }

  for _ in 0..12 {
    rig.catch_up()
    expect rig.marked() == rig.plainly_anchored()
    low = floor + rng.below(6)
    rig.fill(rng.below(3), rng.below(3), low, low + rng.between(1, 3), none)
  }
}

test "a long race takes rows of twins, but only those that are joined" (seed: u32) {
  var rng = random.new(seed), rig = Rig(40, 8, 30)
  for z in 0..30 {
    for x in 0..40 {
      rig.fill(x, z, if x + z == 0 { 0 } else { 5 }, 6, stone)
    }
  }

  // Wooden twins are anchored only by pillars of their own.
  for _ in 0..6 {
    (left, z) = (rng.between(1, 30), rng.between(20, 29))
    material: Material? = if rng.chance(0.5) { wood } else { none }
    for x in left..left + 9 { rig.fill(x, z, 5, 6, material) }
  }

  rig.fill(39, 29, rng.below(2), 6, stone)
  rig.catch_up()
  rig.fill(0, 0, 2, 3, none)
  rig.catch_up()
  expect rig.marked() == rig.plainly_anchored()
}

test "a long race follows rows of twins from one layer of cells to the next" (seed: u32) {
  set_time_limit(120s)
  var rng = random.new(seed), rig = Rig(32, 68, 28)
  deck = rng.between(63, 64)
  for n in 0..32 * 28 {
    rig.fill(n % 32, n / 32, if n == 0 { 0 } else { deck }, deck + 1, stone)
  }

  // Far from the pillar, rows and single blocks are added to the deck or taken out of it.
  for _ in 0..14 {
    (left, z, low) = (rng.between(4, 26), rng.between(24, 27), rng.between(60, 66))
    material = rng.choice([some(stone), some(stone), some(wood), none]) else none
    (bottom, top) = (if rng.chance(0.04) { 0 } else { low }, low + rng.between(1, 2))
    for x in left..left + if rng.chance(0.3) { 1 } else { 6 } {
      rig.fill(x, z, bottom, top, material)
    }
  }

  // A row of wooden posts, of which only one touches the deck.
  if rng.chance(0.5) {
    for x in 8..14 {
      rig.fill(x, 22, 0, 68, none)
      rig.fill(x, 22, 64, 66, wood)
      rig.fill(x, 22, if x == 10 { 63 } else { 0 }, 64, if x == 10 { stone } else { wood })
    }
  }

  rig.catch_up()
  rig.fill(0, 0, 2, 3, none)
  rig.catch_up()
  expect rig.marked() == rig.plainly_anchored()
}

test "two racers in a long race pass over each other without mixing up their decks" {
  held = each(5, 7)
  var rig = Rig(40, 8, 30)
  for n in 0..40 * 30 {
    rig.fill(n % 40, n / 40, 5, 6, stone)
    rig.fill(n % 40, n / 40, 7, 8, stone)
  }

  // The decks are joined in one corner, and one of them has a pillar in the opposite one.
  rig.fill(0, 0, 6, 7, stone)
  rig.fill(38, 29, 5, 6, none)
  rig.fill(39, 28, 5, 6, if held == 5 { stone } else { none })
  rig.fill(39, 29, 0, held + 1, stone)
  rig.catch_up()
  rig.fill(0, 0, 6, 7, none)
  rig.catch_up()
  expect rig.marked() == rig.plainly_anchored()
}

test "the marks are right after many long races, however a sweep is interrupted" (seed: u32) {
  set_time_limit(120s)
  var rng = random.new(seed)
  (deck, bars, length) = (if rng.chance(0.2) { 63 } else { 1 }, rng.between(10, 16), 100)
  var rig = Rig(2 * bars, deck + 2, length)

  // Bars along z join two beams, which stand on a pillar or two.
  for x in 0..2 * bars {
    for z in 0..length {
      if x % 2 == 0 or z == 0 or z == length - 1 { rig.fill(x, z, deck, deck + 2, stone) }
    }
  }

  rig.fill(0, 0, 0, deck, stone)
  if rng.chance(0.5) {
    rig.fill(rng.below(bars) * 2, rng.below(length), 0, deck, stone)
  }

  rig.catch_up()
  for x in 0..2 * bars by 2 {
    if rng.chance(0.95) { rig.fill(x, rng.between(40, 60), deck, deck + 2, none) }
  }

  for _ in 0..rng.below(12) {
    rig.catch_up(limit: rng.below(4000))
    material = rng.choice([some(stone), some(wood), none]) else none
    low = if rng.chance(0.1) { 0 } else { deck }
    rig.fill(rng.below(2 * bars), rng.below(length), low, deck + rng.between(1, 2), material)
  }

  rig.catch_up()
  expect rig.marked() == rig.plainly_anchored()
}

test "a sweep takes a knob that's in the same cell as a post on the ground" {
  var rig = Rig(81, 4, 100)
  for x in 0..80 {
    for z in 0..100 {
      if x % 2 == 0 or z == 0 or z == 99 { rig.fill(x, z, 1, 4, stone) }
    }
  }

  rig.fill(0, 0, 0, 1, stone)
  rig.fill(80, 99, 0, 2, stone)
  rig.fill(80, 99, 3, 4, stone)
  rig.catch_up()
  for x in 0..80 by 2 { rig.fill(x, 50, 1, 4, none) }
  rig.fill(79, 99, 1, 4, none)
  rig.catch_up()
  expect rig.marked() == rig.plainly_anchored()
}
