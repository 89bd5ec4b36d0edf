import random
import ./blocks { Material }

const stone: Material = 0
const wood: Material = 1

type Site { layout: Layout, blocks: Blocks, changes: Changes, anchors: Anchors }

fn Site.new(width: Int, height: Int, depth: Int) -> Site {
  layout = Layout { width, height, depth }
  blocks = Blocks(layout, [:unlimited, :blocks(9)])
  Site { layout, blocks, changes: Changes(layout), anchors: Anchors(layout) }
}

fn Site.fill(edit self, x: Int, z: Int, heights: Span, material: Material?) {
  @blocks.fill(@layout.column_at(x, z), heights, material)
  @changes.add(@layout.column_at(x, z), heights)
}

// Returns how many units of work it took.
fn Site.catch_up(edit self, limit: Int = 1_000_000) -> ignorable Int {
  var work = 0
  while work < limit and not @anchors.is_exact(@changes) {
    _ = @anchors.advance(@blocks, edit @changes)
    work += 1
  }

  work
}

fn Site.marked(self) -> Set<(Column, Int)> {
  var found = Set<(Column, Int)>()
  for column in 0..@layout.column_count() {
    bits.each_run(@anchors.marks.anchored(Column(column)), run => {
      for y in Int(run.low)..Int(run.high) { found.add((Column(column), y)) }
    })
  }

  found
}

// Floods up from the ground, a block at a time.
fn Site.plainly_anchored(self) -> Set<(Column, Int)> {
  var found = Set<(Column, Int)>()
  var waiting = List.filled_by(@layout.column_count(), column => (Column(column), 0))
  while waiting.pop() is some((column, y)) {
    if not 0 <= y < @layout.height or found.has((column, y)) { continue }
    material = @blocks.get(column, y) else continue
    found.add((column, y))
    waiting.extend([(column, y - 1), (column, y + 1)])
    for beside in @layout.neighbors(column) {
      if material == stone and @blocks.get(beside, y) == stone { waiting.push((beside, y)) }
    }
  }

  found
}

test "a stone arm is anchored, and a wooden one isn't" {
  var site = Site(3, 70, 1)
  site.fill(0, 0, span(66, 67), stone)
  site.fill(2, 0, span(66, 67), wood)
  site.fill(1, 0, span(0, 70), stone)
  site.catch_up()
  expect site.marked().has((site.layout.column_at(0, 0), 66))
  expect site.marked().size == 71
}

test "the marks catch up with any edits, whenever those interrupt them" (seed: u32) {
  var rng = random.new(seed), site = Site(4, 70, 3)
  for round in 0..6 {
    for _ in 0..if round == 0 { 40 } else { rng.between(1, 12) } {
      low = if rng.chance(0.1) { 0 } else { rng.between(58, 67) }
      material: Material? = if round > 0 and rng.chance(0.5) {
        none
      } else if rng.chance(0.8) {
        stone
      } else {
        wood
      }

      site.fill(rng.below(4), rng.below(3), span(low, max(low, 58) + rng.between(1, 3)), material)
      site.catch_up(limit: rng.below(5))
    }

    site.catch_up()
    expect site.marked() == site.plainly_anchored()
  }
}

// A slab at y = 5, held by one pillar in its first corner.
fn slab_on_a_pillar(side: Int) -> Site {
  var site = Site(side + 3, 8, side)
  for z in 0..side {
    for x in 0..side {
      site.fill(x, z, span(if x + z == 0 { 0 } else { 5 }, 6), stone)
    }
  }

  site
}

test "cutting off an arm takes the same work however far away the ground is" {
  costs = [8, 40].map(side => {
    var site = slab_on_a_pillar(side)
    for x in side..side + 3 { site.fill(x, side - 3, span(5, 6), stone) }
    site.catch_up()
    site.fill(side, side - 3, span(5, 6), none)
    work = site.catch_up()
    expect site.marked().size == side * side + 5
    work
  })

  expect costs[0] == costs[1] and costs[0] < 20
}

test "searches around a hole stop once they've met" {
  var site = slab_on_a_pillar(40)
  site.catch_up()
  site.fill(30, 30, span(5, 6), none)
  expect site.catch_up() < 20
  expect site.marked().size == 40 * 40 + 4
}

test "cutting the only pillar unmarks all that it held, even at the ground" {
  y = each(0, 2)
  var site = slab_on_a_pillar(10)
  site.catch_up()
  site.fill(0, 0, span(y, y + 1), none)
  site.catch_up()
  expect site.marked().size == y
}

test "one cut can start as many searches as there's room for" {
  var site = Site(3, 192, 3)
  site.fill(1, 1, span(0, 192), stone)
  for (x, z) in [(0, 1), (2, 1), (1, 0), (1, 2)] {
    for y in 0..192 by 2 { site.fill(x, z, span(y, y + 1), stone) }
  }

  site.catch_up()
  site.fill(1, 1, span(64, 128), none)
  site.catch_up()
  expect site.marked().size == 64 + 4 * 32
}
