import random
import ./blocks { Material }

const stone: Material = 0
const wood: Material = 1

type Site { layout: Layout, blocks: Blocks, changes: Changes, anchors: Anchors }

fn Site.new(width: Int, height: Int, depth: Int) -> Site {
  layout = Layout { width, height, depth }
  blocks = Blocks(layout, [:unlimited, :blocks(9)])
  Site { layout, blocks, changes: Changes(layout), anchors: Anchors(layout) }
}

fn Site.fill(edit self, x: Int, z: Int, heights: Span, material: Material?) {
  @blocks.fill(@layout.column_at(x, z), heights, material)
  @changes.add(@layout.column_at(x, z), heights)
}

// Returns how many units of work it took.
fn Site.catch_up(edit self, limit: Int = 1_000_000) -> ignorable Int {
  var work = 0
  while work < limit and not @anchors.is_exact(@changes) {
    _ = @anchors.advance(@blocks, edit @changes)
    work += 1
  }

  work
}

fn Site.marked(self) -> Set<(Column, Int)> {
  var found = Set<(Column, Int)>()
  for column in 0..@layout.column_count() {
    bits.each_run(@anchors.marks.anchored(Column(column)), run => {
      for y in Int(run.low)..Int(run.high) { found.add((Column(column), y)) }
    })
  }

  found
}

// Floods up from the ground, a block at a time.
fn Site.plainly_anchored(self) -> Set<(Column, Int)> {
  var found = Set<(Column, Int)>()
  var waiting = List.filled_by(@layout.column_count(), column => (Column(column), 0))
  while waiting.pop() is some((column, y)) {
    if not 0 <= y < @layout.height or found.has((column, y)) { continue }
    material = @blocks.get(column, y) else continue
    found.add((column, y))
    waiting.extend([(column, y - 1), (column, y + 1)])
    for beside in @layout.neighbors(column) {
      if material == stone and @blocks.get(beside, y) == stone { waiting.push((beside, y)) }
    }
  }

  found
}

test "a stone arm is anchored, and a wooden one isn't" {
  var site = Site(3, 70, 1)
  site.fill(0, 0, span(66, 67), stone)
  site.fill(2, 0, span(66, 67), wood)
  site.fill(1, 0, span(0, 70), stone)
  site.catch_up()
  expect site.marked().has((site.layout.column_at(0, 0), 66))
  expect site.marked().size == 71
}

test "the marks catch up with building, whenever it interrupts them" (seed: u32) {
  var rng = random.new(seed), site = Site(4, 70, 3)
  for _ in 0..40 {
    (x, z, low) =
      (rng.below(4), rng.below(3), if rng.chance(0.1) { 0 } else { rng.between(58, 67) })
    heights = span(low, max(low, 58) + rng.between(1, 3))
    if bits.find(heights, word => site.blocks.solid(site.layout.column_at(x, z))[word]) is none {
      site.fill(x, z, heights, if rng.chance(0.8) { stone } else { wood })
    }

    site.catch_up(limit: rng.below(3))
  }

  site.catch_up()
  expect site.marked() == site.plainly_anchored()
}
