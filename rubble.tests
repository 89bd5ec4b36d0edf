// A world remembers how well each block is supported. If that's wrong, it may take several more
// edits before anything falls that shouldn't, so these tests read it directly.
import random { Rng }
import ./src/sketch { Sketch }
import ./tests/model { Model, endless, lowered }
import ./tests/trials { Trial }

// How many more sideways steps the world thinks that a supported block's best path may take.
fn World.spare_steps(self, block: Position) -> Int {
  cell = @cells.grid.cell_in(@cells.grid.column_at(block.x, block.z), block.y >> 6)
  bit = words.between(block.y & 63, block.y & 63)
  expect (@cells.supported(cell) & bit) != 0

  // Only a cell with an overhang should go on taking extra memory.
  expect @cells.is_noted(cell) == (@cells.carried(cell) != 0)
  if (@cells.anchored(cell) & bit) != 0 { endless } else { @cells.lowest_level(cell, bit).0 - 1 }
}

fn expect_exact_support(trial: Trial) {
  for block, _ in trial.model.blocks {
    spare = trial.world.spare_steps(block)
    if trial.model.blocks.has(lowered(block, 1)) {
      expect spare == trial.world.spare_steps(lowered(block, 1))
    } else {
      expect trial.model.is_supported(block, spare)
      expect spare == endless or not trial.model.is_supported(block, spare + 1)
    }
  }
}

test "a settled world knows just how far each block's support can go" (seed: u32) {
  set_time_limit(120s)
  var trial = match each(0..3) {
    0 => Trial(seed)
    1 => Trial.wide(seed)
    else => Trial.tall(seed)
  }

  for _ in 0..6 {
    trial.settle()
    expect_exact_support(trial)
    for _ in 0..trial.rng.between(1, 4) {
      trial.edit_at_random()
      trial.follow(trial.world.step(trial.rng.below(20)))
    }
  }
}

// Cable that's built out from one stone pillar, and never comes down to the ground.
type Frame { world: World, blocks: Set<Position> = Set(), rng: Rng }

const frame_side = 40

fn Frame.new(seed: u32) -> Frame {
  world = World(frame_side + 1, 200, frame_side, [:unlimited, :blocks(10_000)])
  var frame = Frame { world, rng: random.new(seed) }
  start = at(1, frame.rng.between(1, 199), 0)
  frame.world.fill(at(0, 0, 0), at(0, start.y, 0), 0)
  frame.build(start, start)
  frame
}

fn Frame.build(edit self, from: Position, to: Position) {
  @world.fill(from, to, 1)
  for x in min(from.x, to.x)..=max(from.x, to.x) {
    for y in min(from.y, to.y)..=max(from.y, to.y) {
      for z in min(from.z, to.z)..=max(from.z, to.z) { @blocks.add(at(x, y, z)) }
    }
  }
}

fn Frame.anywhere(edit self) -> Position {
  at(@rng.between(2, frame_side), @rng.between(1, 199), @rng.below(frame_side))
}

fn Frame.any_block(edit self) -> Position { @rng.choice(@blocks.keys()) else panic("it has one") }

// The steps that each cable has left, by its cell.
fn Frame.support(self) -> Map<Position, List<(Int, Int)>> {
  var found = Map<Position, List<(Int, Int)>>()
  for block in @blocks {
    cell = Position { ..block, y: block.y >> 6 }
    found.get_or_insert(cell, []).push((block.y, @world.spare_steps(block)))
  }

  found
}

// Expects an edit to cost no more than a few units for each cell whose support it changes, unless
// something falls. Returns whether the frame still stands.
fn Frame.expect_cheap(edit self, change: fn(edit Frame) fails EditError) -> Bool {
  before = @support()
  change(edit self)
  var units = 0
  while not @world.is_settled() {
    if not @world.step(1).is_empty() { return false }
    units += 1
  }

  changed = @support().count((cell, steps) => before.get(cell) != steps)
  expect units <= 20 + 10 * changed
  true
}

test "a dig costs only as much as the support that it changes, at any height" (seed: u32) {
  set_time_limit(120s)
  var frame = Frame(seed), top = frame.any_block(), knobs = List<Position>()

  // Posts go up and down from one deck to the next, and have knobs on them.
  for _ in 0..frame.rng.between(1, 4) {
    far = frame.anywhere()
    frame.build(top, Position { ..top, y: far.y })
    frame.build(Position { ..top, y: far.y }, far)
    knob = Position {
      ..top,
      x: top.x + 1,
      y: frame.rng.between(min(top.y, far.y), max(top.y, far.y)),
    }

    if frame.world.contains(knob) { knobs.push(knob) }
    top = far
  }

  for knob in knobs { frame.build(knob, knob) }
  expect frame.world.settle().is_empty()
  for block in knobs + List.filled_by(3, _ => frame.any_block()) {
    is_standing = frame.expect_cheap((edit it) => {
      it.world.dig(block)
      it.blocks.swap_remove(block)
    })

    if not is_standing { return }
  }
}

test "building costs only as much as the support that it changes, from however many sides" (
  seed: u32,
) {
  set_time_limit(120s)
  var frame = Frame(seed), here = frame.any_block()

  // A path winds to and fro, so that its bends are far apart along it.
  (width, spacing) = (frame.rng.between(3, 15), frame.rng.between(2, 3))
  for x in 2..frame_side by spacing {
    next = Position { ..here, x }
    frame.build(here, next)
    here = Position { ..next, z: if here.z == width { frame.rng.below(3) } else { width } }
    frame.build(next, here)
  }

  // Decks are built against the bends, or over them.
  expect frame.world.settle().is_empty()
  for _ in 0..3 {
    from = at(frame.rng.between(1, 9), here.y, width + frame.rng.between(0, 1))
    to = Position { ..frame.anywhere(), y: here.y }
    if not frame.expect_cheap((edit it) => it.build(from, to)) { return }
  }
}

test "no edit starts a collapse over unless it touches a piece or digs what one would land on" (
  seed: u32,
) {
  set_time_limit(120s)
  var trial = Trial(seed)
  trial.settle()
  trial.edit_at_random()
  loose = trial.model.loose()

  // Stop when the fall is all but planned.
  var planned = copy trial
  while not trial.world.is_settled() {
    planned = trial
    if not trial.world.step(1).is_empty() { break }
  }

  for _ in 0..30 {
    // Some of a column is dug or built, under a loose block or beside that.
    near = trial.rng.choice(loose.keys()) else return
    top = at(near.x + trial.rng.between(-1, 1), trial.rng.between(0, near.y), near.z)
    foot = lowered(top, trial.rng.between(0, top.y))
    if not trial.world.contains(top) or loose.any(block => is_within(block, foot, top)) { continue }

    var edited = copy planned
    if trial.rng.chance(0.7) {
      edited.fill(foot, top, Material(trial.rng.below(trial.model.reaches.size)))
    } else if not loose.any(block => is_within(first_under(planned.model, block), foot, top)) {
      edited.fill(foot, top, none)
    }

    if edited.model.loose() != loose { continue }
    while not edited.world.is_settled() {
      expect edited.world.collapse.pace() == 1

      if not edited.world.step(1).is_empty() { break }
    }
  }
}

fn is_within(block: Position, foot: Position, top: Position) -> Bool {
  block.x == top.x and block.z == top.z and foot.y <= block.y <= top.y
}

// What a block would land on. The ground is at y = -1.
fn first_under(model: Model, block: Position) -> Position {
  var under = lowered(block, 1)
  while under.y >= 0 and not model.blocks.has(under) { under = lowered(under, 1) }
  under
}

// Expects a sketch to show what reading does, around each of some blocks and under them.
fn World.expect_sketched(self, blocks: [Position]) {
  grid = @cells.grid
  var sketch = Sketch(@cells)
  for block in blocks {
    _ = @collapse.draw_around(
      edit sketch,
      grid.cell_in(grid.column_at(block.x, block.z), block.y >> 6),
    )
    for (x, z) in [(0, 0), (-1, 0), (1, 0), (0, -1), (0, 1)] {
      for y in 0..=(block.y | 63) + 1 {
        place = at(block.x + x, y, block.z + z)
        if not @contains(place) { continue }
        (cell, bit) = (grid.cell_in(grid.column_at(place.x, place.z), y >> 6), u64(1) << (y & 63))
        is_solid = (sketch.solid(cell) & bit) != 0
        expect @get(place) == if is_solid { sketch.lowest_alike(cell, bit).0 } else { none }
      }
    }
  }
}

test "a sketch shows every fall landed, however much of it is still stored where it was" (
  seed: u32,
) {
  set_time_limit(120s)
  var trial = if seed % 2 == 0 { Trial(seed) } else { Trial.tall(seed) }
  trial.make_room_for_a_slab(8)
  for _ in 0..60 {
    if trial.rng.chance(0.1) { trial.rebuild_the_slab() }
    if trial.rng.chance(0.2) { trial.edit_at_random() }
    fall = trial.world.step(trial.rng.between(4, 60))
    trial.follow(fall)
    for piece in fall {
      landed = lowered(piece.low, piece.drop)
      trial.world.expect_sketched([lowered(landed, min(landed.y, 1)), landed, piece.high])
    }
  }
}

// A step in which the main stages get the whole budget.
pub fn step_in_order(edit world: World, budget: Int) -> List<Piece> {
  world.collapse.step(edit world.cells, budget, may_overtake: false)
}

// How many times over the budget counts, which is more than once if a collapse has started over.
pub fn pace(world: World) -> Int { world.collapse.pace() }
