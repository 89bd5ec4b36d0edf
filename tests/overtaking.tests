// However big work keeps the world busy, a small collapse takes at most five times as many steps as
// it would at rest.
import random { Rng }
import rubble { EditError, Material, Position, World, at, pace, step_in_order }
import ./palette { cable, reaches_up_to, steel, stone, wood }
import ./timing { Summary, least_budget, next_fall, summary }
import ./worlds { cut, doomed_island, fill_island, side, sky }

type Big =
  | island
  | roof  // It's carried, so the work is in its levels.
  | built_in_midair
  | built_in_rows
  | flickering  // Its pillar is dug and replaced over and over.
  | quarried    // The island stands, but it's dug at in every frame while another one falls.
  | trench

type Small =
  | chip
  | chips
  | tower
  | slab_in_midair
  | bridge   // One of its walls is taken away.
  | balcony  // Its first row is made of something weaker.
  | spike
  | hole_in_a_roof  // Four posts are taken from under a wide wooden roof.

type BigWork { kind: Big, period: Int, rng: Rng }

fn BigWork.prepare(self, edit world: World) {
  world.fill(at(0, 1, 0), at(0, sky, 0), stone)
  match @kind {
    :island | :flickering | :quarried => fill_island(edit world, sky, stone)
    :roof => fill_island(edit world, sky, cable)
    :built_in_midair | :built_in_rows => {}
    :trench => {
      for z in 0..side by 2 { world.fill(at(0, sky, z), at(side - 1, sky, z), stone) }
      for x in [0, side - 1] { world.fill(at(x, sky, 0), at(x, sky, side - 1), stone) }
    }
  }
}

// Makes the edits that come after some number of steps.
fn BigWork.edit(edit self, edit world: World, step: Int) {
  match @kind {
    :island | :roof => if step == 0 { world.dig(cut) }
    :built_in_midair => if step == 0 { fill_island(edit world, sky + 5, stone) }
    :built_in_rows => if step == 0 {
      for z in 0..side { world.fill(at(0, sky, z), at(side - 1, sky, z), cable) }
    }
    :flickering => {
      if step % @period == @period / 2 { world.place(cut, stone) }
      if step % @period == 0 { world.dig(cut) }
    }
    :quarried => {
      if step == 0 { fill_island(edit world, sky + 5, stone) }
      for _ in 0..2 {
        world.dig(at(@rng.between(70, side - 1), sky, @rng.between(70, side - 1)))
      }
    }
    :trench => if step == 0 { world.fill(at(70, sky, 0), at(70, sky, side - 1), none) }
  }
}

// A small structure, whose first corner is under the island or beside it.
data Structure { kind: Small, x: Int, z: Int, width: Int, depth: Int, height: Int }

fn Structure.new(kind: Small, edit rng: Rng) -> Structure {
  most = if rng.chance(0.5) { 6 } else { 24 }
  (width, depth) = (rng.between(2, most), rng.between(2, most))
  x = if rng.chance(0.5) { rng.between(5, 15) } else { side + 5 }
  Structure { kind, x, z: rng.between(5, 40), width, depth, height: rng.between(3, 70) }
}

fn Structure.at(self, x: Int, y: Int, z: Int) -> Position { at(@x + x, y, @z + z) }

fn Structure.fill_wall(self, edit world: World, x: Int, material: Material?) {
  world.fill(@at(x, 1, 0), @at(x, @height, @depth), material)
}

fn fill_roof_post(edit world: World, column: Int, row: Int, roof: Int, material: Material?) {
  foot = at(side + 2 + 4 * column, 1, 4 * row)
  world.fill(foot, Position { ..foot, y: roof - 1 }, material)
}

fn Structure.prepare(self, edit world: World) {
  (y, post) = (@height, @at(0, 1, 0))
  match @kind {
    :chip => world.fill(post, @at(0, y + 4, 0), stone)
    :chips => for n in 0..@width { world.fill(@at(2 * n, 1, 0), @at(2 * n, y + 4, 0), wood) }
    :tower => {
      world.fill(post, @at(0, y, 0), stone)
      world.fill(@at(0, y + 1, 0), @at(@width, y + 20, @depth), stone)
    }
    :slab_in_midair => {}
    :bridge => {
      for x in [0, 25 + @width] { @fill_wall(edit world, x, stone) }
      world.fill(@at(1, y, 0), @at(24 + @width, y, @depth), steel)
    }
    :balcony => {
      @fill_wall(edit world, 0, stone)
      world.fill(@at(1, y, 0), @at(4 + min(@width, 20), y, @depth), steel)
    }
    :hole_in_a_roof => {
      world.fill(at(side + 2, y, 0), at(side + 62, y, 60), wood)
      for n in 0..16 * 16 { fill_roof_post(edit world, n % 16, n / 16, y, stone) }
    }
    :spike => {
      // It hangs under a deck that's too large to tour, and whose post is far away.
      world.fill(at(2 * side, 1, side - 1), at(2 * side, 90, side - 1), stone)
      world.fill(at(side + 2, 90, 0), at(2 * side, 90, side - 1), stone)
      world.fill(at(side + 9, 89 - @width, @z), at(side + 9, 89, @z), stone)
    }
  }
}

fn Structure.edit(self, edit world: World) {
  match @kind {
    :chip | :tower => world.dig(@at(0, @height, 0))
    :chips => for n in 0..@width { world.dig(@at(2 * n, @height, 0)) }
    :slab_in_midair =>
      world.fill(@at(0, @height, 0), @at(@width, @height + 2, @depth), Material(@z % 2))
    :bridge => @fill_wall(edit world, 0, none)
    :balcony => world.fill(@at(1, @height, 0), @at(1, @height, @depth), wood)
    :hole_in_a_roof => for n in 0..4 {
      fill_roof_post(edit world, 7 + n % 2, 7 + n / 2, @height, none)
    }
    :spike => world.dig(at(side + 9, 89, @z))
  }
}

fn expect_on_time(seed: u32) {
  var rng = random.new(seed)
  structure = Structure(rng.choice(Small.all) else :chip, edit rng)
  kind = rng.choice(Big.all) else :island
  var work = BigWork { kind, period: rng.between(1, 1 << rng.below(6)), rng: random.new(seed) }
  var world = World(2 * side + 1, sky + 8, side, reaches_up_to(cable))
  world.fill(at(0, 0, 0), at(2 * side, 0, side - 1), stone)
  work.prepare(edit world)
  structure.prepare(edit world)
  expect world.settle().is_empty()

  // The budget is the least for which the collapse takes that few steps, since that's the hardest.
  var at_rest = copy world
  structure.edit(edit at_rest)
  var budget = least_budget(at_rest, rng.between(1, 3), if kind is :quarried { 500 } else { 100 })

  // An overhang may wait if there isn't time to trace the support of the blocks that it touches.
  if structure.kind is :bridge { budget += budget / 4 }
  if structure.kind is :hole_in_a_roof { budget = max(budget, 1500) }
  (steps, pieces) = next_fall(edit at_rest, budget)

  // It may be made in the same frame as the big edit, either before it or after.
  start = if rng.chance(0.4) { rng.below(3) } else { rng.below(8 * side * side / budget) }
  is_first = rng.chance(0.5)
  var fallen = List<Summary>()
  for step in 0..start + 5 * steps {
    if step == start and is_first { structure.edit(edit world) }
    work.edit(edit world, step)
    if step == start and not is_first { structure.edit(edit world) }
    fallen.append(world.step(budget).map(summary))
  }

  expect pieces.all(piece => fallen.has(summary(piece)))
}

test "a small collapse takes at most five times as long as at rest, whatever else goes on" (
  seed: u32,
) {
  set_time_limit(120s)
  expect_on_time(seed)
}

test "a small collapse isn't late while the many sides of a trench are being merged" {
  expect_on_time(each(1_390_643_597, 4_011_429_780, 1_125_885_316, 779_816_844))
}

// Makes some edits before each step, and returns how many steps the island takes to fall.
fn steps_to_drop(
  take world: World,
  budget: Int,
  change: fn(edit World, Int) fails EditError,
) -> Int {
  for step in 0..10_000 {
    change(edit world, step)
    if world.step(budget).any(piece => piece.block_count > side * side) { return step + 1 }
  }

  panic("the island never fell")
}

test "a stream of small collapses doesn't start a big one over, or take half of its speed" {
  set_time_limit(120s)
  (width, period, x) =
    each((1, 1, side + 5), (1, 1, 30), (6, 1, 30), (12, 3, side + 5), (22, 12, 30))
  world = doomed_island(sky + 8)
  alone = steps_to_drop(world, 1000, (edit _, _) => {})
  busy = steps_to_drop(world, 1000, (edit it, step) => {
    expect pace(it) == 1
    if step % period != 0 { return }
    z = 5 + step % 4 * 30
    it.fill(at(x, 90, z), at(x + width - 1, 90, z + width - 1), stone)
  })

  expect alone <= busy <= 2 * alone
}

fn build_on_the_second_island(edit world: World, step: Int) {
  world.place(at(side + 3 + step % 20, 61, side - 1 - step / 20 % 60), stone)
}

test "edits that keep the search busy leave a big collapse half of its speed" {
  budget = each(101, 1000)
  var world = doomed_island(sky + 8)

  // A second island stands, but its pillar is far from what's built on it.
  world.place(cut, stone)
  world.fill(at(side + 59, 1, 0), at(side + 59, 60, 0), stone)
  world.fill(at(side + 2, 60, 0), at(side + 59, 60, side - 1), stone)
  world.settle()
  world.dig(cut)

  var in_order = copy world, usual = 1
  while step_in_order(edit in_order, budget).is_empty() {
    build_on_the_second_island(edit in_order, usual)
    usual += 1
  }

  busy = steps_to_drop(world, budget, (edit it, step) => build_on_the_second_island(edit it, step))
  expect usual * 3 / 2 < busy <= 2 * usual
}

test "a piece that lands on a doomed island joins it, and falls again with it" {
  var world = doomed_island(sky + 8)
  for _ in 0..each(0, 30, 70, 90) { expect world.step(1000).is_empty() }
  world.place(at(50, sky + 7, 50), stone)
  expect next_fall(edit world, 1000).1.map(piece => (piece.block_count, piece.drop)) == [(1, 5)]
  expect next_fall(edit world, 1000).1.map(piece => piece.block_count) == [2 * side * side + 29 + 1]
}

test "a piece that breaks where it lands doesn't wait for a big collapse either" {
  var world = doomed_island(sky + 8)
  world.place(at(side + 5, 1, 5), stone)
  world.fill(at(side + 5, 9, 5), at(side + 11, 9, 5), wood)
  for expected in [(7, 7), (2, 1)] {
    (steps, pieces) = next_fall(edit world, 1000)
    expect steps <= 5 and pieces.map(piece => (piece.block_count, piece.drop)) == [expected]
  }
}

test "a chip doesn't wait for a collapse that's a little too large, or has too far to fall" {
  set_time_limit(120s)
  (width, y) = each((20, 60), (26, 60), (28, 60), (40, 60), (20, 4000))
  var world = doomed_island(y + 200)
  world.fill(at(side + 5, y, 5), at(side + 4 + width, y, 4 + width), stone)
  for _ in 0..12 {
    var chipped = copy world
    chipped.place(at(side + 5, 9, 100), stone)
    expect List
      .filled_by(5, _ => chipped.step(1000))
      .any(fall => fall.any(piece => piece.drop == 8))
    _ = world.step(1000)
  }
}

test "settle, or a step that's enough, drops a chip along with a big collapse" {
  var world = doomed_island(sky + 8)
  world.place(at(side + 5, 9, 5), stone)
  var stepped = copy world
  falls = world.settle()
  expect falls.map(fall => fall.size) == [2] and stepped.step(1_000_000) == falls[0]
}

test "a small collapse in a world at rest is released as soon as it ever was" {
  var world = World(30, 8, 30, reaches_up_to(cable))
  world.fill(at(0, 5, 0), at(29, 5, each(5, 14, 22)), stone)
  var in_order = copy world
  for _ in 0..3 {
    expect world.step(1000) == step_in_order(edit in_order, 1000)
  }

  expect world.get(at(0, 0, 0)) == stone
}

test "a piece that's already in a big collapse's plan may leave it without starting it over" {
  var world = doomed_island(sky + 8)
  for _ in 0..each(65, 75, 85) { expect world.step(1000).is_empty() }
  world.fill(at(side + 5, 9, 5), at(side + 7, 9, 7), stone)
  expect step_in_order(edit world, 200).is_empty()
  expect world.step(1000).map(piece => piece.block_count) == [9] and pace(world) == 1
  expect next_fall(edit world, 1000).1.map(piece => piece.block_count) == [2 * side * side + 29]
}

test "a piece that landed just before a big cut doesn't wait for it to break" {
  var world = doomed_island(sky + 8)
  world.place(cut, stone)
  world.place(at(side + 5, 1, 5), stone)
  world.fill(at(side + 5, 9, 5), at(side + 11, 9, 5), wood)
  expect world.step(1000).size == 1
  world.dig(cut)
  (steps, pieces) = next_fall(edit world, 1000)
  expect steps <= 5 and pieces.map(piece => piece.block_count) == [2]
}

test "a slab under a very thick island doesn't wait for that to land" {
  var world = World(60, 1152, 60, reaches_up_to(cable))
  world.fill(at(59, 0, 59), at(59, 62, 59), stone)
  world.fill(at(0, 64, 0), at(59, 1151, 59), stone)
  _ = next_fall(edit world, 1000)
  for _ in 0..4 { _ = world.step(1000) }
  world.fill(at(30, 30, 30), at(44, 30, 44), stone)
  expect next_fall(edit world, 1000).0 <= 5
}

test "a chip doesn't wait for a great many scattered edits in its own frame" {
  is_first = each(false, true)
  var world = World(side + 60, 9, side, reaches_up_to(cable))
  if is_first { world.place(at(side + 5, 8, 5), stone) }
  for n in 0..70 * 70 { world.place(at(n % 70 * 2, 4, n / 70 * 2), stone) }
  if not is_first { world.place(at(side + 5, 8, 5), stone) }
  expect List.filled_by(5, _ => world.step(1000)).any(fall => fall.any(piece => piece.drop == 8))
}
