// A preview gets its answer for five times what its edits would cost a world at rest, and pays for
// all that it looks at.
import random { Rng }
import rubble { Edit, Material, Position, Reach, World, at, step_in_order }
import ./edits { answered, box, make, plenty, post, put }
import ./palette { cable, reaches_up_to, steel, stone, wood }
import ./timing { Bracket, Summary, summary }
import ./trials { Trial }

// The least budget with which one step decides some edits to a settled world, and a unit for each
// cell in their boxes.
fn cost_at_rest(take world: World, edits: [Edit]) -> Int {
  make(edit world, edits)
  var too_few = -1, enough = 0
  while not is_decided(world, enough) { (too_few, enough) = (enough, 2 * enough + 1) }
  bracket = Bracket { too_few, enough }.narrow(budget => is_decided(world, budget), precision: 16)

  bracket.too_few + 1 + edits.sum(change => {
    (from, to) = (change.from, change.to)
    (to.x - from.x + 1) * (to.z - from.z + 1) * ((to.y >> 6) - (from.y >> 6) + 1)
  })
}

fn is_decided(take world: World, budget: Int) -> Bool {
  not step_in_order(edit world, budget).is_empty() or world.is_settled()
}

// A step finishes a row of up to 64 columns for nothing, which a preview pays for. README.md
// allows five times this, or 1,000.
fn expect_as_cheap_as_a_step(world: World, edits: [Edit]) {
  expect world.preview(edits, cost_at_rest(world, edits) * 5 / 4 + 64) != :cant_tell
}

test "a preview of a settled world costs about what its edits would" (seed: u32) {
  set_time_limit(120s)
  var trial = if seed % 2 == 0 { Trial.wide(seed) } else { Trial.tall(seed) }
  trial.settle()
  for _ in 0..6 {
    (edits, _) = trial.make_up_a_question()
    expect_as_cheap_as_a_step(trial.world, edits)
  }
}

test "so does one with long races, wherever the legs of a deck or a grate are" (seed: u32) {
  set_time_limit(120s)
  var rng = random.new(seed)
  (width, depth) = if rng.chance(0.5) {
    (rng.between(100, 400), 40)
  } else {
    (40, rng.between(100, 400))
  }

  var world = World(width, 8, depth, reaches_up_to(cable))
  world.fill(at(0, 5, 0), at(width - 1, 5, depth - 1), stone)
  if rng.chance(0.3) {
    for x in 1..width - 1 by 2 { world.fill(at(x, 5, 1), at(x, 5, depth - 2), none) }
  }

  legs = List.filled_by(rng.between(1, 3), _ => at(rng.below(width / 2) * 2, 2, rng.below(depth)))
  make(edit world, legs.map(leg => post(leg.x, 5, leg.z, stone)))
  expect world.settle().is_empty()

  edits = List.filled_by(rng.between(1, 3), _ => {
    (x, z) = (rng.below(width), rng.below(depth))
    match rng.below(5) {
      0 => box(at(x, 5, 0), at(x, 5, depth - 1), none)
      1 => box(at(0, 5, z), at(width - 1, 5, z), if rng.chance(0.5) { wood } else { none })
      2 => post(x, 5, z, stone)
      else => put(legs[rng.below(legs.size)], none)
    }
  })

  expect_as_cheap_as_a_step(world, edits)
}

// Something small that stands near the ground, and a question about it.
type Kind = tower | midair | cave | scattered_digs | bridge | roof | lone_roof

const side = 50

fn any_material(edit rng: Rng) -> Material { [stone, wood, steel, cable][rng.below(4)] }

fn Kind.draw(self, edit rng: Rng) -> (List<Edit>, List<Edit>) {
  (y, size) = (rng.between(4, 70), rng.between(2, 30))
  (near, far) = (at(5, y, 5), at(5 + size, y, 5 + rng.below(30)))
  ground = box(at(0, 0, 0), at(side - 1, y + 5, side - 1), stone)
  spot = at(rng.between(19, 29), y, rng.between(19, 29))
  match self {
    :tower => (
      [post(5, y, 5, stone), box(near, Position { ..far, y: y + 20 }, stone)],
      [put(at(5, rng.below(y), 5), none)],
    )
    :midair => ([], [box(near, far, any_material(edit rng))])
    :cave => ([ground], [box(near, far, if rng.chance(0.5) { wood } else { none })])
    :scattered_digs =>
      ([ground], List.filled_by(256, n => put(at(n % 16 * 3, y, n / 16 * 3), none)))
    :bridge => {
      walls = [0, 19 + size].map(x => box(at(x, 0, 0), at(x, y, far.z), stone))
      (
        walls + [box(at(1, y, 0), at(18 + size, y, far.z), steel)],
        [Edit { ..walls[0], material: none }],
      )
    }
    :roof => {
      (material, gap) = (any_material(edit rng), rng.between(3, 4))
      var built: List<Edit> = [box(at(0, y, 0), at(48, y, 48), material)]
      for x in 0..=48 by gap {
        for z in 0..=48 by gap { built.push(post(x, y, z, stone)) }
      }

      hole = box(at(24, 0, 24), at(24 + gap * rng.below(3), y - 1, 24 + gap * rng.below(3)), none)
      (built, [if rng.chance(0.5) { hole } else { put(spot, none) }])
    }
    // All of it relies on one post, but little of it on any one block.
    :lone_roof => (
      [post(24, y, 24, stone), box(at(0, y, 0), at(side - 1, y, side - 1), cable)],
      [put(spot, none)],
    )
  }
}

test "big work elsewhere leaves a small question within five times its cost at rest" (seed: u32) {
  set_time_limit(120s)
  var rng = random.new(seed), world = World(2 * side, 200, 2 * side, reaches_up_to(cable))
  (built, edits) = Kind.all[seed % u32(Kind.all.size)].draw(edit rng)

  // The island is over everything, and comes down by a block.
  make(edit world, built + [post(99, 120, 99, stone), box(at(0, 120, 0), at(99, 120, 99), stone)])
  expect world.settle().is_empty()
  budget = max(5 * cost_at_rest(world, edits), 1000)
  expected = described(world.preview(edits, plenty))

  world.dig(at(99, 1, 99))
  while not world.is_settled() {
    expect described(world.preview(edits, budget)) == expected
    _ = world.step()
  }
}

fn described(preview: rubble.Preview) -> Set<Summary> { Set.of(answered(preview).map(summary)) }

// Makes a world unsettled, by a change in its far corner.
fn unsettle(edit world: World, corner: Position) { world.place(corner, stone) }

test "a plank on a wide steel roof is traced along the path that carries it" {
  var world = World(50, 9, 50, reaches_up_to(cable))
  make(edit world, [post(25, 5, 25, stone), box(at(13, 5, 13), at(37, 5, 37), steel)])
  expect world.settle().is_empty()
  unsettle(edit world, at(49, 8, 49))
  expect world.preview([put(at(36, 6, 36), wood)], 60) == :pieces([])
}

test "a stone deck is traced to a leg that's 45 blocks away, as README.md says" {
  var world = World(130, 9, 130, reaches_up_to(cable))
  make(edit world, [post(20, 5, 65, stone), box(at(0, 5, 0), at(129, 5, 129), stone)])
  expect world.settle().is_empty()
  unsettle(edit world, at(0, 8, 0))
  expect world.preview([put(at(20 + 45, 6, 65), wood)]) == :pieces([])
}

test "a question pays for each cell of what it would bring down, and for the air under that" {
  (height, is_settled) = (each(8, 32_768), each(true, false))
  var world = World(3, height, 500, reaches_up_to(cable))
  top = height - 1
  make(edit world, [post(0, top, 0, stone), box(at(0, top, 0), at(0, top, 499), stone)])
  world.settle()
  if not is_settled { unsettle(edit world, at(2, 1, 499)) }

  // Each of 498 cells is found to be loose, gathered and measured, at the least.
  cut = [put(at(0, top, 1), none)]
  expect world.preview(cut, 498 * (3 + top / 64 / 8)) == :cant_tell
  expect world.preview(cut, plenty) != :cant_tell
}

test "a question whose last turn goes over its budget gets no answer" {
  world = World(1, 32_768, 1, reaches_up_to(cable))
  in_the_sky = [put(at(0, 32_767, 0), stone)]
  expect world.preview(in_the_sky, 511 / 8) == :cant_tell
  expect world.preview(in_the_sky, 511 / 8 + 10) != :cant_tell
}

test "a box costs a unit for each of its cells, even if it changes nothing" {
  world = World(100, 128, 100, reaches_up_to(cable))
  everything = [box(at(0, 0, 0), at(99, 127, 99), none)]
  expect world.preview(everything, 19_999) == :cant_tell
  expect world.preview(everything, 20_000) == :pieces([])
}

test "a question pays for the columns that it looks down, and those that it has to land" {
  var world = World(3, 32_768, 40, reaches_up_to(cable))
  world.fill(at(0, 0, 0), at(0, 32_000, 39), stone)
  world.settle()
  world.fill(at(2, 1, 0), at(2, 32_000, 39), stone)
  on_the_wall = [box(at(0, 32_001, 0), at(0, 32_001, 39), wood)]
  expect world.preview(on_the_wall, 40 * 500 / 8) == :cant_tell
  expect world.preview(on_the_wall, 40 * 500 / 4) == :pieces([])

  while world.step(100).is_empty() {}
  on_the_ground = [box(at(1, 0, 0), at(1, 0, 39), wood)]
  expect world.preview(on_the_ground, 30 * 500) == :cant_tell
  expect world.preview(on_the_ground, plenty) == :pieces([])
}

// The least budget, to within a tenth, that shows a block of random materials fall from its post.
fn budget_for_a_block(mix: [Reach], is_settled: Bool) -> Int {
  var world = World(21, 40, 20, mix), rng = random.new(1), budget = 100
  make(edit world, [post(10, 8, 10, stone)])
  for n in 0..20 * 20 * 32 {
    world.place(at(n % 20, 8 + n / 400, n / 20 % 20), Material(rng.below(mix.size)))
  }

  expect world.settle().is_empty()
  if not is_settled { unsettle(edit world, at(20, 0, 0)) }
  while world.preview([put(at(10, 4, 10), none)], budget) is :cant_tell { budget += budget / 10 }
  budget
}

test "a solid mix only needs a larger budget if its reaches differ and the world isn't settled" {
  is_settled = each(true, false)
  plain = budget_for_a_block([:blocks(100)], is_settled)
  expect budget_for_a_block(List.filled(64, Reach.blocks(100)), is_settled) == plain
  expect budget_for_a_block(List.filled_by(64, n => Reach.blocks(u16(100 + n))), is_settled)
    <= if is_settled { plain } else { plain * 5 / 2 }
}
