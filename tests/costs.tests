// The work that follows some edits has to be in proportion to what they can affect.
import random
import rubble { Piece, Position, World, at }
import ./palette { short_reaches, stone }

// Settles a world, and returns about how many units that took, with the pieces that fell.
fn settle(edit world: World, budget: Int) -> (Int, List<Piece>) {
  var units = 0, pieces = List<Piece>()
  while not world.is_settled() {
    units += budget
    pieces.append(world.step(budget))
  }

  (units, pieces)
}

test "a trench across all the bars of a grate doesn't tour the grate once for each bar" {
  var world = World(300, 3, 151, short_reaches)
  world.fill(at(0, 0, 0), at(0, 1, 0), stone)
  for z in [0, 150] { world.fill(at(0, 2, z), at(299, 2, z), stone) }
  for x in 0..300 by 2 { world.fill(at(x, 2, 0), at(x, 2, 150), stone) }
  world.settle()

  world.fill(at(0, 2, 75), at(299, 2, 75), none)
  (units, pieces) = settle(edit world, 1000)
  expect pieces.map(piece => piece.block_count) == [300 + 150 * 74]
  expect units < 25 * world.count(stone)
}

// Swaps x and z, if a structure is to be built the other way round.
fn turned(is_turned: Bool, x: Int, y: Int, z: Int) -> Position {
  if is_turned { at(z, y, x) } else { at(x, y, z) }
}

test "any number of digs in one frame cost no more than a few tours of their structure" (
  seed: u32,
) {
  set_time_limit(120s)
  var rng = random.new(seed)
  (is_turned, tiers, floor) = (rng.chance(0.5), rng.between(1, 3), rng.between(1, 70))
  (width, length, top) = (rng.between(60, 200), rng.between(20, 100), floor + 2 * tiers)
  size = turned(is_turned, width, top + 1, length)
  var world = World(size.x, size.y, size.z, short_reaches), digs = List<Position>()

  // Bars join a wall that's on a pillar to one that isn't, and each is cut once or twice.
  world.fill(at(0, 0, 0), at(0, floor, 0), stone)
  for z in [0, length - 1] {
    world.fill(turned(is_turned, 0, floor, z), turned(is_turned, width - 1, top, z), stone)
  }

  for y in floor..top by 2 {
    for x in 0..width by 2 {
      world.fill(turned(is_turned, x, y, 0), turned(is_turned, x, y, length - 1), stone)
      for _ in 0..rng.between(1, 2) {
        digs.push(turned(is_turned, x, y, rng.between(1, length - 2)))
      }
    }
  }

  if rng.chance(0.5) { rng.shuffle(edit digs) }
  world.settle()
  for block in digs { world.dig(block) }

  // A stub that falls early could bridge a cut in the tier below, so what falls is read from a
  // copy.
  var settled = copy world
  (units, pieces) = (settle(edit world, 1000).0, settled.settle().flat_map(fall => fall))
  expect pieces.any(piece => piece.high == turned(is_turned, width - 1, top, length - 1))
  expect pieces.all(piece => turned(is_turned, piece.low.x, 0, piece.low.z).z > 1)
  expect units < 25 * world.count(stone)
}

test "many large chips that are cut off a huge slab at once cost about their own size" {
  var world = World(640, 3, 631, short_reaches)
  world.fill(at(0, 0, 0), at(0, 1, 0), stone)
  world.fill(at(0, 2, 0), at(639, 2, 599), stone)
  for x in 0..640 by 32 {
    world.place(at(x, 2, 600), stone)
    world.fill(at(x, 2, 601), at(x + 29, 2, 630), stone)
  }

  world.settle()
  world.fill(at(0, 2, 600), at(639, 2, 600), none)
  (units, pieces) = settle(edit world, 1000)
  expect pieces.map(piece => piece.block_count) == List.filled(20, 900)
  expect units < 10 * 20 * 900
}

test "a knob comes off a post without touring the roof on it, wherever the post's cells meet" {
  foot = each(20, 60)
  var world = World(104, 80, 100, [:unlimited, :blocks(500)])
  world.fill(at(0, 0, 0), at(0, foot, 0), 0)
  world.fill(at(1, foot, 0), at(1, foot + 10, 0), 1)
  world.fill(at(1, foot + 10, 0), at(100, foot + 10, 99), 1)
  world.fill(at(2, foot + 6, 0), at(3, foot + 6, 0), 1)
  world.settle()

  world.dig(at(2, foot + 6, 0))
  (units, pieces) = settle(edit world, 1)
  expect pieces.map(piece => piece.block_count) == [1] and units < 30
}

test "a walkway that's built along a zigzag costs a few units for each block" {
  var world = World(1000, 3, 5, [:unlimited, :blocks(5000)])
  world.fill(at(0, 0, 1), at(0, 2, 1), 0)
  for x in 0..1000 by 2 {
    world.fill(at(x, 2, 1), at(x, 2, 4), 1)
    world.place(at(x + 1, 2, if x % 4 == 0 { 4 } else { 1 }), 1)
  }

  expect world.settle().is_empty()
  world.fill(at(0, 2, 0), at(999, 2, 0), 1)
  expect settle(edit world, 1000).0 < 10 * world.count(1)
}
