// A game that only follows the pieces sees just what the world does, whatever is built meanwhile.
import random
import rubble { Material, Piece, Position, World, at }
import ./model { lowered }
import ./palette { stone }

test "a slab that's built over where two beams fell from is a whole piece" {
  set_time_limit(120s)
  (left, built_at) = (each(5, 0), each(15..26))
  var world = World(256, 128, 256, [:unlimited]), fallen = List<(Int, Int)>()
  world.fill(at(0, 70, 0), at(1, 70, 0), stone)
  world.fill(at(0, 72, 0), at(1, 72, 0), stone)
  world.fill(at(0, 10, 200), at(249, 10, 249), stone)
  for step in 1..=80 {
    if step == 5 { world.fill(at(0, 80, 0), at(199, 80, 189), stone) }
    if step == built_at { world.fill(at(left, 90, 0), at(left + 99, 90, 99), stone) }
    for piece in world.step() {
      expect piece.masks.sum(mask => mask.bits.count_ones()) == piece.block_count
      expect piece.blocks().size == piece.block_count
      fallen.push((piece.block_count, piece.drop))
    }
  }

  expect fallen.sorted() == [(2, 70), (2, 71), (10_000, 87), (12_500, 10), (38_000, 78)]
  expect world.is_settled() and world.count(stone) == 60_504
}

// A game's own picture of its world, which it changes only by its edits and by the pieces.
type Game { world: World, blocks: Set<Position> = Set() }

fn Game.fill_floor(edit self, corner: Position, width: Int, depth: Int, material: Material?) {
  @world.fill(corner, at(corner.x + width - 1, corner.y, corner.z + depth - 1), material)
  for n in 0..width * depth {
    block = at(corner.x + n % width, corner.y, corner.z + n / width)
    if material is none { @blocks.swap_remove(block) } else { @blocks.add(block) }
  }
}

fn Game.follow(edit self, fall: [Piece]) {
  if fall.is_empty() { return }
  for piece in fall {
    for block in piece.positions() { expect @blocks.swap_remove(block) }
  }

  for piece in fall {
    for block in piece.positions() { @blocks.add(lowered(block, piece.drop)) }
  }

  expect @world.count(stone) == @blocks.size and @blocks.all(block => @world.get(block) == stone)
}

test "the pieces list just the blocks that move, among beams and slabs that share their columns" (
  seed: u32,
) {
  set_time_limit(120s)
  var rng = random.new(seed)
  for _ in 0..4 {
    // A slab takes a little over three steps, so the beams are often in its plan when they fall.
    var game = Game { world: World(16, 128, 16, [:unlimited]) }
    budget = rng.between(60, 200)
    for _ in 0..rng.between(1, 4) {
      game.fill_floor(at(rng.below(2), rng.between(64, 127), 0), rng.between(1, 3), 1, stone)
    }

    for n in 0..6 {
      corner = at(rng.below(3), rng.between(64, 127), if n == 0 { 2 } else { rng.below(5) / 4 })
      material: Material? = if rng.chance(0.9) { stone } else { none }
      game.fill_floor(corner, rng.between(11, 14), rng.between(11, 14), material)
      for _ in 0..rng.between(2, 5) { game.follow(game.world.step(budget)) }
    }

    while not game.world.is_settled() { game.follow(game.world.step(budget)) }
    expect game.blocks.all(block => game.world.get(block) == stone)
  }
}
