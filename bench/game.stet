// Plays a long game, and times it as a whole and by the frame. Each frame has four edits, and there
// are also blasts, towers that are mined out and an island that falls.
//
// With the argument `settle`, every frame ends by settling the world. What falls then doesn't
// depend on how the work is cut into frames, so any two builds have to print the same digest.
import random { Rng }
import rubble { Material, Piece, Position, Reach, World, at }

const stone: Material = 0
const steel: Material = 1
const wood: Material = 2
const dirt: Material = 3
const sand: Material = 4
const reaches: List<Reach> = [:unlimited, :blocks(24), :blocks(8), :blocks(2), :blocks(0)]

const side = 1024
const surface = 110
const tower_count = 400
const tower_base = surface + 5
const island_base = 170
const frame_count = 100_000
const island_frame = 80_000

// The lowest corner of a tower's walls. The towers stand in 20 rows of 20.
fn tower(n: Int) -> Position { at(20 + n % 20 * 50, tower_base, 20 + n / 20 * 50) }

fn fill_pillars(edit world: World, n: Int, material: Material?) {
  corner = tower(n)
  for x in [corner.x, corner.x + 15] {
    for z in [corner.z, corner.z + 15] {
      world.fill(at(x, surface, z), at(x, tower_base - 1, z), material)
    }
  }
}

fn build_tower(edit world: World, n: Int) {
  Position { x, y, z } = tower(n)
  fill_pillars(edit world, n, stone)
  world.fill(at(x, y, z), at(x + 15, y + 39, z + 15), stone)
  world.fill(at(x + 1, y, z + 1), at(x + 14, y + 39, z + 14), none)
  for floor in y..y + 40 by 5 {
    world.fill(at(x + 1, floor, z + 1), at(x + 14, floor, z + 14), wood)
  }

  for up in 0..3 {
    world.fill(
      at(x + 4 + up, y + 36 + up, z + 4 + up),
      at(x + 11 - up, y + 36 + up, z + 11 - up),
      sand,
    )
  }

  if n % 20 < 19 {
    world.fill(at(x + 16, y + 20, z + 7), at(x + 49, y + 20, z + 8), steel)
  }
}

fn fill_island_pillar(edit world: World, material: Material?) {
  world.fill(at(502, surface, 502), at(503, island_base - 1, 503), material)
}

fn load_map(edit rng: Rng) -> World {
  var world = World(side, 256, side, reaches)
  world.fill(at(0, 0, 0), at(side - 1, 99, side - 1), stone)
  world.fill(at(0, 100, 0), at(side - 1, surface - 1, side - 1), dirt)
  for _ in 0..20_000 {
    (x, y, z) = (rng.below(side - 8), rng.below(96), rng.below(side - 8))
    world.fill(at(x, y, z), at(x + 8, y + 4, z + 8), none)
  }

  for n in 0..tower_count { build_tower(edit world, n) }
  fill_island_pillar(edit world, stone)
  world.fill(at(256, island_base, 256), at(767, island_base + 15, 767), stone)
  world.settle()
  world
}

fn somewhere(edit rng: Rng, is_in_tower: Bool) -> Position {
  if not is_in_tower {
    return at(rng.below(side), rng.below(surface), rng.below(side))
  }

  corner = tower(rng.below(tower_count))
  at(corner.x + rng.below(16), corner.y + rng.below(40), corner.z + rng.below(16))
}

fn blast(edit world: World, center: Position) {
  for x in -6..=6 {
    for y in -6..=6 {
      for z in -6..=6 {
        block = at(center.x + x, center.y + y, center.z + z)
        if x * x + y * y + z * z <= 36 and world.contains(block) { world.dig(block) }
      }
    }
  }
}

fn make_edits(edit world: World, edit rng: Rng, frame: Int) {
  for n in 0..4 {
    block = somewhere(edit rng, n % 2 == 1)
    if rng.below(4) == 0 { world.place(block, Material(rng.below(5))) } else { world.dig(block) }
  }

  if frame % 50 == 49 { blast(edit world, somewhere(edit rng, frame % 100 == 99)) }
  if frame % 250 == 125 {
    fill_pillars(edit world, frame / 250 * 7 % tower_count, none)
  }

  if frame == island_frame { fill_island_pillar(edit world, none) }
}

// The digest is a sum, so the order of a fall's pieces and masks doesn't matter to it.
data Tally { falls: Int = 0, pieces: Int = 0, blocks: Int = 0, digest: u64 = 0 }

fn Tally.read(edit self, fall: [Piece]) {
  if fall.is_empty() { return }

  @falls += 1
  @pieces += fall.size
  for piece in fall {
    @blocks += piece.block_count
    for mask in piece.masks {
      var rest = mask.bits, materials = 0
      while rest != 0 {
        materials += piece.material(mask, rest.trailing_zeros()) else panic("that's a block")
        rest &= rest - 1
      }

      place = u64(mask.x) | (u64(mask.y) << 16) | (u64(mask.z) << 32) | (u64(piece.drop) << 48)
      mixed = (place ^ mask.bits) *% 0x9e37_79b9_7f4a_7c15
      @digest +%= (mixed ^ (mixed >> 32)) *% u64(materials + piece.block_count + @falls)
    }
  }
}

fn main() {
  is_settling = Env.args() is ["settle"]
  start = Clock.monotonic()
  var rng = random.new(1)
  var world = load_map(edit rng), tally = Tally {}
  loaded = Clock.monotonic()

  var frame_start = loaded, longest = 0s, longest_without_reading = 0s
  for frame in 0..frame_count {
    make_edits(edit world, edit rng, frame)
    fall = world.step()
    stepped = Clock.monotonic()
    tally.read(fall)
    while is_settling and not world.is_settled() { tally.read(world.step()) }

    frame_end = if fall.is_empty() and not is_settling { stepped } else { Clock.monotonic() }
    longest = max(longest, frame_end - frame_start)
    longest_without_reading = max(longest_without_reading, stepped - frame_start)
    frame_start = frame_end
  }

  Log.line("{frame_start - start} in all, with {loaded - start} to load the map")
  Log.line("the longest frame took {longest}, or {longest_without_reading} without the reading")
  Console.print("{tally.blocks} blocks fell in {tally.pieces} pieces and {tally.falls} falls")
  Console.print("digest {tally.digest}, counts {List.filled_by(5, n => world.count(Material(n)))}")
}
