// Collapses at a game's real size, and along the longest side that a world can have.
import rubble { Material, Piece, Position, Reach, World, at }
import ./checks { check }

const reaches: List<Reach> = [:unlimited, :blocks(8), :blocks(65_535)]

fn is_made_of(piece: Piece, expected: fn(Position) -> Material) -> Bool {
  piece.blocks().all(block => block.material == expected(block.position))
}

// A slab of two materials, and 16 million blocks, loses its only pillar.
fn island() {
  var world = World(1024, 256, 1024, reaches)
  world.fill(at(0, 0, 0), at(0, 184, 0), 0)
  world.fill(at(0, 185, 0), at(1023, 196, 1023), 0)
  world.fill(at(0, 197, 0), at(1023, 200, 1023), 1)
  check(world.settle().is_empty(), "the island stands")

  world.fill(at(1000, 180, 1000), at(1000, 184, 1000), 0)
  world.settle()
  world.dig(at(1000, 184, 1000))
  check(world.step(100).map(piece => piece.drop) == [180], "a chip falls in one short frame")

  world.fill(at(0, 0, 0), at(0, 184, 0), none)
  var frames = 0, falls = List<(Int, Int)>()
  while not world.is_settled() {
    frames += 1
    for piece in world.step() {
      falls.push((piece.block_count, piece.drop))
      check(is_made_of(piece, p => if p.y < 197 { 0 } else { 1 }), "its piece has both layers")
    }
  }

  check(falls == [(16 << 20, 181)], "the island lands whole on the chip")
  check(frames > 100, "the collapse is spread over frames")
  check(world.count(0) == (12 << 20) + 4 and world.count(1) == 4 << 20, "no block is lost")
  check(
    world.get(at(1023, 4, 1023)) == 0 and world.get(at(1023, 19, 1023)) == 1,
    "it keeps its layers",
  )
}

// A player goes on digging and building under an island as it comes down, in every frame.
fn island_over_a_mine() {
  var world = World(1024, 256, 1024, reaches)
  world.fill(at(0, 0, 0), at(1023, 99, 1023), 0)
  world.fill(at(500, 100, 500), at(500, 169, 500), 0)
  world.fill(at(256, 170, 256), at(767, 185, 767), 0)
  check(world.settle().is_empty(), "the island stands over the mine")

  world.fill(at(500, 100, 500), at(500, 169, 500), none)
  var quiet = copy world, quiet_frames = 0, frames = 0
  while quiet.step().is_empty() { quiet_frames += 1 }

  loop {
    world.dig(at(300 + frames, 50, 300))
    world.place(at(300 + frames, 100, 400), 1)
    if world.step() is [piece] {
      check(piece.drop == 69, "the island lands on what was built")
      break
    }

    frames += 1
    check(frames <= quiet_frames + 1, "the edits don't hold the island up")
  }

  check(frames >= quiet_frames, "nor do they lengthen its frames")
  check(
    world.get(at(767, 101, 767)) == 0 and world.get(at(767, 117, 767)) is none,
    "it's seen landed",
  )
}

// One edit removes a whole layer, a million cuts at once.
fn undermined_ground() {
  var world = World(1024, 64, 1024, reaches)
  world.fill(at(0, 0, 0), at(1023, 39, 1023), 0)
  world.settle()
  world.fill(at(0, 10, 0), at(1023, 12, 1023), none)
  falls = world.settle().map(fall => fall.map(piece => (piece.block_count, piece.drop)))
  check(falls == [[(27 << 20, 3)]], "the ground sinks by the layer's thickness")
}

fn longest_beam() {
  var world = World(32_768, 2, 1, reaches)
  world.place(at(0, 0, 0), 2)
  world.fill(at(0, 1, 0), at(32_767, 1, 0), 2)
  check(world.settle().is_empty(), "the beam stands")
  world.dig(at(1, 1, 0))
  falls = world.settle().map(fall => fall.map(piece => (piece.low.x, piece.high.x, piece.drop)))
  check(falls == [[(2, 32_767, 1)]], "the beam falls from the cut to its end")
}

// A trench cuts 800 bars at once, and the way round each cut is through the others.
fn grate() {
  var world = World(1600, 3, 801, reaches), frames = 0, blocks = 0
  world.fill(at(0, 0, 0), at(0, 1, 0), 0)
  for z in [0, 800] { world.fill(at(0, 2, z), at(1599, 2, z), 0) }
  for x in 0..1600 by 2 { world.fill(at(x, 2, 0), at(x, 2, 800), 0) }
  check(world.settle().is_empty(), "the grate stands")

  world.fill(at(0, 2, 400), at(1599, 2, 400), none)
  while not world.is_settled() {
    frames += 1
    blocks += world.step().sum(piece => piece.block_count)
  }

  check(blocks == 1600 + 800 * 399, "the far half of the grate falls")
  check(frames < 1500, "the grate is toured only a few times")
}

fn speckle(p: Position) -> Material { Material((p.x * 7919 + p.y * 257 + p.z * 104_729) % 65_536) }

// A slab of 4 million blocks has all of the materials that a world can, and no two alike in a cell.
fn speckled_slab() {
  var world = World(256, 192, 256, List.filled(65_536, Reach.unlimited))
  for n in 0..1 << 22 {
    block = at(n >> 14, 100 + n % 64, (n >> 6) % 256)
    world.place(block, speckle(block))
  }

  [[piece]] = world.settle() else panic("the slab falls whole")
  world.fill(at(0, 0, 0), at(255, 191, 255), 0)
  check(piece.block_count == 1 << 22 and piece.masks.size == 2 << 16, "no mask is split")
  check(is_made_of(piece, speckle), "its piece keeps every material")
}

fn main() {
  island()
  island_over_a_mine()
  undermined_ground()
  longest_beam()
  grate()
  speckled_slab()
}
