// What a piece says that it's made of.
import random
import rubble { Edit, Material, Piece, Position, Preview, Reach, World, at }
import ./edits { answered, put }
import ./palette { sand, stone, wood }
import ./trials { Trial }
import ./worlds { bridge }

// What comes loose when the far post is dug at y = 5.
fn far_end() -> Map<Position, Material> {
  var blocks = Map<Position, Material>()
  for y in 6..=9 { blocks[at(9, y, 0)] = stone }
  for x in 5..=8 { blocks[at(x, 9, 0)] = wood }
  blocks
}

fn only(pieces: [Piece]) -> Piece {
  expect pieces.size == 1
  pieces[0]
}

fn foreseen(preview: Preview) -> Piece { only(answered(preview)) }

fn expect_piece(piece: Piece, drop: Int, blocks: Map<Position, Material>) {
  expect piece.drop == drop and piece.block_count == blocks.size
  expect piece.blocks().size == blocks.size
  expect Map.of(piece.blocks(), block => (block.position, block.material)) == blocks
}

// The materials of the mask at some x and y, from the bottom up.
fn in_mask(piece: Piece, x: Int, y: Int) -> List<Material> {
  mask = piece.masks.first_where(mask => mask.x == x and mask.y == y) else panic("no such mask")
  List.filled_by(64, bit => piece.material(mask, bit)).filter_map(material => material)
}

test "a piece from a step has its blocks' materials" {
  var world = bridge()
  world.dig(at(9, 5, 0))
  expect_piece(only(world.step()), 1, far_end())
}

// The world is gone once this returns.
fn kept_through_edits_and_falls() -> Piece {
  var world = bridge()
  world.dig(at(9, 5, 0))
  piece = only(world.step())
  world.fill(at(0, 0, 0), at(31, 31, 31), sand)
  world.settle()
  world.fill(at(0, 0, 0), at(31, 31, 31), none)
  world.settle()
  piece
}

test "a piece that's kept has the same materials, whatever becomes of its world" {
  expect_piece(kept_through_edits_and_falls(), 1, far_end())
}

test "each fall from settling has its materials, though a later one moves the same blocks" {
  var world = bridge()
  row = [(at(0, 15, 0), stone), (at(0, 15, 1), sand), (at(0, 15, 2), wood)]
  for (block, material) in row { world.place(block, material) }
  falls = world.settle()
  expect falls.size == 2
  expect_piece(only(falls[0]), 5, Map.of_pairs(row))
  expect_piece(only(falls[1]), 10, Map.of_pairs([(at(0, 10, 1), sand), (at(0, 10, 2), wood)]))
}

test "a preview's piece has the materials that the edits would leave" {
  world = bridge()
  piece = foreseen(world.preview([
    put(at(9, 5, 0), none),
    Edit { from: at(9, 7, 0), to: at(9, 8, 0), material: wood },
    put(at(9, 8, 0), sand),
  ]))

  var blocks = far_end()
  blocks[at(9, 7, 0)] = wood
  blocks[at(9, 8, 0)] = sand
  expect_piece(piece, 1, blocks)
  expect in_mask(piece, 9, 0) == [stone, wood, sand, stone]
  expect world.get(at(9, 7, 0)) == stone and world.get(at(9, 8, 0)) == stone
}

test "a preview's piece has the materials of edits that haven't been followed up" {
  var world = bridge(), blocks = far_end()
  world.dig(at(9, 5, 0))
  world.place(at(9, 6, 0), wood)
  blocks[at(9, 6, 0)] = wood
  blocks[at(9, 10, 0)] = sand
  expect_piece(foreseen(world.preview([put(at(9, 10, 0), sand)])), 1, blocks)
}

test "a block that gets a new material at any moment before its fall has it in the piece" {
  var start = bridge(), blocks = far_end()
  start.dig(at(9, 5, 0))
  expect start.step(1).is_empty()
  (changed, budget) = (each(at(9, 7, 0), at(5, 9, 0), at(8, 9, 0)), each(1, rubble.frame_budget))
  blocks[changed] = sand
  loop {
    var world = copy start, fall = List<Piece>()
    world.place(changed, sand)
    while fall.is_empty() { fall = world.step(budget) }
    expect_piece(only(fall), 1, blocks)
    if not start.step(1).is_empty() { break }
  }
}

test "each cell of a row has its own materials, if a block joins the piece at any moment" {
  var start = World(5, 8, 3, [:unlimited, :blocks(2)]), blocks = Map<Position, Material>()
  start.fill(at(0, 4, 0), at(2, 4, 0), wood)
  start.place(at(2, 5, 0), stone)
  for x in 0..=2 { blocks[at(x, 4, 0)] = wood }
  for x in 1..=2 { blocks[at(x, 5, 0)] = stone }
  loop {
    var world = copy start
    world.place(at(1, 5, 0), stone)
    falls = world.settle()
    expect falls.size == 1
    expect_piece(only(falls[0]), 4, blocks)
    if not start.step(1).is_empty() { break }
  }
}

test "a column of many materials is one piece, with a mask for each cell" {
  var world = World(4, 200, 4, List.filled(300, Reach.unlimited))
  for y in 60..=69 { world.place(at(1, y, 1), Material(230 + y)) }
  falls = world.settle()
  expect falls.size == 1
  piece = only(falls[0])
  expect piece.block_count == 10 and piece.drop == 60 and piece.masks.size == 2
  expect in_mask(piece, 1, 0) == [290, 291, 292, 293]
  expect in_mask(piece, 1, 64) == [294, 295, 296, 297, 298, 299]
}

// Masks of one material, of a few and of many, some of which are like the one before.
test "a piece tells all of a world's materials apart, in any order of its masks" (seed: u32) {
  set_time_limit(120s)
  var rng = random.new(seed)
  count = min(1 << rng.between(1, 17), 65_536) - rng.below(2)
  reaches = List.filled(count, Reach.unlimited)
  var world = World(6, 140, 1, reaches), edits = List<Edit>()
  for y in 60..rng.between(61, 140) {
    edits.push(Edit { from: at(0, y, 0), to: at(5, y, 0), material: Material(count - 1) })
  }

  top = 59 + edits.size
  for _ in 0..rng.below(40) {
    from = at(rng.below(6), rng.between(60, top), 0)
    to = if rng.chance(0.7) { from } else { at(rng.below(6), rng.between(60, top), 0) }
    material = Material(rng.below(min(count, 1 << rng.between(0, 16))))
    edits.push(Edit { from, to, material })
  }

  previewed = foreseen(world.preview(edits))
  for change in edits { world.fill(change.from, change.to, change.material) }
  blocks = Trial.of(world, at(6, 140, 1), reaches).model.blocks
  for piece in [previewed, only(world.settle()[0])] {
    var shuffled = copy piece
    rng.shuffle(edit shuffled.masks)
    expect_piece(shuffled, 60, blocks)
  }
}

// A post of stone under wood falls beside a block that stays, in the same cell.
fn post_over(under: Material, material_count: Int) -> Piece {
  var world = World(1, 8, 1, List.filled(material_count, Reach.unlimited))
  for (y, material) in [(0, under), (4, stone), (5, wood)] { world.place(at(0, y, 0), material) }
  only(world.settle()[0])
}

test "pieces are equal if their own blocks are, whatever else their worlds have" {
  expect post_over(stone, 2) == post_over(299, 300)

  var world = bridge()
  world.dig(at(9, 5, 0))
  var repainted = copy world
  repainted.place(at(9, 7, 0), sand)
  expect world.step() != repainted.step()
}

test "a small fall that goes ahead of a big one has a material that was changed at any step" {
  set_time_limit(120s)
  var start = Trial.of_air(at(40, 8, 1), [:unlimited, :unlimited, :unlimited])
  start.make_room_for_a_slab(30)
  start.rebuild_the_slab()
  start.fill(at(1, 5, 0), at(38, 5, 0), stone)
  start.fill(at(1, 6, 0), at(38, 6, 0), wood)
  x = each(1, 20, 38)
  while start.last_fall.is_empty() {
    var trial = copy start
    trial.place(at(x, 5, 0), sand)
    while trial.last_fall.is_empty() {
      trial.rebuild_the_slab()
      trial.follow(trial.world.step(50))
    }

    start.rebuild_the_slab()
    start.follow(start.world.step(50))
  }
}

test "a preview has the materials of a fall at any moment of its landing" {
  var trial = Trial.of_air(at(3, 140, 2), [:unlimited, :unlimited, :unlimited])
  trial.fill(at(1, 0, 0), at(1, 29, 0), stone)
  trial.settle()
  for n in 0..60 {
    trial.place(at(n % 3, 120 + n / 6, n / 3 % 2), Material(n * n / 7 % 3))
  }

  while trial.last_fall.is_empty() { trial.follow(trial.world.step(1)) }

  // The slab is on the post now, and would fall again without its top.
  var edited = copy trial
  edited.dig(at(1, 29, 0))
  while not trial.world.is_settled() {
    expect_piece(
      foreseen(trial.world.preview([put(at(1, 29, 0), none)])),
      1,
      Map.of(edited.model.loose().keys(), block => (block, edited.model.blocks[block])),
    )
    trial.follow(trial.world.step(1))
  }
}
