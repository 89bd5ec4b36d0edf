// What a piece says that it's made of.
import rubble { Edit, Material, Piece, Position, Preview, World, at }

const stone: Material = 0
const wood: Material = 1
const sand: Material = 2

// Two posts, with a bridge between their tops.
fn bridge() -> World {
  var world = World(32, 32, 32, [:unlimited, :blocks(4), :blocks(0)])
  for x in [0, 9] { world.fill(at(x, 0, 0), at(x, 9, 0), stone) }
  world.fill(at(1, 9, 0), at(8, 9, 0), wood)
  expect world.settle().is_empty()
  world
}

// What comes loose when the far post is dug at y = 5.
fn far_end() -> Map<Position, Material> {
  var blocks = Map<Position, Material>()
  for y in 6..=9 { blocks[at(9, y, 0)] = stone }
  for x in 5..=8 { blocks[at(x, 9, 0)] = wood }
  blocks
}

fn put(block: Position, material: Material?) -> Edit { Edit { from: block, to: block, material } }

fn only(pieces: [Piece]) -> Piece {
  expect pieces.size == 1
  pieces[0]
}

fn foreseen(preview: Preview) -> Piece {
  :pieces(pieces) = preview else panic("it can't tell")
  only(pieces)
}

fn expect_piece(piece: Piece, drop: Int, blocks: Map<Position, Material>) {
  expect piece.drop == drop and piece.block_count == blocks.size
  expect piece.blocks().size == blocks.size
  expect Map.of(piece.blocks(), block => (block.position, block.material)) == blocks
}

// The materials of the mask at some x and y, from the bottom up.
fn in_mask(piece: Piece, x: Int, y: Int) -> List<Material> {
  mask = piece.masks.first_where(mask => mask.x == x and mask.y == y) else panic("no such mask")
  List.filled_by(64, bit => piece.material(mask, bit)).filter_map(material => material)
}

test "a piece from a step has its blocks' materials" {
  var world = bridge()
  world.dig(at(9, 5, 0))
  expect_piece(only(world.step()), 1, far_end())
}

// The world is gone once this returns.
fn kept_through_edits_and_falls() -> Piece {
  var world = bridge()
  world.dig(at(9, 5, 0))
  piece = only(world.step())
  world.fill(at(0, 0, 0), at(31, 31, 31), sand)
  world.settle()
  world.fill(at(0, 0, 0), at(31, 31, 31), none)
  world.settle()
  piece
}

test "a piece that's kept has the same materials, whatever becomes of its world" {
  expect_piece(kept_through_edits_and_falls(), 1, far_end())
}

test "each fall from settling has its materials, though a later one moves the same blocks" {
  var world = bridge()
  row = [(at(0, 15, 0), stone), (at(0, 15, 1), sand), (at(0, 15, 2), wood)]
  for (block, material) in row { world.place(block, material) }
  falls = world.settle()
  expect falls.size == 2
  expect_piece(only(falls[0]), 5, Map.of_pairs(row))
  expect_piece(only(falls[1]), 10, Map.of_pairs([(at(0, 10, 1), sand), (at(0, 10, 2), wood)]))
}

test "a preview's piece has the materials that the edits would leave" {
  world = bridge()
  piece = foreseen(world.preview([
    put(at(9, 5, 0), none),
    Edit { from: at(9, 7, 0), to: at(9, 8, 0), material: wood },
    put(at(9, 8, 0), sand),
  ]))

  var blocks = far_end()
  blocks[at(9, 7, 0)] = wood
  blocks[at(9, 8, 0)] = sand
  expect_piece(piece, 1, blocks)
  expect in_mask(piece, 9, 0) == [stone, wood, sand, stone]
  expect world.get(at(9, 7, 0)) == stone and world.get(at(9, 8, 0)) == stone
}

test "a preview's piece has the materials of edits that haven't been followed up" {
  var world = bridge(), blocks = far_end()
  world.dig(at(9, 5, 0))
  world.place(at(9, 6, 0), wood)
  blocks[at(9, 6, 0)] = wood
  blocks[at(9, 10, 0)] = sand
  expect_piece(foreseen(world.preview([put(at(9, 10, 0), sand)])), 1, blocks)
}

test "a block that gets a new material at any moment before its fall has it in the piece" {
  var start = bridge(), blocks = far_end()
  start.dig(at(9, 5, 0))
  expect start.step(1).is_empty()
  blocks[at(9, 7, 0)] = sand
  budget = each(1, rubble.frame_budget)
  loop {
    var world = copy start, fall = List<Piece>()
    world.place(at(9, 7, 0), sand)
    while fall.is_empty() { fall = world.step(budget) }
    expect_piece(only(fall), 1, blocks)
    if not start.step(1).is_empty() { break }
  }
}

test "a column of many materials is one piece, with a mask for each cell" {
  var world = World(4, 200, 4, List.filled(300, rubble.Reach.unlimited))
  for y in 60..=69 { world.place(at(1, y, 1), Material(230 + y)) }
  falls = world.settle()
  expect falls.size == 1
  piece = only(falls[0])
  expect piece.block_count == 10 and piece.drop == 60 and piece.masks.size == 2
  expect in_mask(piece, 1, 0) == [290, 291, 292, 293]
  expect in_mask(piece, 1, 64) == [294, 295, 296, 297, 298, 299]
}
