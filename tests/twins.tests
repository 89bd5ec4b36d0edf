// A world and its model, which get the same random edits.
import random { Rng }
import rubble { Material, Piece, Position, Reach, World, at }
import ./model { Drop, Model, lowered, pieces_of }

pub type Twins {
  pub world: World,
  pub model: Model,
  pub rng: Rng,
  size: Position,
  floor: Int,  // Building goes on above this height, on pillars.
}

// One world in four is built around y = 64, where a column's first word ends.
pub fn Twins.new(seed: u32) -> Twins {
  var rng = random.new(seed)
  floor = if rng.chance(0.25) { 60 } else { rng.below(3) }
  size = at(rng.between(3, 12), floor + rng.between(2, 8), rng.between(1, 3))
  reaches = List.filled_by(rng.between(1, 5), _ => {
    if rng.chance(0.35) { Reach.unlimited } else { :blocks(u16(rng.below(6))) }
  })

  world = World(size.x, size.y, size.z, reaches)
  var twins = Twins { world, model: Model { reaches }, rng, size, floor }
  for _ in 0..twins.rng.between(1, 3) { twins.add_pillar() }
  for _ in 0..twins.rng.below(24) { twins.add_beam() }
  twins
}

fn Twins.fill(edit self, from: Position, to: Position, material: Material?) {
  @world.fill(from, to, material)
  for x in from.x..=to.x {
    for y in from.y..=to.y {
      for z in from.z..=to.z {
        if material is some(solid) {
          @model.blocks[at(x, y, z)] = solid
        } else {
          @model.blocks.swap_remove(at(x, y, z))
        }
      }
    }
  }
}

fn Twins.any_material(edit self) -> Material { Material(@rng.below(@model.reaches.size)) }

fn Twins.anywhere(edit self) -> Position {
  at(@rng.below(@size.x), @rng.between(@floor, @size.y - 1), @rng.below(@size.z))
}

// Most edits start from a block, so that structures grow and get cut.
fn Twins.near_a_block(edit self) -> Position {
  high = @model.blocks.keys().filter(block => block.y >= @floor)
  if @rng.chance(0.15) { @anywhere() } else { @rng.choice(high) else @anywhere() }
}

fn Twins.add_pillar(edit self) {
  top = @anywhere()
  @fill(Position { ..top, y: 0 }, top, @any_material())
}

fn Twins.fill_line(edit self, material: Material?) {
  (from, far) = (@near_a_block(), @anywhere())
  to = match @rng.below(4) {
    0 => Position { ..from, y: far.y }
    1 => Position { ..from, z: far.z }
    else => Position { ..from, x: far.x }
  }

  low = at(min(from.x, to.x), min(from.y, to.y), min(from.z, to.z))
  @fill(low, at(max(from.x, to.x), max(from.y, to.y), max(from.z, to.z)), material)
}

fn Twins.add_beam(edit self) { @fill_line(@any_material()) }

pub fn Twins.edit_at_random(edit self) {
  block = @near_a_block()
  match @rng.below(12) {
    0 => @add_pillar()
    1..=4 => @add_beam()
    5 => @fill_line(none)
    6 => @fill(block, block, @any_material())
    else => @fill(block, block, none)
  }
}

// Checks that a fall has just the pieces that the model had loose, and then makes it there too.
pub fn Twins.follow(edit self, pieces: [Piece]) {
  blocks = pieces.map(piece => Set.of(piece.positions()))
  expected = if pieces.is_empty() { [] } else { pieces_of(@model.loose()) }
  expect pieces.size == expected.size
  for n, piece in pieces {
    expect expected.has(blocks[n]) and blocks.find(blocks[n]) == n
    expect_described(piece)
  }

  drops = @model.drops(blocks)
  expect pieces.map(piece => piece.drop) == drops.map(drop => drop.distance)
  expect_no_overlap(@model, drops)
  @model.apply(drops)
}

fn expect_described(piece: Piece) {
  blocks = piece.positions()
  expect piece.drop >= 1 and piece.block_count == blocks.size
  expect piece.masks.all(mask => mask.bits != 0 and mask.y % 64 == 0)
  expect Set.of(piece.masks.map(mask => (mask.x, mask.y, mask.z))).size == piece.masks.size
  (xs, ys, zs) = (blocks.map(p => p.x), blocks.map(p => p.y), blocks.map(p => p.z))
  expect xs.min() == piece.low.x and ys.min() == piece.low.y and zs.min() == piece.low.z
  expect xs.max() == piece.high.x and ys.max() == piece.high.y and zs.max() == piece.high.z
}

// At no moment of the fall are two blocks in one place, or one underground.
fn expect_no_overlap(model: Model, drops: [Drop]) {
  fixed = Set.of(model.blocks.keys().filter(block => not drops.any(drop => drop.blocks.has(block))))
  for time in 0..=(drops.map(drop => drop.distance).max() else 0) {
    var taken = Set<Position>()
    for drop in drops {
      for block in drop.blocks {
        now = lowered(block, min(time, drop.distance))
        expect now.y >= 0 and not fixed.has(now) and not taken.has(now)
        taken.add(now)
      }
    }
  }
}

// Equal counts mean that the world has no blocks beyond the model's.
pub fn Twins.expect_alike(self) {
  expect @model.blocks.all((block, material) => @world.get(block) == material)
  for material in 0..@model.reaches.size {
    expect @world.count(Material(material)) == @model.blocks.count((_, each) => each == material)
  }
}
