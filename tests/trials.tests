// A trial is a world and its model, which get the same random edits.
import random { Rng }
import rubble { Edit, Material, Piece, Position, Reach, World, at }
import ./model { Drop, Model, lowered, pieces_of }

pub type Trial {
  pub world: World,
  pub model: Model,
  pub rng: Rng,
  size: Position,
  heights: List<Int>,       // Building goes on at these, on pillars.
  has_boxes: Bool = false,  // Whether whole slabs and walls are built and dug, as well as lines.
  slab_side: Int = 0,
  pub readonly last_fall: List<Drop> = [],
  question: List<Edit>? = none,  // While one is being made up, edits go here and not to the world.
}

// One world in four is built around y = 64, where a column's first word ends.
pub fn Trial.new(seed: u32) -> Trial {
  var rng = random.new(seed)
  floor = if rng.chance(0.25) { 60 } else { rng.below(3) }
  size = at(rng.between(3, 12), floor + rng.between(2, 8), rng.between(1, 3))
  reaches = List.filled_by(rng.between(1, 5), _ => {
    if rng.chance(0.35) { Reach.unlimited } else { :blocks(u16(rng.below(6))) }
  })

  var trial = Trial.empty(size, reaches, rng, from_to(floor, size.y - 1))
  trial.build(trial.rng.between(1, 3), trial.rng.below(24))
  trial
}

// Slabs and walls make rows of identical cells, which may be longer than a worklist's page.
pub fn Trial.wide(seed: u32) -> Trial {
  var rng = random.new(seed)
  floor = if rng.chance(0.25) { 61 } else { rng.below(3) }
  width = if rng.chance(0.3) { rng.between(66, 140) } else { rng.between(6, 40) }
  size = at(width, floor + rng.between(3, 6), rng.between(2, 3 + 150 / width))
  var trial = Trial.empty(size, many_reaches(edit rng), rng, from_to(floor, size.y - 1))
  trial.has_boxes = true
  trial.build(trial.rng.between(1, 5), trial.rng.below(12))
  trial
}

// Storeys are up to five layers of cells apart, and half of them are where two layers meet.
pub fn Trial.tall(seed: u32) -> Trial {
  var rng = random.new(seed), heights = List<Int>()
  size = at(rng.between(3, 8), rng.between(140, 330), rng.between(1, 2))
  for _ in 0..rng.between(2, 4) {
    floor = if rng.chance(0.5) {
      62 + 64 * rng.below(size.y / 64 - 1)
    } else {
      rng.below(size.y - 4)
    }

    heights.extend(from_to(floor, floor + 3))
  }

  var trial = Trial.empty(size, many_reaches(edit rng), rng, heights + [0, size.y - 1])
  trial.build(trial.rng.between(1, 2), trial.rng.below(16))
  trial
}

// Half of these are small, and the rest are wide or tall.
pub fn Trial.of_any_size(seed: u32) -> Trial {
  match seed % 4 {
    0..=1 => Trial(seed)
    2 => Trial.wide(seed)
    else => Trial.tall(seed)
  }
}

// Up to 300 materials, of which the first few get used most. A few reaches are far beyond any
// world.
fn many_reaches(edit rng: Rng) -> List<Reach> {
  List.filled_by(if rng.chance(0.3) { rng.between(6, 300) } else { rng.between(2, 5) }, _ => {
    match rng.below(10) {
      0..=3 => Reach.unlimited
      4..=6 => :blocks(u16(rng.below(6)))
      7..=8 => :blocks(u16(rng.between(6, 70)))
      else => :blocks(u16(65_535 - rng.below(2) * rng.below(65_000)))
    }
  })
}

fn from_to(low: Int, high: Int) -> List<Int> { List.filled_by(high - low + 1, n => low + n) }

fn Trial.empty(size: Position, reaches: [Reach], rng: Rng, heights: [Int]) -> Trial {
  world = World(size.x, size.y, size.z, reaches)
  Trial { world, model: Model { reaches }, rng, size, heights }
}

fn Trial.build(edit self, pillars: Int, beams: Int) {
  for _ in 0..pillars { @add_pillar() }
  for _ in 0..beams { @add_beam() }
}

pub fn Trial.of_air(size: Position, reaches: [Reach]) -> Trial {
  Trial.empty(size, reaches, random.new(0), from_to(0, size.y - 1))
}

// Starts from a world that has been built by hand.
pub fn Trial.of(take world: World, size: Position, reaches: [Reach]) -> Trial {
  var model = Model { reaches }
  for n in 0..size.x * size.y * size.z {
    block = at(n % size.x, n / size.x % size.y, n / size.x / size.y)
    if world.get(block) is some(material) { model.blocks[block] = material }
  }

  Trial { world, model, rng: random.new(0), size, heights: from_to(0, size.y - 1) }
}

// Moves the blocks to a world that has room beside them for a slab, of a material of its own. The
// model knows nothing of that, and it's only there to keep the world busy.
pub fn Trial.make_room_for_a_slab(edit self, side: Int) {
  @world = World(max(@size.x, side), @size.y + 2, @size.z + 1 + side, @model.reaches + [:unlimited])
  for block, material in @model.blocks { @world.place(block, material) }
  @slab_side = side
}

// Builds the slab afresh, so that it's doomed.
pub fn Trial.rebuild_the_slab(edit self) {
  (near, far) = (at(0, 0, @size.z + 1), at(@slab_side - 1, 2, @size.z + @slab_side))
  @world.fill(near, far, none)
  @world.fill(Position { ..near, y: 2 }, far, Material(@model.reaches.size))
}

// Builds or digs a post under the slab.
pub fn Trial.toggle_the_slabs_post(edit self) {
  post = at(0, 1, @size.z + 1)
  material: Material? = if @world.get(post) is none { Material(@model.reaches.size) } else { none }
  @world.fill(lowered(post, 1), post, material)
}

fn Trial.without_the_slab(self, pieces: [Piece]) -> List<Piece> {
  pieces.filter(piece => piece.low.z < @size.z)
}

pub fn Trial.place(edit self, block: Position, material: Material) {
  if @question is not none { return @fill(block, block, material) }
  @world.place(block, material)
  @model.blocks[block] = material
}

pub fn Trial.dig(edit self, block: Position) {
  if @question is not none { return @fill(block, block, none) }
  expect @world.dig(block) == @model.blocks.swap_remove(block)
}

pub fn Trial.fill(edit self, from: Position, to: Position, material: Material?) {
  if edit @question is some(edits) {
    edits.push(Edit { from, to, material })
  } else {
    @world.fill(from, to, material)
  }

  for x in from.x..=to.x {
    for y in from.y..=to.y {
      for z in from.z..=to.z {
        if material is some(solid) {
          @model.blocks[at(x, y, z)] = solid
        } else {
          @model.blocks.swap_remove(at(x, y, z))
        }
      }
    }
  }
}

fn Trial.any_material(edit self) -> Material {
  Material(
    @rng.below(if @rng.chance(0.5) { min(@model.reaches.size, 5) } else { @model.reaches.size })
  )
}

fn Trial.anywhere(edit self) -> Position {
  at(@rng.below(@size.x), @heights[@rng.below(@heights.size)], @rng.below(@size.z))
}

// Most edits start from a block, so that structures grow and get cut.
fn Trial.near_a_block(edit self) -> Position {
  high = @model.blocks.keys().filter(block => @heights.has(block.y))
  if @rng.chance(0.15) { @anywhere() } else { @rng.choice(high) else @anywhere() }
}

fn Trial.add_pillar(edit self) {
  top = @anywhere()
  @fill(Position { ..top, y: 0 }, top, @any_material())
}

fn Trial.fill_shape(edit self, material: Material?) {
  (from, far) = (@near_a_block(), @anywhere())
  to = match @rng.below(if @has_boxes { 7 } else { 4 }) {
    0 => Position { ..from, y: far.y }
    1 => Position { ..from, z: far.z }
    2..=3 => Position { ..from, x: far.x }
    4..=5 => Position { ..far, y: from.y }
    else => Position { ..far, z: from.z }
  }

  low = at(min(from.x, to.x), min(from.y, to.y), min(from.z, to.z))
  @fill(low, at(max(from.x, to.x), max(from.y, to.y), max(from.z, to.z)), material)
}

fn Trial.add_beam(edit self) { @fill_shape(@any_material()) }

// Builds up from the ground, along one side of a block that overhangs.
fn Trial.add_wall(edit self) {
  overhanging = @model.blocks.keys().filter(p => p.y > 0 and not @model.blocks.has(lowered(p, 1)))
  block = @rng.choice(overhanging) else @anywhere()
  z = (block.z + @rng.below(2) * 2 - 1).clamp(0, @size.z - 1)
  (left, right) = (@rng.between(0, block.x), @rng.between(block.x, @size.x - 1))
  @fill(at(left, 0, z), at(right, block.y, z), @any_material())
}

pub fn Trial.edit_at_random(edit self) {
  block = @near_a_block()
  match @rng.below(if @has_boxes { 17 } else { 14 }) {
    0 => @add_pillar()
    1..=4 => @add_beam()
    5 => @fill_shape(none)
    6 => @fill(block, block, @any_material())
    7..=8 => @place(if @rng.chance(0.5) { block } else { @anywhere() }, @any_material())
    9..=10 => @fill(block, block, none)
    11..=13 => @dig(block)
    else => @add_wall()
  }
}

// Edits one block where that's most likely to upset a fall: in or under a block that's about to
// fall, or else on the way that one has just come down.
pub fn Trial.edit_near_a_fall(edit self) {
  fallen = @last_fall.flat_map(drop => drop.blocks.keys())
  top = @rng.choice(@model.loose().keys()) else @rng.choice(fallen) else return
  block = if @rng.chance(0.3) { top } else { lowered(top, @rng.between(0, top.y)) }
  match @rng.below(6) {
    0 => @fill(block, block, @any_material())
    1 => @fill(block, block, none)
    2..=3 => @place(block, @any_material())
    else => @dig(block)
  }
}

// Makes up a few edits, and returns them with the model as they would leave it.
pub fn Trial.make_up_a_question(edit self) -> (List<Edit>, Model) {
  model = @model
  @question = []
  for _ in 0..@rng.between(1, 4) {
    if @rng.chance(0.15) { @edit_near_a_fall() } else { @edit_at_random() }
  }

  (@question.take() else [], replace(edit @model, model))
}

// Checks a preview's pieces, given the model as the edits would leave it.
pub fn Trial.expect_foreseen(self, pieces: [Piece], edited: Model) {
  (loose_now, expected) = (@model.loose(), pieces_of(edited.loose()))
  blocks = pieces.map(piece => Set.of(piece.positions()))
  for n, piece in pieces {
    expect expected.has(blocks[n]) and blocks.find(blocks[n]) == n
    expect_described(piece)
    expect_made_of(piece, edited)
  }

  expect expected.all(piece => blocks.has(piece) or loose_now.has_all(piece))
  expect pieces.map(piece => piece.drop) == edited.drops(blocks).map(drop => drop.distance)
}

// Settles the world, and checks each fall and what's left standing.
pub fn Trial.settle(edit self) {
  for fall in @world.settle() {
    expect not fall.is_empty() and @without_the_slab(fall).size == pieces_of(@model.loose()).size
    @follow(fall)
  }

  expect @model.loose().is_empty()
  @expect_alike()
}

// Checks that a fall has only whole pieces that the model had loose, and then makes it there too.
pub fn Trial.follow(edit self, fall: [Piece]) {
  pieces = @without_the_slab(fall)
  blocks = pieces.map(piece => Set.of(piece.positions()))
  expected = if pieces.is_empty() { [] } else { pieces_of(@model.loose()) }
  for n, piece in pieces {
    expect expected.has(blocks[n]) and blocks.find(blocks[n]) == n
    expect_described(piece)
    expect_made_of(piece, @model)
  }

  drops = @model.drops(blocks)
  expect pieces.map(piece => piece.drop) == drops.map(drop => drop.distance)
  expect_no_overlap(@model, drops)
  @model.apply(drops)
  if not drops.is_empty() { @last_fall = drops }
}

fn expect_described(piece: Piece) {
  blocks = piece.positions()
  expect piece.drop >= 1 and piece.block_count == blocks.size
  expect piece.masks.all(mask => mask.bits != 0 and mask.y % 64 == 0)
  expect Set.of(piece.masks.map(mask => (mask.x, mask.y, mask.z))).size == piece.masks.size
  (xs, ys, zs) = (blocks.map(p => p.x), blocks.map(p => p.y), blocks.map(p => p.z))
  expect xs.min() == piece.low.x and ys.min() == piece.low.y and zs.min() == piece.low.z
  expect xs.max() == piece.high.x and ys.max() == piece.high.y and zs.max() == piece.high.z
}

// Both ways of asking a piece give the materials that the model has before the fall.
fn expect_made_of(piece: Piece, model: Model) {
  blocks = piece.blocks()
  expect blocks.map(block => block.position) == piece.positions()
  expect blocks.all(block => model.blocks.get(block.position) == block.material)
  for mask in piece.masks {
    for bit in 0..64 {
      is_in_mask = ((mask.bits >> bit) & 1) == 1
      expect piece.material(mask, bit)
        == if is_in_mask { model.blocks.get(at(mask.x, mask.y + bit, mask.z)) } else { none }
    }
  }
}

// At no moment of the fall are two blocks in one place, or one underground.
fn expect_no_overlap(model: Model, drops: [Drop]) {
  fixed = Set.of(model.blocks.keys().filter(block => not drops.any(drop => drop.blocks.has(block))))
  for time in 0..=(drops.map(drop => drop.distance).max() else 0) {
    var taken = Set<Position>()
    for drop in drops {
      for block in drop.blocks {
        now = lowered(block, min(time, drop.distance))
        expect now.y >= 0 and not fixed.has(now) and not taken.has(now)
        taken.add(now)
      }
    }
  }
}

// Equal counts mean that the world stores no blocks beyond the model's. But it goes on storing a
// fall's blocks where they were for a while, so those places are read too.
pub fn Trial.expect_alike(self) {
  expect @model.blocks.all((block, material) => @world.get(block) == material)
  for drop in @last_fall {
    expect drop.blocks.all(block => @world.get(block) == @model.blocks.get(block))
  }

  var counts = List.filled(@model.reaches.size, 0)
  for _, material in @model.blocks { counts[material] += 1 }
  expect List.filled_by(counts.size, material => @world.count(Material(material))) == counts
}
