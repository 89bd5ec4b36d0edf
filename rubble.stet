// A voxel world that finds which parts of a structure have lost their support, cuts them loose and
// works out where they land.

pub module

import ./src/bits { span }
import ./src/blocks { Blocks, max_materials }
import ./src/collapse { Collapse }
import ./src/piece
import ./src/layout { Column, Layout, Side, max_blocks, max_side }

pub type Material = blocks.Material
pub type Reach = blocks.Reach
pub type Position = piece.Position
pub type Piece = piece.Piece
pub type Mask = piece.Mask

pub fn at(x: Int, y: Int, z: Int) -> Position { Position { x, y, z } }

pub type SetupError = bad_size | bad_material_count
pub type EditError = outside(Position) | unknown_material(Material)

SetupError is Shown {
  fn text(self) -> Text {
    match self {
      :bad_size => "a world is 1 to {max_side} blocks each way, and at most {max_blocks} in all"
      :bad_material_count => "a world has 1 to {max_materials} materials"
    }
  }
}

EditError is Shown {
  fn text(self) -> Text {
    match self {
      :outside(position) => "({position.x}, {position.y}, {position.z}) is outside the world"
      :unknown_material(material) => "the world has no material {material}"
    }
  }
}

// About a millisecond of work.
pub const frame_budget = 10_000

pub type World { layout: Layout, blocks: Blocks, collapse: Collapse }

// Makes a world of air. Material n has the reach `reaches[n]`.
pub fn World.new(width: Int, height: Int, depth: Int, reaches: [Reach]) -> World fails SetupError {
  layout = layout_of(width, height, depth) else fail :bad_size
  if not 1 <= reaches.size <= max_materials { fail :bad_material_count }

  World { layout, blocks: Blocks(layout, reaches), collapse: Collapse(layout) }
}

fn layout_of(width: Int, height: Int, depth: Int) -> Layout? {
  found = Layout {
    width: try Side.of(width),
    height: try Side.of(height),
    depth: try Side.of(depth),
  }

  if width * height * depth <= max_blocks { found } else { none }
}

pub fn World.contains(self, position: Position) -> Bool {
  0 <= position.x < @layout.width
    and 0 <= position.y < @layout.height
    and 0 <= position.z < @layout.depth
}

// Returns none for air, and for anywhere outside the world.
pub fn World.get(self, position: Position) -> Material? {
  if not @contains(position) { return none }
  column = @layout.column_at(position.x, position.z)
  @blocks.get(column, try @collapse.stored_height(column, position.y))
}

// Counts a material's blocks, by looking through the whole world.
pub fn World.count(self, material: Material) -> Int {
  if not @blocks.has_material(material) { return 0 }

  var total = 0
  for column in 0..@layout.column_count() { total += @blocks.count(Column(column), material) }
  total
}

// Puts a block in place of whatever was there.
pub fn World.place(edit self, position: Position, material: Material) fails EditError {
  @fill(position, position, material)
}

// Removes a block, and returns its material, or none if there was only air.
pub fn World.dig(edit self, position: Position) -> ignorable Material? fails EditError {
  material = @get(position)
  @fill(position, position, none)
  material
}

// Fills a box with a material, or with air for none. The box includes the two opposite corners,
// which may come in any order. If it fails, nothing has changed.
pub fn World.fill(edit self, from: Position, to: Position, material: Material?) fails EditError {
  if not @contains(from) { fail :outside(from) }
  if not @contains(to) { fail :outside(to) }
  if material is some(solid) and not @blocks.has_material(solid) { fail :unknown_material(solid) }

  heights = span(min(from.y, to.y), max(from.y, to.y) + 1)
  for z in min(from.z, to.z)..=max(from.z, to.z) {
    for x in min(from.x, to.x)..=max(from.x, to.x) {
      column = @layout.column_at(x, z)
      @collapse.prepare_edit(edit @blocks, column, heights)
      @blocks.fill(column, heights, material)
    }
  }
}

// Whether everything is known to be supported, so that there's no work left to do.
pub fn World.is_settled(self) -> Bool { @collapse.is_idle() }

// Does one frame's work, and returns the pieces of the next fall if that has been decided. They
// start together and fall at one speed, and the world already shows them where they land.
//
// A unit of the budget is about one visit to a stack of blocks. A call stops early at a fall, so
// that the caller can read the pieces' materials before anything moves again. It goes over its
// budget only if edits have spoiled the collapse that it's working on: each time, the budget counts
// double until that collapse is decided.
pub fn World.step(edit self, budget: Int = frame_budget) -> List<Piece> {
  require budget >= 0

  for _ in 0..budget {
    for _ in 0..@collapse.pace {
      if @is_settled() { return [] }
      if @collapse.advance(edit @blocks) is some(pieces) { return pieces }
    }
  }

  []
}

// Does all of the work that's left, and returns the pieces of each fall, in order.
pub fn World.settle(edit self) -> ignorable List<List<Piece>> {
  var falls = List<List<Piece>>()
  while not @is_settled() {
    pieces = @step()
    if not pieces.is_empty() { falls.push(pieces) }
  }

  falls
}
