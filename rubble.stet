// A voxel world that finds which parts of a structure have lost their support, cuts them loose and
// works out where they land.

pub module

import ./src/blocks { count_in, have_same_counts }
import ./src/cells { Cells }
import ./src/collapse { Collapse }
import ./src/descent
import ./src/grid { Cell, Grid, Row, Side, max_blocks, max_side }
import ./src/materials { max_materials }
import ./src/piece
import ./src/preview
import ./src/regions { Region }
import ./src/words

pub type Material = materials.Material
pub type Reach = materials.Reach
pub type Position = piece.Position
pub type Piece = piece.Piece
pub type Mask = piece.Mask
pub type Block = piece.Block
pub type Edit = preview.Edit
pub type Preview = preview.Preview

pub fn at(x: Int, y: Int, z: Int) -> Position { Position { x, y, z } }

pub type SetupError = bad_size | bad_material_count
pub type EditError = outside(Position) | unknown_material(Material)

SetupError is Shown {
  fn text(self) -> Text {
    match self {
      :bad_size => "a world is 1 to {max_side} blocks each way, and at most {max_blocks} in all"
      :bad_material_count => "a world has 1 to {max_materials} materials"
    }
  }
}

EditError is Shown {
  fn text(self) -> Text {
    match self {
      :outside(position) => "({position.x}, {position.y}, {position.z}) is outside the world"
      :unknown_material(material) => "the world has no material {material}"
    }
  }
}

// Usually a few tenths of a millisecond of work.
pub const frame_budget = 10_000

pub type World { cells: Cells, collapse: Collapse }

// Makes a world of air. Material n has the reach `reaches[n]`.
pub fn World.new(width: Int, height: Int, depth: Int, reaches: [Reach]) -> World fails SetupError {
  grid = grid_of(width, height, depth) else fail :bad_size
  if not 1 <= reaches.size <= max_materials { fail :bad_material_count }

  World { cells: Cells(grid, reaches), collapse: Collapse(grid) }
}

fn grid_of(width: Int, height: Int, depth: Int) -> Grid? {
  (x, y, z) = (try Side.of(width), try Side.of(height), try Side.of(depth))
  if x * y * z <= max_blocks { Grid(x, y, z) } else { none }
}

pub inline fn World.contains(self, position: Position) -> Bool {
  @cells.grid.contains(position.x, position.y, position.z)
}

// Returns none for air, and for anywhere outside the world.
pub inline fn World.get(self, position: Position) -> Material? {
  if not @contains(position) { return none }
  @collapse.get(@cells, @cells.grid.column_at(position.x, position.z), position.y)
}

// Counts a material's blocks, by looking through the whole world.
pub fn World.count(self, material: Material) -> Int {
  claim result == count_in(@cells.blocks, material)

  if @cells.has_material(material) { @cells.count(material) } else { 0 }
}

// Puts a block in place of whatever was there.
pub fn World.place(edit self, position: Position, material: Material) fails EditError {
  if not @contains(position) { fail :outside(position) }
  if not @cells.has_material(material) { fail :unknown_material(material) }

  column = @cells.grid.column_at(position.x, position.z)
  @collapse.prefetch(@cells, column, position.y)
  @collapse.edit_block(edit @cells, column, position.y, material)
}

// Removes a block, and returns its material, or none if there was only air.
pub fn World.dig(edit self, position: Position) -> ignorable Material? fails EditError {
  if not @contains(position) { fail :outside(position) }

  column = @cells.grid.column_at(position.x, position.z)
  @collapse.prefetch(@cells, column, position.y)
  material = try @collapse.get(@cells, column, position.y)
  @collapse.edit_block(edit @cells, column, position.y, none)
  material
}

// Fills a box with a material, or with air for none. The box includes the two opposite corners,
// which may come in any order. If it fails, nothing has changed.
pub fn World.fill(edit self, from: Position, to: Position, material: Material?) fails EditError {
  @check(Edit { from, to, material })

  grid = @cells.grid
  Region { low, high } = Region.between(from, to)
  for z in low.z..=high.z {
    (first, last) = (grid.column_at(low.x, z), grid.column_at(high.x, z))
    if @collapse.has_fall() {
      for column in first..=last {
        @collapse.warn_fall(edit @cells, Cell(column), low.y, high.y, material is not none)
      }
    }

    for layer in (low.y >> 6)..=(high.y >> 6) {
      bits = words.in_layer(layer, low.y, high.y)
      row = Row { first: grid.cell_in(first, layer), last: grid.cell_in(last, layer), bits }
      @collapse.fill_row(edit @cells, row, material)
    }
  }
}

inline fn World.check(self, change: Edit) fails EditError {
  Edit { from, to, material } = change
  if not @contains(from) { fail :outside(from) }
  if not @contains(to) { fail :outside(to) }
  if material is some(solid) and not @cells.has_material(solid) { fail :unknown_material(solid) }
}

// Says what would fall if some edits were made in order, and changes nothing. It fails as `fill`
// would for the first edit that's refused. The budget is in a step's units, and is never doubled.
pub fn World.preview(self, edits: [Edit], budget: Int = frame_budget) -> Preview fails EditError {
  require budget >= 0
  claim preview.units_done() <= budget
  claim fails == edits.any(change => {
    not @contains(change.from)
      or not @contains(change.to)
      or (change.material is some(solid) and not @cells.has_material(solid))
  })

  for change in edits { @check(change) }
  preview.answer(@cells, @collapse, edits, budget)
}

// Whether everything is known to be supported, so that there's no work left to do.
pub fn World.is_settled(self) -> Bool { @collapse.is_idle() }

// Does one frame's work, and returns the pieces of the next fall if that has been decided. They
// start together and fall at one speed, and the world already shows them where they land.
//
// A unit of the budget is about one visit to 64 blocks of a column, or a look through 512 blocks of
// air, and a short row of columns that has been started is finished. A call stops early at a fall.
// It goes further over its budget only if edits have spoiled the collapse that it's working on:
// each time, the budget counts double until that is decided.
//
// While big work takes many steps, up to half of what the edits leave of the budget goes on
// releasing small collapses ahead of it.
pub fn World.step(edit self, budget: Int = frame_budget) -> List<Piece> {
  require budget >= 0
  claim collapse.units_done() <= max(budget * (old @collapse).pace(), 0)
  claim descent.units_done() <= budget
  claim have_same_counts(old @cells.blocks, @cells.blocks)

  @collapse.step(edit @cells, budget, may_overtake: true)
}

// Does all of the work that's left, and returns the pieces of each fall, in order. Each of them has
// everything that's loose by then.
pub fn World.settle(edit self) -> ignorable List<List<Piece>> {
  claim @is_settled()
  claim have_same_counts(old @cells.blocks, @cells.blocks)

  var falls = List<List<Piece>>()
  while not @is_settled() {
    pieces = @collapse.step(edit @cells, frame_budget, may_overtake: false)
    if not pieces.is_empty() { falls.push(pieces) }
  }

  falls
}
