// A fall from its plan to its landing, which moves its blocks a column at a time. The main stages
// and the express lane each have one.
//
// A fall counts as having happened from the moment that its pieces are released. Until a column has
// been rewritten, a read looks up where its block is still stored, and an edit rewrites it first.
import ./anchors { Anchors }
import ./blocks { have_same_counts }
import ./cells { Cells }
import ./drops { PieceId }
import ./fall { Fall, stop }
import ./grid { Cell, Grid, Patch, Row, units_to_pass }
import ./ledger { untracked }
import ./materials { Material }
import ./piece { Piece, Position }
import ./regions { Region }
import ./sketch { Sketch }
import ./words { lowest_bit }

pub type Descent { pub fall: Fall, landing: Landing? = none }

type Landing {
  landed_members: Size = 0,

  bounds: Region,  // Of the pieces, before they fall.

  // The layers that the pieces are in, including both.
  low_layer: u16,
  high_layer: u16,
  longest_drop: u16,

  // Most of what a game reads after a big collapse is in its largest piece.
  largest: PieceId,
  largest_drop: u16,
}

fn Landing.new(fall: Fall, pieces: [Piece]) -> Landing {
  var bounds = Region { low: pieces[0].low, high: pieces[0].high }, longest_drop = 0
  for piece in pieces {
    bounds = bounds.around(Region { low: piece.low, high: piece.high })
    longest_drop = max(longest_drop, piece.drop)
  }

  Landing {
    bounds,
    low_layer: u16(bounds.low.y >> 6),
    high_layer: u16(bounds.high.y >> 6),
    longest_drop: u16(longest_drop),
    largest: fall.largest,
    largest_drop: u16(fall.drops.of(fall.largest)),
  }
}

pub fn Descent.new(grid: Grid) -> Descent { Descent { fall: Fall(grid) } }

pub inline fn Descent.is_landing(self) -> Bool { @landing is not none }

pub inline fn Descent.is_being_planned(self) -> Bool { @fall.has_begun() and not @is_landing() }

// Hands over the pieces, of which there may be none, and starts to land them.
pub inline fn Descent.release(edit self) -> List<Piece> {
  proved require @fall.is_planned()

  var pieces = @fall.release()
  if not @fall.has_begun() { return pieces }

  pieces.retain(piece => piece.block_count > 0)
  if pieces.is_empty() { @fall.clear() } else { @landing = Landing(@fall, pieces) }
  pieces
}

// This has to be called before a column is edited from low to high.
pub inline fn Descent.warn(
  edit self,
  edit cells: Cells,
  column: Cell,
  low: Int,
  high: Int,
  is_building: Bool,
  edit anchors: Anchors,
) {
  if @landing is some(landing) {
    landing.land_column(edit @fall, edit cells, column, edit anchors)
  } else if @fall.has_begun() {
    @fall.warn(cells.grid, column, low, high, is_building)
  }
}

// Reads a block as it will be once the fall has landed.
pub inline fn Descent.get(self, cells: Cells, column: Cell, y: Int) -> Material? {
  landing = @landing else return cells.get(column, y)
  from = y + landing.largest_drop
  if from < cells.grid.height {
    cell = cells.grid.cell_in(column, from >> 6)
    if @fall.owners.find(cell, u64(1) << (from & 63)) is some((owner, _))
        and owner == landing.largest {
      return cells.material(cell, from & 63)
    }
  }

  cells.get(column, try @stored_height(cells.grid, column, y))
}

// Where the block that's seen at some height is still stored, or none if that place is being left.
pub inline fn Descent.stored_height(self, grid: Grid, column: Cell, y: Int) -> Int? {
  if @landing is some(landing) { landing.stored_height(@fall, grid, column, y) } else { y }
}

fn Landing.stored_height(self, fall: Fall, grid: Grid, column: Cell, y: Int) -> Int? {
  var stored: Int? = y
  for layer in max(Int(@low_layer), y >> 6)..=min(Int(@high_layer), (y + @longest_drop) >> 6) {
    fall.owners.each(grid.cell_in(column, layer), (owner, bits) => {
      if owner == stop { return }
      from = y + fall.drops.of(owner)
      if from >> 6 == layer and words.has(bits, from & 63) {
        stored = from
      } else if stored == y and y >> 6 == layer and words.has(bits, y & 63) {
        stored = none
      }
    })
  }

  stored
}

// Lands a cell's column and those beside it, if they may have blocks to land at about the cell's
// height or lower. Returns what that cost.
pub fn Descent.land_around(
  edit self,
  edit cells: Cells,
  cell: Cell,
  edit anchors: Anchors,
) -> Size {
  claim have_same_counts(old cells.blocks, cells.blocks)

  landing = @landing else return 0
  grid = cells.grid
  middle = grid.column_of(cell)
  if not landing.is_near(grid, middle) { return 0 }

  top = min(
    Int(landing.high_layer),
    grid.layer_of(cell) + 1 + Int(landing.longest_drop).ceil_div(64),
  )
  var cost: Size = 0
  for offset in [0, -1, 1, -grid.width - 1, grid.width + 1] {
    column = Cell(middle + offset)
    var layer = Int(landing.low_layer)
    while layer <= top and @fall.in_pieces(grid.cell_in(column, layer)) == 0 { layer += 1 }
    cost += units_to_pass(layer - landing.low_layer)
    if layer <= top {
      cost += landing.land_column(edit @fall, edit cells, column, edit anchors)
    }
  }

  cost
}

// Whether a column is within the pieces' bounds, or beside them.
inline fn Landing.is_near(self, grid: Grid, column: Cell) -> Bool {
  (x, z) = grid.place_of(column)
  place = Position { x, y: @bounds.low.y, z }
  @bounds.meets(Region { low: place, high: place })
}

// Whether a cell, or one that touches it or is under those, may have blocks leave or arrive.
pub inline fn Descent.may_change_around(self, grid: Grid, cell: Cell) -> Bool {
  @landing is some(landing)
    and landing.is_near(grid, grid.column_of(cell))
    and grid.layer_of(cell) + 1 >= (landing.bounds.low.y - landing.longest_drop) >> 6
}

// Draws a column as it will be once it has landed, and returns what that cost.
pub fn Descent.draw(self, edit sketch: Sketch, column: Cell) -> Size {
  landing = @landing else return 0
  grid = sketch.cells.grid
  var arrivals = List<(Patch, Material)>(), moved: Size = 0
  for layer in Int(landing.low_layer)..=landing.high_layer {
    cell = grid.cell_in(column, layer)
    if @fall.in_pieces(cell) == 0 { continue }

    @fall.owners.each(cell, (piece, bits) => {
      var rest = if piece == stop { 0 } else { bits }
      while rest != 0 {
        (material, alike) = sketch.lowest_alike(cell, rest)
        for part in grid.lowered(cell, alike, @fall.drops.of(piece)) {
          if part.bits != 0 { arrivals.push((part, material)) }
        }

        rest &= ~alike
      }
    })

    sketch.fill(cell, @fall.in_pieces(cell), none)
    moved += 1
  }

  for (part, material) in arrivals { sketch.fill(part.cell, part.bits, material) }

  // Each material is drawn by itself, in one part or two.
  max(moved, arrivals.size / 2)
    + units_to_pass(Int(landing.high_layer) - landing.low_layer + 1 - moved)
}

// Works until everything has landed, or until the fuel is gone.
pub simd fn Descent.land(edit self, edit cells: Cells, edit fuel: Int, edit anchors: Anchors) {
  claim have_same_counts(old cells.blocks, cells.blocks)
  claim fuel <= old fuel and units_done() <= max(old fuel, 0) - max(fuel, 0)

  edit landing = @landing else return
  while fuel > 0 and landing.landed_members < @fall.members.size {
    invariant fuel <= old fuel and units_done() <= max(old fuel, 0) - max(fuel, 0)

    row = @fall.members[landing.landed_members]
    fuel -= max(landing.land_row(edit @fall, edit cells, row, edit anchors), 1)
    landing.landed_members += 1
  }

  if landing.landed_members < @fall.members.size { return }
  @landing = none
  @fall.clear()
}

// How many units of landing a call has done. Each is a row of columns.
pub spec fn units_done() -> Int { Landing.land_row.calls.size }

// Lands the columns of one of a fall's members, and returns what that cost.
inline fn Landing.land_row(
  self,
  edit fall: Fall,
  edit cells: Cells,
  row: Row,
  edit anchors: Anchors,
) -> Int {
  claim have_same_counts(old cells.blocks, cells.blocks)

  var cost = 0
  column = cells.grid.column_of(row.first)
  for n in 0..row.length() {
    // A tall column has many members, and the first of them lands it all.
    if fall.owners.find(Cell(row.first + n), row.bits) is not none {
      cost += @land_column(edit fall, edit cells, Cell(column + n), edit anchors)
    }
  }

  cost
}

// Moves whatever is left to move in a column, from the bottom up so that each run has room.
// Returns what that cost: a unit for each cell that moved, and some for those that it passed over.
inline fn Landing.land_column(
  self,
  edit fall: Fall,
  edit cells: Cells,
  column: Cell,
  edit anchors: Anchors,
) -> ignorable Int {
  claim have_same_counts(old cells.blocks, cells.blocks)

  var moved = 0, passed: Size = 0, last_top = -1
  for layer in Int(@low_layer)..=@high_layer {
    cell = cells.grid.cell_in(column, layer)
    var leaving = fall.in_pieces(cell)
    if leaving == 0 {
      passed += 1
      continue
    }

    while fall.owners.find(cell, lowest_bit(leaving)) is some((piece, own)) {
      // A piece's runs move together, as far up as the next block that's not its own.
      others = cells.solid(cell) & ~own & ~(lowest_bit(leaving) - 1)
      moving = leaving & (lowest_bit(others) -% 1)
      leaving &= ~moving
      drop = fall.drops.of(piece)
      bottom = layer * 64 + moving.trailing_zeros()

      // A run that goes on from the cell below follows in its wake.
      if bottom != last_top {
        if not is_clear(cells, column, bottom - drop, bottom - 1) {
          panic("a run fell through a block")
        }

        passed += drop >> 6
      }

      if not cells.has_room(cell, moving, drop) { panic("a run landed in a block") }

      last_top = layer * 64 + moving.bit_width()
      cells.lower(cell, moving, drop)
      for part in cells.grid.lowered(cell, moving, drop) {
        if part.bits != 0 { anchors.add_change(part.cell, untracked) }
      }
    }

    fall.owners.forget(cell)
    moved += 1
  }

  moved + units_to_pass(passed)
}

// Whether a column has only air from low to high, including both.
inline fn is_clear(cells: Cells, column: Cell, low: Int, high: Int) -> Bool {
  for layer in (low >> 6)..=(high >> 6) {
    if (cells.solid(cells.grid.cell_in(column, layer)) & words.in_layer(layer, low, high)) != 0 {
      return false
    }
  }

  true
}
