// Takes the world from an edit back to rest, one small unit of work at a time. The world may be
// read and edited between any two units.
//
// Each stage runs only once those before it have caught up: landing the last fall, then the
// anchors, the levels, and the plan for the next fall. A landing is a change like any other, so
// they go round again until nothing is loose.
//
// That makes everything wait for the largest job. So while those stages are behind, an express lane
// gets up to half of what the edits leave of the budget, to release small collapses ahead of them.
import ./anchors { Anchors }
import ./blocks { have_same_counts }
import ./cells { Cells }
import ./descent { Descent }
import ./express { Express }
import ./fall { Pace }
import ./grid { Cell, Grid, Row }
import ./ledger { Ledger, untracked }
import ./levels { Levels }
import ./materials { Material }
import ./piece { Piece }
import ./scout
import ./sketch { Sketch }
import ./words

pub type Collapse {
  anchors: Anchors,
  levels: Levels,
  descent: Descent,
  express: Express,
  ledger: Ledger = Ledger(),
}

pub fn Collapse.new(grid: Grid) -> Collapse {
  Collapse {
    anchors: Anchors(grid),
    levels: Levels(grid),
    descent: Descent(grid),
    express: Express(grid),
  }
}

pub inline fn Collapse.is_idle(self) -> Bool { @is_caught_up() and not @has_fall() }

inline fn Collapse.is_caught_up(self) -> Bool {
  @anchors.are_exact() and @levels.are_exact() and @descent.fall.is_planned()
}

// The express lane's fall is always the later one.
pub inline fn Collapse.get(self, cells: Cells, column: Cell, y: Int) -> Material? {
  @descent.get(cells, column, try @express.descent.stored_height(cells.grid, column, y))
}

// Makes a sketch show what `get` does in a cell, in those that touch it, and in all that's under
// them. This has to be called before the sketch is read or edited there. Returns what it cost.
pub fn Collapse.draw_around(self, edit sketch: Sketch, cell: Cell) -> Size {
  grid = sketch.cells.grid
  big = @descent
  small = @express.descent
  if not big.may_change_around(grid, cell) and not small.may_change_around(grid, cell) { return 0 }

  var cost: Size = 0
  middle = grid.column_of(cell)
  for offset in [0, -1, 1, -grid.width - 1, grid.width + 1] {
    column = Cell(middle + offset)
    if sketch.landed.has(column) { continue }
    sketch.landed.add(column)
    cost += big.draw(edit sketch, column)
    cost += small.draw(edit sketch, column)
  }

  cost
}

pub inline fn Collapse.has_fall(self) -> Bool { @descent.fall.has_begun() or @express.is_busy() }

// While there's a fall, this has to be called before a column is edited from low to high.
pub fn Collapse.warn_fall(
  edit self,
  edit cells: Cells,
  column: Cell,
  low: Int,
  high: Int,
  is_building: Bool,
) {
  @express.warn(edit cells, column, low, high, is_building, edit @anchors)
  @descent.warn(edit cells, column, low, high, is_building, edit @anchors)
}

// Fills some of a cell's blocks with a material, or with air for none. Returns whether that changed
// anything.
inline fn Collapse.fill(
  edit self,
  edit cells: Cells,
  cell: Cell,
  bits: u64,
  material: Material?,
) -> Bool {
  proved require material is not some(solid) or cells.has_material(solid)
  claim cells.differs_only_at(old cells, cell)

  if material is some(solid) {
    if (bits & ~cells.made_of(cell, solid)) == 0 { return false }
    cells.put(cell, bits, solid)
    @anchors.add_change(cell, @ledger.this_frame)
  } else {
    if (bits & cells.solid(cell)) == 0 { return false }

    // A cell that's left without a note was all loose, and held nothing up.
    cells.remove(cell, bits)
    if cells.is_noted(cell) { @anchors.add_change(cell, @ledger.this_frame) }
  }

  true
}

pub simd fn Collapse.fill_row(edit self, edit cells: Cells, row: Row, material: Material?) {
  proved require material is not some(solid) or cells.has_material(solid)

  var cell = row.first
  while cell <= row.last {
    // Twins that are all loose need nothing but the edit itself. That's how a map is loaded.
    twins = if cells.is_all_loose(cell) {
      cells.count_twins(cell, min(Int(row.last - cell), 63))
    } else {
      0
    }

    if @fill(edit cells, cell, row.bits, material) {
      @express.add_edit(Row { first: cell, last: Cell(cell + twins), bits: row.bits })
    }

    if twins > 0 {
      cells.copy_to_twins(cell, twins)
      if material is not none {
        @anchors.add_changes(cell, words.between(1, twins), @ledger.this_frame)
      }
    }

    cell += Cell(twins + 1)
  }
}

// Starts loading a block that's about to be edited, and what's around it.
pub inline fn Collapse.prefetch(self, cells: Cells, column: Cell, y: Int) {
  cell = cells.grid.cell_in(column, y >> 6)
  cells.prefetch_beside(cell)
  @anchors.prefetch(cell)
}

// Edits one block, and starts loading what the next step will need to follow that up.
pub inline fn Collapse.edit_block(
  edit self,
  edit cells: Cells,
  column: Cell,
  y: Int,
  material: Material?,
) {
  proved require material is not some(solid) or cells.has_material(solid)

  if @has_fall() { @warn_fall(edit cells, column, y, y, material is not none) }
  cell = cells.grid.cell_in(column, y >> 6)
  if not @anchors.has_change(cell) {
    @levels.prefetch(cell)
    @descent.fall.loose.prefetch(cell)
    cells.prefetch_note(cell)
    cells.prefetch_notes_beside(cell)
  }

  bits = u64(1) << (y & 63)
  if @fill(edit cells, cell, bits, material) {
    @express.add_edit(Row { first: cell, last: cell, bits })
  }
}

pub fn Collapse.pace(self) -> Pace { @descent.fall.pace }

// Works until the budget is spent, there's nothing left to do, or it has some pieces to release.
// Without `may_overtake`, a fall has everything that's loose.
pub simd fn Collapse.step(
  edit self,
  edit cells: Cells,
  budget: Int,
  may_overtake: Bool,
) -> List<Piece> {
  claim have_same_counts(old cells.blocks, cells.blocks)
  claim units_done() <= max(budget * (old self).pace(), 0)
  claim descent.units_done() <= max(budget, 0)

  if budget <= 0 { return [] }

  // The pace only hurries the work of deciding a fall, so landing gets none of the extra fuel.
  extra = budget.saturating_mul(@descent.fall.pace) - budget
  var fuel = budget
  small = if may_overtake and @express.is_due() {
    @overtake(edit cells, edit fuel, budget)
  } else {
    []
  }

  // Nothing else goes on while a small fall is landing, so no stage sees it half moved.
  if @express.descent.is_landing() { @express.land(edit cells, edit fuel, edit @anchors) }
  if @descent.is_landing() { @descent.land(edit cells, edit fuel, edit @anchors) }
  if fuel > 0 {
    fuel += extra
    @decide(edit cells, edit fuel)
    fuel -= extra
  }

  if @express.descent.is_landing() or @descent.is_landing() or not @is_caught_up() {
    if may_overtake { @express.end_step(budget, edit @ledger) }
    return small
  }

  // A step returns only one fall, so the lane makes way for the other in the next.
  if not small.is_empty() and @descent.fall.has_begun() {
    @express.give_way()
    return small
  }

  pieces = @release(cells.grid, budget)
  if @descent.is_landing() { @descent.land(edit cells, edit fuel, edit @anchors) }
  if small.is_empty() { pieces } else { small }
}

// Hands over everything that's loose, which may be nothing, and starts to land it.
inline fn Collapse.release(edit self, grid: Grid, budget: Int) -> List<Piece> {
  proved require @descent.fall.is_planned()

  pieces = @descent.release()
  @express.clear(budget)
  @ledger.clear()
  if not pieces.is_empty() { @express.add_landed(grid, pieces, budget) }
  pieces
}

inline fn Collapse.decide(edit self, edit cells: Cells, edit fuel: Int) {
  claim cells.blocks == old cells.blocks

  @anchors.run(edit cells, edit fuel, edit @levels, edit @descent.fall, edit @ledger)
  @levels.run(edit cells, edit fuel, edit @descent.fall, edit @ledger)

  // Nothing is taken for loose while an edit or a landing has yet to be followed up.
  prove fuel <= 0 or (@anchors.are_exact() and @levels.are_exact())
  @descent.fall.run(cells, edit fuel, edit @ledger)
}

// Gives the express lane its share of a step, and returns the pieces that it releases.
fn Collapse.overtake(edit self, edit cells: Cells, edit fuel: Int, budget: Int) -> List<Piece> {
  claim have_same_counts(old cells.blocks, cells.blocks)
  claim fuel <= old fuel and units_done() <= max(old fuel, 0) - max(fuel, 0)

  // What's left of the last small fall lands first, so that the next needn't wait a step for it.
  @express.land(edit cells, edit fuel, edit @anchors)
  if @express.descent.is_landing() { return [] }

  pieces = @express.run(edit cells, edit fuel, budget, edit @ledger, (edit stored, cell) => {
    @descent.land_around(edit stored, cell, edit @anchors)
  })

  if not pieces.is_empty() { @report(cells, pieces) }
  pieces
}

// Tells the main stages of a small fall. Its pieces stay under whatever they were under, so they
// can only matter to a plan by leaving.
fn Collapse.report(edit self, cells: Cells, pieces: [Piece]) {
  leaving = pieces.flat_map(piece => piece.masks.map(mask => cells.grid.patch_of(mask)))
  for patch in leaving {
    if (cells.supported(patch.cell) & patch.bits) != 0 {
      @anchors.add_change(patch.cell, untracked)
    }
  }

  if @descent.is_being_planned() { @descent.fall.give_up(leaving) }
}

// How many units of work a call has done, in all of the stages.
pub spec fn units_done() -> Int {
  descent.units_done()
    + anchors.units_done()
    + levels.units_done()
    + fall.units_done()
    + scout.units_done()
}
