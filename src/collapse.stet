// Takes the world from an edit back to rest, one small unit of work at a time. The world may be
// read and edited between any two units.
//
// Each stage runs only once those before it have caught up: landing the last fall, then the
// anchors, the levels, and the plan for the next fall. A landing is a change like any other, so
// they go round again until nothing is loose.
import ./anchors { Anchors }
import ./blocks { have_same_counts }
import ./cells { Cells }
import ./fall { Fall, Pace }
import ./grid { Cell, Grid, Row }
import ./landing { Landing }
import ./levels { Levels }
import ./materials { Material }
import ./piece { Piece }
import ./words

pub type Collapse { anchors: Anchors, levels: Levels, fall: Fall, landing: Landing? = none }

pub fn Collapse.new(grid: Grid) -> Collapse {
  Collapse { anchors: Anchors(grid), levels: Levels(grid), fall: Fall(grid) }
}

pub inline fn Collapse.is_idle(self) -> Bool { @is_caught_up() and not @fall.has_begun() }

inline fn Collapse.is_caught_up(self) -> Bool {
  @anchors.are_exact() and @levels.are_exact() and @fall.is_planned()
}

pub inline fn Collapse.get(self, cells: Cells, column: Cell, y: Int) -> Material? {
  if @landing is some(landing) {
    landing.get(@fall, cells, column, y)
  } else {
    cells.get(column, y)
  }
}

pub inline fn Collapse.has_fall(self) -> Bool { @fall.has_begun() }

// While there's a fall, this has to be called before a column is edited from low to high.
pub fn Collapse.warn_fall(
  edit self,
  edit cells: Cells,
  column: Cell,
  low: Int,
  high: Int,
  is_building: Bool,
) {
  if @landing is some(landing) {
    landing.land(edit @fall, edit cells, column, edit @anchors)
    return
  }

  for layer in (low >> 6)..=(high >> 6) {
    (cell, bits) = (cells.grid.cell_in(column, layer), words.in_layer(layer, low, high))
    if is_building { @fall.disturb(cell, bits) } else { @fall.dig(cell, bits) }
  }

  if is_building { @fall.build_in(cells.grid, column, low) }
}

// Fills some of a cell's blocks with a material, or with air for none.
inline fn Collapse.fill(edit self, edit cells: Cells, cell: Cell, bits: u64, material: Material?) {
  proved require material is not some(solid) or cells.has_material(solid)
  claim cells.differs_only_at(old cells, cell)

  if material is some(solid) {
    if (bits & ~cells.made_of(cell, solid)) == 0 { return }
    cells.put(cell, bits, solid)
    @anchors.add_change(cell)
  } else if (bits & cells.solid(cell)) != 0 {
    // A cell that's left without a note was all loose, and held nothing up.
    cells.remove(cell, bits)
    if cells.is_noted(cell) { @anchors.add_change(cell) }
  }
}

pub simd fn Collapse.fill_row(edit self, edit cells: Cells, row: Row, material: Material?) {
  proved require material is not some(solid) or cells.has_material(solid)

  var cell = row.first
  while cell <= row.last {
    // Twins that are all loose need nothing but the edit itself. That's how a map is loaded.
    twins = if cells.is_all_loose(cell) {
      cells.count_twins(cell, min(Int(row.last - cell), 63))
    } else {
      0
    }

    @fill(edit cells, cell, row.bits, material)
    if twins > 0 {
      cells.copy_to_twins(cell, twins)
      if material is not none { @anchors.add_changes(cell, words.between(1, twins)) }
    }

    cell += Cell(twins + 1)
  }
}

// Starts loading a block that's about to be edited, and what's around it.
pub inline fn Collapse.prefetch(self, cells: Cells, column: Cell, y: Int) {
  cell = cells.grid.cell_in(column, y >> 6)
  cells.prefetch_beside(cell)
  @anchors.prefetch(cell)
}

// Edits one block, and starts loading what the next step will need to follow that up.
pub inline fn Collapse.edit_block(
  edit self,
  edit cells: Cells,
  column: Cell,
  y: Int,
  material: Material?,
) {
  proved require material is not some(solid) or cells.has_material(solid)

  if @has_fall() { @warn_fall(edit cells, column, y, y, material is not none) }
  cell = cells.grid.cell_in(column, y >> 6)
  if not @anchors.has_change(cell) {
    @levels.prefetch(cell)
    @fall.loose.prefetch(cell)
    cells.prefetch_note(cell)
    cells.prefetch_notes_beside(cell)
  }

  @fill(edit cells, cell, u64(1) << (y & 63), material)
}

pub fn Collapse.pace(self) -> Pace { @fall.pace }

// Works until the budget is spent, there's nothing left to do, or it has some pieces to release.
pub simd fn Collapse.step(edit self, edit cells: Cells, budget: Int) -> List<Piece> {
  claim have_same_counts(old cells.blocks, cells.blocks)
  claim units_done() <= max(budget * (old self).pace(), 0)
  claim landing.units_done() <= max(budget, 0)

  var fuel = budget
  @land(edit cells, edit fuel)
  if fuel <= 0 { return [] }

  // The pace only hurries the work of deciding a fall, so landing gets none of the extra fuel.
  extra = budget.saturating_mul(@fall.pace) - budget
  fuel += extra
  @anchors.run(edit cells, edit fuel, edit @levels, edit @fall)
  @levels.run(edit cells, edit fuel, edit @fall)

  // Nothing is taken for loose while an edit or a landing has yet to be followed up.
  prove fuel <= 0 or (@anchors.are_exact() and @levels.are_exact())
  @fall.run(cells, edit fuel)
  if not @is_caught_up() { return [] }

  pieces = @fall.release()
  if not pieces.is_empty() {
    @landing = Landing(@fall, pieces)
    fuel -= extra
    @land(edit cells, edit fuel)
  }

  pieces
}

// How many units of work a call has done, in all of the stages.
pub spec fn units_done() -> Int {
  landing.units_done() + anchors.units_done() + levels.units_done() + fall.units_done()
}

inline fn Collapse.land(edit self, edit cells: Cells, edit fuel: Int) {
  if edit @landing is some(landing)
      and landing.run(edit @fall, edit cells, edit fuel, edit @anchors) {
    @landing = none
    @fall.clear()
  }
}
