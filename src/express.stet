// Releases small collapses while the main stages are behind, with up to half of what following up
// the edits leaves of their budget.
//
// A scout finds the pieces, and then they're planned and landed like any others. It waits while
// they are, so there's one small fall at a time.
import ./anchors { Anchors }
import ./blocks { have_same_counts }
import ./cells { Cells }
import ./descent { Descent }
import ./fall
import ./grid { Cell, Grid, Patch, Row, units_to_pass }
import ./ledger { Ledger }
import ./piece { Piece }
import ./scout { Scout }
import ./words

// A collapse is small if the main stages would release it within this many steps. They get that
// long to themselves, so the lane changes nothing for a small collapse in a world at rest.
const small_steps = 3

fn small_units(budget: Int) -> Int { budget.saturating_mul(small_steps) }

// Longer turns would be less fair, and shorter ones would spend more time on taking turns.
fn turn_length(budget: Int) -> Int { (budget / 64).clamp(1, 16) }

pub type Express {
  scout: Scout,
  pub readonly descent: Descent,

  steps_behind: Int = 0,

  // What the lane may spend, in half units. Each step that the main stages are behind adds a
  // budget.
  credit: Int = 0,

  // The same, less the upkeep. This has no cap, since many frames' upkeep may come due at once.
  savings: Int = 0,
  left_over: Int = 0,  // Of the last step's budget, after its upkeep.

  plan_cost: Int = 0,  // So far.
}

pub fn Express.new(grid: Grid) -> Express { Express { scout: Scout(grid), descent: Descent(grid) } }

pub inline fn Express.is_busy(self) -> Bool { @scout.is_searching() or @descent.is_landing() }

pub inline fn Express.is_due(self) -> Bool { @steps_behind >= small_steps }

// This has to be called for all of the blocks that an edit changes.
pub inline fn Express.add_edit(edit self, row: Row) { @scout.edits.add(row) }

// This has to be called for each step that leaves the main stages behind.
pub fn Express.end_step(edit self, budget: Int, edit ledger: Ledger) {
  @take_up_changes(budget, edit ledger)
  @steps_behind += 1
  @credit = min(@credit.saturating_add(budget), small_units(budget))
  @left_over = ledger.end_step(budget)
  @savings = @savings.saturating_add(@left_over)
  @scout.end_step(small_units(budget))
}

fn Express.take_up_changes(edit self, budget: Int, edit ledger: Ledger) {
  ledger.add_edited_cells(@scout.take_up_changes(small_units(budget)))
}

inline fn Express.pay(edit self, units: Int) {
  @credit -= 2 * units
  @savings -= 2 * units
}

// Leaves the next few steps to the main stages.
pub inline fn Express.give_way(edit self) {
  @steps_behind = 0
  @credit = 0
}

// Forgets everything, since the main stages have released all that was loose.
pub inline fn Express.clear(edit self, budget: Int) {
  @give_way()
  @savings = 0
  @scout.clear()
  @scout.edits.keep_at_least(small_units(budget))
  if @descent.fall.has_begun() { @descent.fall.abandon() }
}

// Works until its share of the fuel is gone, there's nothing to look into, or it has some pieces to
// release. `land_around` lands what a big fall has around a cell, and returns what that cost.
pub fn Express.run(
  edit self,
  edit cells: Cells,
  edit fuel: Int,
  budget: Int,
  edit ledger: Ledger,
  land_around: fn(edit Cells, Cell) -> Size,
) -> List<Piece> {
  claim have_same_counts(old cells.blocks, cells.blocks)
  claim fuel <= old fuel
    and scout.units_done() + fall.units_done() <= max(old fuel, 0) - max(fuel, 0)

  @take_up_changes(budget, edit ledger)

  // A landing may have left the lane in debt. It can still afford a quarter, since landing a piece
  // costs no more than finding and planning it.
  half = min(@credit, @savings).saturating_add(budget) / 2
  share = min(fuel, max(half, @left_over.clamp(0, budget) / 4))
  var left = share, pieces = List<Piece>()
  @find_pieces(edit cells, edit left, budget, land_around)
  if left > 0 and not @scout.found.is_empty() { @plan(cells, edit left, budget, edit ledger) }
  if @descent.fall.has_begun() and @descent.fall.is_planned() {
    pieces = @release(cells.grid)
    left -= @descent.fall.members.size  // That's for telling the scout and the main stages of it.
  }

  fuel -= share - left
  @pay(share - left)
  pieces
}

// Pieces that are found at about the same time share a fall, or else each would need its own step.
// But there has to be fuel left to plan them.
fn Express.find_pieces(
  edit self,
  edit cells: Cells,
  edit fuel: Int,
  budget: Int,
  land_around: fn(edit Cells, Cell) -> Size,
) {
  claim have_same_counts(old cells.blocks, cells.blocks)
  claim fuel <= old fuel and scout.units_done() <= max(old fuel, 0) - max(fuel, 0)

  // How many more units the scout may take to add to what it has found.
  var grace = 0
  (share, most_cells) = (fuel, small_units(budget))
  while fuel > 2 * @scout.found_cells and (@scout.found.is_empty() or grace > 0) {
    invariant fuel <= old fuel and scout.units_done() <= max(old fuel, 0) - max(fuel, 0)

    (found, at_start) = (@scout.found.size, fuel)
    has_time = @has_time_to_spare(share - fuel, budget)
    if not @scout.take_turn(
      edit cells,
      edit fuel,
      turn_length(budget),
      most_cells,
      land_around,
      has_time,
    ) {
      break
    }

    grace = if @scout.found.size > found { budget / 4 } else { grace - (at_start - fuel) }
  }
}

// Jobs that are put aside could use any amount of time. So they stop once the lane has had 3/8 of a
// step, unless it has plenty saved up for the next cut, and for the upkeep that may come due.
fn Express.has_time_to_spare(self, spent: Int, budget: Int) -> Bool {
  has_plenty =
    @credit / 2 - spent >= budget and @savings > (budget / 4).saturating_mul(@steps_behind)
  has_plenty or spent <= budget / 8 * 3
}

fn Express.plan(edit self, cells: Cells, edit fuel: Int, budget: Int, edit ledger: Ledger) {
  claim fuel <= old fuel and fall.units_done() <= max(old fuel, 0) - max(fuel, 0)

  if not @descent.fall.has_begun() {
    for piece in @scout.found { @descent.fall.add_piece(piece) }
    fuel -= units_to_pass(@descent.fall.members.size)
    @plan_cost = 0
  }

  at_start = fuel
  @descent.fall.run(cells, edit fuel, edit ledger)
  @plan_cost += at_start - fuel

  // A few blocks may have so much air to be looked through that they'd block the lane. The main
  // stages would take three more units for each cell.
  size = @descent.fall.members.size
  expected = @plan_cost * size / max(@descent.fall.measured, 1) + 3 * size
  if @plan_cost >= budget / 2
      and not @descent.fall.is_planned()
      and expected / (small_steps + 1) > budget {
    @descent.fall.abandon()
    @scout.give_up_on_pieces()
  }
}

// Hands over the pieces of the fall, and starts to land them.
fn Express.release(edit self, grid: Grid) -> List<Piece> {
  proved require @descent.fall.is_planned()

  pieces = @descent.release()
  @scout.let_pieces_go()
  for piece in pieces { @scout.add_landed(grid, piece) }
  pieces
}

// This has to be called for each of the main stages' falls. Pieces that can't be landed within a
// few steps, alone or between them, don't lead to a small collapse.
pub fn Express.add_landed(edit self, grid: Grid, pieces: [Piece], budget: Int) {
  size = pieces.sum(piece => if piece.masks.size <= budget { piece.masks.size } else { 0 })
  if size > small_units(budget) { return }

  for piece in pieces {
    if piece.masks.size <= budget { @scout.add_landed(grid, piece) }
  }
}

// Moves a released fall's blocks, until they've all landed or the fuel is gone.
pub fn Express.land(edit self, edit cells: Cells, edit fuel: Int, edit anchors: Anchors) {
  claim have_same_counts(old cells.blocks, cells.blocks)
  claim fuel <= old fuel and descent.units_done() <= max(old fuel, 0) - max(fuel, 0)

  at_start = fuel
  @descent.land(edit cells, edit fuel, edit anchors)
  @pay(at_start - fuel)
}

// While the lane is busy, this has to be called before a column is edited from low to high.
pub fn Express.warn(
  edit self,
  edit cells: Cells,
  column: Cell,
  low: Int,
  high: Int,
  is_building: Bool,
  edit anchors: Anchors,
) {
  @descent.warn(edit cells, column, low, high, is_building, edit anchors)
  if not @scout.is_searching() { return }

  grid = cells.grid
  for layer in (low >> 6)..=(high >> 6) {
    patch = Patch { cell: grid.cell_in(column, layer), bits: words.in_layer(layer, low, high) }
    @scout.disturb(grid, patch, is_building)
  }

  if @descent.is_being_planned() and (@descent.fall.is_spoiled or @scout.found.is_empty()) {
    @descent.fall.abandon()
    @scout.take_back_pieces()
  }
}
