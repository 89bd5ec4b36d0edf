// Releases small collapses while the main stages are behind, with up to half of what following up
// the edits leaves of their budget.
//
// A scout finds the pieces, and then they're planned and landed like any others. It waits while
// they are, so there's one small fall at a time.
import ./anchors { Anchors }
import ./blocks { have_same_counts }
import ./cells { Cells }
import ./fall { Fall }
import ./grid { Cell, Grid, Patch, Row, units_to_pass }
import ./landing { Landing }
import ./ledger { Ledger }
import ./piece { Piece }
import ./regions { Region }
import ./scout { Scout }
import ./sketch { Sketch }
import ./words

// A collapse is small if the main stages would release it within this many steps. They get that
// long to themselves, so the lane changes nothing for a small collapse in a world at rest.
const small_steps = 3

fn small_units(budget: Int) -> Int { budget.saturating_mul(small_steps) }

// Longer turns would be less fair, and shorter ones would spend more time on taking turns.
fn turn_length(budget: Int) -> Int { (budget / 64).clamp(1, 16) }

pub type Express {
  scout: Scout,
  fall: Fall,
  landing: Landing? = none,

  steps_behind: Int = 0,

  // What the lane may spend, in half units. Each step that the main stages are behind adds a
  // budget.
  credit: Int = 0,

  // The same, less the upkeep. This has no cap, since many frames' upkeep may come due at once.
  savings: Int = 0,
  left_over: Int = 0,  // Of the last step's budget, after its upkeep.

  plan_cost: Int = 0,  // So far.
}

pub fn Express.new(grid: Grid) -> Express { Express { scout: Scout(grid), fall: Fall(grid) } }

pub inline fn Express.is_landing(self) -> Bool { @landing is not none }

pub inline fn Express.is_busy(self) -> Bool { @scout.is_searching() or @is_landing() }

pub inline fn Express.is_due(self) -> Bool { @steps_behind >= small_steps }

// This has to be called for all of the blocks that an edit changes.
pub inline fn Express.add_edit(edit self, row: Row) { @scout.edits.add(row) }

// This has to be called for each step that leaves the main stages behind.
pub fn Express.end_step(edit self, budget: Int, edit ledger: Ledger) {
  @take_up_changes(budget, edit ledger)
  @steps_behind += 1
  @credit = min(@credit.saturating_add(budget), small_units(budget))
  @left_over = ledger.end_step(budget)
  @savings = @savings.saturating_add(@left_over)
  @scout.end_step(small_units(budget))
}

fn Express.take_up_changes(edit self, budget: Int, edit ledger: Ledger) {
  ledger.add_edited_cells(@scout.take_up_changes(small_units(budget)))
}

inline fn Express.pay(edit self, units: Int) {
  @credit -= 2 * units
  @savings -= 2 * units
}

// Leaves the next few steps to the main stages.
pub inline fn Express.give_way(edit self) {
  @steps_behind = 0
  @credit = 0
}

// Forgets everything, since the main stages have released all that was loose.
pub inline fn Express.clear(edit self, budget: Int) {
  @give_way()
  @savings = 0
  @scout.clear()
  @scout.edits.keep_at_least(small_units(budget))
  if @fall.has_begun() { @fall.abandon() }
}

// Works until its share of the fuel is gone, there's nothing to look into, or it has some pieces to
// release. `uncover` lands what a big fall has around a cell, and returns what that cost.
pub fn Express.run(
  edit self,
  edit cells: Cells,
  edit fuel: Int,
  budget: Int,
  edit ledger: Ledger,
  uncover: fn(edit Cells, Cell) -> Size,
) -> List<Piece> {
  claim have_same_counts(old cells.blocks, cells.blocks)
  claim fuel <= old fuel
    and scout.units_done() + fall.units_done() <= max(old fuel, 0) - max(fuel, 0)

  @take_up_changes(budget, edit ledger)

  // A landing may have left the lane in debt. It can still afford a quarter, since landing a piece
  // costs no more than finding and planning it.
  half = min(@credit, @savings).saturating_add(budget) / 2
  share = min(fuel, max(half, @left_over.clamp(0, budget) / 4))
  var left = share, pieces = List<Piece>()
  @find_pieces(edit cells, edit left, budget, uncover)
  if left > 0 and not @scout.found.is_empty() { @plan(cells, edit left, budget, edit ledger) }
  if @fall.has_begun() and @fall.is_planned() {
    pieces = @release(cells.grid)
    left -= @fall.members.size  // That's for telling the scout and the main stages of it.
  }

  fuel -= share - left
  @pay(share - left)
  pieces
}

// Pieces that are found at about the same time share a fall, or else each would need its own step.
// But there has to be fuel left to plan them.
fn Express.find_pieces(
  edit self,
  edit cells: Cells,
  edit fuel: Int,
  budget: Int,
  uncover: fn(edit Cells, Cell) -> Size,
) {
  claim have_same_counts(old cells.blocks, cells.blocks)
  claim fuel <= old fuel and scout.units_done() <= max(old fuel, 0) - max(fuel, 0)

  // How many more units the scout may take to add to what it has found.
  var grace = 0
  (share, most_cells) = (fuel, small_units(budget))
  while fuel > 2 * @scout.found_cells and (@scout.found.is_empty() or grace > 0) {
    invariant fuel <= old fuel and scout.units_done() <= max(old fuel, 0) - max(fuel, 0)

    (found, at_start) = (@scout.found.size, fuel)
    has_time = @has_time_to_spare(share - fuel, budget)
    if not @scout.take_turn(
      edit cells,
      edit fuel,
      turn_length(budget),
      most_cells,
      uncover,
      has_time,
    ) {
      break
    }

    grace = if @scout.found.size > found { budget / 4 } else { grace - (at_start - fuel) }
  }
}

// Jobs that are put aside could use any amount of time. So they stop once the lane has had 3/8 of a
// step, unless it has plenty saved up for the next cut, and for the upkeep that may come due.
fn Express.has_time_to_spare(self, spent: Int, budget: Int) -> Bool {
  has_plenty =
    @credit / 2 - spent >= budget and @savings > (budget / 4).saturating_mul(@steps_behind)
  has_plenty or spent <= budget / 8 * 3
}

fn Express.plan(edit self, cells: Cells, edit fuel: Int, budget: Int, edit ledger: Ledger) {
  claim fuel <= old fuel and fall.units_done() <= max(old fuel, 0) - max(fuel, 0)

  if not @fall.has_begun() {
    for piece in @scout.found { @fall.add_piece(piece) }
    fuel -= units_to_pass(@fall.members.size)
    @plan_cost = 0
  }

  at_start = fuel
  @fall.run(cells, edit fuel, edit ledger)
  @plan_cost += at_start - fuel

  // A few blocks may have so much air to be looked through that they'd block the lane. The main
  // stages would take three more units for each cell.
  size = @fall.members.size
  expected = @plan_cost * size / max(@fall.measured, 1) + 3 * size
  if @plan_cost >= budget / 2 and not @fall.is_planned() and expected / (small_steps + 1) > budget {
    @fall.abandon()
    @scout.give_up_on_pieces()
  }
}

// Hands over the pieces of the fall, and starts to land them.
fn Express.release(edit self, grid: Grid) -> List<Piece> {
  proved require @fall.is_planned()

  pieces = @fall.release()
  @landing = Landing(@fall, pieces)
  @scout.let_pieces_go()
  for piece in pieces { @scout.add_landed(grid, piece) }
  pieces
}

// This has to be called for each of the main stages' falls. Pieces that can't be landed within a
// few steps, alone or between them, don't lead to a small collapse.
pub fn Express.add_landed(edit self, grid: Grid, pieces: [Piece], budget: Int) {
  size = pieces.sum(piece => if piece.masks.size <= budget { piece.masks.size } else { 0 })
  if size > small_units(budget) { return }

  for piece in pieces {
    if piece.masks.size <= budget { @scout.add_landed(grid, piece) }
  }
}

// Moves a released fall's blocks, until they've all landed or the fuel is gone.
pub fn Express.land(edit self, edit cells: Cells, edit fuel: Int, edit anchors: Anchors) {
  claim have_same_counts(old cells.blocks, cells.blocks)
  claim fuel <= old fuel and landing.units_done() <= max(old fuel, 0) - max(fuel, 0)

  edit current = @landing else return
  at_start = fuel
  has_landed = current.run(edit @fall, edit cells, edit fuel, edit anchors)
  @pay(at_start - fuel)
  if has_landed {
    @landing = none
    @fall.clear()
  }
}

pub fn Express.land_column(edit self, edit cells: Cells, column: Cell, edit anchors: Anchors) {
  if @landing is some(landing) { landing.land(edit @fall, edit cells, column, edit anchors) }
}

pub fn Express.may_change_around(self, grid: Grid, cell: Cell) -> Bool {
  @landing is some(landing) and landing.may_change_around(grid, cell)
}

pub fn Express.draw_landing(self, edit sketch: Sketch, column: Cell) -> Size {
  if @landing is some(landing) { landing.draw(@fall, edit sketch, column) } else { 0 }
}

// Where the block that's seen at some height is still stored, or none if it's air.
pub inline fn Express.stored_height(self, grid: Grid, column: Cell, y: Int) -> Int? {
  if @landing is some(landing) { landing.stored_height(@fall, grid, column, y) } else { y }
}

// While the lane is busy, this has to be called when a column is edited from low to high.
pub fn Express.warn(edit self, grid: Grid, column: Cell, low: Int, high: Int, is_building: Bool) {
  if not @scout.is_searching() { return }
  for layer in (low >> 6)..=(high >> 6) {
    patch = Patch { cell: grid.cell_in(column, layer), bits: words.in_layer(layer, low, high) }
    @scout.disturb(grid, patch, is_building)
  }

  if @is_landing() or not @fall.has_begun() { return }
  @fall.warn(grid, column, low, high, is_building)
  if @fall.is_spoiled or @scout.found.is_empty() {
    @fall.abandon()
    @scout.take_back_pieces()
  }
}
