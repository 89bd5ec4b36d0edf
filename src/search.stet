// Floods outward from some changes, until a verdict on what it has reached is clear.
//
// It goes no further than the blocks that it finds to be anchored, so most searches run out of
// places to go. For those that wouldn't, as in a wide roof, it tries a verdict whenever it has
// grown.
import ./cells { Cells }
import ./grid { Cell, Patch, units_to_pass }
import ./marks { Marks }
import ./owners { Owner, Owners }
import ./queue { Queue }
import ./verdict { Area, Outcome, Verdict }
import ./words { end_bits, lowest_run, runs_through }

// A verdict is first tried on this many cells, and then whenever there are this many times more.
const first_verdict_at = 32
const verdict_growth = 3

// The searches share a table of owners, and no block is in two of them.
pub type Search {
  pub readonly id: Owner,
  area: Area = Area {},
  edge_order: Queue<Cell> = Queue(),
  anchoring: List<Patch> = [],  // Anchored blocks that haven't yet passed that on.
  verdict: Verdict? = none,
  next_verdict_at: Int = first_verdict_at,
}

pub fn Search.new(id: Owner) -> Search { Search { id } }

pub inline fn Search.cell_count(self) -> Size {
  @area.open.cell_count() + @area.anchored.cell_count()
}

pub inline fn Search.has_found_ground(self) -> Bool { not @area.anchored.is_empty() }

pub inline fn Search.has_an_edge(self) -> Bool { not @area.edge.is_empty() }

// Adds some blocks that are by a change, and that no other search has. Returns what that cost.
pub fn Search.add_seeds(edit self, cells: Cells, edit owners: Owners, seeds: Patch) -> Size {
  @verdict = none
  @area.seeds.add(seeds.cell, seeds.bits)
  units_to_pass(@reach(cells, edit owners, seeds.cell, seeds.bits))
}

// The blocks that the next turn floods from, if that's what it does. No other search may have any
// that touch them by then.
pub fn Search.upcoming(self) -> Patch? {
  if not @anchoring.is_empty() or @verdict is not none { return none }
  cell = try @edge_order.peek()
  Patch { cell, bits: @area.edge.of(cell) & @area.open.of(cell) }
}

// Does one turn, and returns what that cost, with the outcome once there's a clear one.
pub fn Search.take_turn(edit self, cells: Cells, edit owners: Owners) -> (Int, Outcome?) {
  var cost = 1
  if @anchoring.pop() is some(patch) {
    @pass_anchors_on(cells, patch)
  } else if @upcoming() is some(from) {
    @edge_order.pop()
    @area.edge.remove(from.cell, u64.max_value())
    if from.bits != 0 { cost += units_to_pass(@flood(cells, edit owners, from)) }
  } else {
    return (cost, @judge(cells))
  }

  if @area.open.is_empty() { return (cost, :all_supported) }
  if @anchoring.is_empty() and @has_found_ground() and @cell_count() >= @next_verdict_at {
    @verdict = Verdict(cells, @area)
  }

  (cost, none)
}

fn Search.judge(edit self, cells: Cells) -> Outcome? {
  if @verdict is none { @verdict = Verdict(cells, @area) }
  edit verdict = @verdict else panic("it has just been begun")
  outcome = try verdict.advance(cells, @area)
  @verdict = none
  @next_verdict_at = @cell_count() * verdict_growth
  if outcome is :unclear { none } else { outcome }
}

// Returns how many cells it passed on the way down.
fn Search.flood(edit self, cells: Cells, edit owners: Owners, from: Patch) -> Size {
  var passed: Size = 0, held: u64 = 0
  cells.grid.each_touching(from, (other, bits) => {
    passed += @reach(cells, edit owners, other, bits)
  })

  if not @has_found_ground() { return passed }
  cells.grid.each_end(from.cell, from.bits, (other, end) => {
    if (@area.anchored.of(other) & end) != 0 { held |= end_bits & ~end }
  })

  cells.grid.each_beside(from.cell, other => {
    held |= @area.anchored.of(other) & cells.rigid(other) & cells.rigid(from.cell)
  })

  @anchor(from.cell, held)
  passed
}

// Takes the runs through some blocks that no search has, and follows their stack down at once,
// since that's the likeliest way to the ground. Returns how many lower cells it took.
fn Search.reach(edit self, cells: Cells, edit owners: Owners, top: Cell, seeds: u64) -> Size {
  var cell = top, fresh = seeds & cells.solid(top), passed: Size = 0
  while fresh != 0 {
    owners.each(cell, (_, taken) => { fresh &= ~taken })
    if fresh == 0 { break }

    runs = runs_through(fresh, cells.solid(cell))
    owners.add(cell, @id, runs)
    @area.open.add(cell, runs)
    @add_to_edge(Patch { cell, bits: runs })
    if (runs & 1) == 0 { break }

    cell = cells.grid.below(cell) else {
      @anchor(cell, lowest_run(runs))
      break
    }

    fresh = cells.solid(cell) & (u64(1) << 63)
    passed += 1
  }

  passed
}

inline fn Search.add_to_edge(edit self, patch: Patch) {
  if @area.edge.add(patch.cell, patch.bits) { @edge_order.push(patch.cell) }
}

// Anchors the open runs through some blocks.
fn Search.anchor(edit self, cell: Cell, seeds: u64) {
  if seeds == 0 { return }
  runs = runs_through(seeds, @area.open.of(cell))
  if runs == 0 { return }

  @area.open.remove(cell, runs)
  @area.anchored.add(cell, runs)
  @anchoring.push(Patch { cell, bits: runs })
}

fn Search.pass_anchors_on(edit self, cells: Cells, from: Patch) {
  cells.grid.each_end(from.cell, from.bits, (other, end) => @anchor(other, end))
  links = from.bits & cells.rigid(from.cell)
  cells.grid.each_beside(from.cell, other => @anchor(other, links & cells.rigid(other)))
}

// Takes over another search, and returns what that cost.
pub fn Search.absorb(edit self, take other: Search, edit owners: Owners) -> Size {
  other.disown(edit owners)
  other.each_patch(patch => { owners.add(patch.cell, @id, patch.bits) })
  @area.open.add_all(other.area.open)
  @area.anchored.add_all(other.area.anchored)
  @area.seeds.add_all(other.area.seeds)
  other.area.edge.each(patch => @add_to_edge(patch))
  @anchoring.extend(other.anchoring)
  @verdict = none
  units_to_pass(other.cell_count())
}

// Leaves its blocks for other searches to find.
pub fn Search.disown(self, edit owners: Owners) {
  @each_patch(patch => owners.remove(patch.cell, @id))
}

inline fn Search.each_patch(self, visit: fn(Patch)) {
  @area.open.each(visit)
  @area.anchored.each(visit)
}
