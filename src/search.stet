// Floods outward from some changes, until a verdict on what it has reached is clear.
//
// It goes no further than the blocks that it finds to be anchored, so most searches run out of
// places to go. For those that wouldn't, as in a wide roof, it tries a verdict whenever it has
// grown.
import ./area { Area, Spot }
import ./cells { Cells }
import ./grid { Cell, Patch, units_to_pass }
import ./owners { Owner, Owners }
import ./queue { Queue }
import ./verdict { Outcome, Verdict }
import ./words { end_bits, lowest_run, runs_through }

// A verdict is first tried on this many cells, and then whenever there are this many times more,
// or sooner if the last one was partly clear.
const first_verdict_at = 32
const verdict_growth = 3

// The searches share a table of owners, and no block is in two of them.
pub type Search {
  pub readonly id: Owner,
  area: Area = Area {},
  edge: Queue<Cell> = Queue(),  // The cells that have any of the area's edge.
  anchoring: List<Patch> = [],  // Anchored blocks that haven't yet passed that on.
  open_seeds: Int = 0,          // Nothing can have relied on a change whose seeds are all anchored.
  is_all_rigid: Bool = true,
  verdict: Verdict? = none,
  next_verdict_at: Int = first_verdict_at,
}

pub fn Search.new(id: Owner) -> Search { Search { id } }

pub inline fn Search.cell_count(self) -> Size { @area.spots.size }

pub inline fn Search.has_found_ground(self) -> Bool { @area.has_anchors }

pub inline fn Search.may_have_an_overhang(self) -> Bool {
  @has_found_ground() and not @is_all_rigid
}

pub inline fn Search.has_an_edge(self) -> Bool { not @edge.is_empty() }

// Adds some blocks that are by a change, and that no other search has. Returns what that cost.
pub fn Search.add_seeds(
  edit self,
  cells: Cells,
  edit owners: Owners,
  seeds: Patch,
  is_far_reaching: Bool = true,
) -> Size {
  if is_far_reaching { @area.is_far_reaching = true }
  @verdict = none
  passed = @reach(cells, edit owners, seeds.cell, seeds.bits)
  edit spot = @area.at(seeds.cell)
  @open_seeds += (seeds.bits & spot.open & ~spot.seeds).count_ones()
  spot.seeds |= seeds.bits
  units_to_pass(passed)
}

// The blocks that the next turn floods from, if that's what it does. No other search may have any
// that touch them by then.
pub inline fn Search.upcoming(self) -> Patch? {
  if not @anchoring.is_empty() or @verdict is not none { return none }
  cell = try @edge.peek()
  spot = @area.spots[cell]
  Patch { cell, bits: spot.edge & spot.open }
}

// Does one turn, and returns what that cost, with the outcome once there's a clear one.
pub simd fn Search.take_turn(edit self, cells: Cells, edit owners: Owners) -> (Size, Outcome?) {
  claim result.0 >= 1

  var passed: Size = 0
  if @anchoring.pop() is some(patch) {
    @pass_anchors_on(cells, patch)
  } else if @verdict is none and @edge.pop() is some(cell) {
    edit spot = @area.spots[cell]
    bits = replace(edit spot.edge, 0) & spot.open
    if bits != 0 { passed = @flood(cells, edit owners, Patch { cell, bits }) }
  } else if @has_found_ground() {
    return (1, @judge(cells))
  } else {
    // Nothing else touches the area, so it's one piece.
    piece = @area.spots.map((cell, spot) => Patch { cell, bits: spot.open })
    return (1 + units_to_pass(piece.size), :pieces([piece]))
  }

  if @has_found_ground() { passed += @skip_anchored_edge() }
  cost = 1 + units_to_pass(passed)
  if @open_seeds == 0 { return (cost, :all_supported) }
  if not @has_found_ground() {
    // A search that finds the ground is often about to run out, so a verdict then would be wasted.
    @next_verdict_at = max(@next_verdict_at, @cell_count() * 2)
  } else if @anchoring.is_empty() and @cell_count() >= @next_verdict_at {
    @next_verdict_at = @cell_count() * verdict_growth
    @verdict = Verdict(cells, edit @area)
  }

  (cost, none)
}

// The search goes no further from blocks that have turned out to be anchored. Returns how many
// cells it passed over.
inline fn Search.skip_anchored_edge(edit self) -> Size {
  var passed: Size = 0
  while @edge.peek() is some(cell) {
    edit spot = @area.spots[cell]
    if (spot.edge & spot.open) != 0 { break }
    spot.edge = 0
    @edge.pop()
    passed += 1
  }

  passed
}

inline fn Search.judge(edit self, cells: Cells) -> Outcome? {
  if @verdict is none { @verdict = Verdict(cells, edit @area) }
  edit verdict = @verdict else panic("it has just been begun")
  outcome = try verdict.advance(cells, edit @area)
  @verdict = none
  if outcome is :partly_clear { @next_verdict_at = @cell_count() * 3 / 2 }
  if outcome is :unclear | :partly_clear { none } else { outcome }
}

// Returns how many cells it passed on the way down.
inline fn Search.flood(edit self, cells: Cells, edit owners: Owners, from: Patch) -> Size {
  var passed: Size = 0, held: u64 = 0
  cells.grid.each_end(from.cell, from.bits, (other, end) => {
    if @visit(cells, edit owners, other, end, edit passed) != 0 { held |= end_bits & ~end }
  })

  cells.grid.each_beside(from.cell, other => {
    anchored = @visit(cells, edit owners, other, from.bits, edit passed)
    if anchored != 0 {
      held |= anchored & cells.rigid(other) & cells.rigid(from.cell)
    }
  })

  if held != 0 { @anchor(from.cell, held) }
  passed
}

// Takes whichever of some blocks are new, and returns those that were known to be anchored.
inline fn Search.visit(
  edit self,
  cells: Cells,
  edit owners: Owners,
  cell: Cell,
  bits: u64,
  edit passed: Size,
) -> u64 {
  var fresh = bits & cells.solid(cell), anchored: u64 = 0
  if fresh != 0 and @area.spots.get(cell) is some(spot) {
    anchored = fresh & spot.anchored
    fresh &= ~(spot.open | spot.anchored)
  }

  if fresh != 0 { passed += @reach(cells, edit owners, cell, fresh) }
  anchored
}

// Takes the runs through some blocks that no search has, and follows their stack down at once,
// since that's the likeliest way to the ground. Returns how many lower cells it took.
fn Search.reach(edit self, cells: Cells, edit owners: Owners, top: Cell, seeds: u64) -> Size {
  var cell = top, fresh = seeds & cells.solid(top), passed: Size = 0
  loop {
    owners.each(cell, (_, taken) => { fresh &= ~taken })
    if fresh == 0 { break }

    runs = runs_through(fresh, cells.solid(cell))
    if (runs & ~cells.rigid(cell)) != 0 { @is_all_rigid = false }
    owners.add(cell, @id, runs)
    owners.prefetch_around(cells.grid, cell)
    cells.prefetch_beside(cell)
    @add(cell, Spot { open: runs, edge: runs })
    if (runs & 1) == 0 { break }

    cell = cells.grid.below(cell) else {
      @anchor(cell, lowest_run(runs))
      break
    }

    fresh = cells.solid(cell) & (u64(1) << 63)
    passed += 1
  }

  passed
}

inline fn Search.add(edit self, cell: Cell, more: Spot) {
  edit spot = @area.at(cell)
  if spot.edge == 0 and more.edge != 0 { @edge.push(cell) }

  spot.anchored |= more.anchored
  spot.open |= more.open
  spot.edge |= more.edge
  spot.seeds |= more.seeds
}

// Anchors the open runs through some blocks.
fn Search.anchor(edit self, cell: Cell, seeds: u64) {
  if seeds == 0 { return }
  edit spot = @area.spots.get(cell) else return
  runs = runs_through(seeds, spot.open)
  if runs == 0 { return }

  spot.open &= ~runs
  spot.anchored |= runs
  @open_seeds -= (runs & spot.seeds).count_ones()
  @area.has_anchors = true
  @anchoring.push(Patch { cell, bits: runs })
}

inline fn Search.pass_anchors_on(edit self, cells: Cells, from: Patch) {
  cells.grid.each_end(from.cell, from.bits, (other, end) => @anchor(other, end))
  links = from.bits & cells.rigid(from.cell)
  cells.grid.each_beside(from.cell, other => {
    @anchor(other, links & cells.solid(other) & cells.rigid(other))
  })
}

// Takes over another search, and returns what that cost.
pub fn Search.absorb(edit self, other: Search, edit owners: Owners) -> Size {
  other.disown(edit owners)
  for cell, spot in other.area.spots {
    owners.add(cell, @id, spot.open | spot.anchored)
    @add(cell, spot)
  }

  if other.area.is_far_reaching { @area.is_far_reaching = true }
  if other.has_found_ground() { @area.has_anchors = true }
  if not other.is_all_rigid { @is_all_rigid = false }
  @open_seeds += other.open_seeds
  @anchoring.extend(other.anchoring)
  @verdict = none
  units_to_pass(other.cell_count())
}

// Leaves its blocks for other searches to find.
pub fn Search.disown(self, edit owners: Owners) {
  for cell, _ in @area.spots { owners.remove(cell, @id) }
}
