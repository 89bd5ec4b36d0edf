// Keeps each carried block at the highest level that a path from the ground gives it. A change only
// costs as much as the levels that it changes, however far the reaches go.
//
// The blocks of a stack share one level, which is justified by a higher one beside any of them.
// When a block loses its support, the stacks that may have relied on it are doubted, and lose
// theirs too unless they're still justified. Then the blocks with no level ask their neighbors for
// one, and whatever is raised gives to its own neighbors in turn, highest first.
//
// Each unit reads the world as it is then, so edits may come between any two, as long as the
// anchors have caught up with them.
import ./bills { Bill }
import ./fall { Fall }
import ./givers { Givers }
import ./grid { Cell, Grid, Patch }
import ./ledger { Cause, Ledger }
import ./materials { Level, after_crossing }
import ./queue { Queue }
import ./table { Dense, Layout }
import ./terrain { Terrain }
import ./words { end_bits, has, is_within, lowest_bit, lowest_in_runs, next_to, runs_through }
import ./worklist { Worklist }

data Doubt { bits: u64, cell: Cell, cause: Cause }

pub type Levels<L: Layout = Dense> {
  doubted: Queue<Doubt> = Queue(),
  asking: Worklist<L>,
  giving: Givers = Givers(),
}

pub fn Levels.new(grid: Grid) -> Levels<L> { Levels { asking: Worklist(grid) } }

pub inline fn Levels.are_exact(self) -> Bool {
  @doubted.is_empty() and @asking.is_empty() and @giving.is_empty()
}

pub inline fn Levels.prefetch(self, cell: Cell) { @asking.prefetch(cell) }

// Says that a cell may have blocks with no support.
pub inline fn Levels.ask(edit self, cell: Cell, cause: Cause) { @asking.add(cell, cause) }

// Says that some blocks may have more to give their neighbors than they had.
pub inline fn Levels.give(edit self, cells: any Terrain, cell: Cell, bits: u64, edit bill: Bill) {
  var rest = bits & cells.supported(cell)
  while rest != 0 {
    (level, alike) = next_level(cells, cell, rest)
    @giving.push(Patch { cell, bits: rest & alike }, level, bill.cause)
    rest &= ~alike
    if rest != 0 { bill.add(:another_level_to_give) }
  }
}

// The level of one of some supported blocks, and the blocks that are at it.
inline fn next_level(cells: any Terrain, cell: Cell, bits: u64) -> (Level, u64) {
  anchored = bits & cells.anchored(cell)
  if anchored != 0 { (cells.anchored_level(), anchored) } else { cells.lowest_level(cell, bits) }
}

// Says that some blocks have lost their support, or have a new material.
pub inline fn Levels.doubt_around(
  edit self,
  cells: any Terrain,
  cell: Cell,
  bits: u64,
  cause: Cause,
) {
  @doubt(cell, next_to(bits) & cells.carried(cell), cause)
  cells.grid()
    .each_end(cell, bits, (other, end) => @doubt(other, end & cells.carried(other), cause))
  cells.grid().each_beside(cell, other => { @doubt(other, bits & cells.carried(other), cause) })
}

inline fn Levels.doubt(edit self, cell: Cell, bits: u64, cause: Cause) {
  if bits != 0 { @doubted.push(Doubt { bits, cell, cause }) }
}

// Works until the levels are exact or the fuel is gone.
pub simd fn Levels.run(
  edit self,
  edit cells: any Terrain,
  edit fuel: Int,
  edit fall: Fall<L>,
  edit ledger: Ledger,
) {
  claim cells.stored() == (old cells).stored()
  claim fuel <= old fuel and units_done() <= max(old fuel, 0) - max(fuel, 0)
  claim if fuel > 0 { @are_exact() }

  while fuel > 0 and @doubted.pop() is some(doubt) {
    invariant fuel <= old fuel and units_done() <= max(old fuel, 0) - max(fuel, 0)

    prefetch_ahead(cells, @doubted.peek(1)?.cell, @doubted.peek(4)?.cell)
    var bill = Bill(doubt.cause)
    others = @check(edit cells, Patch { cell: doubt.cell, bits: doubt.bits }, edit bill)
    bill.pay(1 + others, edit fuel, edit ledger)
  }

  while fuel > 0 and @asking.pop() is some((cell, cause)) {
    invariant fuel <= old fuel and units_done() <= max(old fuel, 0) - max(fuel, 0)

    var bill = Bill(cause)
    bits = cells.loose(cell)
    if bits != 0 {
      fall.add_loose(cell, cause)
      @find_givers(cells, cell, bits, edit bill)
    }

    bill.pay(1, edit fuel, edit ledger)
  }

  while fuel > 0 and @giving.pop() is some(giver) {
    invariant fuel <= old fuel and units_done() <= max(old fuel, 0) - max(fuel, 0)

    var bill = Bill(giver.cause)
    prefetch_ahead(cells, @giving.coming(1), @giving.coming(4))
    @spread(edit cells, giver.patch(), edit fall, edit bill)
    bill.pay(1, edit fuel, edit ledger)
  }
}

// How many units of the levels' work a call has done. Each is a cell or a stack.
pub spec fn units_done() -> Int {
  Levels.check.calls.size + Levels.find_givers.calls.size + Levels.spread.calls.size
}

// Takes the level from each doubted stack that has no higher one beside it. Returns how many other
// cells it looked through.
inline fn Levels.check(
  edit self,
  edit cells: any Terrain,
  doubted: Patch,
  edit bill: Bill,
) -> Size {
  cell = doubted.cell
  carried = cells.carried(cell)
  var rest = doubted.bits & carried, others: Size = 0
  while rest != 0 {
    (level, alike) = cells.lowest_level(cell, rest)
    var lost = unjustified(cells, cell, runs_through(rest, alike), level, edit bill)
    rest &= ~alike
    if alike != carried {
      bill.add(:mixed_levels)
      if rest != 0 { bill.add(:another_level_to_check) }
    }

    // A run at either end of the cell may be justified further along its stack.
    while (lost & end_bits) != 0 {
      run = runs_through(lowest_bit(lost & end_bits), lost)
      lost &= ~run
      others += @check_stack(edit cells, Patch { cell, bits: run }, level, edit bill)
    }

    if lost != 0 {
      @withdraw(edit cells, Patch { cell, bits: lost }, level, bill.cause)
    }
  }

  others
}

// Follows a run up and down through the cells that have more of it at its level. Unless one of
// those parts is justified, they all lose it. Returns how many cells that was, besides its own.
fn Levels.check_stack(
  edit self,
  edit cells: any Terrain,
  run: Patch,
  level: Level,
  edit bill: Bill,
) -> Size {
  var parts: List<Patch> = [run], others: Size = 0, low = run.cell, high = run.cell
  loop {
    cells.grid().each_end(parts[others].cell, parts[others].bits, (other, end) => {
      if low <= other <= high or (end & cells.carried(other)) == 0 { return }
      (other_level, alike) = cells.lowest_level(other, end)
      if other_level != level { return }
      parts.push(Patch { cell: other, bits: runs_through(end, alike) })
      low = min(low, other)
      high = max(high, other)
    })

    next = parts.get(others + 1) else break
    others += 1
    if unjustified(cells, next.cell, next.bits, level, edit bill) == 0 { return others }
  }

  for part in parts { @withdraw(edit cells, part, level, bill.cause) }
  others
}

// Takes a level from some blocks, and doubts those that may have relied on it.
inline fn Levels.withdraw(
  edit self,
  edit cells: any Terrain,
  from: Patch,
  level: Level,
  cause: Cause,
) {
  (cell, lost) = (from.cell, from.bits)
  cells.prefetch_beside(cell - cells.grid().width - 1)
  cells.prefetch_beside(cell + cells.grid().width + 1)
  cells.unsupport(cell, lost)
  cells.tidy(cell)
  @ask(cell, cause)
  cells.grid()
    .each_end(cell, lost, (other, end) => @doubt(other, end & cells.carried(other), cause))
  cells.grid().each_beside(cell, other => {
    carried = lost & cells.carried(other)
    if carried != 0 {
      @doubt(other, carried & ~cells.above_level(other, carried, level - 1), cause)
    }
  })
}

inline fn unjustified(
  cells: any Terrain,
  cell: Cell,
  runs: u64,
  level: Level,
  edit bill: Bill,
) -> u64 {
  var rest = runs
  cells.grid().each_beside(cell, other => {
    higher = cells.above_level(other, rest, level)
    if higher == 0 { return }

    strong = strong_joints(cells, cell, other, higher, level)
    if strong != higher { bill.add(:weak_joint) }
    rest &= ~runs_through(strong, rest)
  })

  rest
}

// Which of some joints between two cells have at least a certain reach.
inline fn strong_joints(
  cells: any Terrain,
  one: Cell,
  other: Cell,
  joints: u64,
  least: Level,
) -> u64 {
  claim every bit in 0..64 {
    if cells.reach_at(one, bit) is some(one_reach)
        and cells.reach_at(other, bit) is some(other_reach) {
      has(result, bit) == (has(joints, bit) and min(one_reach, other_reach) >= least)
    }
  }

  cells.with_reach(one, other, least) & joints
}

inline fn Levels.find_givers(
  edit self,
  cells: any Terrain,
  cell: Cell,
  loose: u64,
  edit bill: Bill,
) {
  @give(cells, cell, next_to(loose) & cells.carried(cell), edit bill)
  cells.grid().each_end(
    cell,
    loose,
    (other, end) => @give(cells, other, end & cells.carried(other), edit bill),
  )
  cells.grid().each_beside(cell, other => { @give(cells, other, loose, edit bill) })
}

inline fn Levels.spread(
  edit self,
  edit cells: any Terrain,
  from: Patch,
  edit fall: Fall<L>,
  edit bill: Bill,
) {
  (cell, grid) = (from.cell, cells.grid())
  var rest = from.bits & cells.supported(cell)
  while rest != 0 {
    (level, alike) = next_level(cells, cell, rest)
    givers = rest & alike
    rest &= ~alike
    if rest != 0 { bill.add(:another_level_to_spread) }

    if level <= cells.longest_reach() {
      stacked = next_to(givers) & ~alike & cells.solid(cell)
      if stacked != 0 {
        @raise(edit cells, cell, stacked, level, edit fall, bill.cause)
      }

      grid.each_end(
        cell,
        givers,
        (other, end) => @raise(edit cells, other, end, level, edit fall, bill.cause),
      )
    }

    if level > 1 {
      @spread_sideways(edit cells, Patch { cell, bits: givers }, level, edit fall, edit bill)
    }
  }
}

inline fn Levels.spread_sideways(
  edit self,
  edit cells: any Terrain,
  from: Patch,
  level: Level,
  edit fall: Fall<L>,
  edit bill: Bill,
) {
  // What crosses a joint is limited by the weaker of the two blocks that are really there.
  claim before Levels.raise(cell: other, seeds: seeds, level: crossed) {
    every bit in 0..64 {
      if has(seeds, bit)
          and (old cells).reach_at(from.cell, bit) is some(one_reach)
          and (old cells).reach_at(other, bit) is some(other_reach) {
        has(from.bits, bit) and crossed == min(level - 1, min(one_reach, other_reach))
      }
    }
  }

  grid = cells.grid()
  grid.each_beside(from.cell, other => {
    var takers = from.bits & cells.solid(other)
    takers &= ~cells.above_level(other, takers, level - 2)
    if takers != 0 {
      @cross(edit cells, from.cell, other, takers, level, edit fall, edit bill)
    }
  })
}

// Raises some blocks as far as they can be by those beside them in another cell, which have a
// level.
fn Levels.cross(
  edit self,
  edit cells: any Terrain,
  giver: Cell,
  cell: Cell,
  takers: u64,
  level: Level,
  edit fall: Fall<L>,
  edit bill: Bill,
) {
  var rest = best_joints(cells, giver, cell, takers, edit bill)
  while rest != 0 {
    invariant is_within(rest, takers)

    (giver_reach, joints) = cells.lowest_reach(giver, rest)
    (reach, alike) = cells.lowest_reach(cell, joints)
    rest &= ~alike
    if rest != 0 { bill.add(:another_joint_to_cross) }
    crossed = after_crossing(level, giver_reach, reach)

    // Among one material, only the first joint of a path takes more than a step off its level.
    if crossed < level - 1 and level <= cells.longest_reach() { bill.add(:weak_joint) }
    if crossed > 0 {
      @raise(edit cells, cell, alike, crossed, edit fall, bill.cause)
    }
  }
}

// The strongest joint in each run of some, since a run's blocks share their level.
inline fn best_joints(
  cells: any Terrain,
  one: Cell,
  other: Cell,
  joints: u64,
  edit bill: Bill,
) -> u64 {
  claim is_within(result, joints)

  var rest = joints & next_to(joints), found = joints & ~next_to(joints)
  while rest != 0 {
    best = cells.strongest(one, other, rest).1
    found |= lowest_in_runs(best, rest)
    if best != rest { bill.add(:mixed_joints) }
    rest &= ~runs_through(best, rest)
  }

  found & joints
}

// Raises some blocks to a level, along with the rest of their runs, wherever they're below it.
fn Levels.raise(
  edit self,
  edit cells: any Terrain,
  cell: Cell,
  seeds: u64,
  level: Level,
  edit fall: Fall<L>,
  cause: Cause,
) {
  solid = cells.solid(cell)
  raised = runs_through(seeds, solid & ~cells.above_level(cell, solid, level - 1))
  if raised == 0 { return }

  cells.carry(cell, raised, level)
  fall.disturb(cell, raised)
  @giving.push(Patch { cell, bits: raised }, level, cause)
}

inline fn prefetch_ahead(cells: any Terrain, next: Cell?, later: Cell?) {
  if next is some(cell) { cells.prefetch_notes_beside(cell) }
  if later is some(cell) { cells.prefetch_beside(cell) }
}
