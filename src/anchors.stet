// Keeps track of the anchored blocks, and tells the levels what each change may mean for them.
//
// The anchors lag behind the world, and catch up one changed cell at a time. They're exact once no
// changes are left. Between races, every anchored block is joined to the ground through others, if
// those that have been dug and not yet followed up are counted.
import ./bills { Bill }
import ./fall { Fall }
import ./grid { Cell, Grid, Patch, Row }
import ./ledger { Cause, Ledger, untracked }
import ./levels { Levels }
import ./race { Race }
import ./table { Dense, Layout }
import ./terrain { Terrain }
import ./words { lowest_bit, lowest_run, next_to, runs_through }
import ./worklist { Worklist }

pub type Anchors<L: Layout = Dense> { changed: Worklist<L>, race: Race<L> }

pub fn Anchors.new(grid: Grid) -> Anchors<L> {
  Anchors { changed: Worklist(grid), race: Race(grid) }
}

pub inline fn Anchors.are_exact(self) -> Bool { @changed.is_empty() and @race.is_over() }

// This has to be called for each cell that's edited.
pub inline fn Anchors.add_change(edit self, cell: Cell, cause: Cause) { @changed.add(cell, cause) }

// The same, for the cell at `first + n` for each bit n of a mask.
pub inline fn Anchors.add_changes(edit self, first: Cell, mask: u64, cause: Cause) {
  @changed.add_many(first, mask, cause)
}

pub inline fn Anchors.prefetch(self, cell: Cell) { @changed.prefetch(cell) }

pub inline fn Anchors.has_change(self, cell: Cell) -> Bool { @changed.has(cell) }

// Works until the anchors are exact or the fuel is gone.
pub simd fn Anchors.run(
  edit self,
  edit cells: any Terrain,
  edit fuel: Int,
  edit levels: Levels<L>,
  edit fall: Fall<L>,
  edit ledger: Ledger,
) {
  claim cells.stored() == (old cells).stored()
  claim units_done() <= max(old fuel, 0) - max(fuel, 0)
  claim if fuel > 0 { @are_exact() }

  while fuel > 0 {
    invariant units_done() <= max(old fuel, 0) - max(fuel, 0)

    if @race.is_running() {
      Bill(@race.cause).pay(@race.take_turn(cells), edit fuel, edit ledger)
    } else if @race.next_parted() is some(parted) {
      unanchor(edit cells, parted, edit levels, @race.cause)
      if @race.has_swept() {
        @add_changes(parted.first, words.between(0, parted.length() - 1), @race.cause)
      }

      Bill(@race.cause).pay(parted.length(), edit fuel, edit ledger)
    } else {
      (cell, cause) = @changed.pop() else return @race.forget_costs()
      @race.turn_to(cause, ledger)
      var bill = Bill(cause)
      twins = @follow_up(edit cells, cell, edit levels, edit fall, edit bill)
      bill.pay(1 + twins, edit fuel, edit ledger)
    }
  }
}

// How many units of the anchors' work a call has done. Each is a cell or a row.
pub spec fn units_done() -> Int {
  Race.take_turn.calls.size + unanchor.calls.size + Anchors.follow_up.calls.size
}

inline fn unanchor<L: Layout>(
  edit cells: any Terrain,
  row: Row,
  edit levels: Levels<L>,
  cause: Cause,
) {
  for n in row.first..=row.last {
    cell = Cell(n)
    cells.unsupport(cell, row.bits)
    cells.tidy(cell)
    levels.doubt_around(cells, cell, row.bits, cause)
    levels.ask(cell, cause)
  }
}

// Deals with a changed cell, and returns how many of its twins were dealt with too.
inline fn Anchors.follow_up(
  edit self,
  edit cells: any Terrain,
  cell: Cell,
  edit levels: Levels<L>,
  edit fall: Fall<L>,
  edit bill: Bill,
) -> Int {
  claim cells.stored() == (old cells).stored() and result >= 0

  if cells.is_noted(cell) {
    if not @make_cuts(edit cells, cell, edit levels, bill.cause) {
      @changed.add(cell, bill.cause)
      return 0
    }

    // A new material changes a block's joints, which may be for better or for worse.
    repainted = cells.take_repainted(cell)
    changed = repainted | (cells.carried(cell) & ~cells.solid(cell))
    if changed != 0 {
      cells.unsupport(cell, changed & cells.carried(cell))
      levels.doubt_around(cells, cell, changed, bill.cause)
      if repainted != 0 {
        @offer(cells, cell, 0, repainted & cells.anchored(cell), edit levels, edit bill)
      }
    }
  }

  held = held_runs(cells, cell)
  var twins = 0
  if held != 0 {
    twins = cells.anchor_with_twins(cell, held, @changed.count_following(cell))
    if twins > 0 { @changed.remove(cell + 1, Cell(cell + twins)) }
    if fall.has_begun() {
      for n in 0..=twins { fall.disturb(Cell(cell + n), held) }
    }

    @offer(cells, cell, twins, held, edit levels, edit bill)
  }

  cells.tidy(cell)
  loose = cells.loose(cell)
  if loose == 0 { return twins }

  // While the stages are behind, an edit mustn't cost three units in place of one just for sharing
  // its cell with a doomed piece.
  if bill.cause == untracked or touches_support(cells, Patch { cell, bits: loose }) {
    levels.ask(cell, bill.cause)
  } else if (loose & ~fall.in_pieces(cell)) != 0 {
    fall.add_loose(cell, bill.cause)
  }

  twins
}

fn touches_support(cells: any Terrain, patch: Patch) -> Bool {
  var touching = next_to(patch.bits) & cells.supported(patch.cell)
  cells.grid().each_touching(patch, (other, bits) => { touching |= bits & cells.supported(other) })
  touching != 0
}

// Removes a cell's stale anchors, a run at a time. Returns false if it has to wait for a race
// first.
inline fn Anchors.make_cuts(
  edit self,
  edit cells: any Terrain,
  cell: Cell,
  edit levels: Levels<L>,
  cause: Cause,
) -> Bool {
  var stale = cells.stale_anchors(cell)
  while stale != 0 {
    cut = Patch { cell, bits: lowest_run(stale) }
    stale &= ~cut.bits
    links = cells.links(cell) & cut.bits
    needs_race = not is_bypassed(cells, cut)
    cells.unsupport(cell, cut.bits)
    levels.doubt_around(cells, cell, cut.bits, cause)
    if needs_race {
      @race.start(cells, cut, links)
      return false
    }
  }

  true
}

// Whether everything that a cut is joined to stays joined together by the links right around it.
// That settles most digs without a race. It may say no when a longer way round exists.
inline fn is_bypassed(cells: any Terrain, cut: Patch) -> Bool {
  if (cut.bits & words.end_bits) != 0 { return false }

  (under, over) = (lowest_bit(cut.bits) >> 1, (cut.bits <<% 1) & ~cut.bits)
  own = cells.links(cut.cell)
  var stranded: u64 = 0
  var is_bridged = (cells.anchored(cut.cell) & (under | over)) != (under | over)
  cells.grid().each_beside(cut.cell, other => {
    links = cells.links(other) & (cut.bits | under | over)

    // The links that are stacked on a joint just under the cut, or hang from one just over it.
    from_under = if (links & own & under) != 0 { lowest_run(links) } else { 0 }
    rest = links & ~from_under
    from_over = if (rest & own & over) != 0 and lowest_run(rest) == rest { rest } else { 0 }
    stranded |= rest & ~from_over & own & cut.bits
    if (from_under & own & over) != 0 { is_bridged = true }
  })

  is_bridged and stranded == 0
}

// The unanchored runs that stand on the ground, touch an anchored block above or below, or have a
// rigid joint with a link.
inline fn held_runs(cells: any Terrain, cell: Cell) -> u64 {
  unanchored = cells.unanchored(cell)
  if unanchored == 0 { return 0 }

  var beside: u64 = 0
  cells.grid().each_beside(cell, other => { beside |= cells.links(other) })
  var seeds = (beside & cells.rigid(cell)) | next_to(cells.anchored(cell))
  if (unanchored & 1) != 0 {
    seeds |= if cells.grid().below(cell) is some(under) { cells.anchored(under) >> 63 } else { 1 }
  }

  if (unanchored >> 63) != 0 and cells.grid().above(cell) is some(over) {
    seeds |= cells.anchored(over) <<% 63
  }

  runs_through(seeds, unanchored)
}

// Passes the support of some anchored blocks to their neighbors, for a cell and some of its twins.
inline fn Anchors.offer(
  edit self,
  cells: any Terrain,
  cell: Cell,
  twins: Int,
  bits: u64,
  edit levels: Levels<L>,
  edit bill: Bill,
) {
  (row, last, cause) = (Cell(cells.grid().width + 1), Cell(cell + twins), bill.cause)
  var carried: u64 = 0
  cells.grid().each_end(cell, bits, (other, end) => { _ = @wake(cells, other, twins, end, cause) })
  carried |= @wake(cells, cell - 1, 0, bits, cause) | @wake(cells, last + 1, 0, bits, cause)
  carried |= @wake(cells, cell - row, twins, bits, cause)
    | @wake(cells, cell + row, twins, bits, cause)
  if carried == 0 { return }
  for n in 0..=twins { levels.give(cells, Cell(cell + n), carried, edit bill) }
}

// Has a cell, and some more after it, look for support again if any of some blocks are unanchored.
// Returns which of them are carried, since those won't ask for more by themselves.
inline fn Anchors.wake(
  edit self,
  cells: any Terrain,
  first: Cell,
  more: Int,
  bits: u64,
  cause: Cause,
) -> u64 {
  (waking, carried) = cells.find_unanchored(first, more + 1, bits)
  @changed.add_many(first, waking, cause)
  carried
}
