// Keeps track of the anchored blocks, and tells the levels what each change may mean for them.
//
// The anchors lag behind the world, and catch up one changed cell at a time. They're exact once no
// changes are left. Between races, every anchored block is joined to the ground through others, if
// those that have been dug and not yet followed up are counted.
import ./cells { Cells }
import ./fall { Fall }
import ./grid { Cell, Grid, Patch }
import ./levels { Levels }
import ./race { Race }
import ./words { lowest_bit, lowest_run, next_to, runs_through }
import ./worklist { Worklist }

pub type Anchors { changed: Worklist, race: Race }

pub fn Anchors.new(grid: Grid) -> Anchors { Anchors { changed: Worklist(grid), race: Race(grid) } }

pub inline fn Anchors.are_exact(self) -> Bool { @changed.is_empty() and @race.is_over() }

// This has to be called for each cell that's edited.
pub inline fn Anchors.add_change(edit self, cell: Cell) { @changed.add(cell) }

pub inline fn Anchors.has_change(self, cell: Cell) -> Bool { @changed.has(cell) }

// Works until the anchors are exact or the fuel is gone.
pub simd fn Anchors.run(
  edit self,
  edit cells: Cells,
  edit fuel: Int,
  edit levels: Levels,
  edit fall: Fall,
) {
  while fuel > 0 {
    if @race.is_running() {
      @race.take_turn(cells)
    } else if @race.next_parted() is some(parted) {
      cells.unsupport(parted.cell, parted.bits)
      cells.tidy(parted.cell)
      levels.doubt_around(cells, parted.cell, parted.bits)
      levels.ask(parted.cell)
    } else {
      cell = @changed.pop() else return
      @follow_up(edit cells, cell, edit levels, edit fall)
    }

    fuel -= 1
  }
}

inline fn Anchors.follow_up(
  edit self,
  edit cells: Cells,
  cell: Cell,
  edit levels: Levels,
  edit fall: Fall,
) {
  if cells.is_noted(cell) {
    if not @make_cuts(edit cells, cell, edit levels) { return @changed.add(cell) }

    // A new material changes a block's joints, which may be for better or for worse.
    repainted = cells.take_repainted(cell)
    changed = repainted | (cells.carried(cell) & ~cells.solid(cell))
    if changed != 0 {
      cells.unsupport(cell, changed & cells.carried(cell))
      levels.doubt_around(cells, cell, changed)
      @offer(cells, cell, repainted & cells.anchored(cell), edit levels)
    }
  }

  held = held_runs(cells, cell)
  if held != 0 {
    cells.anchor(cell, held)
    fall.disturb(cell, held)
    @offer(cells, cell, held, edit levels)
  }

  cells.tidy(cell)
  if cells.loose(cell) != 0 { levels.ask(cell) }
}

// Removes a cell's stale anchors, a run at a time. Returns false if it has to wait for a race
// first.
inline fn Anchors.make_cuts(edit self, edit cells: Cells, cell: Cell, edit levels: Levels) -> Bool {
  var stale = cells.stale_anchors(cell)
  while stale != 0 {
    cut = Patch { cell, bits: lowest_run(stale) }
    stale &= ~cut.bits
    links = cells.links(cell) & cut.bits
    needs_race = not is_bypassed(cells, cut)
    cells.unsupport(cell, cut.bits)
    levels.doubt_around(cells, cell, cut.bits)
    if needs_race {
      @race.start(cells, cut, links)
      return false
    }
  }

  true
}

// Whether everything that a cut is joined to stays joined together by the links right around it.
// That settles most digs without a race. It may say no when a longer way round exists.
inline fn is_bypassed(cells: Cells, cut: Patch) -> Bool {
  if (cut.bits & (1 | words.top_bit)) != 0 { return false }

  (under, over) = (lowest_bit(cut.bits) >> 1, (cut.bits <<% 1) & ~cut.bits)
  own = cells.links(cut.cell)
  var stranded: u64 = 0
  var is_bridged = (cells.anchored(cut.cell) & (under | over)) != (under | over)
  cells.grid.each_beside(cut.cell, other => {
    links = cells.links(other) & (cut.bits | under | over)

    // The links that are stacked on a joint just under the cut, or hang from one just over it.
    from_under = if (links & own & under) != 0 { lowest_run(links) } else { 0 }
    rest = links & ~from_under
    from_over = if (rest & own & over) != 0 and lowest_run(rest) == rest { rest } else { 0 }
    stranded |= rest & ~from_over & own & cut.bits
    if (from_under & own & over) != 0 { is_bridged = true }
  })

  is_bridged and stranded == 0
}

// The unanchored runs that stand on the ground, touch an anchored block above or below, or have a
// rigid joint with a link.
inline fn held_runs(cells: Cells, cell: Cell) -> u64 {
  unanchored = cells.unanchored(cell)
  if unanchored == 0 { return 0 }

  var beside: u64 = 0
  cells.grid.each_beside(cell, other => { beside |= cells.links(other) })
  var seeds = (beside & cells.rigid(cell)) | next_to(cells.anchored(cell))
  if (unanchored & 1) != 0 {
    seeds |= if cells.grid.below(cell) is some(under) { cells.anchored(under) >> 63 } else { 1 }
  }

  if (unanchored >> 63) != 0 and cells.grid.above(cell) is some(over) {
    seeds |= cells.anchored(over) <<% 63
  }

  runs_through(seeds, unanchored)
}

// Passes the support of some anchored blocks to their neighbors. A cell that's waiting its turn
// will look for support by itself, except for its blocks that already have a level.
inline fn Anchors.offer(edit self, cells: Cells, cell: Cell, bits: u64, edit levels: Levels) {
  cells.grid.each_end(cell, bits, (other, end) => {
    if (cells.unanchored(other) & end) != 0 { @changed.add(other) }
  })

  var wanted: u64 = 0
  cells.grid.each_beside(cell, other => {
    touching = bits & cells.unanchored(other)
    if touching == 0 { return }
    if (touching & cells.links(cell) & cells.rigid(other)) != 0 { @changed.add(other) }
    wanted |= if @changed.has(other) { touching & cells.carried(other) } else { touching }
  })

  levels.give(cell, wanted)
}
