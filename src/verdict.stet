// Decides what can be told about support from one part of the world, using only its blocks. So it's
// right however far behind the anchors and the levels are.
//
// A block is supported if a path inside the area leads to it. It's loose if none would, even if
// everything at the area's edge were anchored. Loose blocks make a piece once all that touches them
// is known to be supported.
import ./cells { Cells }
import ./givers { Givers }
import ./grid { Cell, Patch }
import ./marks { Marks }
import ./materials { Level, after_crossing }
import ./words { lowest_run, runs_through }

// Some whole runs of blocks. The area has every block that touches an open one, except at its edge.
pub data Area {
  anchored: Marks = Marks(),  // Those that are known to be anchored.
  open: Marks = Marks(),      // The rest.
  edge: Marks = Marks(),
  seeds: Marks = Marks(),  // The blocks in and next to the changes that the area is around.
}

// Each stage is a flood, which passes a level on as support does.
type Stage =
  | supporting  // From the anchored blocks.
  | following   // From the seeds, to all that may have relied on the changes.
  | doubting    // From the edge, and on through any unsupported blocks that touch those it gets to.
  | gathering   // Through each piece of what's left.

pub type Outcome = all_supported | unclear | pieces(List<List<Patch>>)

pub type Verdict {
  stage: Stage = :supporting,
  givers: Givers = Givers(),
  supported: Marks = Marks(),
  reached: Marks = Marks(),  // By the later floods.
  unexplained: Int,          // How many open blocks aren't yet supported, doubted or in a piece.
  scanned: Size = 0,         // The open cells before this one have no piece left in them.
  pieces: List<List<Patch>> = [],
}

pub fn Verdict.new(cells: Cells, area: Area) -> Verdict {
  var verdict = Verdict { unexplained: area.open.block_count }
  area.anchored.each(patch => verdict.givers.push(patch, cells.anchored_level()))
  verdict
}

// Does one unit of work, and returns the outcome if it's known. The area's blocks, and those that
// touch them, mustn't have been changed since the verdict was begun.
pub fn Verdict.advance(edit self, cells: Cells, area: Area) -> Outcome? {
  loop {
    level = @givers.highest_level()
    giver = @givers.pop() else {
      match @stage {
        :supporting if area.edge.is_empty() => @stage = :gathering
        :supporting => @begin(:following, cells, area, area.seeds)
        :following => return :all_supported
        :doubting => @stage = :gathering
        :gathering if @unexplained > 0 => if not @start_piece(area) { return none }
        :gathering if not @pieces.is_empty() => return :pieces(@pieces.take())
        :gathering => return if area.edge.is_empty() { :all_supported } else { :unclear }
      }

      continue
    }

    // A block may have been offered several levels, and only the highest counts.
    bits = runs_through(giver.bits, cells.solid(giver.cell)) & ~@marks().of(giver.cell)
    if bits != 0 {
      @flood(cells, area, Patch { cell: giver.cell, bits }, level)
      return none
    }
  }
}

inline fn Verdict.marks(self) -> edit Marks {
  if @stage is :supporting { @supported } else { @reached }
}

// Starts a flood from the open ones of some blocks, as if they were anchored.
fn Verdict.begin(edit self, stage: Stage, cells: Cells, area: Area, from: Marks) {
  @stage = stage
  @givers = Givers()
  @reached = Marks()
  from.each(
    patch => @offer(patch.cell, patch.bits & area.open.of(patch.cell), cells.anchored_level())
  )
}

inline fn Verdict.offer(edit self, cell: Cell, bits: u64, level: Level) {
  if bits != 0 { @givers.push(Patch { cell, bits }, level) }
}

// Looks through a few cells for a loose run that's in no piece, and returns whether it found one.
fn Verdict.start_piece(edit self, area: Area) -> Bool {
  for _ in 0..4 {
    Patch { cell, bits } = area.open.patch(@scanned)
    loose = bits & ~@supported.of(cell) & ~@reached.of(cell)
    if loose != 0 {
      @pieces.push([])
      @offer(cell, lowest_run(loose), 0)
      return true
    }

    @scanned += 1
  }

  false
}

fn Verdict.flood(edit self, cells: Cells, area: Area, from: Patch, level: Level) {
  @marks().add(from.cell, from.bits)
  unsupported = Patch { ..from, bits: from.bits & ~@supported.of(from.cell) }
  match @stage {
    :supporting => @unexplained -= (from.bits & area.open.of(from.cell)).count_ones()
    :following => if unsupported.bits != 0 { return @begin(:doubting, cells, area, area.edge) }
    :doubting => @spread_by_touch(cells, area, unsupported)
    :gathering => {
      @pieces[@pieces.size - 1].push(from)
      @spread_by_touch(cells, area, from)
    }
  }

  if level == 0 { return }
  cells.grid.each_end(from.cell, from.bits, (other, end) => {
    @offer(other, end & @takers(cells, area, other), level)
  })

  cells.grid.each_beside(from.cell, other => {
    joints = from.bits & cells.solid(other)
    if joints != 0 {
      @cross(cells, from.cell, other, joints & @takers(cells, area, other), level)
    }
  })
}

// The blocks that this flood may still come to. Only the one from the seeds may leave the area.
fn Verdict.takers(self, cells: Cells, area: Area, cell: Cell) -> u64 {
  within = if @stage is :following {
    cells.solid(cell) & ~area.anchored.of(cell)
  } else {
    area.open.of(cell)
  }

  within & ~@marks().of(cell)
}

// Passes a level across some joints between two cells.
fn Verdict.cross(edit self, cells: Cells, one: Cell, other: Cell, joints: u64, level: Level) {
  var rest = joints
  if level == cells.anchored_level() {
    rigid = joints & cells.rigid(one) & cells.rigid(other)
    @offer(other, rigid, level)
    rest &= ~rigid
  }

  while rest != 0 {
    (one_reach, one_alike) = cells.lowest_reach(one, rest)
    (other_reach, alike) = cells.lowest_reach(other, one_alike)
    rest &= ~alike
    crossed = after_crossing(level, one_reach, other_reach)
    if crossed > 0 { @offer(other, alike, crossed) }
  }
}

// Accounts for some unsupported blocks, and goes on to those that touch them.
fn Verdict.spread_by_touch(edit self, cells: Cells, area: Area, from: Patch) {
  @unexplained -= from.bits.count_ones()
  cells.grid.each_touching(from, (other, bits) => {
    if (bits & cells.solid(other)) != 0 {
      @offer(other, bits & @takers(cells, area, other) & ~@supported.of(other), 0)
    }
  })
}
