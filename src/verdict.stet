// Decides what can be told about support from one part of the world, using only its blocks. So it's
// right however far behind the anchors and the levels are.
//
// A block is supported if a path inside the area leads to it. It's loose if none would, even if
// everything at the area's edge were anchored. Loose blocks make a piece once all that touches them
// is known to be supported.
import ./area { Area, Spot }
import ./cells { Cells }
import ./givers { Givers }
import ./grid { Cell, Patch }
import ./materials { Level, after_crossing }
import ./terrain { Terrain }
import ./words { lowest_run, runs_through }

// Each stage is a flood, which passes a level on as support does.
type Stage =
  | supporting  // From the anchored blocks.
  | following   // From the seeds, to all that may have relied on the changes.
  | doubting    // From the edge, and on through any unsupported blocks that touch those it gets to.
  | gathering   // Through each piece of what's left.

pub type Outcome =
  | all_supported
  | unclear
  | partly_clear  // Some blocks are loose, but it isn't known where their piece ends.
  | pieces(List<List<Patch>>)

pub type Verdict {
  stage: Stage = :supporting,
  givers: Givers = Givers(),
  has_an_edge: Bool = false,
  has_loose: Bool = false,
  scanned: Size = 0,  // The spots before this one have no piece left in them.
  pieces: List<List<Patch>> = [],
}

pub fn Verdict.new(cells: Cells, edit area: Area) -> Verdict {
  var verdict = Verdict {}
  for _, edit spot in area.spots {
    spot.supported = 0
    if (spot.edge & spot.open) != 0 { verdict.has_an_edge = true }
  }

  verdict.begin(:supporting, cells.anchored_level(), edit area, spot => spot.anchored)
  verdict
}

// Starts a stage, whose flood is from some blocks at a level.
inline fn Verdict.begin(
  edit self,
  stage: Stage,
  level: Level,
  edit area: Area,
  from: fn(Spot) -> u64,
) {
  @stage = stage
  @givers = Givers()
  for cell, edit spot in area.spots {
    spot.reached = 0
    @offer(cell, from(spot), level)
  }
}

inline fn Verdict.offer(edit self, cell: Cell, bits: u64, level: Level) {
  if bits != 0 { @givers.push(Patch { cell, bits }, level) }
}

// Does one unit of work, and returns the outcome if it's known. The area's blocks, and those that
// touch them, mustn't have been changed since the verdict was begun.
pub simd fn Verdict.advance(edit self, cells: Cells, edit area: Area) -> Outcome? {
  loop {
    if @givers.pop() is some(giver) {
      if @flood(cells, edit area, giver.patch(), Level(giver.level)) { return none }
      continue
    }

    match @stage {
      :supporting if @has_an_edge => {
        reach = if area.is_far_reaching { cells.anchored_level() } else { 0 }
        @begin(:following, reach, edit area, spot => spot.seeds & spot.open)
      }
      :following => return :all_supported
      :supporting | :doubting => @stage = :gathering
      :gathering if @scanned < area.spots.size => if not @start_piece(area) { return none }
      :gathering if not @pieces.is_empty() => return :pieces(@pieces.take())
      :gathering if @has_loose => return :partly_clear
      :gathering => return if @has_an_edge { :unclear } else { :all_supported }
    }
  }
}

// Looks through a few spots for a loose run that's in no piece, and returns whether it found one.
fn Verdict.start_piece(edit self, area: Area) -> Bool {
  for _ in 0..min(8, area.spots.size - @scanned) {
    spot = area.spots.value_at(@scanned)
    wanted = if area.is_far_reaching { spot.open } else { spot.open & spot.seeds }
    loose = wanted & ~spot.supported & ~spot.reached
    if loose != 0 {
      @pieces.push([])
      @offer(area.spots.key_at(@scanned), lowest_run(loose), 0)
      return true
    }

    @scanned += 1
  }

  false
}

// Floods from the runs through some blocks. Returns false if they've had a higher level already.
inline fn Verdict.flood(
  edit self,
  cells: Cells,
  edit area: Area,
  giver: Patch,
  level: Level,
) -> Bool {
  edit spot = area.spots.get(giver.cell) else panic("only an area's blocks are offered a level")
  from = Patch {
    ..giver,
    bits: runs_through(giver.bits, spot.open | spot.anchored) & ~spot.reached,
  }

  if from.bits == 0 { return false }

  spot.reached |= from.bits
  if @stage is :supporting { spot.supported |= from.bits }
  unsupported = from.bits & ~spot.supported
  if @stage is :following and (unsupported | (from.bits & spot.edge)) != 0 {
    @begin(:doubting, cells.anchored_level(), edit area, other => other.edge & other.open)
    return true
  }

  if @stage is :doubting and level == 0 { @has_loose = true }
  if @stage is :gathering { @pieces[@pieces.size - 1].push(from) }
  cells.grid.each_end(from.cell, from.bits, (other, end) => {
    if area.spots.get(other) is some(next) { @offer(other, end & next.open & ~next.reached, level) }
  })

  cells.grid.each_beside(from.cell, other => {
    if (from.bits & cells.solid(other)) != 0 and area.spots.get(other) is some(next) {
      takers = from.bits & next.open & ~next.reached
      @offer(other, takers & unsupported & ~next.supported, 0)
      if takers != 0 and (level > 1 or level == cells.anchored_level()) {
        @cross(cells, from.cell, other, takers, level)
      }
    }
  })

  true
}

// Passes a level across some joints between two cells.
fn Verdict.cross(edit self, cells: Cells, one: Cell, other: Cell, joints: u64, level: Level) {
  var rest = joints
  if level == cells.anchored_level() {
    rigid = joints & cells.rigid(one) & cells.rigid(other)
    @offer(other, rigid, level)
    rest &= ~rigid
  }

  while rest != 0 {
    (reach, best) = cells.strongest(one, other, rest)
    rest &= ~runs_through(best, rest)
    crossed = after_crossing(level, reach, reach)
    if crossed > 0 { @offer(other, best, crossed) }
  }
}
