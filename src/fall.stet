// Gathers a survey's loose runs into pieces, and works out how far each one drops.
//
// All of the pieces start together and fall at the same speed, and each stops when it meets the
// ground or something that has stopped. So a piece drops no further than its gap to anything fixed,
// or than its gap to a piece below plus that piece's own drop. Those are shortest paths, which
// Dijkstra's algorithm finds even for pieces that are hooked through each other.
import ./layout { Layout }
import ./piece { Mask, Piece, Position }
import ./runs { Run, RunId, RunTable }
import ./survey { Finding }

// A piece's runs are `members[first..end]`.
data Group { first: Size, end: Size, drop: Int }

data Queued { drop: Int, piece: u32 }

fn stops_sooner(a: Queued, b: Queued) -> Bool { a.drop < b.drop }

pub type Fall {
  layout: Layout,
  groups: List<Group> = [],
  members: List<RunId> = [],
  pieces: List<Piece> = [],

  // How far each pass has got.
  scanned: Size = 0,
  flooded: Size = 0,
  stopping: Heap<Queued> = Heap(),
  stopped_members: (Size, Size) = (0, 0),  // What's left to visit of the piece that last stopped.
  described: Size = 0,
}

pub fn Fall.new(layout: Layout) -> Fall { Fall { layout } }

pub fn Fall.clear(edit self) {
  @groups.clear()
  @members.clear()
  @pieces.clear()
  @stopping.clear()
  @scanned = 0
  @flooded = 0
  @stopped_members = (0, 0)
  @described = 0
}

// Does one unit of work, or returns false if the pieces are ready.
pub fn Fall.advance(edit self, edit table: RunTable<Finding>) -> Bool {
  if @flooded < @members.size {
    @flood(edit table)
  } else if @scanned < table.runs.size {
    @scan(edit table)
  } else if @stopped_members.0 < @stopped_members.1 {
    @stop_what_is_above(table, @members[@stopped_members.0])
    @stopped_members.0 += 1
  } else if @stopping.pop(stops_sooner) is some(next) {
    // A piece is queued again whenever its drop gets shorter, and only its last entry counts.
    group = @groups[next.piece]
    if next.drop == group.drop { @stopped_members = (group.first, group.end) }
  } else if not @groups.is_empty() and @described < table.runs.size {
    @describe(table.runs[@described])
    @described += 1
  } else {
    return false
  }

  true
}

pub fn Fall.take_pieces(edit self) -> List<Piece> { replace(edit @pieces, []) }

pub fn Fall.drop_of(self, run: Run<Finding>) -> Int? { @groups[try run.state.piece].drop }

// Starts a new piece at the next run, if it's loose and isn't in one yet.
fn Fall.scan(edit self, edit table: RunTable<Finding>) {
  id = @scanned
  @scanned += 1
  run = table.runs[id]
  if not run.state.is_loose() or run.state.piece is not none { return }

  (x, z) = @layout.place_of(run.column)
  corner = Position { x, y: run.heights.low, z }
  @pieces.push(Piece { drop: 0, block_count: 0, low: corner, high: corner, masks: [] })
  @groups.push(Group { first: @members.size, end: @members.size, drop: run.heights.low })
  @enlist(edit table, id)
}

inline fn Fall.enlist(edit self, edit table: RunTable<Finding>, id: Int) {
  table.runs[id].state.piece = u32(@groups.size - 1)
  @members.push(RunId(id))
}

// Adds a member's loose neighbors to the newest piece, and limits its drop by what's fixed below.
fn Fall.flood(edit self, edit table: RunTable<Finding>) {
  id = Int(@members[@flooded])
  @flooded += 1
  run = table.runs[id]
  for column in @layout.neighbors(run.column) {
    (start, end) = table.ids_touching(column, run.heights)
    for other in start..end {
      finding = table.runs[other].state
      if finding.is_loose() and finding.piece is none { @enlist(edit table, other) }
    }
  }

  floor = if table.run_below(id) is some(below) and not below.state.is_loose() {
    below.heights.high
  } else {
    0
  }

  edit group = @groups[@groups.size - 1]
  group.drop = min(group.drop, Int(run.heights.low) - floor)
  if @flooded == @members.size {
    group.end = @members.size
    @stopping.push(Queued { drop: group.drop, piece: u32(@groups.size - 1) }, stops_sooner)
  }
}

fn Fall.stop_what_is_above(edit self, table: RunTable<Finding>, id: RunId) {
  run = table.runs[id]
  above = table.run_above(id) else return
  piece = above.state.piece else return
  own_drop = @drop_of(run) else panic("a member is in a piece")
  drop = own_drop + above.heights.low - run.heights.high
  if drop < @groups[piece].drop {
    @groups[piece].drop = drop
    @stopping.push(Queued { drop, piece }, stops_sooner)
  }
}

// Adds a run to its piece's masks. Going by the table's order keeps a column's runs together.
fn Fall.describe(edit self, run: Run<Finding>) {
  id = run.state.piece else return
  edit piece = @pieces[id]
  (x, z) = @layout.place_of(run.column)
  (low, high) = (Int(run.heights.low), Int(run.heights.high))
  piece.drop = @groups[id].drop
  piece.block_count += high - low
  piece.low = Position { x: min(piece.low.x, x), y: min(piece.low.y, low), z: min(piece.low.z, z) }
  piece.high = Position {
    x: max(piece.high.x, x),
    y: max(piece.high.y, high - 1),
    z: max(piece.high.z, z),
  }

  for word in run.heights.first_word()..run.heights.end_word() {
    mask = Mask { x: u16(x), y: u16(word * 64), z: u16(z), bits: run.heights.mask(word) }
    if edit piece.masks.last() is some(last)
        and (last.x, last.y, last.z) == (mask.x, mask.y, mask.z) {
      last.bits |= mask.bits
    } else {
      piece.masks.push(mask)
    }
  }
}
