// Plans the next fall: gathers the loose blocks into pieces, describes them, and measures their
// gaps.
//
// A plan lasts through most edits. Blocks that come loose meanwhile join it, and a column is
// measured again if something is put in it. Digging under a piece only matters if it removes a
// stop, which is a block that a drop was limited by. The plan is spoiled, and starts over, if a
// stop or a piece is edited, gets support, or is touched by a new piece.
import hint
import ./piece { Mask, Piece, Position }
import ./cells { Cells }
import ./drops { Drops, PieceId }
import ./grid { Cell, Grid, Patch, are_in_one_row }
import ./owners { Owner, Owners }
import ./queue { Queue }
import ./words { lowest_bit, lowest_run, runs_through }
import ./worklist { Worklist }

// The owner of the stops. Every other owner is a piece.
pub const stop: Owner = 0xffff_ffff

pub type Fall {
  pub readonly loose: Worklist,  // Every loose block is in a piece, or in one of these cells.
  pub owners: Owners,
  pub readonly drops: Drops = Drops(),
  pieces: List<Piece> = [],

  // The cells of each piece in turn, and where each piece's start.
  pub readonly members: List<Cell> = [],
  starts: List<u32> = [],

  frontier: Queue<Patch> = Queue(),  // Of the newest piece.
  measured_members: Size = 0,
  measured_pieces: Size = 0,  // Counting one that's partly done.
  built_in: Worklist,         // The columns to measure again.
  pub readonly largest: PieceId = 0,

  is_spoiled: Bool = false,

  // How many units to do for each one of the budget. It doubles whenever a plan is spoiled, or else
  // a player who kept chipping at a doomed tower could hold up every collapse in the world.
  pub readonly pace: Int = 1,
}

pub fn Fall.new(grid: Grid) -> Fall {
  Fall { loose: Worklist(grid), owners: Owners(grid), built_in: Worklist(grid) }
}

pub inline fn Fall.has_begun(self) -> Bool { not @starts.is_empty() }

pub fn Fall.clear(edit self) {
  @owners.clear()
  @drops.clear()
  @pieces.clear()
  @members.clear()
  @starts.clear()
  @frontier.clear()
  @measured_members = 0
  @measured_pieces = 0
  @largest = 0
  @is_spoiled = false
}

// This has to be called for each cell that may have new loose blocks.
pub inline fn Fall.add_loose(edit self, cell: Cell) { @loose.add(cell) }

// This has to be called when blocks are edited or get support.
pub inline fn Fall.disturb(edit self, cell: Cell, bits: u64) {
  if @has_begun() and @owners.find(cell, bits) is not none { @spoil() }
}

// This has to be called when a block is put in a column, once a plan has begun.
pub fn Fall.build_in(edit self, column: Cell) { @built_in.add(column) }

fn Fall.spoil(edit self) {
  if not @is_spoiled { @pace *= 2 }
  @is_spoiled = true
}

pub inline fn Fall.is_planned(self) -> Bool {
  @loose.is_empty()
    and @measured_members == @members.size
    and not @is_spoiled
    and @built_in.is_empty()
    and @drops.are_exact()
}

// Works until the fall is planned or the fuel is gone. What's known about support has to be exact.
pub simd fn Fall.run(edit self, cells: Cells, edit fuel: Int) {
  while fuel > 0 and not @is_planned() {
    fuel -= 1
    if @is_spoiled {
      if @members.pop() is some(cell) { @loose.add(cell) } else { @clear() }
    } else if @frontier.pop() is some(from) {
      @flood(cells, from)
    } else if @loose.pop() is some(cell) {
      @start_piece(cells, cell)
    } else if @measured_members < @members.size {
      @measure_next(cells)
    } else if @built_in.pop() is some(column) {
      @measure_again(cells, column)
    } else {
      @drops.advance()
    }
  }
}

// Hands over the pieces of a fall that's planned. There may be none.
pub inline fn Fall.release(edit self) -> List<Piece> {
  @pace = 1
  for id, edit piece in @pieces { piece.drop = @drops.of(PieceId(id)) }
  @pieces.take()
}

// Starts a piece at a cell's lowest loose run that isn't in one yet, if there is any.
inline fn Fall.start_piece(edit self, cells: Cells, cell: Cell) {
  var unclaimed = cells.loose(cell)
  @owners.each(cell, (owner, bits) => if owner != stop { unclaimed &= ~bits })
  if unclaimed == 0 { return }

  if unclaimed != lowest_run(unclaimed) { @loose.add(cell) }
  @starts.push(u32(@members.size))
  @drops.add_piece()
  @enlist(cells, cell, lowest_bit(unclaimed))
}

inline fn Fall.flood(edit self, cells: Cells, from: Patch) {
  cells.grid.each_end(from.cell, from.bits, (other, end) => @enlist(cells, other, end))
  cells.grid.each_beside(
    from.cell,
    other => @enlist(cells, other, from.bits, are_in_one_row(from.cell, other)),
  )
}

// Adds the loose runs through some blocks to the newest piece. The flood finishes a row before it
// goes on, so that it and every later pass over the members read memory in order.
inline fn Fall.enlist(edit self, cells: Cells, cell: Cell, seeds: u64, is_along_row: Bool = false) {
  piece = PieceId(@starts.size - 1)
  loose = cells.loose(cell)
  if (seeds & loose) == 0 { return }
  own = @owners.bits_of(cell, piece)
  if (seeds & loose & ~own) != 0 {
    @add_member(cell, runs_through(seeds & ~own, loose) & ~own, is_along_row)
  }
}

fn Fall.add_member(edit self, cell: Cell, bits: u64, is_along_row: Bool) {
  hint.no_inline()
  piece = PieceId(@starts.size - 1)
  if @owners.find(cell, bits) is not none { @spoil() }
  if @owners.add(cell, piece, bits) { @members.push(cell) }
  if is_along_row {
    @frontier.push_first(Patch { cell, bits })
  } else {
    @frontier.push(Patch { cell, bits })
  }
}

fn Fall.size_of(self, piece: Int) -> Int {
  (if piece + 1 < @starts.size { Int(@starts[piece + 1]) } else { @members.size }) - @starts[piece]
}

inline fn Fall.measure_next(edit self, cells: Cells) {
  cell = @members[@measured_members]
  is_first = @measured_pieces < @starts.size and @starts[@measured_pieces] == @measured_members
  @measured_members += 1
  @measured_pieces += Int(is_first)
  id = PieceId(@measured_pieces - 1)
  bits = @owners.bits_of(cell, id)

  layer = cells.grid.layer_of(cell)
  (x, z) = cells.grid.place_of(cells.grid.cell_in(cell, -layer))
  (low, high) = (layer * 64 + bits.trailing_zeros(), layer * 64 + bits.bit_width() - 1)
  if is_first { @add_description(id, Position { x, y: low, z }) }

  edit piece = @pieces[id]
  piece.block_count += bits.count_ones()
  piece.low = Position { x: min(piece.low.x, x), y: min(piece.low.y, low), z: min(piece.low.z, z) }
  piece.high = Position {
    x: max(piece.high.x, x),
    y: max(piece.high.y, high),
    z: max(piece.high.z, z),
  }

  piece.masks.push(Mask { x: u16(x), y: u16(layer * 64), z: u16(z), bits })
  @measure(cells, cell, id, bits)
}

fn Fall.add_description(edit self, id: PieceId, corner: Position) {
  var masks = List<Mask>()
  masks.reserve_exact(@size_of(id))
  @pieces.push(Piece { drop: 0, block_count: 0, low: corner, high: corner, masks })
  if @size_of(id) > @size_of(@largest) { @largest = id }
}

// Limits a piece's drop by what's under its blocks in one cell.
inline fn Fall.measure(edit self, cells: Cells, cell: Cell, piece: PieceId, bits: u64) {
  // A carry crosses the air from the top of each of its runs, to find those that are over their
  // own.
  air = ~cells.solid(cell)
  over_own = air +% ((bits <<% 1) & air)
  var bottoms = bits & ~(bits <<% 1) & ~over_own
  while bottoms != 0 {
    @measure_gap(cells, cell, piece, bottoms.trailing_zeros())
    bottoms &= bottoms - 1
  }
}

inline fn Fall.measure_gap(edit self, cells: Cells, cell: Cell, piece: PieceId, bottom: Int) {
  // The height of the run's bottom is counted from the start of the cell that's being looked at.
  var floor = cell, height = bottom, under = cells.solid(cell) & ((u64(1) << bottom) - 1)
  while under == 0 {
    if height >= @drops.of(piece) { return }
    floor = cells.grid.below(floor) else return @drops.limit(piece, height)
    height += 64
    under = cells.solid(floor)
  }

  gap = height - under.bit_width()
  if gap >= @drops.of(piece) { return }
  block = u64(1) << (under.bit_width() - 1)
  if @owners.find(floor, block) is some((owner, _)) and owner != stop {
    if owner != piece { @drops.add_gap(piece, owner, u16(gap)) }
  } else {
    @drops.limit(piece, gap)
    @owners.add(floor, stop, block)
  }
}

fn Fall.measure_again(edit self, cells: Cells, column: Cell) {
  for layer in 0..cells.grid.height.ceil_div(64) {
    cell = cells.grid.cell_in(column, layer)
    var rest = cells.loose(cell)
    while @owners.find(cell, rest) is some((piece, bits)) {
      rest &= ~bits
      @measure(cells, cell, piece, bits)
    }
  }
}
