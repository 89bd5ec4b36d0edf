// Plans the next fall: gathers the loose blocks into pieces, describes them, and measures their
// gaps.
//
// A plan lasts through most edits. Blocks that come loose meanwhile join it, and a column is
// measured again if something is put in a piece's way. Digging under a piece only matters if it
// removes a stop, which is a block that a drop was limited by. The plan is spoiled, and starts
// over, if a stop is dug or comes loose, or if a piece is edited, gets support, or is touched by a
// new one. A piece's materials are copied as it's described, so even an edit that only changes one
// of those has to spoil the plan.
//
// A piece may be withdrawn from the plan, to fall ahead of it. It's then left with no blocks.
part proofs/fall

import ./drops { Drops, PieceId }
import ./grid { Cell, Grid, Patch, Row, units_to_pass }
import ./ledger { Cause, Ledger, untracked }
import ./owners { Owner, Owners }
import ./piece { Mask, Piece, Position, with_materials }
import ./table { Dense, Layout }
import ./terrain { Terrain }
import ./words { exposed_bottoms, has, lowest_bit, lowest_run, runs_through }
import ./worklist { Worklist }

// The owner of the stops. Every other owner is a piece.
pub const stop: Owner = 0xffff_ffff

pub type Pace = Int where it >= 1

// Where a piece's members start, and how many different cells they have.
data Group { first_member: Size, cell_count: Int = 0 }

pub type Fall<L: Layout = Dense> {
  pub readonly loose: Worklist<L>,  // Every loose block is in a piece, or in one of these cells.
  pub owners: Owners<L>,
  pub readonly drops: Drops = Drops(),
  pieces: List<Piece> = [],

  // What the flood reached, for each piece in turn. A cell is listed again if it's reached again.
  pub readonly members: List<Row> = [],
  groups: List<Group> = [],
  flood_cause: Cause = untracked,  // That of the newest piece, whose flood may take many steps.

  // How far each pass has got.
  flooded: Size = 0,
  pub readonly measured: Size = 0,
  built_in: Worklist<L>,  // The columns to measure again.
  pub readonly largest: PieceId = 0,

  pub readonly is_spoiled: Bool = false,

  // How many units to do for each one of the budget. It doubles whenever a plan is spoiled, or else
  // a player who kept chipping at a doomed tower could hold up every collapse in the world.
  pub readonly pace: Pace = 1,
}

pub fn Fall.new(grid: Grid) -> Fall<L> {
  Fall { loose: Worklist(grid), owners: Owners(grid), built_in: Worklist(grid) }
}

pub inline fn Fall.has_begun(self) -> Bool { not @groups.is_empty() }

pub fn Fall.clear(edit self) {
  @owners.clear()
  @drops.clear()
  @pieces.clear()
  @members.clear()
  @groups.clear()
  @flooded = 0
  @measured = 0
  @largest = 0
  @is_spoiled = false
}

// Drops the plan for good, where a spoiled one would be made again.
pub fn Fall.abandon(edit self) {
  @clear()
  @pace = 1
}

// Adds a whole piece that has been found some other way, before any has been measured.
pub fn Fall.add_piece(edit self, patches: [Patch]) {
  piece = @add_group()
  for patch in patches {
    if @owners.add(patch.cell, piece, patch.bits) { @groups[piece].cell_count += 1 }
    @members.push(Row { first: patch.cell, last: patch.cell, bits: patch.bits })
  }

  @flooded = @members.size
}

inline fn Fall.add_group(edit self) -> ignorable PieceId {
  @groups.push(Group { first_member: @members.size })
  @drops.add_piece()
  PieceId(@groups.size - 1)
}

// This has to be called for each cell that may have new loose blocks.
pub inline fn Fall.add_loose(edit self, cell: Cell, cause: Cause) { @loose.add(cell, cause) }

// This has to be called when blocks are built or get support. A stop is still a stop after that.
pub inline fn Fall.disturb(edit self, cell: Cell, bits: u64) {
  if @has_begun() and (bits & @in_pieces(cell)) != 0 { @spoil() }
}

pub inline fn Fall.in_pieces(self, cell: Cell) -> u64 {
  var found: u64 = 0
  @owners.each(cell, (owner, owned) => if owner != stop { found |= owned })
  found
}

// Once a plan has begun, this has to be called when a column is edited from low to high.
pub fn Fall.warn(edit self, grid: Grid, column: Cell, low: Int, high: Int, is_building: Bool) {
  for layer in (low >> 6)..=(high >> 6) {
    (cell, bits) = (grid.cell_in(column, layer), words.in_layer(layer, low, high))
    if is_building { @disturb(cell, bits) } else { @dig(cell, bits) }
  }

  if is_building { @build_in(grid, column, high) }
}

// This has to be called when blocks are dug.
pub inline fn Fall.dig(edit self, cell: Cell, bits: u64) {
  if @has_begun() and @owners.find(cell, bits) is not none { @spoil() }
}

// This has to be called when blocks are put in a column up to some height, once a plan has begun.
// They only matter if they're in the way of the first piece over them. To measure the column again
// otherwise would double what steady building costs, which could leave nothing for the plan.
pub fn Fall.build_in(edit self, grid: Grid, column: Cell, high: Int) {
  for layer in (high >> 6)..grid.height.ceil_div(64) {
    cell = grid.cell_in(column, layer)
    over = @in_pieces(cell) & words.in_layer(layer, high, grid.height - 1)
    (piece, _) = @owners.find(cell, lowest_bit(over)) else continue
    gap = layer * 64 + over.trailing_zeros() - high - 1
    if gap < @drops.of(piece) { @built_in.add(column) }
    return
  }
}

// This has to be called when some blocks are about to leave in another fall. It's like digging
// them, except that the pieces that they're in are withdrawn, if that changes nothing for the rest.
pub fn Fall.give_up(edit self, leaving: [Patch]) {
  if not @has_begun() or @is_spoiled { return }
  var withdrawn = Set<Owner>()
  for patch in leaving {
    @owners.each(patch.cell, (owner, bits) => if (bits & patch.bits) != 0 { withdrawn.add(owner) })
  }

  // Pieces with more cells than that have been propped up, which would spoil the plan anyway.
  if withdrawn.has(stop)
      or withdrawn.keys().sum(piece => @groups[piece].cell_count) > leaving.size {
    return @spoil()
  }

  for piece in withdrawn { @withdraw(piece) }
  if withdrawn.any(piece => @drops.has_rider(piece, rider => @groups[rider].cell_count > 0)) {
    @spoil()
  }
}

fn Fall.withdraw(edit self, piece: PieceId) {
  end = @groups.get(piece + 1)?.first_member else @members.size
  for row in @members[@groups[piece].first_member..end] {
    for cell in row.first..=row.last { @owners.remove(Cell(cell), piece) }
    @loose.add_many(row.first, words.between(0, row.length() - 1))
  }

  @flooded = max(@flooded, end)
  @groups[piece].cell_count = 0
  if edit @pieces.get(piece) is some(described) { described.block_count = 0 }
}

fn Fall.spoil(edit self) {
  if not @is_spoiled { @pace *= 2 }
  @is_spoiled = true
}

pub inline fn Fall.is_planned(self) -> Bool {
  @loose.is_empty()
    and @measured == @members.size
    and not @is_spoiled
    and @built_in.is_empty()
    and @drops.are_exact()
}

// Works until the fall is planned or the fuel is gone. What's known about support has to be exact.
pub simd fn Fall.run(edit self, cells: any Terrain, edit fuel: Int, edit ledger: Ledger) {
  claim fuel <= old fuel and units_done() <= max(old fuel, 0) - max(fuel, 0)

  while fuel > 0 and not @is_planned() {
    invariant fuel <= old fuel and units_done() <= max(old fuel, 0) - max(fuel, 0)

    var cost = 1
    if @is_spoiled {
      cost = @forget_member()
    } else if @flooded < @members.size {
      cost = @flood(cells)
      ledger.charge(@flood_cause, 2 * cost)  // That's for measuring it too.
    } else if @loose.pop() is some((cell, cause)) {
      ledger.charge(cause, 1)
      @start_piece(cells, cell, cause)
    } else if @measured < @members.size {
      cost = @measure_member(cells)
    } else if @built_in.pop() is some((column, _)) {
      cost += @measure_again(cells, column)
    } else {
      @drops.advance()
    }

    fuel -= cost
  }
}

// How many units of planning a call has done. Each is a cell, a row, a column or a gap.
pub spec fn units_done() -> Int {
  Fall.forget_member.calls.size
    + Fall.flood.calls.size
    + Fall.start_piece.calls.size
    + Fall.measure_member.calls.size
    + Fall.measure_again.calls.size
    + Drops.advance.calls.size
}

fn Fall.forget_member(edit self) -> Int {
  row = @members.pop() else panic("a spoiled plan has a member")
  @loose.add_many(row.first, words.between(0, row.length() - 1))
  if @members.is_empty() { @clear() }
  row.length()
}

// Hands over the pieces of a fall that's planned, with any that were withdrawn. There may be none.
pub inline fn Fall.release(edit self) -> List<Piece> {
  proved require @is_planned()
  claim every id, piece in result { id < @drops.piece_count() and piece.drop == @drops.all()[id] }
  claim @drops.allows(@drops.all())

  @pace = 1
  for id, edit piece in @pieces { piece.drop = @drops.of(PieceId(id)) }
  @pieces.take()
}

// Starts a piece at a cell's lowest loose run that isn't in one yet, if there is any.
inline fn Fall.start_piece(edit self, cells: any Terrain, cell: Cell, cause: Cause) {
  unclaimed = cells.loose(cell) & ~@in_pieces(cell)
  if unclaimed == 0 { return }

  if unclaimed != lowest_run(unclaimed) { @loose.add(cell, cause) }
  @flood_cause = cause
  @add_group()
  @add_member(cells, cell, lowest_run(unclaimed), cells.loose(cell))
}

// Floods from the next member, and returns how long it is.
inline fn Fall.flood(edit self, cells: any Terrain) -> Int {
  from = @members[@flooded]
  @flooded += 1
  cells.grid().each_end_of_row(from, (other, end) => @enlist(cells, other, end))
  cells.grid().each_beside_row(from, other => @enlist(cells, other, from.bits))
  from.length()
}

// Adds the loose runs through some blocks to the newest piece.
inline fn Fall.enlist(edit self, cells: any Terrain, cell: Cell, seeds: u64) {
  loose = cells.loose(cell)
  if (seeds & loose) == 0 { return }
  rest = loose & ~@owners.bits_of(cell, PieceId(@groups.size - 1))
  if (seeds & rest) != 0 { @add_member(cells, cell, seeds, rest) }
}

fn Fall.add_member(edit self, cells: any Terrain, cell: Cell, seeds: u64, loose: u64) {
  piece = PieceId(@groups.size - 1)
  var row = Row { first: cell, last: cell, bits: runs_through(seeds, loose) }
  if @owners.find(cell, row.bits) is not none {
    @spoil()
  } else if @owners.add(cell, piece, row.bits) {
    if row.bits == cells.solid(cell) { row = @owners.add_twins(cells, cell) }
    @groups[piece].cell_count += row.length()
    if row.bits == cells.loose(cell) { @loose.remove(row.first, row.last) }
  }

  @members.push(row)
  @owners.prefetch_around(cells.grid(), cell)
}

// Describes and measures the next member, and returns what that cost.
inline fn Fall.measure_member(edit self, cells: any Terrain) -> Int {
  row = @members[@measured]
  layer = cells.grid().layer_of(row.first)
  (x, z) = cells.grid().place_of(cells.grid().cell_in(row.first, -layer))
  if @groups.get(@pieces.size) is some(next) and next.first_member == @measured {
    @add_description(Position { x, y: layer * 64 + row.bits.trailing_zeros(), z })
  }

  @measured += 1
  id = PieceId(@pieces.size - 1)
  var air: Size = 0
  for n in 0..row.length() {
    cell = Cell(row.first + n)
    bits = @owners.bits_of(cell, id)

    // Of the members that share a cell, the one with its lowest block speaks for them all.
    if (row.bits & lowest_bit(bits)) == 0 { continue }
    shape = Mask { x: u16(x + n), y: u16(layer * 64), z: u16(z), bits }
    add_mask(edit @pieces[id], shape, cells, cell)
    air += @measure(cells, cell, id, bits)
  }

  row.length() + units_to_pass(air)
}

fn Fall.add_description(edit self, corner: Position) {
  id = PieceId(@pieces.size)
  var masks = List<Mask>()
  masks.reserve_exact(@groups[id].cell_count)
  @pieces.push(Piece { drop: 0, block_count: 0, low: corner, high: corner, masks })
  if @groups[id].cell_count > @groups[@largest].cell_count { @largest = id }
}

inline fn add_mask(edit piece: Piece, mask: Mask, cells: any Terrain, cell: Cell) {
  // The new mask has the cell's materials, and the earlier ones keep theirs.
  spec before = old piece
  claim piece.masks.size == before.masks.size + 1
    and piece.masks[..before.masks.size] == before.masks
  claim piece.masks.last() is some(added)
    and added.bits == mask.bits
    and added.fits(piece.planes)
    and every bit in 0..64 {
      if has(mask.bits, bit) and cells.block_at(cell, bit) is some(material) {
        added.material_in(piece.planes, bit) == material
      }
    }

  claim every earlier in before.masks {
    if earlier.fits(before.planes) {
      earlier.fits(piece.planes) and every bit in 0..64 {
        earlier.material_in(piece.planes, bit) == earlier.material_in(before.planes, bit)
      }
    }
  }

  (x, z) = (Int(mask.x), Int(mask.z))
  (low, high) = (Int(mask.y) + mask.bits.trailing_zeros(), Int(mask.y) + mask.bits.bit_width() - 1)
  piece.block_count += mask.bits.count_ones()
  piece.low = Position { x: min(piece.low.x, x), y: min(piece.low.y, low), z: min(piece.low.z, z) }
  piece.high = Position {
    x: max(piece.high.x, x),
    y: max(piece.high.y, high),
    z: max(piece.high.z, z),
  }

  piece.masks.push(with_materials(mask, cells, cell, edit piece.planes))
}

// Limits a piece's drop by what's under its blocks in one cell. Returns how many lower cells it
// looked at.
inline fn Fall.measure(
  edit self,
  cells: any Terrain,
  cell: Cell,
  piece: PieceId,
  bits: u64,
) -> Size {
  claim every bit in 0..64 {
    if has(exposed_bottoms(bits, cells.solid(cell)), bit) {
      Fall.measure_gap(cell: cell, piece: piece, bottom: bit) called
    }
  }

  var bottoms = exposed_bottoms(bits, cells.solid(cell)), passed: Size = 0
  spec all = bottoms
  while bottoms != 0 {
    invariant every bit in 0..64 {
      if has(all, bit) and not has(bottoms, bit) {
        Fall.measure_gap(cell: cell, piece: piece, bottom: bit) called
      }
    }

    passed += @measure_gap(cells, cell, piece, bottoms.trailing_zeros())
    bottoms &= bottoms - 1
  }

  passed
}

// What a block would hit first, and how much air is between them. The ground has no cell.
spec data Floor { gap: Int, cell: Cell?, bit: Int }

spec fn floor_under(cells: any Terrain, cell: Cell, bit: Int) -> Floor {
  require 0 <= bit <= 64
  decreases (cell, bit)
  claim result.gap >= 0 and 0 <= result.bit < 64

  if bit == 0 {
    if cell < cells.grid().layer_size { return Floor { gap: 0, cell: none, bit: 0 } }
    return floor_under(cells, cell - cells.grid().layer_size, 64)
  }

  if cells.is_solid(cell, bit - 1) { return Floor { gap: 0, cell, bit: bit - 1 } }
  lower = floor_under(cells, cell, bit - 1)
  Floor { ..lower, gap: lower.gap + 1 }
}

// Limits a piece's drop by the first thing under one of its blocks. Returns how many lower cells it
// looked at.
inline fn Fall.measure_gap(
  edit self,
  cells: any Terrain,
  cell: Cell,
  piece: PieceId,
  bottom: Int,
) -> Size {
  require 0 <= bottom < 64

  // The piece may now drop through the air that's there, and as much further as a piece under that
  // does. Nothing else is asked of it.
  spec hit = floor_under(cells, cell, bottom)

  claim if (old @owners).find(hit.cell else cell, u64(1) << hit.bit) returns found {
    every distances: List<u16> {
      @drops.allows(distances)
        == ((old @drops).allows(distances)
          and distances[piece]
            <= hit.gap
              + if hit.cell is not none and found is some((lower, _)) and lower != stop {
                distances.get(lower) else 0
              } else {
                0
              })
    }
  }

  // The height of the run's bottom is counted from the start of the cell that's being looked at.
  var floor = cell, height = bottom, under = cells.solid(cell) & ((u64(1) << bottom) - 1)
  spec var top = bottom
  while under == 0 {
    invariant 0 <= top <= 64 and floor < cells.stored().size
    invariant every bit in 0..64 {
      has(under, bit) == (bit < top and cells.is_solid(floor, bit))
    }

    invariant hit == Floor {
      ..floor_under(cells, floor, top),
      gap: floor_under(cells, floor, top).gap + height - top,
    }

    proof through_air(cells, floor, 0, top)
    if height >= @drops.of(piece) { return height >> 6 }
    floor = cells.grid().below(floor) else {
      @drops.limit(piece, height)
      return height >> 6
    }

    height += 64
    under = cells.solid(floor)
    spec top = 64
  }

  proof highest_bit(under)
  proof through_air(cells, floor, under.bit_width(), top)
  prove hit == Floor { gap: height - under.bit_width(), cell: floor, bit: under.bit_width() - 1 }
  gap = height - under.bit_width()
  if gap >= @drops.of(piece) { return height >> 6 }
  block = u64(1) << (under.bit_width() - 1)
  if @owners.find(floor, block) is some((owner, _)) and owner != stop {
    if owner != piece { @drops.add_gap(piece, owner, u16(gap)) }
  } else {
    @drops.limit(piece, gap)
    @owners.add(floor, stop, block)
  }

  height >> 6
}

// Measures all of a column's pieces, and returns what it cost to pass over its cells.
fn Fall.measure_again(edit self, cells: any Terrain, column: Cell) -> Size {
  layers = cells.grid().height.ceil_div(64)
  var passed: Size = layers
  for layer in 0..layers {
    cell = cells.grid().cell_in(column, layer)
    var rest = @in_pieces(cell)
    while @owners.find(cell, rest) is some((piece, bits)) {
      rest &= ~bits
      passed += @measure(cells, cell, piece, bits)
    }
  }

  units_to_pass(passed)
}
