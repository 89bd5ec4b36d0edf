// The world's blocks, and what is known about their support.
//
// A block is anchored if it has a path to the ground whose sideways steps are all between rigid
// blocks. It's carried if it has some other permitted path, and otherwise it's loose. An anchored
// block that is rigid is a link.
//
// An edit changes the blocks at once, but leaves what's known about them as it was. So a block that
// has been dug is still anchored until its cut is followed up, and an edit never disturbs a flood.
part proofs/cells

import ./blocks {
  Voxel, count_in, have_same_counts, move_keeps_counts, ones_count_blocks, with_blocks,
}
import ./grid { Cell, Grid }
import ./materials { Level, Material, Reach, longest_reach }
import ./notes { Note, NoteId, Notes }
import ./patterns { Pattern, Patterns }
import ./planes { number_at }
import ./ranks { Ranks }
import ./words { all_if, between, has, is_within }

// A cell's pattern or note, above two bits that say which. A cell with no note has blocks that are
// all loose, or all anchored.
type Tag = u32

const all_anchored: Tag = 1
const has_note: Tag = 2

data Slot { solid: u64, tag: Tag }

pub type Cells {
  pub readonly grid: Grid,
  slots: List<Slot>,
  patterns: Patterns,
  notes: Notes,
  pub readonly longest_reach: u16,
  reaches: List<u16>,  // A rigid material has the longest reach here.

  // What the cells stand for, and each one's pattern. These take no room.
  pub readonly blocks: ProofOnly<List<List<Voxel>>>,
  uses: ProofOnly<List<Pattern>>,
}
  claim @blocks.size == @slots.size and @uses.size == @slots.size
  claim @patterns.material_count == @reaches.size
  claim every material, reach in @reaches {
    @patterns.ranks.reach_for(@patterns.ranks.rank_of(material)) == reach
  }
  claim every cell in 0..@slots.size {
    shows(@blocks[cell], @slots[cell].solid, @patterns, @uses[cell])
  }
  claim every cell in 0..@slots.size { pattern_under(@slots[cell].tag, @notes) == @uses[cell] }
  // No two cells share a note.
  claim every one in 0..@slots.size {
    every other in 0..@slots.size {
      one == other
        or not is_note(@slots[one].tag)
        or not is_note(@slots[other].tag)
        or id_in(@slots[one].tag) != id_in(@slots[other].tag)
    }
  }
  // Each cell holds its pattern, so that can't be reused.
  claim every pattern: Pattern { pattern < @reaches.size or @spare_holds(pattern) >= 0 }

pub fn Cells.new(grid: Grid, reaches: [Reach]) -> Cells {
  claim every material, reach in reaches {
    result.reach_of(material) == if reach is :blocks(count) { count } else { result.longest_reach }
  }

  longest = longest_reach(reaches)
  Cells {
    grid,
    slots: List.filled(grid.cell_count, Slot { solid: 0, tag: 0 }),
    patterns: Patterns(reaches, (Int(grid.cell_count) >> 10).clamp(16, 4096)),
    notes: Notes(longest),
    longest_reach: longest,
    reaches: reaches.map(reach => if reach is :blocks(count) { count } else { longest }),
    blocks: proof_only(range_list(0, grid.cell_count).map(_ => range_list(0, 64).map(_ => none))),
    uses: proof_only(range_list(0, grid.cell_count).map(_ => 0)),
  }
}

// The blocks as they are now.

pub inline fn Cells.has_material(self, material: Material) -> Bool { material < @reaches.size }

pub inline fn Cells.is_rigid(self, material: Material) -> Bool {
  @patterns.rigid_bits(material) != 0
}

pub spec fn Cells.is_solid(self, cell: Cell, bit: Int) -> Bool {
  cell < @blocks.size and 0 <= bit < 64 and @blocks[cell][bit] is not none
}

pub inline fn Cells.solid(self, cell: Cell) -> u64 {
  claim every bit in 0..64 { has(result, bit) == @is_solid(cell, bit) }

  @slots[cell].solid
}

inline fn Cells.pattern(self, cell: Cell) -> Pattern {
  claim cell < @slots.size and result == @uses[cell] and @patterns.is_held(result)

  tag = @slots[cell].tag
  if (tag & has_note) != 0 { @notes.at(tag >> 2).pattern } else { tag >> 2 }
}

pub inline fn Cells.rigid(self, cell: Cell) -> u64 { @patterns.rigid_bits(@pattern(cell)) }

pub inline fn Cells.ranks(self, cell: Cell) -> [u64] {
  claim result.size == @all_ranks().plane_count
  claim every bit in 0..64 {
    number_at(result, bit) == @all_ranks().rank_of(@pattern_at(cell, bit))
  }

  @patterns.ranks.of(@pattern(cell))
}

pub inline fn Cells.all_ranks(self) -> read Ranks { @patterns.ranks }

// The material of a solid block.
pub inline fn Cells.material(self, cell: Cell, bit: Int) -> Material {
  require 0 <= bit < 64
  claim if @blocks[cell][bit] is some(material) { result == material }

  @patterns.material_at(@pattern(cell), bit)
}

pub inline fn Cells.get(self, column: Cell, y: Int) -> Material? {
  spec block = @blocks[column + (y >> 6) * @grid.layer_size][y & 63]

  claim if result is some(material) { block == Int(material) } else { block is none }

  cell = @grid.cell_in(column, y >> 6)
  if words.has(@slots[cell].solid, y & 63) { @material(cell, y & 63) } else { none }
}

// The material of the lowest of some solid blocks, and which of them share it.
pub inline fn Cells.lowest_alike(self, cell: Cell, bits: u64) -> (Material, u64) {
  @patterns.lowest_alike(@pattern(cell), bits)
}

// Adds a set of planes to a list, which has the materials of a cell's solid blocks.
pub inline fn Cells.copy_planes(self, cell: Cell, edit planes: List<u64>) {
  spec start = old planes.size
  claim start <= planes.size <= start + 16 and planes[..start] == old planes
  claim every material: Material {
    if @has_material(material) { material < 1 << (planes.size - start) }
  }

  claim every bit in 0..64 { number_at(planes[start..], bit) == @pattern_at(cell, bit) }

  planes.extend(@patterns.planes_of(@pattern(cell)))
}

pub inline fn Cells.made_of(self, cell: Cell, material: Material) -> u64 {
  @slots[cell].solid & @in_pattern(cell, material)
}

// What a cell's pattern has for a block, even if there's air there.
pub spec fn Cells.pattern_at(self, cell: Cell, bit: Int) -> Int {
  require 0 <= bit < 64

  @patterns.material(@uses.get(cell) else 0, bit)
}

pub inline fn Cells.in_pattern(self, cell: Cell, material: Material) -> u64 {
  claim if @has_material(material) {
    every bit in 0..64 { has(result, bit) == (@pattern_at(cell, bit) == material) }
  }

  @patterns.bits_of(@pattern(cell), material)
}

pub inline fn Cells.share_a_pattern(self, cell: Cell, other: Cell) -> Bool {
  @pattern(cell) == @pattern(other)
}

pub simd fn Cells.count(self, material: Material) -> Int {
  claim if @has_material(material) { result == count_in(@blocks, material) }

  var total = 0, tag: Tag = 0, matching = @patterns.bits_of(0, material)
  for cell, slot in @slots {
    invariant if @has_material(material) { total == count_in(@blocks[..cell], material) }
    invariant pattern_under(tag, @notes) is some(pattern)
      and if @has_material(material) {
        every bit in 0..64 {
          has(matching, bit) == (@patterns.material(pattern, bit) == material)
        }
      }

    if slot.solid == 0 { continue }

    // A cell usually has the same pattern as the one before.
    if (slot.tag | all_anchored) != (tag | all_anchored) {
      tag = slot.tag
      matching = @patterns.bits_of(@pattern(Cell(cell)), material)
    }

    prove pattern_under(tag, @notes) == @uses[cell]
    prove if @has_material(material) {
      (slot.solid & matching).count_ones() == @blocks[cell].count_of(Int(material))
    } by {
      ones_count_blocks(slot.solid & matching, @blocks[cell], material)
    }

    total += (slot.solid & matching).count_ones()
  }

  total
}

pub inline fn Cells.reach(self, material: Material) -> u16 { @reaches[material] }

pub spec fn Cells.reach_of(self, material: Int) -> u16 { @reaches.get(material) else 0 }

// The reach of a block, or none for air.
pub spec fn Cells.reach_at(self, cell: Cell, bit: Int) -> u16? {
  @reach_of(try try (try @blocks.get(cell)).get(bit))
}

// The reach of the lowest of some solid blocks, and which of them share its material.
pub inline fn Cells.lowest_reach(self, cell: Cell, bits: u64) -> (u16, u64) {
  require bits != 0
  claim is_within(result.1, bits)
  claim every bit in 0..64 {
    if has(result.1, bit) and @reach_at(cell, bit) is some(reach) { reach == result.0 }
  }

  (material, alike) = @lowest_alike(cell, bits)
  (@reaches[material], alike)
}

// The longest reach of some joints between two cells, and which of them have it.
pub fn Cells.strongest(self, one: Cell, other: Cell, joints: u64) -> (u16, u64) {
  @all_ranks().strongest(@ranks(one), @ranks(other), joints)
}

// Which of the joints between two cells would have at least some reach, if their blocks are solid.
pub fn Cells.with_reach(self, one: Cell, other: Cell, least: Level) -> u64 {
  claim every bit in 0..64 {
    if @reach_at(one, bit) is some(one_reach) and @reach_at(other, bit) is some(other_reach) {
      has(result, bit) == (min(one_reach, other_reach) >= least)
    }
  }

  // A pattern that isn't mixed is its material.
  if @reaches.get(@pattern(one)) is some(one_reach)
      and @reaches.get(@pattern(other)) is some(other_reach) {
    return all_if(min(one_reach, other_reach) >= least)
  }

  @all_ranks().with_reach(@ranks(one), @ranks(other), least)
}

// Twins have the same blocks and the same support, and a cell with a note has none. Most of a map
// is in long rows of twins, and those are dealt with together.
pub inline fn Cells.are_twins(self, cell: Cell, other: Int) -> Bool {
  @slots[cell] == @slots[other]
}

// How many twins follow a cell.
pub inline fn Cells.count_twins(self, cell: Cell, most: Int) -> Int {
  claim @is_followed_by_row(cell, result)
  claim every other in cell..=cell + result { @blocks[other] == @blocks[cell] }

  slot = @slots[cell]
  for n, other in @slots[cell + 1..cell + 1 + most] {
    if other != slot { return n }
  }

  most
}

// Edits.

pub inline fn Cells.remove(edit self, cell: Cell, bits: u64) {
  claim @differs_only_at(old self, cell)
  claim @blocks == with_blocks(old @blocks, cell, bits, none)

  if (@slots[cell].tag & all_anchored) != 0 { @add_note(cell) }
  @slots[cell].solid &= ~bits
  @blocks = proof_only(with_blocks(@blocks, cell, bits, none))
}

pub inline fn Cells.put(edit self, cell: Cell, bits: u64, material: Material) {
  proved require @has_material(material)
  claim @differs_only_at(old self, cell)
  claim @blocks == with_blocks(old @blocks, cell, bits, Int(material))

  @paint(cell, bits, material, 0)
}

// Makes the same change to a cell's former twins as has been made to it, which left it with no
// note.
pub inline fn Cells.copy_to_twins(edit self, cell: Cell, count: Int) {
  require not @is_noted(cell)
  proved require @is_followed_by_row(cell, count)
  claim @blocks == copied(old @blocks, cell, count) and @leaks_nothing(old self)

  if count == 0 { return }
  slot = @slots[cell]
  proof copying_counts(@uses, cell, count)
  @patterns.retain(slot.tag >> 2, count)
  @patterns.release(@slots[cell + 1].tag >> 2, count)
  @slots[cell + 1..cell + 1 + count].fill(slot)
  @uses = proof_only(copied(@uses, cell, count))
  @blocks = proof_only(copied(@blocks, cell, count))
}

// Makes some blocks solid, with the materials of a pattern that's rotated down by `shift`.
inline fn Cells.paint(edit self, cell: Cell, bits: u64, over: Pattern, shift: u8) {
  proved require @patterns.is_held(over) and shift < 64
  claim @differs_only_at(old self, cell) and cell < @slots.size
  claim every other in 0..@slots.size { other == cell or @blocks[other] == (old @blocks)[other] }
  claim every bit in 0..64 {
    @blocks[cell][bit]
      == if has(bits, bit) {
        some((old @patterns).material(over, (bit + shift) % 64))
      } else {
        (old @blocks)[cell][bit]
      }
  }

  claim @leaks_nothing(old self)
  claim every bit in 0..64 {
    @patterns.material(over, bit) == (old @patterns).material(over, bit)
  }

  if (@slots[cell].tag & all_anchored) != 0 { @add_note(cell) }

  under = @pattern(cell)
  solid = @slots[cell].solid
  @slots[cell].solid = solid | bits
  pattern = if shift == 0 and (under == over or (solid & ~bits) == 0) {
    over
  } else {
    @patterns.blend(under, over, bits, shift)
  }

  @patterns.retain(pattern)
  @patterns.release(under)
  @uses = proof_only(@uses.with_item_at(cell, pattern))
  @blocks = proof_only(
    @blocks.with_item_at(cell, range_list(0, 64).map(bit => if has(bits, bit) {
      some(@patterns.material(pattern, bit))
    } else {
      @blocks[cell][bit]
    }))
  )
  tag = @slots[cell].tag
  if (tag & has_note) == 0 {
    @slots[cell].tag = pattern << 2
    return
  }

  edit note = @notes.at(tag >> 2)
  note.pattern = pattern
  repainted = bits & (note.anchored | note.flags)
  if repainted != 0 {
    note.repainted_low = min(note.repainted_low, u8(repainted.trailing_zeros()))
    note.repainted_high = max(note.repainted_high, u8(repainted.bit_width() - 1))
  }
}

// Whether some blocks are all solid, and would land only in air or where others of them were.
pub inline fn Cells.has_room(self, cell: Cell, bits: u64, drop: Int) -> Bool {
  require drop >= 0
  claim if result {
    @are_solid(cell, bits) and @grid.move(cell, bits, drop).has_room(@blocks)
  }

  [spilled, upper] = @grid.lowered(cell, bits, drop)
  (bits & ~@solid(cell)) == 0
    and (upper.bits & @solid(upper.cell) & ~(bits & all_if(upper.cell == cell))) == 0
    and (spilled.bits & @solid(spilled.cell)) == 0
}

pub spec fn Cells.are_solid(self, cell: Cell, bits: u64) -> Bool {
  cell < @blocks.size and every bit in 0..64 { not has(bits, bit) or @is_solid(cell, bit) }
}

// Moves some loose blocks down their column, into air.
pub inline fn Cells.lower(edit self, cell: Cell, bits: u64, drop: Int) {
  require bits != 0, drop >= 0
  spec move = (old @grid).move(cell, bits, drop)
  claim @leaks_nothing(old self)
  claim if (old self).are_solid(cell, bits) { move.turns(old @blocks, @blocks) }
  claim if (old self).are_solid(cell, bits) and move.has_room(old @blocks) {
    have_same_counts(old @blocks, @blocks)
  } by {
    move_keeps_counts(move, old @blocks, @blocks)
  }

  source = @pattern(cell)
  (material, alike) = @patterns.lowest_alike(source, bits)
  (over, shift) = if alike == bits { (Pattern(material), u8(0)) } else { (source, u8(drop & 63)) }

  // The first paint may replace the source's pattern, which the second one still needs.
  prove @patterns.is_held(over) and @patterns.is_live(over)
  @patterns.retain(over)
  prove every bit in 0..64 {
    if has(bits, (bit + drop) % 64) and (old self).are_solid(cell, bits) {
      (old @blocks)[cell][(bit + drop) % 64] == @patterns.material(over, (bit + shift) % 64)
    }
  }

  @remove(cell, bits)
  [spilled, upper] = @grid.lowered(cell, bits, drop)
  if spilled.bits != 0 { @paint(spilled.cell, spilled.bits, over, shift) }
  if upper.bits != 0 { @paint(upper.cell, upper.bits, over, shift) }
  @patterns.release(over)
  @tidy(cell)
}

// What is known about their support.

pub inline fn Cells.anchored(self, cell: Cell) -> u64 {
  tag = @slots[cell].tag
  if (tag & has_note) != 0 { return @notes.at(tag >> 2).anchored }
  @slots[cell].solid & all_if((tag & all_anchored) != 0)
}

pub inline fn Cells.links(self, cell: Cell) -> u64 {
  tag = @slots[cell].tag
  if (tag & has_note) != 0 { return @notes.at(tag >> 2).links() }
  @slots[cell].solid & all_if((tag & all_anchored) != 0) & @patterns.rigid_bits(tag >> 2)
}

pub inline fn Cells.carried(self, cell: Cell) -> u64 {
  tag = @slots[cell].tag
  if (tag & has_note) != 0 { @notes.at(tag >> 2).carried() } else { 0 }
}

pub inline fn Cells.supported(self, cell: Cell) -> u64 {
  tag = @slots[cell].tag
  if (tag & has_note) != 0 {
    return @notes.at(tag >> 2).anchored | @notes.at(tag >> 2).flags
  }

  @slots[cell].solid & all_if((tag & all_anchored) != 0)
}

// Looks for some blocks in a row of up to 64 cells. Returns a bit for each cell in which any of
// them are unanchored, and the blocks that are carried in any cell.
pub inline fn Cells.find_unanchored(self, first: Cell, count: Int, bits: u64) -> (u64, u64) {
  var found: u64 = 0, carried: u64 = 0
  for slot in reverse @slots[first..first + count] {
    var anchored = all_if((slot.tag & all_anchored) != 0)
    if (slot.tag & has_note) != 0 {
      anchored = @notes.at(slot.tag >> 2).anchored
      carried |= @notes.at(slot.tag >> 2).carried()
    }

    found = (found <<% 1) | u64(Int((slot.solid & bits & ~anchored) != 0))
  }

  (found, carried & bits)
}

// Whether an edit may have left something out of date.
pub inline fn Cells.is_noted(self, cell: Cell) -> Bool { (@slots[cell].tag & has_note) != 0 }

pub inline fn Cells.is_all_loose(self, cell: Cell) -> Bool {
  (@slots[cell].tag & (all_anchored | has_note)) == 0
}

// Returns some bits that cover the supported blocks that have had a new material since the last
// call.
pub inline fn Cells.take_repainted(edit self, cell: Cell) -> u64 {
  if not @is_noted(cell) { return 0 }
  edit note = @notes.at(@slots[cell].tag >> 2)
  if not note.is_repainted() { return 0 }
  between(replace(edit note.repainted_low, 63), replace(edit note.repainted_high, 0))
}

// Anchors some solid blocks that weren't anchored.
pub inline fn Cells.anchor(edit self, cell: Cell, bits: u64) {
  claim @differs_only_at(old self, cell)

  if not @is_noted(cell) and bits == @slots[cell].solid {
    @slots[cell].tag |= all_anchored
    return
  }

  rigid = @rigid(cell)
  edit note = @notes.at(@note_id(cell))
  note.anchor(bits, rigid)
}

// Forgets that some blocks were anchored or carried.
pub inline fn Cells.unsupport(edit self, cell: Cell, bits: u64) {
  if not @is_noted(cell) and bits == @slots[cell].solid {
    @slots[cell].tag &= ~all_anchored
    return
  }

  edit note = @notes.at(@note_id(cell))
  note.unsupport(bits)
}

// Carries some solid blocks that aren't anchored. The level is from 1 to the longest reach.
pub inline fn Cells.carry(edit self, cell: Cell, bits: u64, level: Level) {
  id = @note_id(cell)
  @notes.set_level(id, bits, level)
}

// The level of the lowest of some carried blocks, and all of the cell's blocks that are at it.
pub inline fn Cells.lowest_level(self, cell: Cell, bits: u64) -> (Level, u64) {
  require bits != 0

  @notes.lowest_level(@slots[cell].tag >> 2, bits)
}

// Which of some blocks are anchored, or carried above a level that's at most the longest reach.
pub inline fn Cells.above_level(self, cell: Cell, bits: u64, level: Level) -> u64 {
  if not @is_noted(cell) { return bits & @anchored(cell) }
  @notes.above_level(@slots[cell].tag >> 2, bits, level)
}

// Adds what's known of a cell's support to some other notes, which are for the same longest reach.
pub fn Cells.copy_note(self, cell: Cell, edit notes: Notes) -> NoteId {
  if @is_noted(cell) { return notes.add_copy(@notes, @slots[cell].tag >> 2) }
  notes.add(Note { anchored: @anchored(cell), flags: @links(cell), pattern: @pattern(cell) })
}

inline fn Cells.note_id(edit self, cell: Cell) -> NoteId {
  claim @differs_only_at(old self, cell) and cell < @slots.size
  claim is_note(@slots[cell].tag) and result == id_in(@slots[cell].tag)

  if not @is_noted(cell) { @add_note(cell) }
  @slots[cell].tag >> 2
}

inline fn Cells.add_note(edit self, cell: Cell) {
  claim @differs_only_at(old self, cell) and cell < @slots.size
  claim is_note(@slots[cell].tag) and @slots[cell].solid == (old @slots)[cell].solid

  note = Note { anchored: @anchored(cell), flags: @links(cell), pattern: @pattern(cell) }
  @slots[cell].tag = (@notes.add(note) << 2) | has_note
}

// Drops a cell's note, if a tag can say the same.
pub inline fn Cells.tidy(edit self, cell: Cell) {
  if not @is_noted(cell) { return }
  id = @slots[cell].tag >> 2
  note = @notes.at(id)
  if note.carried() != 0 or note.is_repainted() { return }
  if note.anchored != 0 and note.anchored != @slots[cell].solid { return }

  @slots[cell].tag = (note.pattern << 2) | Tag(Int(note.anchored != 0))
  @notes.remove(id)
}

// Most of a flood's time would go on waiting for memory, first for a cell's tag and then for its
// note.

// Starts loading the cells beside one.
pub inline fn Cells.prefetch_beside(self, cell: Int) {
  row = @grid.width + 1
  @slots.prefetch(cell - row)
  @slots.prefetch(cell - 1)
  @slots.prefetch(cell + 1)
  @slots.prefetch(cell + row)
}

pub inline fn Cells.prefetch_note(self, cell: Cell) {
  tag = @slots[cell].tag
  if (tag & has_note) != 0 { @notes.prefetch(tag >> 2) } else { @patterns.prefetch(tag >> 2) }
}

pub inline fn Cells.prefetch_notes_beside(self, cell: Cell) {
  @grid.each_beside(cell, other => @prefetch_note(other))
}
