// A sketch, with what's known about its support. That starts as what the world knows, and the main
// stages can bring it up to date just as they would the world's, though the world is only read.
import ./blocks { Voxel }
import ./grid { Cell, Grid }
import ./materials { Level, Material }
import ./notes { NoteId, Notes }
import ./sketch { Sketch }
import ./terrain { Terrain }

pub type Draft {
  sketch: Sketch,
  notes: Notes,
  note_ids: Map<Cell, NoteId> = Map(),  // Of the cells whose support may differ from the world's.
  repainted: Map<Cell, u64> = Map(),
}

pub fn Draft.new(take sketch: Sketch) -> Draft {
  Draft { notes: Notes(sketch.cells.longest_reach), sketch }
}

// Fills some of a cell's blocks with a material, or with air for none. Returns whether that changed
// anything.
pub fn Draft.fill(edit self, cell: Cell, bits: u64, material: Material?) -> Bool {
  changed = @sketch.fill(cell, bits, material)
  repainted = if material is none { 0 } else { changed & @supported(cell) }
  if repainted != 0 { @repainted.get_or_insert(cell, 0) |= repainted }
  changed != 0
}

// A cell's anchored blocks, and their flags as a note has them.
inline fn Draft.support(self, cell: Cell) -> (u64, u64) {
  cells = @sketch.cells
  id = @note_ids.get(cell)
    else return (cells.anchored(cell), cells.links(cell) | cells.carried(cell))
  (@notes.at(id).anchored, @notes.at(id).flags)
}

// A cell's note, which starts as a copy of what the world knows.
fn Draft.note_id(edit self, cell: Cell) -> NoteId {
  if @note_ids.get(cell) is some(id) { return id }

  id = @sketch.cells.copy_note(cell, edit @notes)
  @note_ids[cell] = id
  id
}

pub Draft is Terrain {
  spec fn stored(self) -> [List<Voxel>] { @sketch.cells.blocks }

  spec fn is_solid(self, cell: Cell, bit: Int) -> Bool { @sketch.is_solid(cell, bit) }

  spec fn reach_at(self, cell: Cell, bit: Int) -> u16? { @sketch.reach_at(cell, bit) }

  spec fn block_at(self, cell: Cell, bit: Int) -> Voxel {
    if 0 <= bit < 64 and @is_solid(cell, bit) { @sketch.material_at(cell, bit) } else { none }
  }

  inline fn grid(self) -> read Grid { @sketch.cells.grid }
  inline fn longest_reach(self) -> u16 { @sketch.cells.longest_reach }
  inline fn solid(self, cell: Cell) -> u64 { @sketch.solid(cell) }
  fn rigid(self, cell: Cell) -> u64 { @sketch.rigid(cell) }

  inline fn lowest_reach(self, cell: Cell, bits: u64) -> (u16, u64) {
    @sketch.lowest_reach(cell, bits)
  }

  inline fn strongest(self, one: Cell, other: Cell, joints: u64) -> (u16, u64) {
    @sketch.strongest(one, other, joints)
  }

  inline fn with_reach(self, one: Cell, other: Cell, least: Level) -> u64 {
    @sketch.with_reach(one, other, least)
  }

  inline fn lowest_alike(self, cell: Cell, bits: u64) -> (Material, u64) {
    @sketch.lowest_alike(cell, bits)
  }

  inline fn copy_planes(self, cell: Cell, edit planes: List<u64>) {
    @sketch.copy_planes(cell, edit planes)
  }

  // A race through rows of twins goes a very different way from one that goes a cell at a time. So
  // the cells that would be twins in the world have to be here too, or it might cost far more.
  fn are_twins(self, cell: Cell, other: Int) -> Bool {
    (solid, support) = (@solid(cell), @support(cell))
    (support == (0, 0) or support == (solid, solid & @rigid(cell)))
      and @support(Cell(other)) == support
      and @sketch.have_same_blocks(cell, Cell(other))
  }

  fn anchored(self, cell: Cell) -> u64 { @support(cell).0 }

  fn links(self, cell: Cell) -> u64 {
    (anchored, flags) = @support(cell)
    flags & anchored
  }

  fn carried(self, cell: Cell) -> u64 {
    (anchored, flags) = @support(cell)
    flags & ~anchored
  }

  fn supported(self, cell: Cell) -> u64 {
    (anchored, flags) = @support(cell)
    flags | anchored
  }

  fn find_unanchored(self, first: Cell, count: Int, bits: u64) -> (u64, u64) {
    var found: u64 = 0, carried: u64 = 0
    for n in 0..count {
      if (@unanchored(Cell(first + n)) & bits) == 0 { continue }
      found |= u64(1) << n
      carried |= @carried(Cell(first + n))
    }

    (found, carried & bits)
  }

  fn lowest_level(self, cell: Cell, bits: u64) -> (Level, u64) {
    id = @note_ids.get(cell) else return @sketch.cells.lowest_level(cell, bits)
    @notes.lowest_level(id, bits)
  }

  fn above_level(self, cell: Cell, bits: u64, level: Level) -> u64 {
    id = @note_ids.get(cell) else return @sketch.cells.above_level(cell, bits, level)
    @notes.above_level(id, bits, level)
  }

  // An edit leaves no mark on a note here, so any cell may be out of date.
  inline fn is_noted(self, _cell: Cell) -> Bool { true }

  fn take_repainted(edit self, cell: Cell) -> u64 { @repainted.swap_remove(cell) else 0 }

  fn anchor_with_twins(edit self, cell: Cell, bits: u64, _most: Int) -> Int {
    (id, rigid) = (@note_id(cell), @rigid(cell))
    @notes.at(id).anchor(bits, rigid)
    0
  }

  fn unsupport(edit self, cell: Cell, bits: u64) {
    id = @note_id(cell)
    @notes.at(id).unsupport(bits)
  }

  fn carry(edit self, cell: Cell, bits: u64, level: Level) {
    id = @note_id(cell)
    @notes.set_level(id, bits, level)
  }

  inline fn tidy(edit self, _cell: Cell) {}
  inline fn prefetch_beside(self, cell: Int) { @sketch.cells.prefetch_beside(cell) }
  inline fn prefetch_notes_beside(self, _cell: Cell) {}
}
