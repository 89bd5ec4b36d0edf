// The world's blocks with some changes drawn over them. The world itself is only read, and a sketch
// takes room only for the cells that it changes.
import ./cells { Cells }
import ./grid { Cell }
import ./materials { Material }
import ./words { all_if, lowest_bit }

// The blocks of one material that aren't what their cell's pattern says.
data Coat { bits: u64, material: Material }

// No block is in two coats, and no coat is empty.
data Redrawn { solid: u64, rigid: u64, coats: List<Coat> = [] }

pub type Sketch {
  pub readonly cells: read Cells,
  redrawn: Map<Cell, Redrawn> = Map(),
  pub landed: Set<Cell> = Set(),  // The columns in which the world's landings have been drawn.
}

pub fn Sketch.new(cells: Cells) -> Sketch { Sketch { cells } }

pub inline fn Sketch.solid(self, cell: Cell) -> u64 {
  @redrawn.get(cell)?.solid else @cells.solid(cell)
}

pub inline fn Sketch.rigid(self, cell: Cell) -> u64 {
  @redrawn.get(cell)?.rigid else @cells.rigid(cell)
}

inline fn Sketch.coats(self, cell: Cell) -> [Coat] {
  if @redrawn.get(cell) is some(redrawn) { redrawn.coats } else { [] }
}

// Which of some solid blocks are made of a material.
fn Sketch.made_of(self, cell: Cell, bits: u64, material: Material) -> u64 {
  var found = @cells.in_pattern(cell, material)
  for coat in @coats(cell) {
    found = (found & ~coat.bits) | (coat.bits & all_if(coat.material == material))
  }

  found & bits
}

// The material of the lowest of some solid blocks, and which of them share it.
pub fn Sketch.lowest_alike(self, cell: Cell, bits: u64) -> (Material, u64) {
  require bits != 0

  coat = @coats(cell).first_where(coat => (coat.bits & lowest_bit(bits)) != 0)
  material = coat?.material else @cells.material(cell, bits.trailing_zeros())
  (material, @made_of(cell, bits, material))
}

// The reach of the lowest of some solid blocks, and which of them share its material.
pub fn Sketch.lowest_reach(self, cell: Cell, bits: u64) -> (u16, u64) {
  (material, alike) = @lowest_alike(cell, bits)
  (@cells.reach(material), alike)
}

pub fn Sketch.have_same_blocks(self, cell: Cell, other: Cell) -> Bool {
  @solid(cell) == @solid(other)
    and @cells.share_a_pattern(cell, other)
    and @coats(cell) == @coats(other)
}

// Fills some of a cell's blocks with a material, or with air for none. Returns those that changed.
pub fn Sketch.fill(edit self, cell: Cell, bits: u64, material: Material?) -> ignorable u64 {
  solid = @solid(cell)
  changed = bits & if material is some(new) { ~@made_of(cell, solid, new) } else { solid }
  if changed == 0 { return 0 }

  edit redrawn = @redrawn.get_or_insert(cell, Redrawn { solid, rigid: @cells.rigid(cell) })
  for edit coat in redrawn.coats { coat.bits &= ~changed }
  redrawn.coats.retain(coat => coat.bits != 0)
  new = material else {
    redrawn.solid &= ~changed
    return changed
  }

  redrawn.solid |= changed
  redrawn.rigid = (redrawn.rigid & ~changed) | (changed & all_if(@cells.is_rigid(new)))
  coated = changed & ~@cells.in_pattern(cell, new)
  if edit redrawn.coats.first_where(coat => coat.material == new) is some(coat) {
    coat.bits |= coated
  } else if coated != 0 {
    redrawn.coats.push(Coat { bits: coated, material: new })
  }

  changed
}
