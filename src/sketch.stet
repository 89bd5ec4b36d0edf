// The world's blocks with some changes drawn over them. The world itself is only read, and a sketch
// takes room only for the cells that it changes.
part proofs/sketch

import ./cells { Cells }
import ./grid { Cell }
import ./materials { Level, Material }
import ./planes { number_at, write_number }
import ./words { all_if, has, is_within, lowest_bit }

// The blocks of one material that aren't what their cell's pattern says.
data Coat { bits: u64, material: Material }

// No block is in two coats, and no coat is empty. There are no ranks until something is built.
data Redrawn { solid: u64, rigid: u64, ranks: List<u64> = [], coats: List<Coat> = [] }

pub type Sketch {
  pub readonly cells: read Cells,
  redrawn: Map<Cell, Redrawn> = Map(),
  pub landed: Set<Cell> = Set(),  // The columns in which the world's landings have been drawn.
}
  claim every _, redrawn in @redrawn {
    every coat in redrawn.coats { @cells.has_material(coat.material) }
  }
  claim every cell, redrawn in @redrawn { redrawn.is_ranked(@cells, cell) }

pub fn Sketch.new(cells: Cells) -> Sketch { Sketch { cells } }

pub spec fn Sketch.is_solid(self, cell: Cell, bit: Int) -> Bool {
  if @redrawn.get(cell) is some(redrawn) {
    cell < @cells.blocks.size and 0 <= bit < 64 and has(redrawn.solid, bit)
  } else {
    @cells.is_solid(cell, bit)
  }
}

pub spec fn Sketch.material_at(self, cell: Cell, bit: Int) -> Int {
  require 0 <= bit < 64

  under_coats(@coats(cell), @cells.pattern_at(cell, bit), bit)
}

// The reach of a block, or none for air.
pub spec fn Sketch.reach_at(self, cell: Cell, bit: Int) -> u16? {
  if not 0 <= bit < 64 or not @is_solid(cell, bit) { return none }
  @cells.reach_of(@material_at(cell, bit))
}

// The material that a block has once some coats are over it.
spec fn under_coats(coats: [Coat], material: Int, bit: Int) -> Int {
  require 0 <= bit < 64
  claim result == material or any coat in coats { result == coat.material }

  top = coats.last() else return material
  if has(top.bits, bit) {
    top.material
  } else {
    under_coats(coats[..coats.size - 1], material, bit)
  }
}

pub inline fn Sketch.solid(self, cell: Cell) -> u64 {
  claim cell < @cells.blocks.size
  claim every bit in 0..64 { has(result, bit) == @is_solid(cell, bit) }

  stored = @cells.solid(cell)
  @redrawn.get(cell)?.solid else stored
}

pub inline fn Sketch.rigid(self, cell: Cell) -> u64 {
  @redrawn.get(cell)?.rigid else @cells.rigid(cell)
}

inline fn Sketch.ranks(self, cell: Cell) -> [u64] {
  claim result.size == @cells.all_ranks().plane_count
  claim every bit in 0..64 {
    if @is_solid(cell, bit) {
      @cells.all_ranks().reach_for(number_at(result, bit))
        == @cells.reach_of(@material_at(cell, bit))
    }
  }

  if @redrawn.get(cell) is some(redrawn) and not redrawn.ranks.is_empty() {
    redrawn.ranks
  } else {
    @cells.ranks(cell)
  }
}

// The longest reach of some joints between two cells, and which of them have it.
pub fn Sketch.strongest(self, one: Cell, other: Cell, joints: u64) -> (u16, u64) {
  @cells.all_ranks().strongest(@ranks(one), @ranks(other), joints)
}

pub fn Sketch.with_reach(self, one: Cell, other: Cell, least: Level) -> u64 {
  claim every bit in 0..64 {
    if @reach_at(one, bit) is some(one_reach) and @reach_at(other, bit) is some(other_reach) {
      has(result, bit) == (min(one_reach, other_reach) >= least)
    }
  }

  @cells.all_ranks().with_reach(@ranks(one), @ranks(other), least)
}

inline fn Sketch.coats(self, cell: Cell) -> [Coat] {
  if @redrawn.get(cell) is some(redrawn) { redrawn.coats } else { [] }
}

// Which of some solid blocks are made of a material.
fn Sketch.made_of(self, cell: Cell, bits: u64, material: Material) -> u64 {
  claim is_within(result, bits)
  claim if @cells.has_material(material) {
    every bit in 0..64 {
      has(result, bit) == (has(bits, bit) and @material_at(cell, bit) == material)
    }
  }

  var found = @cells.in_pattern(cell, material)
  coats = @coats(cell)
  for at, coat in coats {
    invariant if @cells.has_material(material) {
      every bit in 0..64 {
        has(found, bit) == (under_coats(coats[..at], @cells.pattern_at(cell, bit), bit) == material)
      }
    }

    found = (found & ~coat.bits) | (coat.bits & all_if(coat.material == material))
  }

  found & bits
}

// The material of the lowest of some solid blocks, and which of them share it.
pub fn Sketch.lowest_alike(self, cell: Cell, bits: u64) -> (Material, u64) {
  require bits != 0
  claim every bit in 0..64 {
    has(result.1, bit) == (has(bits, bit) and @material_at(cell, bit) == result.0)
  }

  coat = @coats(cell).first_where(coat => (coat.bits & lowest_bit(bits)) != 0)
  material = coat?.material else @cells.material(cell, bits.trailing_zeros())
  (material, @made_of(cell, bits, material))
}

// The reach of the lowest of some solid blocks, and which of them share its material.
pub fn Sketch.lowest_reach(self, cell: Cell, bits: u64) -> (u16, u64) {
  claim is_within(result.1, bits)
  claim every bit in 0..64 {
    if has(result.1, bit) { @cells.reach_of(@material_at(cell, bit)) == result.0 }
  }

  (material, alike) = @lowest_alike(cell, bits)
  (@cells.reach(material), alike)
}

// Adds a set of planes to a list, which has the materials of a cell's solid blocks.
pub fn Sketch.copy_planes(self, cell: Cell, edit planes: List<u64>) {
  claim old planes.size <= planes.size <= old planes.size + 16
  claim planes[..old planes.size] == old planes
  claim every bit in 0..64 {
    number_at(planes[old planes.size..], bit) == @material_at(cell, bit)
  }

  start = planes.size
  @cells.copy_planes(cell, edit planes)
  coats = @coats(cell)
  for at, coat in coats {
    invariant every bit in 0..64 {
      number_at(planes[start..], bit) == under_coats(coats[..at], @cells.pattern_at(cell, bit), bit)
    }

    write_number(edit planes[start..], coat.bits, coat.material)
  }
}

pub fn Sketch.have_same_blocks(self, cell: Cell, other: Cell) -> Bool {
  @solid(cell) == @solid(other)
    and @cells.share_a_pattern(cell, other)
    and @coats(cell) == @coats(other)
}

// Fills some of a cell's blocks with a material, or with air for none. Returns those that changed.
pub fn Sketch.fill(edit self, cell: Cell, bits: u64, material: Material?) -> ignorable u64 {
  require material is not some(new) or @cells.has_material(new)

  solid = @solid(cell)
  changed = bits & if material is some(new) { ~@made_of(cell, solid, new) } else { solid }
  if changed == 0 { return 0 }

  edit redrawn = @redrawn.get_or_insert(cell, Redrawn { solid, rigid: @cells.rigid(cell) })
  strip_coats(edit redrawn.coats, changed)
  new = material else {
    redrawn.solid &= ~changed
    return changed
  }

  redrawn.solid |= changed
  redrawn.rigid = (redrawn.rigid & ~changed) | (changed & all_if(@cells.is_rigid(new)))
  if redrawn.ranks.is_empty() { redrawn.ranks.extend(@cells.ranks(cell)) }
  write_number(edit redrawn.ranks, changed, @cells.all_ranks().of_material(new))

  add_coat(edit redrawn.coats, changed & ~@cells.in_pattern(cell, new), new)
  changed
}

inline fn strip_coats(edit coats: List<Coat>, bits: u64) {
  claim every coat in coats {
    (coat.bits & bits) == 0 and (old coats).any(was => was.material == coat.material)
  }

  claim every bit in 0..64 {
    every under: Int {
      under_coats(coats, under, bit)
        == if has(bits, bit) { under } else { under_coats(old coats, under, bit) }
    }
  }

  for edit coat in coats { coat.bits &= ~bits }
  proof stripped(coats, old coats, bits)
  proof without_empty_coats(coats)
  coats.retain(coat => coat.bits != 0)
}

// Coats some blocks that have no coat.
inline fn add_coat(edit coats: List<Coat>, bits: u64, material: Material) {
  proved require every coat in coats { (coat.bits & bits) == 0 }
  claim every coat in coats {
    coat.material == material or (old coats).any(was => was.material == coat.material)
  }

  claim every bit in 0..64 {
    every under: Int {
      under_coats(coats, under, bit)
        == if has(bits, bit) { Int(material) } else { under_coats(old coats, under, bit) }
    }
  }

  if coats.find_where(coat => coat.material == material) is some(at) {
    coats[at].bits |= bits
    proof widened(old coats, at, bits)
  } else if bits != 0 {
    coats.push(Coat { bits, material })
  }
}
