// What the main stages need of the cells that they work on. They use nothing else, so they can be
// run on something that stands in for the world. src/cells.stet says what each member means.
import ./blocks { Voxel }
import ./cells { Cells }
import ./grid { Cell, Grid }
import ./materials { Level, Material }
import ./words

pub trait Terrain {
  // The blocks that the world really stores.
  spec stored(self) -> [List<Voxel>]
  spec is_solid(self, cell: Cell, bit: Int) -> Bool
  spec reach_at(self, cell: Cell, bit: Int) -> u16?
  spec block_at(self, cell: Cell, bit: Int) -> Voxel

  grid(self) -> read Grid
  longest_reach(self) -> u16
  solid(self, cell: Cell) -> u64
  rigid(self, cell: Cell) -> u64
  lowest_reach(self, cell: Cell, bits: u64) -> (u16, u64)
  strongest(self, one: Cell, other: Cell, joints: u64) -> (u16, u64)
  with_reach(self, one: Cell, other: Cell, least: Level) -> u64
  lowest_alike(self, cell: Cell, bits: u64) -> (Material, u64)
  copy_planes(self, cell: Cell, edit planes: List<u64>)
  are_twins(self, cell: Cell, other: Int) -> Bool

  anchored(self, cell: Cell) -> u64
  links(self, cell: Cell) -> u64
  carried(self, cell: Cell) -> u64
  supported(self, cell: Cell) -> u64
  find_unanchored(self, first: Cell, count: Int, bits: u64) -> (u64, u64)
  lowest_level(self, cell: Cell, bits: u64) -> (Level, u64)
  above_level(self, cell: Cell, bits: u64, level: Level) -> u64
  is_noted(self, cell: Cell) -> Bool

  take_repainted(edit self, cell: Cell) -> u64
  anchor_with_twins(edit self, cell: Cell, bits: u64, most: Int) -> Int
  unsupport(edit self, cell: Cell, bits: u64)
  carry(edit self, cell: Cell, bits: u64, level: Level)
  tidy(edit self, cell: Cell)

  prefetch_beside(self, cell: Int)
  prefetch_notes_beside(self, cell: Cell)
}

pub inline fn Terrain.unanchored(self, cell: Cell) -> u64 { @solid(cell) & ~@anchored(cell) }

pub inline fn Terrain.loose(self, cell: Cell) -> u64 { @solid(cell) & ~@supported(cell) }

// The anchored blocks that are gone, or have gained or lost their rigidity.
pub inline fn Terrain.stale_anchors(self, cell: Cell) -> u64 {
  @anchored(cell) & (~@solid(cell) | (@links(cell) ^ @rigid(cell)))
}

// Whether each of a cell's runs has a rigid block, and so a rigid joint with a twin beside it.
pub inline fn Terrain.is_joined_to_twins(self, cell: Cell) -> Bool {
  words.runs_through(@rigid(cell), @solid(cell)) == @solid(cell)
}

// Anchored blocks count as higher than any that are carried.
pub inline fn Terrain.anchored_level(self) -> Level { Int(@longest_reach()) + 1 }

pub Cells is Terrain {
  spec fn stored(self) -> [List<Voxel>] { @blocks }
  spec fn is_solid(self, cell: Cell, bit: Int) -> Bool { @is_solid(cell, bit) }
  spec fn reach_at(self, cell: Cell, bit: Int) -> u16? { @reach_at(cell, bit) }
  spec fn block_at(self, cell: Cell, bit: Int) -> Voxel { try (try @blocks.get(cell)).get(bit) }

  inline fn grid(self) -> read Grid { @grid }
  inline fn longest_reach(self) -> u16 { @longest_reach }
  inline fn solid(self, cell: Cell) -> u64 { @solid(cell) }
  inline fn rigid(self, cell: Cell) -> u64 { @rigid(cell) }
  inline fn lowest_reach(self, cell: Cell, bits: u64) -> (u16, u64) { @lowest_reach(cell, bits) }

  inline fn strongest(self, one: Cell, other: Cell, joints: u64) -> (u16, u64) {
    @strongest(one, other, joints)
  }

  inline fn with_reach(self, one: Cell, other: Cell, least: Level) -> u64 {
    @with_reach(one, other, least)
  }

  inline fn lowest_alike(self, cell: Cell, bits: u64) -> (Material, u64) {
    @lowest_alike(cell, bits)
  }

  inline fn copy_planes(self, cell: Cell, edit planes: List<u64>) {
    @copy_planes(cell, edit planes)
  }

  inline fn are_twins(self, cell: Cell, other: Int) -> Bool { @are_twins(cell, other) }

  inline fn anchored(self, cell: Cell) -> u64 { @anchored(cell) }
  inline fn links(self, cell: Cell) -> u64 { @links(cell) }
  inline fn carried(self, cell: Cell) -> u64 { @carried(cell) }
  inline fn supported(self, cell: Cell) -> u64 { @supported(cell) }

  inline fn find_unanchored(self, first: Cell, count: Int, bits: u64) -> (u64, u64) {
    @find_unanchored(first, count, bits)
  }

  inline fn lowest_level(self, cell: Cell, bits: u64) -> (Level, u64) { @lowest_level(cell, bits) }

  inline fn above_level(self, cell: Cell, bits: u64, level: Level) -> u64 {
    @above_level(cell, bits, level)
  }

  inline fn is_noted(self, cell: Cell) -> Bool { @is_noted(cell) }

  inline fn take_repainted(edit self, cell: Cell) -> u64 { @take_repainted(cell) }

  // Anchors some of a cell's blocks, and does the same for up to `most` of the twins that follow
  // it, if that's quicker than one at a time. Returns how many twins that was.
  inline fn anchor_with_twins(edit self, cell: Cell, bits: u64, most: Int) -> Int {
    is_whole = bits == @solid(cell) and @is_joined_to_twins(cell)
    twins = if is_whole { @count_twins(cell, most) } else { 0 }
    @anchor(cell, bits)
    if twins > 0 { @copy_to_twins(cell, twins) }
    twins
  }

  inline fn unsupport(edit self, cell: Cell, bits: u64) { @unsupport(cell, bits) }
  inline fn carry(edit self, cell: Cell, bits: u64, level: Level) { @carry(cell, bits, level) }
  inline fn tidy(edit self, cell: Cell) { @tidy(cell) }

  inline fn prefetch_beside(self, cell: Int) { @prefetch_beside(cell) }
  inline fn prefetch_notes_beside(self, cell: Cell) { @prefetch_notes_beside(cell) }
}
