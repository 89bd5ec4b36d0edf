// What a game is told about a falling piece.
import ./grid { Cell }
import ./growth { skip_middle_sizes }
import ./materials { Material }
import ./planes { number_at, read_number, trim_planes, write_number }
import ./terrain { Terrain }
import ./words { has }

// y is up, and the blocks at y = 0 stand on the ground.
pub data Position { x: Int, y: Int, z: Int }

// Up to 64 blocks of one column. Bit n stands for the block at y + n, and y is a multiple of 64.
pub data Mask {
  x: u16,
  y: u16,
  z: u16,

  // These are for `Piece.material`. The blocks' materials are in this many of their piece's planes,
  // from an offset. With no planes, they're all of one material.
  plane_count: u8 = 0,
  material_or_offset: Size = 0,

  bits: u64,
}

// Whether a piece's planes have all that a mask needs.
pub spec fn Mask.fits(self, planes: [u64]) -> Bool {
  @plane_count == 0 or (@plane_count <= 16 and @material_or_offset + @plane_count <= planes.size)
}

pub spec fn Mask.material_in(self, planes: [u64], bit: Int) -> Int {
  require 0 <= bit < 64, @fits(planes)

  if @plane_count == 0 {
    @material_or_offset
  } else {
    number_at(planes[@material_or_offset..@material_or_offset + @plane_count], bit)
  }
}

pub data Block { position: Position, material: Material }

// Loose blocks that are joined by their faces. All positions are from before the fall. A piece has
// its own copy of their materials, and needs nothing of its world.
pub data Piece {
  drop: Int,
  block_count: Int,
  low: Position,  // The corners of the smallest box that holds the piece. Both are inside it.
  high: Position,
  masks: List<Mask>,       // No two have the same position, and none is empty.
  planes: List<u64> = [],  // For the masks that have more than one material.
}

// The material of the block at `mask.y + bit`, or none if the mask has no block there. The mask has
// to be one of this piece's.
pub inline fn Piece.material(self, mask: Mask, bit: Int) -> Material? {
  require 0 <= bit < 64
  claim (result is not none) == has(mask.bits, bit)
  claim if result is some(material) and mask.fits(@planes) {
    material == mask.material_in(@planes, bit)
  }

  if not has(mask.bits, bit) { return none }
  if mask.plane_count == 0 { return Material(mask.material_or_offset) }
  offset = mask.material_or_offset
  read_number(@planes[offset..offset + mask.plane_count], bit)
}

// Unpacks the masks, each from the bottom up.
pub fn Piece.positions(self) -> List<Position> { @unpack((mask, bit) => mask.position(bit)) }

// The same, with each block's material.
pub fn Piece.blocks(self) -> List<Block> {
  @unpack((mask, bit) => Block {
    position: mask.position(bit),
    material: @material(mask, bit) else panic("only a mask's blocks are unpacked"),
  })
}

inline fn Piece.unpack<T: Plain>(self, describe: fn(Mask, Int) -> T) -> List<T> {
  var found = List<T>()
  found.reserve_exact(@masks.sum(mask => mask.bits.count_ones()))
  for mask in @masks {
    var rest = mask.bits
    while rest != 0 {
      found.push(describe(mask, rest.trailing_zeros()))
      rest &= rest - 1
    }
  }

  found
}

inline fn Mask.position(self, bit: Int) -> Position { Position { x: @x, y: @y + bit, z: @z } }

// Gives a mask the materials that its blocks have in a cell, and adds any planes that it needs to
// its piece's.
pub inline fn with_materials(
  mask: Mask,
  cells: any Terrain,
  cell: Cell,
  edit planes: List<u64>,
) -> Mask {
  claim result == Mask {
    ..mask,
    plane_count: result.plane_count,
    material_or_offset: result.material_or_offset,
  }

  claim planes.size >= old planes.size and planes[..old planes.size] == old planes
  claim result.fits(planes) and every bit in 0..64 {
    if has(mask.bits, bit) and cells.block_at(cell, bit) is some(material) {
      result.material_in(planes, bit) == material
    }
  }

  (material, alike) = cells.lowest_alike(cell, mask.bits)
  if alike == mask.bits {
    return Mask { ..mask, plane_count: 0, material_or_offset: material }
  }

  start = planes.size
  skip_middle_sizes(edit planes, 8)
  cells.copy_planes(cell, edit planes)

  // Nothing is kept of the cell's other blocks, or of how many materials the world has. So pieces
  // with the same blocks are equal.
  write_number(edit planes[start..], ~mask.bits, 0)
  trim_planes(edit planes, start)
  count = planes.size - start
  if count == 0 { panic("a mix has a material other than 0") }

  // A mask is often just like the one before it.
  if count <= start and planes[start - count..start] == planes[start..] { planes.truncate(start) }
  Mask { ..mask, plane_count: u8(count), material_or_offset: planes.size - count }
}
