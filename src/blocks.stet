// What the world is made of.
import ./bits { Span, span }
import ./layout { Column, Layout }
import ./planes { Planes }

// A position in the list of reaches that the world was made with.
pub type Material = u16

pub const max_materials = 1 << 16

// How many sideways steps a support path may take from a joint with this material on, counting the
// step across that joint.
pub type Reach = blocks(u16) | unlimited

// A Reach as a number.
pub type Steps = i32

pub const unlimited: Steps = 0x7fff_ffff

fn steps_of(reach: Reach) -> Steps {
  match reach {
    :blocks(count) => count
    :unlimited => unlimited
  }
}

// A block is rigid if its reach is unlimited. The planes after that hold the bits of its material's
// rank, which is its place when the materials are sorted from the weakest to the strongest. Air is
// zero in every plane.
const solid_plane = 0
const rigid_plane = 1
const first_rank_plane = 2

data Rank { material: Material, reach: Steps }

pub type Blocks { planes: Planes, ranks: List<Rank>, rank_of_material: List<u16> }

pub fn Blocks.new(layout: Layout, reaches: [Reach]) -> Blocks {
  require 1 <= reaches.size <= max_materials

  var ranks =
    List.filled_by(reaches.size, at => Rank { material: u16(at), reach: steps_of(reaches[at]) })
  ranks.sort_by(rank => rank.reach)

  var rank_of_material = List.filled(ranks.size, u16(0))
  for at, rank in ranks { rank_of_material[rank.material] = u16(at) }

  planes = Planes(layout, u8(first_rank_plane + u64(ranks.size - 1).bit_width()))
  Blocks { planes, ranks, rank_of_material }
}

pub fn Blocks.has_material(self, material: Material) -> Bool { material < @ranks.size }

pub inline fn Blocks.solid(self, column: Column) -> [u64] { @planes.column(column, solid_plane) }

pub inline fn Blocks.rigid(self, column: Column) -> [u64] { @planes.column(column, rigid_plane) }

pub inline fn Blocks.prefetch(self, column: Column, word: Int) { @planes.prefetch(column, word) }

pub fn Blocks.get(self, column: Column, y: Int) -> Material? {
  if not bits.has(@solid(column), y) { return none }

  var rank = 0
  for plane in reverse first_rank_plane..Int(@planes.count) {
    rank = rank * 2 + Int(bits.has(@planes.column(column, plane), y))
  }

  @ranks[rank].material
}

// A block's bit in each plane.
fn Blocks.pattern(self, material: Material) -> Int {
  rank = Int(@rank_of_material[material])
  is_rigid = @ranks[rank].reach == unlimited
  (1 << solid_plane) | (Int(is_rigid) << rigid_plane) | (rank << first_rank_plane)
}

pub fn Blocks.fill(edit self, column: Column, heights: Span, material: Material?) {
  pattern = if material is some(solid) { @pattern(solid) } else { 0 }
  for plane in 0..Int(@planes.count) {
    bits.fill(edit @planes.column(column, plane), heights, ((pattern >> plane) & 1) == 1)
  }
}

// Moves a run down, and returns where it ends up.
pub fn Blocks.lower(edit self, column: Column, run: Span, drop: Int) -> Span {
  swept = span(run.low - drop, run.low)
  if bits.find(swept, word => @solid(column)[word]) is not none {
    panic("a run fell through a block")
  }

  for plane in 0..Int(@planes.count) { bits.lower(edit @planes.column(column, plane), run, drop) }
  span(run.low - drop, run.high - drop)
}

pub fn Blocks.count(self, column: Column, material: Material) -> Int {
  pattern = @pattern(material)
  var total = 0
  for word in 0..Int(@planes.words_per_column) {
    var matches = u64.max_value()
    for plane in 0..Int(@planes.count) {
      set = @planes.word(column, plane, word)
      matches &= if ((pattern >> plane) & 1) == 1 { set } else { ~set }
    }

    total += matches.count_ones()
  }

  total
}

// The reach of the strongest joint between two columns, within a span where both are solid. A joint
// has the reach of the weaker of its two blocks.
pub fn Blocks.strongest_joint(self, one: Column, other: Column, heights: Span) -> Steps {
  var best = 0
  for word in heights.first_word()..heights.end_word() {
    best = max(best, @strongest_rank(one, other, word, heights.mask(word)))
  }

  @ranks[best].reach
}

// Works out the rank of the strongest of 64 joints at once, from its highest bit down.
inline fn Blocks.strongest_rank(self, one: Column, other: Column, word: Int, joints: u64) -> Int {
  // A candidate is a joint where both ranks are at least the bits of the answer so far. Where one
  // is already greater than those, its lower bits don't matter.
  var rank = 0, candidates = joints, one_is_greater: u64 = 0, other_is_greater: u64 = 0
  for plane in reverse first_rank_plane..Int(@planes.count) {
    one_passes = one_is_greater | @planes.word(one, plane, word)
    other_passes = other_is_greater | @planes.word(other, plane, word)
    passing = candidates & one_passes & other_passes
    rank = rank * 2 + Int(passing != 0)
    if passing != 0 {
      candidates = passing
    } else {
      (one_is_greater, other_is_greater) = (one_passes, other_passes)
    }
  }

  rank
}
