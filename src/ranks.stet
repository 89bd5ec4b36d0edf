// Finds the strongest joints between two cells all at once, however many materials they have. The
// blocks of a run share their support, so only the strongest joint between two runs matters.
//
// A material's *rank* is how many of the world's reaches are shorter than its own.
import ./materials { Level, Material, Reach, longest_reach }
import ./planes { Stencil, add_set, blend_planes, greater_than, number_at, planes_in, pure_planes }
import ./words { all_if, has }

pub type Ranks {
  reaches: List<u16>,             // For each rank.
  pub readonly ranks: List<u16>,  // For each material.
  least_ranks: List<u16>,         // For each distance, the least that reaches it.
  pub readonly plane_count: u8,
  pub readonly pattern_count: Size,
  planes: List<u64>,  // For each pattern, a word for each bit of its blocks' ranks.
}
  claim @plane_count <= 16 and @planes.size == @pattern_count * @plane_count
  claim @reaches.size <= 1 << @plane_count
  claim every rank, reach in @reaches {
    reach < @least_ranks.size
      and every distance, least in @least_ranks { (rank >= least) == (reach >= distance) }
  }
  claim every rank in @ranks { rank < @reaches.size }
  claim every rank in @least_ranks { rank < @reaches.size }

pub spec fn Ranks.rank_of(self, material: Int) -> Int { @ranks.get(material) else 0 }

pub spec fn Ranks.reach_for(self, rank: Int) -> u16? { @reaches.get(rank) }

pub spec fn Ranks.rank_at(self, pattern: Int, bit: Int) -> Int {
  require 0 <= bit < 64

  number_at(planes_in(@planes, @plane_count, pattern), bit)
}

// It starts with a pattern for each material.
pub fn Ranks.new(reaches: [Reach]) -> Ranks {
  proved require 1 <= reaches.size <= 1 << 16
  claim result.pattern_count == reaches.size and result.ranks.size == reaches.size
  claim every material in 0..reaches.size {
    every bit in 0..64 { result.rank_at(material, bit) == result.rank_of(material) }
  }

  claim every material, reach in reaches {
    result.reach_for(result.rank_of(material))
      == if reach is :blocks(count) { count } else { longest_reach(reaches) }
  }

  longest = longest_reach(reaches)
  steps = reaches.map(reach => if reach is :blocks(count) { count } else { longest })
  var different = steps.sorted()
  different.dedup()
  plane_count = u64(different.size - 1).bit_width()
  least_ranks = least_ranks_among(different)
  ranks = steps.map(own => least_ranks[own])
  planes = pure_planes(ranks, plane_count)
  Ranks {
    reaches: different,
    ranks,
    least_ranks,
    plane_count: u8(plane_count),
    pattern_count: reaches.size,
    planes,
  }
}

// A search for each joint would be slow if there were thousands of reaches.
fn least_ranks_among(reaches: [u16]) -> List<u16> {
  proved require reaches.is_sorted()
  claim every least in result { least < reaches.size }
  claim every rank, reach in reaches {
    reach < result.size
      and every distance, least in result { (rank >= least) == (reach >= distance) }
  }

  var found = List<u16>()
  for next, own in reaches { found.grow_to(Int(own) + 1, u16(next)) }

  found
}

pub inline fn Ranks.of_material(self, material: Material) -> u16 { @ranks[material] }

pub inline fn Ranks.of(self, pattern: u32) -> [u64] {
  claim result == planes_in(@planes, @plane_count, pattern) and result.size == @plane_count

  start = Int(pattern) * @plane_count
  @planes[start..start + @plane_count]
}

// Adds a pattern that's all of one material.
pub fn Ranks.add_pattern(edit self, material: Material) {
  claim @pattern_count == old @pattern_count + 1

  add_set(edit @planes, @plane_count, @pattern_count, @ranks[material])
  @pattern_count += 1
}

// Makes a pattern's ranks from those of two others.
pub inline fn Ranks.blend(edit self, pattern: u32, under: u32, over: u32, stencil: Stencil) {
  proved require max(pattern, max(under, over)) < @pattern_count and stencil.shift < 64
  proved require pattern != under and pattern != over

  blend_planes(edit @planes, @plane_count, @pattern_count, pattern, under, over, stencil)
}

// The longest reach of some joints between two cells, and which of them have it, given the planes
// of the cells' ranks.
pub inline fn Ranks.strongest(self, one: [u64], other: [u64], joints: u64) -> (u16, u64) {
  // The best rank is found a digit at a time. Once a block's is above that, its other digits are as
  // good as ones.
  var best = joints, rank = 0, one_is_above: u64 = 0, other_is_above: u64 = 0
  for at, plane in reverse one {
    both = best & (plane | one_is_above) & (other[at] | other_is_above)
    if_zero = all_if(both == 0)
    rank = 2 * rank + Int(both != 0)
    best = both | (best & if_zero)
    one_is_above |= plane & if_zero
    other_is_above |= other[at] & if_zero
  }

  (@reaches[rank], best)
}

// Which of the joints between two cells have at least some reach.
pub inline fn Ranks.with_reach(self, one: [u64], other: [u64], least: Level) -> u64 {
  proved require one.size == @plane_count and other.size == @plane_count
  claim every bit in 0..64 {
    if @reach_for(number_at(one, bit)) is some(one_reach)
        and @reach_for(number_at(other, bit)) is some(other_reach) {
      has(result, bit) == (min(one_reach, other_reach) >= least)
    }
  }

  rank = @least_ranks.get(least) else return 0
  if rank == 0 { return u64.max_value() }
  greater_than(one, rank - 1) & greater_than(other, rank - 1)
}
