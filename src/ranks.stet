// Finds the strongest joints between two cells all at once, however many materials they have. The
// blocks of a run share their support, so only the strongest joint between two runs matters.
//
// A material's *rank* is how many of the world's reaches are shorter than its own.
import ./growth { skip_middle_sizes }
import ./materials { Reach, longest_reach }
import ./words { all_if }

pub type Ranks {
  reaches: List<u16>,  // For each rank.
  plane_count: u8,
  planes: List<u64>,  // For each pattern, a word for each bit of its blocks' ranks.
}

pub fn Ranks.new(reaches: [Reach]) -> Ranks {
  longest = longest_reach(reaches)
  steps = reaches.map(reach => if reach is :blocks(count) { count } else { longest })
  var different = steps.sorted(), planes = List<u64>()
  different.dedup()
  plane_count = u64(different.size - 1).bit_width()
  for own in steps {
    rank = different.partition_point(other => other < own)
    for plane in 0..plane_count { planes.push(all_if(((rank >> plane) & 1) == 1)) }
  }

  Ranks { reaches: different, plane_count: u8(plane_count), planes }
}

pub inline fn Ranks.of(self, pattern: u32) -> [u64] {
  start = Int(pattern) * @plane_count
  @planes[start..start + @plane_count]
}

// Makes each of a pattern's planes from those of two others.
pub inline fn Ranks.blend(
  edit self,
  pattern: u32,
  under: u32,
  over: u32,
  mix: fn(u64, u64) -> u64,
) {
  count = Int(@plane_count)
  skip_middle_sizes(edit @planes, 8)
  @planes.grow_to((pattern + 1) * count, 0)
  for plane in 0..count {
    @planes[pattern * count + plane] =
      mix(@planes[under * count + plane], @planes[over * count + plane])
  }
}

// The longest reach of some joints between two cells, and which of them have it, given the planes
// of the cells' ranks.
pub inline fn Ranks.strongest(self, one: [u64], other: [u64], joints: u64) -> (u16, u64) {
  // The best rank is found a digit at a time. Once a block's is above that, its other digits are as
  // good as ones.
  var best = joints, rank = 0, one_is_above: u64 = 0, other_is_above: u64 = 0
  for at, plane in reverse one {
    both = best & (plane | one_is_above) & (other[at] | other_is_above)
    if_zero = all_if(both == 0)
    rank = 2 * rank + Int(both != 0)
    best = both | (best & if_zero)
    one_is_above |= plane & if_zero
    other_is_above |= other[at] & if_zero
  }

  (@reaches[rank], best)
}

// Which of the joints between two cells have at least some reach.
pub inline fn Ranks.with_reach(self, one: [u64], other: [u64], least: Int) -> u64 {
  rank = @reaches.partition_point(reach => reach < least)
  if rank == @reaches.size { return 0 }

  // Each higher digit overrules the lower ones, wherever it differs from that of the rank.
  var one_is_enough = u64.max_value(), other_is_enough = u64.max_value()
  for at, plane in one {
    if_zero = all_if(((rank >> at) & 1) == 0)
    one_is_enough = (plane & one_is_enough) | ((plane | one_is_enough) & if_zero)
    other_is_enough = (other[at] & other_is_enough) | ((other[at] | other_is_enough) & if_zero)
  }

  one_is_enough & other_is_enough
}
