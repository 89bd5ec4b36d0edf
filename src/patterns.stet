// A pattern says what each of a cell's 64 blocks is made of. It says something for air too, which
// nobody reads, so digging leaves a pattern alone and most of a map shares just a few of them.
//
// A pattern never changes. Pattern n is all of material n, for each of the world's materials. The
// mixed ones after those are counted, and reused once nothing has them.
import ./growth { skip_middle_sizes }
import ./materials { Material, Reach, max_materials }
import ./words { all_if }

pub type Pattern = u32

// The pattern that has `over`, rotated down by `shift`, at some bits, and `under` at the rest.
data Blend { bits: u64, under: Pattern, over: Pattern, shift: u8 }

data Remembered { blend: Blend, result: Pattern }

pub type Patterns {
  pub readonly material_count: u32,
  plane_count: u8,
  planes: List<u64>,  // For each pattern, a word for each bit of a material's number.
  rigid: List<u64>,
  users: List<u32>,
  unused: List<Pattern> = [],

  // Recent blends, by their hash. This is how cells that get the same edits come to share a
  // pattern. Each entry counts as a user of the three patterns that it names.
  recent: List<Remembered>,
}

pub fn Patterns.new(reaches: [Reach], memory_size: Size) -> Patterns {
  require 1 <= reaches.size <= max_materials, 1 <= memory_size <= 1 << 16

  plane_count = u64(reaches.size - 1).bit_width()
  var planes = List<u64>()
  for material in 0..reaches.size {
    for plane in 0..plane_count { planes.push(all_if(((material >> plane) & 1) == 1)) }
  }

  Patterns {
    material_count: u32(reaches.size),
    plane_count: u8(plane_count),
    planes,
    rigid: reaches.map(reach => all_if(reach is :unlimited)),
    users: List.filled(reaches.size, u32(0)),
    recent: List.filled(memory_size, Remembered {
      blend: Blend { bits: 0, under: 0, over: 0, shift: 0 },
      result: 0,
    }),
  }
}

pub inline fn Patterns.rigid_bits(self, pattern: Pattern) -> u64 { @rigid[pattern] }

pub inline fn Patterns.prefetch(self, pattern: Pattern) { @rigid.prefetch(pattern) }

inline fn Patterns.is_mixed(self, pattern: Pattern) -> Bool { pattern >= @material_count }

inline fn Patterns.planes_of(self, pattern: Pattern) -> [u64] {
  start = Int(pattern) * @plane_count
  @planes[start..start + @plane_count]
}

pub inline fn Patterns.material_at(self, pattern: Pattern, bit: Int) -> Material {
  require 0 <= bit < 64

  if not @is_mixed(pattern) { return Material(pattern) }
  var material: u64 = 0
  for plane in reverse @planes_of(pattern) { material = (material <<% 1) | ((plane >> bit) & 1) }
  Material(material)
}

pub inline fn Patterns.bits_of(self, pattern: Pattern, material: Material) -> u64 {
  if not @is_mixed(pattern) { return all_if(pattern == material) }
  var differs: u64 = 0, rest = material
  for plane in @planes_of(pattern) {
    differs |= plane ^ all_if((rest & 1) == 1)
    rest >>= 1
  }

  ~differs
}

// The material of the lowest of some bits, and which of them share it.
pub inline fn Patterns.lowest_alike(self, pattern: Pattern, bits: u64) -> (Material, u64) {
  require bits != 0

  if not @is_mixed(pattern) { return (Material(pattern), bits) }
  bit = bits.trailing_zeros()
  var material: u64 = 0, differs: u64 = 0
  for plane in reverse @planes_of(pattern) {
    material = (material <<% 1) | ((plane >> bit) & 1)
    differs |= plane ^ all_if(words.has(plane, bit))
  }

  (Material(material), bits & ~differs)
}

pub inline fn Patterns.retain(edit self, pattern: Pattern, count: Int = 1) {
  if @is_mixed(pattern) { @users[pattern] += u32(count) }
}

pub inline fn Patterns.release(edit self, pattern: Pattern, count: Int = 1) {
  if not @is_mixed(pattern) { return }
  @users[pattern] -= u32(count)
  if @users[pattern] == 0 { @unused.push(pattern) }
}

// Returns `under` with some of its bits taken from `over`, which is first rotated down by `shift`.
// The result lasts until the next blend, unless it's retained.
pub inline fn Patterns.blend(
  edit self,
  under: Pattern,
  over: Pattern,
  bits: u64,
  shift: u8,
) -> Pattern {
  blend = Blend { bits, under, over, shift }
  hash = ((bits ^ (bits >> 29)) +% u64(under) *% 0x1_0001_0001 +% (u64(over) << 20))
    *% 0x9e37_79b9_7f4a_7c15
  slot = Int(hash.mul_high(u64(@recent.size)))
  if @recent[slot].blend != blend { @remember(slot, blend) }
  @recent[slot].result
}

fn Patterns.remember(edit self, slot: Int, blend: Blend) {
  result = @unused.pop() else @add_blank()
  (bits, count) = (blend.bits, Int(@plane_count))
  for plane in 0..count {
    over = @planes[blend.over * count + plane].rotate_right(blend.shift)
    @planes[result * count + plane] = (@planes[blend.under * count + plane] & ~bits) | (over & bits)
  }

  over = @rigid[blend.over].rotate_right(blend.shift)
  @rigid[result] = (@rigid[blend.under] & ~bits) | (over & bits)

  forgotten = replace(edit @recent[slot], Remembered { blend, result })
  for pattern in [blend.under, blend.over, result] { @retain(pattern) }
  for pattern in [forgotten.blend.under, forgotten.blend.over, forgotten.result] {
    @release(pattern)
  }
}

fn Patterns.add_blank(edit self) -> Pattern {
  skip_middle_sizes(edit @planes, 8)
  @planes.grow_by(@plane_count, 0)
  @rigid.push(0)
  @users.push(0)
  Pattern(@users.size - 1)
}
