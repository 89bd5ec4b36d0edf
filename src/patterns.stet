// A pattern says what each of a cell's 64 blocks is made of. It says something for air too, which
// nobody reads, so digging leaves a pattern alone and most of a map shares just a few of them.
//
// A pattern never changes. Pattern n is all of material n, for each of the world's materials. The
// mixed ones after those are counted, and reused once nothing has them.
import ./materials { Material, Reach, max_materials }
import ./planes {
  Stencil, add_set, blend_planes, number_at, planes_in, pure_planes, read_alike, read_number,
}
import ./ranks { Ranks }
import ./words { all_if, has }

pub type Pattern = u32

// The pattern that has `over`, rotated down by `shift`, at some bits, and `under` at the rest.
data Blend { bits: u64, under: Pattern, over: Pattern, shift: u8 }

data Remembered { blend: Blend, result: Pattern }

pub type Patterns {
  pub readonly material_count: u32,
  plane_count: u8,
  planes: List<u64>,  // For each pattern, a word for each bit of a material's number.
  rigid: List<u64>,
  pub readonly ranks: Ranks,
  users: List<u32>,
  unused: List<Pattern> = [],

  // Recent blends, by their hash. This is how cells that get the same edits come to share a
  // pattern. Each entry counts as a user of the three patterns that it names.
  recent: List<Remembered>,
}
  claim 1 <= @material_count <= @users.size and @plane_count <= 16
  claim @material_count <= 1 << @plane_count and @planes.size == @users.size * @plane_count
  claim every material in 0..@material_count {
    every bit in 0..64 { @material(material, bit) == material }
  }
  claim every pattern in 0..@users.size {
    every bit in 0..64 { @material(pattern, bit) < @material_count }
  }
  // Each block has the rank of its material.
  claim @ranks.pattern_count == @users.size and @ranks.ranks.size == @material_count
  claim every pattern in 0..@users.size {
    every bit in 0..64 {
      @ranks.rank_at(pattern, bit) == @ranks.rank_of(@material(pattern, bit))
    }
  }
  // What's remembered is still true.
  claim every entry in @recent {
    max(entry.blend.under, entry.blend.over) < @users.size
      and entry.result < @users.size
      and @is_blend(entry.result, entry.blend)
  }
  // A pattern isn't reused while anything has it.
  claim every pattern in @material_count..@users.size {
    @users[pattern] >= mentions(@recent, pattern)
  }
  claim every pattern in @unused {
    @material_count <= pattern < @users.size and @users[pattern] == 0
  }
  claim every later in 0..@unused.size {
    every at in 0..later { @unused[at] != @unused[later] }
  }

pub spec fn Patterns.material(self, pattern: Int, bit: Int) -> Int {
  require 0 <= bit < 64

  number_at(planes_in(@planes, @plane_count, pattern), bit)
}

spec fn Patterns.is_blend(self, pattern: Pattern, blend: Blend) -> Bool {
  every bit in 0..64 {
    @material(pattern, bit)
      == if has(blend.bits, bit) {
        @material(blend.over, (bit + blend.shift) % 64)
      } else {
        @material(blend.under, bit)
      }
  }
}

spec fn mentions(recent: [Remembered], pattern: Int) -> Int {
  claim result >= 0
  claim every entry in recent { result >= mentions_in(entry, pattern) }

  recent.sum(entry => mentions_in(entry, pattern))
}

spec fn mentions_in(entry: Remembered, pattern: Int) -> Int {
  Int(entry.blend.under == pattern)
    + Int(entry.blend.over == pattern)
    + Int(entry.result == pattern)
}

// How many times a mixed pattern has been retained by this module's callers, and not released.
pub spec fn Patterns.holds(self, pattern: Int) -> Int {
  if @material_count <= pattern < @users.size {
    @users[pattern] - mentions(@recent, pattern)
  } else {
    0
  }
}

// Whether a pattern is safe from being reused.
pub spec fn Patterns.is_held(self, pattern: Pattern) -> Bool {
  pattern < @material_count or @holds(pattern) > 0
}

pub spec fn Patterns.is_live(self, pattern: Pattern) -> Bool {
  pattern < @users.size and not @unused.has(pattern)
}

// Whether all that has changed since earlier is that a pattern has some more holds.
pub spec fn Patterns.has_added_holds(
  self,
  earlier: Patterns,
  pattern: Pattern,
  count: Int,
) -> Bool {
  @material_count == earlier.material_count
    and @planes == earlier.planes
    and @plane_count == earlier.plane_count
    and every other: Pattern {
      @holds(other)
        == earlier.holds(other)
          + if other == pattern and other >= @material_count { count } else { 0 }
    }
}

// Whether each pattern has the holds that it had earlier, and those with any are as they were.
pub spec fn Patterns.keeps_held(self, earlier: Patterns) -> Bool {
  @material_count == earlier.material_count
    and (every pattern: Pattern { @holds(pattern) == earlier.holds(pattern) })
    and every pattern: Pattern {
      if earlier.is_held(pattern) {
        every bit in 0..64 { @material(pattern, bit) == earlier.material(pattern, bit) }
      }
    }
}

pub fn Patterns.new(reaches: [Reach], memory_size: Size) -> Patterns {
  require 1 <= reaches.size <= max_materials, 1 <= memory_size <= 1 << 16
  claim result.material_count == reaches.size

  plane_count = u64(reaches.size - 1).bit_width()
  Patterns {
    material_count: u32(reaches.size),
    plane_count: u8(plane_count),
    planes: pure_planes(List.filled_by(reaches.size, n => Material(n)), plane_count),
    rigid: reaches.map(reach => all_if(reach is :unlimited)),
    ranks: Ranks(reaches),
    users: List.filled(reaches.size, u32(0)),
    recent: List.filled(memory_size, Remembered {
      blend: Blend { bits: 0, under: 0, over: 0, shift: 0 },
      result: 0,
    }),
  }
}

pub inline fn Patterns.rigid_bits(self, pattern: Pattern) -> u64 { @rigid[pattern] }

pub inline fn Patterns.prefetch(self, pattern: Pattern) { @rigid.prefetch(pattern) }

inline fn Patterns.is_mixed(self, pattern: Pattern) -> Bool { pattern >= @material_count }

pub inline fn Patterns.planes_of(self, pattern: Pattern) -> [u64] {
  claim result == planes_in(@planes, @plane_count, pattern) and result.size == @plane_count

  start = Int(pattern) * @plane_count
  @planes[start..start + @plane_count]
}

pub inline fn Patterns.material_at(self, pattern: Pattern, bit: Int) -> Material {
  require 0 <= bit < 64
  claim result == @material(pattern, bit)

  if not @is_mixed(pattern) { return Material(pattern) }
  read_number(@planes_of(pattern), bit)
}

pub inline fn Patterns.bits_of(self, pattern: Pattern, material: Material) -> u64 {
  claim if material < @material_count {
    every bit in 0..64 { has(result, bit) == (@material(pattern, bit) == material) }
  }

  if not @is_mixed(pattern) { return all_if(pattern == material) }
  var differs: u64 = 0, rest = material
  spec own = @planes_of(pattern)
  for at, plane in @planes_of(pattern) {
    invariant if material < @material_count { rest < 1 << (own.size - at) }
    invariant every bit in 0..64 {
      (number_at(own, bit) == material)
        == (not has(differs, bit) and number_at(own[at..], bit) == rest)
    }

    differs |= plane ^ all_if((rest & 1) == 1)
    rest >>= 1
  }

  ~differs
}

// The material of the lowest of some bits, and which of them share it.
pub inline fn Patterns.lowest_alike(self, pattern: Pattern, bits: u64) -> (Material, u64) {
  require bits != 0
  claim result.0 < @material_count
  claim result.0 == @material(pattern, bits.trailing_zeros())
  claim every bit in 0..64 {
    has(result.1, bit) == (has(bits, bit) and @material(pattern, bit) == result.0)
  }

  if not @is_mixed(pattern) { return (Material(pattern), bits) }
  (material, alike) = read_alike(@planes_of(pattern), bits.trailing_zeros())
  (material, bits & alike)
}

pub inline fn Patterns.retain(edit self, pattern: Pattern, count: Int = 1) {
  proved require @is_live(pattern)
  claim @has_added_holds(old self, pattern, count)

  if @is_mixed(pattern) { @users[pattern] += u32(count) }
}

pub inline fn Patterns.release(edit self, pattern: Pattern, count: Int = 1) {
  proved require count >= 1 and (pattern < @material_count or @holds(pattern) >= count)
  claim @has_added_holds(old self, pattern, -count)

  if not @is_mixed(pattern) { return }
  @users[pattern] -= u32(count)
  if @users[pattern] == 0 { @unused.push(pattern) }
}

// Returns `under` with some of its bits taken from `over`, which is first rotated down by `shift`.
// The result lasts until the next blend, unless it's retained.
pub inline fn Patterns.blend(
  edit self,
  under: Pattern,
  over: Pattern,
  bits: u64,
  shift: u8,
) -> Pattern {
  proved require @is_held(under) and @is_held(over) and shift < 64
  claim @is_live(result) and @keeps_held(old self)
  claim @is_blend(result, Blend { bits, under, over, shift })

  blend = Blend { bits, under, over, shift }
  hash = ((bits ^ (bits >> 29)) +% u64(under) *% 0x1_0001_0001 +% (u64(over) << 20))
    *% 0x9e37_79b9_7f4a_7c15
  slot = Int(hash.mul_high(u64(@recent.size)))
  if @recent[slot].blend != blend { @remember(slot, blend) }
  @recent[slot].result
}

fn Patterns.remember(edit self, slot: Int, blend: Blend) {
  proved require @is_held(blend.under) and @is_held(blend.over) and blend.shift < 64
  claim @keeps_held(old self) and 0 <= slot < @recent.size and @recent[slot].blend == blend

  result = @unused.pop() else @add_blank()
  prove mentions(@recent, result) == 0
  stencil = Stencil { bits: blend.bits, shift: blend.shift }
  blend_planes(edit @planes, @plane_count, @users.size, result, blend.under, blend.over, stencil)
  @rigid[result] = stencil.blend(@rigid[blend.under], @rigid[blend.over])
  @ranks.blend(result, blend.under, blend.over, stencil)
  prove @keeps_held(old self) and @is_blend(result, blend)

  @retain(blend.under)
  @retain(blend.over)
  @retain(result)
  forgotten = replace(edit @recent[slot], Remembered { blend, result })
  @release(forgotten.blend.under)
  @release(forgotten.blend.over)
  @release(forgotten.result)
}

fn Patterns.add_blank(edit self) -> Pattern {
  claim result == old @users.size and @users == old @users + [0] and @keeps_held(old self)

  add_set(edit @planes, @plane_count, @users.size, 0)
  @ranks.add_pattern(0)
  @rigid.push(0)
  @users.push(0)
  Pattern(@users.size - 1)
}
