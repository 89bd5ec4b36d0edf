import random

const reaches: List<Reach> = [:blocks(1), :unlimited, :blocks(0), :unlimited, :blocks(7)]

test "blends have the right materials, and the unused ones are reused" (seed: u32) {
  var rng = random.new(seed), patterns = Patterns(reaches, 64)
  var held = List.filled_by(5, n => (Pattern(n), [Material(n); 64]))
  for _ in 0..500 {
    (target, source, shift) = (rng.below(5), rng.below(5), rng.below(3) * 31)
    bits = if rng.chance(0.5) { rng.next() } else { u64(0xff) << (rng.below(2) * 8) }
    (under, before) = held[target]
    (over, added) = if rng.chance(0.5) {
      held[source]
    } else {
      (Pattern(source), [Material(source); 64])
    }

    var after = copy before
    for bit in 0..64 {
      if words.has(bits, bit) { after[bit] = added[(bit + shift) % 64] }
    }

    blended = patterns.blend(under, over, bits, u8(shift))
    patterns.retain(blended)
    patterns.release(under)
    held[target] = (blended, after)
  }

  expect patterns.users.size <= 5 + 5 + 3 * 64 + 1
  for (pattern, expected) in held {
    for bit, material in expected {
      expect patterns.material_at(pattern, bit) == material
      expect words.has(patterns.rigid_bits(pattern), bit) == (reaches[material] is :unlimited)
      for other in 0..5 {
        expect words.has(patterns.bits_of(pattern, Material(other)), bit) == (other == material)
      }

      upward = words.between(bit, 63)
      expect patterns.lowest_alike(pattern, upward)
        == (material, upward & patterns.bits_of(pattern, material))
    }
  }
}

test "the same edit to the same pattern gives the same pattern" {
  var patterns = Patterns(reaches, 64)
  first = patterns.blend(1, 4, 0xff00, 0)
  expect patterns.blend(1, 4, 0xff00, 0) == first
  expect patterns.blend(1, 2, 0xff00, 0) != first
}
