part of patterns

// Blending each plane blends the numbers that they spell.
proof fn blended_numbers(own: [u64], under: [u64], over: [u64], blend: Blend) {
  require own.size == under.size, own.size == over.size
  require every at in 0..own.size { own[at] == blend.of(under[at], over[at]) }
  claim every bit in 0..64 {
    number_at(own, bit)
      == if has(blend.bits, bit) {
        number_at(over, (bit + blend.shift) % 64)
      } else {
        number_at(under, bit)
      }
  } by {
    same_digits(own, bit, over, (bit + blend.shift) % 64)
    same_digits(own, bit, under, bit)
  }
}
