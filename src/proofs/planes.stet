// Lemmas about sets of planes.
part of planes

proof fn spells(own: [u64], number: Int, bit: Int) {
  require 0 <= bit < 64, own.size <= 16, 0 <= number < 1 << own.size
  require every at in 0..own.size { has(own[at], bit) == (((number >> at) & 1) == 1) }
  claim number_at(own, bit) == number

  if not own.is_empty() { spells(own[1..], number >> 1, bit) }
}

proof fn leading_zeros(own: [u64], kept: Int, bit: Int) {
  require 0 <= bit < 64, 0 <= kept <= own.size, every at in kept..own.size { own[at] == 0 }
  claim number_at(own[..kept], bit) == number_at(own, bit)

  if not own.is_empty() { leading_zeros(own[1..], max(kept - 1, 0), bit) }
}

// A block's number depends only on its own bit of each plane.
proof fn same_digits(one: [u64], bit: Int, other: [u64], other_bit: Int) {
  require 0 <= bit < 64, 0 <= other_bit < 64, one.size == other.size
  claim if every at in 0..one.size { has(one[at], bit) == has(other[at], other_bit) } {
    number_at(one, bit) == number_at(other, other_bit)
  }

  if not one.is_empty() { same_digits(one[1..], bit, other[1..], other_bit) }
}

// Writing a digit in each plane writes the number that they spell.
proof fn written_numbers(own: [u64], before: [u64], bits: u64, number: u16) {
  require own.size == before.size, own.size <= 16, number < 1 << own.size
  require every at in 0..own.size {
    own[at] == (before[at] & ~bits) | (bits & all_if(((number >> at) & 1) == 1))
  }

  claim every bit in 0..64 {
    number_at(own, bit) == if has(bits, bit) { Int(number) } else { number_at(before, bit) }
  } by {
    same_digits(own, bit, before, bit)
    if has(bits, bit) { spells(own, number, bit) }
  }
}

// Blending each plane blends the numbers that they spell.
proof fn blended_numbers(own: [u64], under: [u64], over: [u64], stencil: Stencil) {
  require own.size == under.size, own.size == over.size
  require every at in 0..own.size { own[at] == stencil.blend(under[at], over[at]) }
  claim every bit in 0..64 {
    number_at(own, bit)
      == if has(stencil.bits, bit) {
        number_at(over, (bit + stencil.shift) % 64)
      } else {
        number_at(under, bit)
      }
  } by {
    same_digits(own, bit, over, (bit + stencil.shift) % 64)
    same_digits(own, bit, under, bit)
  }
}
