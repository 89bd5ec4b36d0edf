// Materials, ranks and levels are kept in planes, so that 64 blocks can be compared at once. Each
// plane is a word that has one binary digit of every block's number, starting with the least.
part proofs/planes

import ./growth { skip_middle_sizes }
import ./words { all_if, has }

pub spec fn number_at(planes: [u64], bit: Int) -> Int {
  require 0 <= bit < 64
  claim 0 <= result < 1 << planes.size

  if planes.is_empty() { 0 } else { Int(has(planes[0], bit)) + 2 * number_at(planes[1..], bit) }
}

// The planes of one of many sets of numbers, which are kept end to end.
pub spec fn planes_in(all: [u64], count: Int, set: Int) -> [u64] {
  if 0 <= set and 0 <= count and set * count + count <= all.size {
    all[set * count..set * count + count]
  } else {
    []
  }
}

pub inline fn read_number(planes: [u64], bit: Int) -> u16 {
  require 0 <= bit < 64
  claim if planes.size <= 16 { result == number_at(planes, bit) }

  var number: u64 = 0
  for at, plane in reverse planes {
    invariant if planes.size <= 16 { number == number_at(planes[at..], bit) }

    number = (number <<% 1) | ((plane >> bit) & 1)
  }

  u16(number)
}

// One block's number, and all of the blocks that have it.
pub inline fn read_alike(planes: [u64], bit: Int) -> (u16, u64) {
  require 0 <= bit < 64
  proved require planes.size <= 16
  claim result.0 == number_at(planes, bit)
  claim every other in 0..64 {
    has(result.1, other) == (number_at(planes, other) == result.0)
  }

  var number: u64 = 0, differs: u64 = 0
  for at, plane in reverse planes {
    invariant number == number_at(planes[at..], bit)
    invariant every other in 0..64 {
      has(differs, other) == (number_at(planes[at..], other) != number)
    }

    number = (number <<% 1) | ((plane >> bit) & 1)
    differs |= plane ^ all_if(has(plane, bit))
  }

  (u16(number), ~differs)
}

// The blocks whose numbers are greater than one that the planes could hold.
pub inline fn greater_than(planes: [u64], number: Size) -> u64 {
  claim if number < 1 << planes.size {
    every bit in 0..64 { has(result, bit) == (number_at(planes, bit) > number) }
  }

  // Each higher digit overrules the lower ones, wherever it differs from that of the number.
  var is_above: u64 = 0, rest = number
  for at, plane in planes {
    invariant if number < 1 << planes.size { rest < 1 << (planes.size - at) }
    invariant every bit in 0..64 {
      (number_at(planes, bit) > number)
        == (number_at(planes[at..], bit) + Int(has(is_above, bit)) > rest)
    }

    is_above = (plane & is_above) | ((plane | is_above) & all_if((rest & 1) == 0))
    rest >>= 1
  }

  is_above
}

// Gives some blocks one number.
pub inline fn write_number(edit planes: [u64], bits: u64, number: u16) {
  claim if planes.size <= 16 and number < 1 << planes.size {
    every bit in 0..64 {
      number_at(planes, bit)
        == if has(bits, bit) { Int(number) } else { number_at(old planes, bit) }
    }
  } by {
    written_numbers(planes, old planes, bits, number)
  }

  for at, edit plane in planes {
    plane = (plane & ~bits) | (bits & all_if(((number >> at) & 1) == 1))
  }
}

// Drops the highest planes of the set at the end of a list, while they're all zeros.
pub inline fn trim_planes(edit all: List<u64>, start: Size) {
  proved require start <= all.size
  claim start <= all.size <= old all.size and all[..start] == (old all)[..start]
  claim every bit in 0..64 {
    number_at(all[start..], bit) == number_at((old all)[start..], bit)
  } by {
    leading_zeros((old all)[start..], all.size - start, bit)
  }

  while all.size > start and all[all.size - 1] == 0 { all.pop() }
}

// A set of planes for each of some numbers, in which every block has that number.
pub fn pure_planes(numbers: [u16], count: Size) -> List<u64> {
  proved require count <= 16 and every number in numbers { number < 1 << count }
  claim result.size == numbers.size * count
  claim every set in 0..numbers.size {
    every bit in 0..64 {
      number_at(planes_in(result, count, set), bit) == numbers[set]
    }
  }

  var all = List<u64>()
  for set, number in numbers { add_set(edit all, count, set, number) }

  all
}

// Adds a set after some others, in which every block has one number.
pub fn add_set(edit all: List<u64>, count: Size, sets: Size, number: u16) {
  proved require count <= 16 and number < 1 << count and all.size == sets * count
  claim all.size == (sets + 1) * count
  claim every set in 0..sets { planes_in(all, count, set) == planes_in(old all, count, set) }
  claim every bit in 0..64 { number_at(planes_in(all, count, sets), bit) == number }

  start = all.size
  skip_middle_sizes(edit all, 8)
  all.grow_by(count, 0)
  write_number(edit all[start..], u64.max_value(), number)
}

// Takes some blocks from a set that's over another, once it has been rotated down by `shift`.
pub data Stencil { bits: u64, shift: u8 }

pub inline fn Stencil.blend(self, under: u64, over: u64) -> u64 {
  claim every bit in 0..64 {
    has(result, bit)
      == if has(@bits, bit) { has(over, (bit + @shift) % 64) } else { has(under, bit) }
  }

  (under & ~@bits) | (over.rotate_right(@shift) & @bits)
}

// Makes one of many sets from two others.
pub inline fn blend_planes(
  edit all: List<u64>,
  count: Int,
  sets: Int,
  blended: u32,
  under: u32,
  over: u32,
  stencil: Stencil,
) {
  proved require count >= 0 and all.size == sets * count and stencil.shift < 64
  proved require blended < sets and under < sets and over < sets
  proved require blended != under and blended != over
  claim all.size == old all.size
  claim every set in 0..sets {
    set == blended or planes_in(all, count, set) == planes_in(old all, count, set)
  }

  claim every bit in 0..64 {
    number_at(planes_in(all, count, blended), bit)
      == if has(stencil.bits, bit) {
        number_at(planes_in(old all, count, over), (bit + stencil.shift) % 64)
      } else {
        number_at(planes_in(old all, count, under), bit)
      }
  }

  (start, lower, upper) = (blended * count, under * count, over * count)

  for plane in 0..count {
    all[start + plane] = stencil.blend(all[lower + plane], all[upper + plane])
  }

  proof blended_numbers(
    planes_in(all, count, blended),
    planes_in(old all, count, under),
    planes_in(old all, count, over),
    stencil,
  )
}
