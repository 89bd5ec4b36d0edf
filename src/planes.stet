// Materials and levels are kept in planes, so that 64 blocks can be compared at once. Each plane is
// a word that has one binary digit of every block's number, starting with the least.
part proofs/planes

import ./words { all_if, has }

pub spec fn number_at(planes: [u64], bit: Int) -> Int {
  require 0 <= bit < 64
  claim 0 <= result < 1 << planes.size

  if planes.is_empty() { 0 } else { Int(has(planes[0], bit)) + 2 * number_at(planes[1..], bit) }
}

// The planes of one of many sets of numbers, which are kept end to end.
pub spec fn planes_in(all: [u64], count: Int, set: Int) -> [u64] {
  if 0 <= set and 0 <= count and set * count + count <= all.size {
    all[set * count..set * count + count]
  } else {
    []
  }
}

pub inline fn read_number(planes: [u64], bit: Int) -> u16 {
  require 0 <= bit < 64
  claim if planes.size <= 16 { result == number_at(planes, bit) }

  var number: u64 = 0
  for at, plane in reverse planes {
    invariant if planes.size <= 16 { number == number_at(planes[at..], bit) }

    number = (number <<% 1) | ((plane >> bit) & 1)
  }

  u16(number)
}

// Gives some blocks one number.
pub inline fn write_number(edit planes: [u64], bits: u64, number: u16) {
  proved require planes.size <= 16 and number < 1 << planes.size
  claim every bit in 0..64 {
    number_at(planes, bit) == if has(bits, bit) { Int(number) } else { number_at(old planes, bit) }
  } by {
    same_digits(planes, bit, old planes, bit)
    if has(bits, bit) { spells(planes, number, bit) }
  }

  for at, edit plane in planes {
    plane = (plane & ~bits) | (bits & all_if(((number >> at) & 1) == 1))
  }
}

// Drops the highest planes of the set at the end of a list, while they're all zeros.
pub inline fn trim_planes(edit all: List<u64>, start: Size) {
  proved require start <= all.size
  claim start <= all.size <= old all.size and all[..start] == (old all)[..start]
  claim every bit in 0..64 {
    number_at(all[start..], bit) == number_at((old all)[start..], bit)
  } by {
    leading_zeros((old all)[start..], all.size - start, bit)
  }

  while all.size > start and all[all.size - 1] == 0 { all.pop() }
}

// A set of planes for each number below a limit, in which every block has that number.
pub fn pure_planes(limit: Size, count: Size) -> List<u64> {
  proved require count <= 16 and limit <= 1 << count
  claim result.size == limit * count
  claim every number in 0..limit {
    every bit in 0..64 { number_at(planes_in(result, count, number), bit) == number }
  }

  var all = List<u64>()
  for number in 0..limit {
    invariant all.size == number * count

    spec before = all
    add_planes(edit all, count, number)
    prove every done in 0..number {
      planes_in(all, count, done) == planes_in(before, count, done)
    }
  }

  all
}

fn add_planes(edit all: List<u64>, count: Size, number: Size) {
  proved require count <= 16 and number < 1 << count
  claim all.size == old all.size + count and all[..old all.size] == old all
  claim every bit in 0..64 { number_at(all[old all.size..], bit) == number }

  spec start = all.size
  for plane in 0..count { all.push(all_if(((number >> plane) & 1) == 1)) }

  prove every bit in 0..64 { number_at(all[start..], bit) == number } by {
    spells(all[start..], number, bit)
  }
}
