// Lemmas about sets of planes.
part of planes

pub proof fn spells(own: [u64], number: Int, bit: Int) {
  require 0 <= bit < 64, own.size <= 16, 0 <= number < 1 << own.size
  require every at in 0..own.size { own[at] == all_if(((number >> at) & 1) == 1) }
  claim number_at(own, bit) == number

  if not own.is_empty() {
    prove every at in 1..own.size { (number >> 1) >> (at - 1) == number >> at }
    spells(own[1..], number >> 1, bit)
  }
}

pub proof fn sets_are_apart(count: Int, set: Int, later: Int) {
  require count >= 0
  claim if set < later { set * count + count <= later * count }
}

// Writing one set's planes, or adding more at the end, leaves another's alone.
pub proof fn others_stay(before: [u64], after: [u64], count: Int, written: Int, set: Int) {
  require count >= 0, 0 <= set, set != written, set * count + count <= before.size <= after.size
  require every at in 0..before.size {
    written * count <= at < written * count + count or after[at] == before[at]
  }

  claim planes_in(after, count, set) == planes_in(before, count, set)

  sets_are_apart(count, set, written)
  sets_are_apart(count, written, set)
}

// A block's number depends only on its own bit of each plane.
pub proof fn same_digits(one: [u64], bit: Int, other: [u64], other_bit: Int) {
  require 0 <= bit < 64, 0 <= other_bit < 64, one.size == other.size
  claim if every at in 0..one.size { has(one[at], bit) == has(other[at], other_bit) } {
    number_at(one, bit) == number_at(other, other_bit)
  }

  if not one.is_empty() { same_digits(one[1..], bit, other[1..], other_bit) }
}
