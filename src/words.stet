// A word is 64 blocks of one column. Bit 0 is the lowest, and a run is an unbroken stack of set
// bits.

pub const top_bit: u64 = 0x8000_0000_0000_0000

pub inline fn has(word: u64, bit: Int) -> Bool {
  require 0 <= bit < 64

  ((word >> bit) & 1) == 1
}

// The bits from low to high, including both.
pub inline fn between(low: Int, high: Int) -> u64 {
  require 0 <= low < 64, 0 <= high < 64
  claim every bit in 0..64 { has(result, bit) == (low <= bit <= high) }

  (u64.max_value() <<% low) & (u64.max_value() >> (63 - high))
}

// The bits that one layer has of the heights from low to high, including both.
pub inline fn in_layer(layer: Int, low: Int, high: Int) -> u64 {
  require low >> 6 <= layer <= high >> 6
  claim every bit in 0..64 { has(result, bit) == (low <= layer * 64 + bit <= high) }

  between(max(low - layer * 64, 0), min(high - layer * 64, 63))
}

// A whole word of one bit.
pub inline fn all_if(is_set: Bool) -> u64 { u64(0) -% u64(Int(is_set)) }

pub inline fn lowest_bit(word: u64) -> u64 { word & (u64(0) -% word) }

pub inline fn lowest_run(word: u64) -> u64 { word & ~(word +% lowest_bit(word)) }

// The bits that are just above or just below a set one.
pub inline fn next_to(word: u64) -> u64 { (word <<% 1) | (word >> 1) }

// The whole of each run that has a seed in it.
pub inline fn runs_through(seeds: u64, word: u64) -> u64 {
  var found = seeds & word

  // A carry climbs to the top of a run.
  found |= ((word +% found) ^ word) & word
  if ((found >> 1) & word & ~found) == 0 { return found }

  // Nothing carries downward, so that goes in strides that double.
  var unbroken = word
  for round in 0..6 {
    found |= (found >> (1 << round)) & unbroken
    unbroken &= unbroken >> (1 << round)
  }

  found
}
