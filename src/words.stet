// A word is 64 blocks of one column. Bit 0 is the lowest, and a run is an unbroken stack of set
// bits.
part proofs/words

// The blocks that touch the words below and above.
pub const end_bits: u64 = 0x8000_0000_0000_0001

pub inline fn has(word: u64, bit: Int) -> Bool {
  require 0 <= bit < 64

  ((word >> bit) & 1) == 1
}

pub spec fn is_lowest(word: u64, bit: Int) -> Bool {
  require 0 <= bit < 64

  has(word, bit) and every lower in 0..64 { lower >= bit or not has(word, lower) }
}

pub spec fn is_within(part: u64, whole: u64) -> Bool { (part & ~whole) == 0 }

// Whether some of a word's bits are whole runs, so that none of its other bits touches them.
pub spec fn are_whole_runs(part: u64, word: u64) -> Bool {
  is_within(part, word) and is_within(next_to(part) & word, part)
}

// Whether some whole runs have all of a word's seeds in them.
spec fn covers_seeds(runs: u64, seeds: u64, word: u64) -> Bool {
  are_whole_runs(runs, word) and is_within(seeds & word, runs)
}

// No run with a seed is missed or cut short, and none is taken that could have been left out.
pub spec fn are_runs_through(found: u64, seeds: u64, word: u64) -> Bool {
  covers_seeds(found, seeds, word) and every runs: u64 {
    if covers_seeds(runs, seeds, word) { is_within(found, runs) }
  }
}

// The bits from low to high, including both.
pub inline fn between(low: Int, high: Int) -> u64 {
  require 0 <= low < 64, 0 <= high < 64
  claim every bit in 0..64 { has(result, bit) == (low <= bit <= high) }

  (u64.max_value() <<% low) & (u64.max_value() >> (63 - high))
}

// The bits that one layer has of the heights from low to high, including both.
pub inline fn in_layer(layer: Int, low: Int, high: Int) -> u64 {
  require low >> 6 <= layer <= high >> 6
  claim every bit in 0..64 { has(result, bit) == (low <= layer * 64 + bit <= high) }

  between(max(low - layer * 64, 0), min(high - layer * 64, 63))
}

// A whole word of one bit.
pub inline fn all_if(is_set: Bool) -> u64 {
  claim every bit in 0..64 { has(result, bit) == is_set }

  u64(0) -% u64(Int(is_set))
}

pub inline fn lowest_bit(word: u64) -> u64 {
  claim every bit in 0..64 { has(result, bit) == is_lowest(word, bit) }

  word & (u64(0) -% word)
}

pub inline fn lowest_run(word: u64) -> u64 {
  claim are_runs_through(result, lowest_bit(word), word)

  word & ~(word +% lowest_bit(word))
}

// The bits that are just above or just below a set one.
pub inline fn next_to(word: u64) -> u64 {
  claim every bit in 0..64 {
    has(result, bit) == ((bit > 0 and has(word, bit - 1)) or (bit < 63 and has(word, bit + 1)))
  }

  (word <<% 1) | (word >> 1)
}

// The whole of each run that has a seed in it.
pub inline fn runs_through(seeds: u64, word: u64) -> u64 {
  claim are_runs_through(result, seeds, word)

  var found = seeds & word

  // A carry climbs to the top of a run.
  found |= ((word +% found) ^ word) & word
  if ((found >> 1) & word & ~found) == 0 { return found }

  // Nothing carries downward, so that goes in strides that double.
  spec tops = found
  var unbroken = word
  for round in 0..6 {
    invariant every bit in 0..64 {
      hangs_from(tops, word, bit)
        == (has(found, bit) or (has(unbroken, bit) and hangs_from(tops, word, bit + (1 << round))))
    }

    found |= (found >> (1 << round)) & unbroken
    unbroken &= unbroken >> (1 << round)
  }

  proof grown_downward(found, tops, word)
  proof grown_both_ways(found, tops, seeds, word)
  found
}

// The lowest seed in each run. The seeds have to be in the word.
pub inline fn lowest_in_runs(seeds: u64, word: u64) -> u64 {
  // A carry climbs from the bottom of each run as far as its first seed.
  ((word & ~seeds) +% (word & ~(word <<% 1))) & seeds
}

// Those of a piece's blocks that don't have another of its blocks as the next solid one down.
pub inline fn exposed_bottoms(own: u64, solid: u64) -> u64 {
  // Of two masks with no bit in common, the larger has the highest bit.
  claim if is_within(own, solid) {
    every bit in 0..64 {
      has(result, bit) == (has(own, bit) and under(own, bit) <= under(solid & ~own, bit))
    }
  } by bits

  // A carry crosses the air from the top of each run, to find those that are over their own.
  air = ~solid
  over_own = air +% ((own <<% 1) & air)
  own & ~(own <<% 1) & ~over_own
}

spec fn under(word: u64, bit: Int) -> u64 {
  require 0 <= bit < 64

  word & ~(u64.max_value() <<% bit)
}
