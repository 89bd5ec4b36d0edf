// Why the strides of `runs_through` reach the bottom of every run, and how a word is lowered.
part of words

// Whether a bit is one of some tops, or is in a run under one.
spec fn hangs_from(tops: u64, word: u64, bit: Int) -> Bool {
  decreases 64 - bit

  0 <= bit < 64 and (has(tops, bit) or (has(word, bit) and hangs_from(tops, word, bit + 1)))
}

proof fn grown_downward(found: u64, tops: u64, word: u64) {
  require every bit in 0..64 { has(found, bit) == hangs_from(tops, word, bit) }
  claim found == tops | ((found >> 1) & word)
}

proof fn grown_both_ways(found: u64, tops: u64, seeds: u64, word: u64) {
  require tops == (seeds & word) | (((word +% (seeds & word)) ^ word) & word)
  require found == tops | ((found >> 1) & word)
  claim are_runs_through(found, seeds, word) by bits
}

pub proof fn split_by_a_drop(bits: u64, shift: Int) {
  require 0 <= shift < 64
  claim every bit in 0..64 {
    has(bits >> shift, bit) == (bit + shift < 64 and has(bits, bit + shift))
  }

  claim every bit in 0..64 {
    has(bits.rotate_right(shift) & ~(bits >> shift), bit)
      == (bit + shift >= 64 and has(bits, bit + shift - 64))
  }
}
