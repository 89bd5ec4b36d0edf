// Why the strides of `runs_through` reach the bottom of every run.
part of words

// Whether a bit is one of some tops, or is in a run under one.
spec fn hangs_from(tops: u64, word: u64, bit: Int) -> Bool {
  decreases 64 - bit

  0 <= bit < 64 and (has(tops, bit) or (has(word, bit) and hangs_from(tops, word, bit + 1)))
}

proof fn one_stride(found: u64, unbroken: u64, stride: Int) {
  require 1 <= stride < 64
  claim every bit in 0..64 {
    has(found | ((found >> stride) & unbroken), bit)
      == (has(found, bit)
        or (has(unbroken, bit) and bit + stride < 64 and has(found, bit + stride)))
  }

  claim every bit in 0..64 {
    has(unbroken & (unbroken >> stride), bit)
      == (has(unbroken, bit) and bit + stride < 64 and has(unbroken, bit + stride))
  }
}

proof fn grown_downward(found: u64, tops: u64, word: u64) {
  require every bit in 0..64 { has(found, bit) == hangs_from(tops, word, bit) }
  claim found == tops | ((found >> 1) & word)

  prove every bit in 0..64 {
    has(found, bit) == (has(tops, bit) or (has(word, bit) and bit < 63 and has(found, bit + 1)))
  }
}

proof fn grown_both_ways(found: u64, tops: u64, seeds: u64, word: u64) {
  require tops == (seeds & word) | (((word +% (seeds & word)) ^ word) & word)
  require found == tops | ((found >> 1) & word)
  claim are_runs_through(found, seeds, word) by bits
}
