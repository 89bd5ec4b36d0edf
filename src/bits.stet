// A column of bits, packed into words. Bit y % 64 of word y / 64 stands for height y.

// The heights from low up to, but not including, high.
pub data Span { low: u16, high: u16 }

pub fn span(low: Int, high: Int) -> Span { Span { low: u16(low), high: u16(high) } }

pub fn Span.is_empty(self) -> Bool { @low >= @high }

pub fn Span.has(self, y: Int) -> Bool { @low <= y < @high }

pub fn Span.overlap(self, other: Span) -> Span {
  claim every y: Int { result.has(y) == (@has(y) and other.has(y)) }

  Span { low: max(@low, other.low), high: min(@high, other.high) }
}

pub fn Span.first_word(self) -> Int { Int(@low) >> 6 }

// One past the last word that holds any of the span.
pub fn Span.end_word(self) -> Int { (Int(@high) + 63) >> 6 }

// The span's bits in one of its words.
pub inline fn Span.mask(self, word: Int) -> u64 {
  require @first_word() <= word < @end_word()
  claim every bit in 0..64 { (((result >> bit) & 1) == 1) == @has(word * 64 + bit) }

  below = max(Int(@low) - word * 64, 0)
  above = max(word * 64 + 64 - Int(@high), 0)
  (u64.max_value() <<% below) & (u64.max_value() >> above)
}

pub fn has(column: [u64], y: Int) -> Bool { ((column[y >> 6] >> (y & 63)) & 1) == 1 }

pub fn fill(edit column: [u64], heights: Span, is_set: Bool) {
  for word in heights.first_word()..heights.end_word() {
    mask = heights.mask(word)
    column[word] = if is_set { column[word] | mask } else { column[word] & ~mask }
  }
}

// Finds the lowest set bit within a span, in a column whose words are worked out on demand.
pub inline fn find(heights: Span, word_at: fn(Int) -> u64) -> Int? {
  for word in heights.first_word()..heights.end_word() {
    found = word_at(word) & heights.mask(word)
    if found != 0 { return word * 64 + found.trailing_zeros() }
  }

  none
}

// The unbroken run of set bits around y.
pub fn run_around(column: [u64], y: Int) -> Span {
  require has(column, y)

  var low_word = y >> 6, gaps_below = ~column[y >> 6] & (u64.max_value() >> (63 - (y & 63)))
  while gaps_below == 0 and low_word > 0 {
    low_word -= 1
    gaps_below = ~column[low_word]
  }

  top = column.size * 64
  high = find(span(y, top), word => ~column[word]) else top
  span(low_word * 64 + gaps_below.bit_width(), high)
}

// Visits each unbroken run of set bits, from the bottom up.
pub inline fn each_run(column: [u64], visit: fn(Span)) {
  var low = 0, carry: u64 = 0
  for word, set in column {
    // An edge is a bit that differs from the one below it.
    var edges = set ^ ((set <<% 1) | carry)
    while edges != 0 {
      bit = edges.trailing_zeros()
      if ((set >> bit) & 1) == 1 {
        low = word * 64 + bit
      } else {
        visit(span(low, word * 64 + bit))
      }

      edges &= edges - 1
    }

    carry = set >> 63
  }

  if carry == 1 { visit(span(low, column.size * 64)) }
}

// Moves a span's bits down, and leaves zeros behind. Where they arrive has to be clear.
pub fn lower(edit column: [u64], heights: Span, drop: Int) {
  require 0 <= drop <= heights.low

  (whole_words, shift) = (drop >> 6, drop & 63)
  for word in heights.first_word()..heights.end_word() {
    moving = column[word] & heights.mask(word)
    column[word] ^= moving
    column[word - whole_words] |= moving >> shift
    if shift > 0 and word > whole_words {
      column[word - whole_words - 1] |= moving <<% (64 - shift)
    }
  }
}
