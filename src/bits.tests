type Height = Int where 0 <= it <= 192

// Whole words of ones and zeros are common here, so that runs cross from word to word.
fn column_of(spans: [(Height, Height)]) -> List<u64> {
  var column = List.filled(3, u64(0))
  for at, (low, high) in spans { fill(edit column, span(low, high), at % 3 != 2) }
  column
}

fn unpacked(column: [u64]) -> List<Bool> { List.filled_by(192, y => has(column, y)) }

test "fill changes its span and nothing else" (words: [u64; 3], low: Height, high: Height) {
  is_set = each(true, false)
  var column = copy words
  fill(edit column, span(low, high), is_set)
  expect unpacked(column)
    == List.filled_by(192, y => if low <= y < high { is_set } else { has(words, y) })
}

test "find gives the lowest set bit in a span" (words: [u64; 3], low: Height, high: Height) {
  expect find(span(low, high), word => words[word])
    == List.filled_by(192, y => y).find_where(y => low <= y < high and has(words, y))
}

test "runs are the unbroken stretches of set bits" (spans: List<(Height, Height)>) {
  column = column_of(spans)
  var expected = List<Span>(), found = List<Span>()
  for y, is_set in unpacked(column) {
    if not is_set { continue }
    if y == 0 or not has(column, y - 1) { expected.push(span(y, y)) }
    expected[expected.size - 1].high += 1
  }

  each_run(column, run => found.push(run))
  expect found == expected
  for run in expected {
    for y in Int(run.low)..Int(run.high) { expect run_around(column, y) == run }
  }
}

test "lower moves a span's bits and no others" (words: [u64; 3], a: Height, b: Height, c: Height) {
  [drop, low, high] = [a, b, c].sorted() else panic("three were sorted")
  var before = copy words
  fill(edit before, span(low - drop, min(low, high - drop)), false)
  var after = copy before
  lower(edit after, span(low, high), drop)
  expect unpacked(after) == List.filled_by(192, y => {
    if low <= y + drop < high {
      has(before, y + drop)
    } else {
      has(before, y) and not low <= y < high
    }
  })
}
