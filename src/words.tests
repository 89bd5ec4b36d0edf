// Flips a word from each of some bits upward, so that long runs are common.
fn striped(edges: [u8]) -> u64 {
  var word: u64 = 0
  for edge in edges { word ^= between(edge % 64, 63) }
  word
}

fn plain_runs_through(seeds: u64, word: u64) -> u64 {
  var found = seeds & word
  for _ in 0..64 { found |= next_to(found) & word }
  found
}

test "seeds grow to the ends of their runs" (edges: List<u8>, seeds: List<u8>, noise: u64) {
  var sparse: u64 = 0
  for seed in seeds.first_items(3) { sparse |= u64(1) << (seed % 64) }
  for word in [striped(edges), noise, u64.max_value()] {
    expect runs_through(sparse, word) == plain_runs_through(sparse, word)
    expect runs_through(noise, word) == plain_runs_through(noise, word)
    expect lowest_run(word) == plain_runs_through(lowest_bit(word), word)
  }
}

expect lowest_bit(0b1011000) == 0b1000 and lowest_bit(0) == 0

test "each run that has seeds gives just its lowest" (seeds: u64, word: u64) {
  var expected: u64 = 0, rest = word
  while rest != 0 {
    expected |= lowest_bit(seeds & lowest_run(rest))
    rest &= ~lowest_run(rest)
  }

  expect lowest_in_runs(seeds & word, word) == expected
}
