test "levels read back and compare as numbers do" (
  longest: u16,
  writes: List<(u64, u16)>,
  probe: u16,
) {
  top = max(Int(longest), 1)
  var notes = Notes(u16(top)), expected = [0; 64]
  _ = notes.add(Note { anchored: 0, flags: 0, pattern: 0 })
  id = notes.add(Note { anchored: 0, flags: 0, pattern: 0 })
  for (bits, pick) in writes {
    notes.set_level(id, bits, pick % top + 1)
    for bit in 0..64 {
      if words.has(bits, bit) { expected[bit] = pick % top + 1 }
    }
  }

  carried = notes.at(id).carried()
  for bit, level in expected {
    expect words.has(carried, bit) == (level > 0)
    for other in [probe % (top + 1), level, max(level - 1, 0)] {
      expect words.has(notes.above_level(id, carried, other), bit) == (level > other)
    }

    if level == 0 { continue }
    (found, alike) = notes.lowest_level(id, carried & words.between(bit, 63))
    expect found == level
    for other in 0..64 { expect words.has(alike, other) == (expected[other] == level) }
  }
}
