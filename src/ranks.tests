import random
import ./cells { Cells }
import ./grid { Grid }
import ./materials { Material }
import ./sketch { Sketch }

test "the strongest joints are those whose weaker block has the longest reach" (
  reaches: [Reach; 12],
  joints: u64,
  seed: u32,
) {
  if joints == 0 { return }
  var rng = random.new(seed), cells = Cells(Grid(2, 64, 1), reaches)
  pair = [cells.grid.column_at(0, 0), cells.grid.column_at(1, 0)]
  for cell in pair {
    if cells.has_material(0) { cells.put(cell, u64.max_value(), 0) }
  }

  before = copy cells
  var sketch = Sketch(before)
  for _ in 0..30 {
    (cell, material) = (pair[rng.below(2)], Material(rng.below(12)))
    bits = words.between(rng.below(64), rng.below(64))
    if cells.has_material(material) { cells.put(cell, bits, material) }
    sketch.fill(cell, bits, material)

    var longest = -1, expected: u64 = 0
    least = Int(cells.reach(Material(rng.below(12)))) + rng.below(2)
    enough = cells.with_reach(pair[0], pair[1], least)
    expect sketch.with_reach(pair[0], pair[1], least) == enough
    for bit in 0..64 {
      reach =
        min(cells.reach(cells.material(pair[0], bit)), cells.reach(cells.material(pair[1], bit)))
      expect words.has(enough, bit) == (reach >= least)
      if not words.has(joints, bit) or reach < longest { continue }
      expected = (u64(1) << bit) | if reach == longest { expected } else { 0 }
      longest = reach
    }

    expect cells.strongest(pair[0], pair[1], joints) == (u16(longest), expected)
    expect sketch.strongest(pair[0], pair[1], joints) == (u16(longest), expected)
  }
}
