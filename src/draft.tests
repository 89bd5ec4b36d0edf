import random
import ./cells { Cells }

test "cells are twins in a draft only if they have the same blocks, with the same support" (
  seed: u32,
) {
  var rng = random.new(seed)
  var cells = Cells(Grid(2, 64, 1), [:unlimited, :unlimited, :blocks(3)])
  pair = [cells.grid.column_at(0, 0), cells.grid.column_at(1, 0)]
  for cell in pair {
    material = Material(rng.below(3))
    if cells.has_material(material) { cells.put(cell, 0b11, material) }
    cells.anchor(cell, 0b11)
  }

  var draft = Draft(Sketch(cells))
  expect draft.are_twins(pair[0], pair[1]) == cells.are_twins(pair[0], pair[1])
  for _ in 0..6 {
    (bits, material) = (u64(rng.between(1, 3)), Material(rng.below(3)))
    for cell in pair.first_items(rng.between(1, 2)) { _ = draft.fill(cell, bits, material) }
    if not draft.are_twins(pair[0], pair[1]) { continue }

    expect pair.all(cell => draft.stale_anchors(cell) == 0)
    for block in [u64(0b01), 0b10] {
      expect draft.sketch.lowest_alike(pair[0], block) == draft.sketch.lowest_alike(pair[1], block)
    }
  }
}
