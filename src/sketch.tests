import random
import ./piece { Position }
import ./piles { Pile }
import ./words

test "a sketch reads as the cells would if they had been given its edits" (seed: u32) {
  var rng = random.new(seed)
  pile = Pile(edit rng)
  var edited = copy pile.cells, sketch = Sketch(pile.cells)
  for _ in 0..40 {
    cell = pile.patch(Position { ..pile.anywhere(edit rng), x: rng.below(2), z: 0 }).cell
    bits = words.between(rng.below(64), rng.below(64))
    material = Material(rng.below(pile.model.reaches.size + 1))
    if edited.has_material(material) {
      expect sketch.fill(cell, bits, material) == bits & ~edited.made_of(cell, material)
      edited.put(cell, bits, material)
    } else {
      expect sketch.fill(cell, bits, none) == bits & edited.solid(cell)
      edited.remove(cell, bits)
    }

    var rest = edited.solid(cell)
    expect sketch.solid(cell) == rest and (sketch.rigid(cell) & rest) == edited.rigid(cell) & rest
    while rest != 0 {
      lowest = edited.material(cell, rest.trailing_zeros())
      expect sketch.lowest_alike(cell, rest) == (lowest, rest & edited.made_of(cell, lowest))
      rest &= rest - 1
    }
  }
}
