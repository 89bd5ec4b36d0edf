import random
import /tests/model { pieces_of }
import ./materials { Material }
import ./piece { Position }
import ./piles { Pile }

fn Scout.edit_block(edit self, edit pile: Pile, block: Position, material: Material?) {
  @disturb(pile.cells.grid, pile.patch(block), material is not none)
  pile.set(block, material)
  Patch { cell, bits } = pile.patch(block)
  @edits.add(Row { first: cell, last: cell, bits })
}

// Takes some turns, and returns whether there's more to do.
fn Scout.work(edit self, edit pile: Pile, turns: Int) -> ignorable Bool {
  @take_up_changes(1000)
  for n in 0..turns {
    var fuel = 1 + n % 2
    if not @take_turn(edit pile.cells, edit fuel, 2, 1_000_000, (edit _, _) => 0) { return false }
  }

  true
}

// Expects whatever has been found to be whole pieces, and takes those out of the world.
fn Scout.remove_pieces(edit self, edit pile: Pile) {
  expected = pieces_of(pile.model.loose())
  pieces = @found.map(piece => pile.positions(piece))
  for n, piece in pieces { expect expected.has(piece) and pieces.find(piece) == n }
  @let_pieces_go()
  for piece in pieces {
    for block in piece { pile.set(block, none) }
  }
}

test "a scout finds every piece and nothing else, whenever edits interrupt it" (seed: u32) {
  set_time_limit(120s)
  var rng = random.new(seed)
  var pile = Pile(edit rng), scout = Scout(pile.cells.grid)
  for block in pile.model.loose() { pile.set(block, none) }
  (most_turns, most_edits) = (1 << rng.between(1, 8), rng.between(2, 9))
  for _ in 0..rng.between(1, patience) {
    for _ in 0..rng.below(most_edits) {
      if rng.chance(0.5) and rng.choice(pile.model.blocks.keys()) is some(block) {
        scout.edit_block(edit pile, block, none)
      } else {
        scout.edit_block(edit pile, pile.anywhere(edit rng), Material(rng.below(2)))
      }
    }

    if rng.chance(0.3) and not scout.found.is_empty() { scout.remove_pieces(edit pile) }
    scout.end_step(1000)
    scout.work(edit pile, rng.below(most_turns))
  }

  while scout.work(edit pile, 100) or not scout.found.is_empty() { scout.remove_pieces(edit pile) }
  expect pile.model.loose().is_empty() and not scout.is_searching()
}

test "a scout gives up on a change that's too old" {
  var rng = random.new(1)
  var pile = Pile(edit rng), scout = Scout(pile.cells.grid)
  for block in pile.model.blocks.keys() { pile.set(block, none) }
  scout.edit_block(edit pile, pile.anywhere(edit rng), 0)
  for _ in 0..patience { scout.end_step(1000) }
  expect scout.work(edit pile, 1) and scout.is_searching()
  scout.end_step(1000)
  expect not scout.work(edit pile, 1) and not scout.is_searching()
}
