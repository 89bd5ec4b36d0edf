import random
import /tests/model { pieces_of }
import ./materials { Material }
import ./piece { Position }
import ./sites { Site }

fn Scout.edit_block(edit self, edit site: Site, block: Position, material: Material?) {
  @disturb(site.cells.grid, site.patch(block), material is not none)
  site.set(block, material)
  Patch { cell, bits } = site.patch(block)
  @edits.add(Row { first: cell, last: cell, bits })
}

// Takes some turns, and returns whether there's more to do.
fn Scout.work(edit self, edit site: Site, turns: Int) -> ignorable Bool {
  @take_up_changes(1000)
  for n in 0..turns {
    var fuel = 1 + n % 2
    if not @take_turn(edit site.cells, edit fuel, 2, 1_000_000, (edit _, _) => 0) { return false }
  }

  true
}

// Expects whatever has been found to be whole pieces, and takes those out of the world.
fn Scout.remove_pieces(edit self, edit site: Site) {
  expected = pieces_of(site.model.loose())
  pieces = @found.map(piece => site.positions(piece))
  for n, piece in pieces { expect expected.has(piece) and pieces.find(piece) == n }
  @let_pieces_go()
  for piece in pieces {
    for block in piece { site.set(block, none) }
  }
}

test "a scout finds every piece and nothing else, whenever edits interrupt it" (seed: u32) {
  set_time_limit(120s)
  var rng = random.new(seed)
  var site = Site(edit rng), scout = Scout(site.cells.grid)
  for block in site.model.loose() { site.set(block, none) }
  (most_turns, most_edits) = (1 << rng.between(1, 8), rng.between(2, 9))
  for _ in 0..rng.between(1, patience) {
    for _ in 0..rng.below(most_edits) {
      if rng.chance(0.5) and rng.choice(site.model.blocks.keys()) is some(block) {
        scout.edit_block(edit site, block, none)
      } else {
        scout.edit_block(edit site, site.anywhere(edit rng), Material(rng.below(2)))
      }
    }

    if rng.chance(0.3) and not scout.found.is_empty() { scout.remove_pieces(edit site) }
    scout.end_step(1000)
    scout.work(edit site, rng.below(most_turns))
  }

  while scout.work(edit site, 100) or not scout.found.is_empty() { scout.remove_pieces(edit site) }
  expect site.model.loose().is_empty() and not scout.is_searching()
}

test "a scout gives up on a change that's too old" {
  var rng = random.new(1)
  var site = Site(edit rng), scout = Scout(site.cells.grid)
  for block in site.model.blocks.keys() { site.set(block, none) }
  scout.edit_block(edit site, site.anywhere(edit rng), 0)
  for _ in 0..patience { scout.end_step(1000) }
  expect scout.work(edit site, 1) and scout.is_searching()
  scout.end_step(1000)
  expect not scout.work(edit site, 1) and not scout.is_searching()
}
