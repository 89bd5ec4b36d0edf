import random
import /tests/model { pieces_of }
import ./piles { Pile }

// The blocks from one x to another, of which only those on the ground are known to be anchored.
fn window(pile: Pile, left: Int, right: Int) -> Area {
  var area = Area { is_far_reaching: true }
  for block, _ in pile.model.blocks {
    Patch { cell, bits } = pile.patch(block)
    if not left <= block.x <= right { continue }
    if pile.cells.grid.touches_ground(cell, runs_through(bits, pile.cells.solid(cell))) {
      area.at(cell).anchored |= bits
    } else {
      area.at(cell).open |= bits
    }

    if 0 < block.x == left or block.x == right < pile.cells.grid.width - 1 {
      area.at(cell).edge |= bits
    }
  }

  area
}

fn judge(pile: Pile, take area: Area) -> Outcome {
  var verdict = Verdict(pile.cells, edit area)
  loop {
    if verdict.advance(pile.cells, edit area) is some(outcome) { return outcome }
  }
}

test "an area with no edge has exactly the model's pieces" (seed: u32) {
  var rng = random.new(seed)
  pile = Pile(edit rng)
  expected = pieces_of(pile.model.loose())
  match judge(pile, window(pile, 0, pile.cells.grid.width)) {
    :pieces(pieces) => {
      expect pieces.size == expected.size
      expect expected.all(piece => pieces.any(found => pile.positions(found) == piece))
    }
    :all_supported => expect expected.is_empty()
    :unclear | :partly_clear => panic("nothing is left to look at")
  }
}

test "part of a world gives only whole pieces, and no all-clear if a dig has loosened any" (
  seed: u32,
) {
  set_time_limit(120s)
  var rng = random.new(seed)
  var pile = Pile(edit rng)
  for block in pile.model.loose() { pile.set(block, none) }
  for _ in 0..8 {
    var dug = copy pile
    cut = rng.choice(pile.model.blocks.keys().filter(block => block.y >= pile.floor)) else return
    dug.set(cut, none)
    var area = window(dug, cut.x - rng.between(1, 9), cut.x + rng.between(1, 9))
    for block, _ in dug.model.blocks {
      if (block.x - cut.x).abs() + (block.y - cut.y).abs() + (block.z - cut.z).abs() == 1 {
        area.at(dug.patch(block).cell).seeds |= dug.patch(block).bits
      }
    }

    expected = pieces_of(dug.model.loose())
    match judge(dug, area) {
      :pieces(pieces) => expect pieces.all(piece => expected.has(dug.positions(piece)))
      :all_supported => expect expected.is_empty()
      :unclear | :partly_clear => {}
    }
  }
}
