import random
import /tests/model { pieces_of }
import ./sites { Site }

// The blocks from one x to another, of which only those on the ground are known to be anchored.
fn window(site: Site, left: Int, right: Int) -> Area {
  var area = Area { is_far_reaching: true }
  for block, _ in site.model.blocks {
    Patch { cell, bits } = site.patch(block)
    if not left <= block.x <= right { continue }
    if site.cells.grid.touches_ground(cell, runs_through(bits, site.cells.solid(cell))) {
      area.at(cell).anchored |= bits
    } else {
      area.at(cell).open |= bits
    }

    if 0 < block.x == left or block.x == right < site.cells.grid.width - 1 {
      area.at(cell).edge |= bits
    }
  }

  area
}

fn judge(site: Site, take area: Area) -> Outcome {
  var verdict = Verdict(site.cells, edit area)
  loop {
    if verdict.advance(site.cells, edit area) is some(outcome) { return outcome }
  }
}

test "an area with no edge has exactly the model's pieces" (seed: u32) {
  var rng = random.new(seed)
  site = Site(edit rng)
  expected = pieces_of(site.model.loose())
  match judge(site, window(site, 0, site.cells.grid.width)) {
    :pieces(pieces) => {
      expect pieces.size == expected.size
      expect expected.all(piece => pieces.any(found => site.positions(found) == piece))
    }
    :all_supported => expect expected.is_empty()
    :unclear | :partly_clear => panic("nothing is left to look at")
  }
}

test "part of a world gives only whole pieces, and no all-clear if a dig has loosened any" (
  seed: u32,
) {
  set_time_limit(120s)
  var rng = random.new(seed)
  var site = Site(edit rng)
  for block in site.model.loose() { site.set(block, none) }
  for _ in 0..8 {
    var dug = copy site
    cut = rng.choice(site.model.blocks.keys().filter(block => block.y >= site.floor)) else return
    dug.set(cut, none)
    var area = window(dug, cut.x - rng.between(1, 9), cut.x + rng.between(1, 9))
    for block, _ in dug.model.blocks {
      if (block.x - cut.x).abs() + (block.y - cut.y).abs() + (block.z - cut.z).abs() == 1 {
        area.at(dug.patch(block).cell).seeds |= dug.patch(block).bits
      }
    }

    expected = pieces_of(dug.model.loose())
    match judge(dug, area) {
      :pieces(pieces) => expect pieces.all(piece => expected.has(dug.positions(piece)))
      :all_supported => expect expected.is_empty()
      :unclear | :partly_clear => {}
    }
  }
}
