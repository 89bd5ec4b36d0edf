import random
import ./cells { Cells }
import ./table { Sparse }
import ./words

test "each block has the owner that got to it first" (claims: List<(u8, u8, u64)>, forgotten: u8) {
  expect_first_owners(Owners<Dense>(Grid(7, 1, 3)), claims, forgotten)
  expect_first_owners(Owners<Sparse>(Grid(7, 1, 3)), claims, forgotten)
}

fn expect_first_owners<L: Layout>(take owners: Owners<L>, claims: [(u8, u8, u64)], forgotten: u8) {
  for round in 0..2 {
    var expected = Map<(Cell, Owner), u64>()
    for (place, who, wanted) in claims.last_items(claims.size - min(round, claims.size)) {
      (cell, owner) = (Cell(place % 40), Owner(who % 3))
      var bits = wanted
      owners.each(cell, (_, taken) => { bits &= ~taken })
      if who >= 200 {
        owners.remove(cell, owner)
        expected.swap_remove((cell, owner))
      }

      if bits == 0 or who >= 200 { continue }
      expect owners.add(cell, owner, bits) == (not expected.has((cell, owner)))
      expected.get_or_insert((cell, owner), 0) |= bits
    }

    owners.forget(Cell(forgotten % 40))
    expected.retain((key, _) => key.0 != forgotten % 40)
    for n in 0..120 {
      (cell, owner) = (Cell(n / 3), Owner(n % 3))
      bits = expected.get((cell, owner)) else 0
      expect owners.bits_of(cell, owner) == bits
      expect owners.find(cell, words.lowest_bit(bits))
        == if bits != 0 { (owner, bits) } else { none }
    }

    owners.clear()
    expect owners.shares.size == page_size and owners.pages.is_empty()
  }
}

test "a change to one cell's owners shows in no other, even if they were twins" (seed: u32) {
  var rng = random.new(seed), cells = Cells(Grid(3, 4, 1), [:unlimited])
  row = List.filled_by(3, x => cells.grid.column_at(x, 0))
  for cell in row {
    if cells.has_material(0) { cells.put(cell, 0b111, 0) }
  }

  var owners = Owners<Dense>(cells.grid), expected = Set<(Cell, Owner)>()
  for _ in 0..200 {
    (cell, owner) = (row[rng.below(3)], Owner(rng.below(3)))
    if rng.chance(0.6) {
      owners.remove(cell, owner)
      expected.swap_remove((cell, owner))
    } else {
      is_first = expected.all(share => share.0 != cell)
      owners.add(cell, owner, u64(1) << owner)
      expected.add((cell, owner))
      if is_first {
        twins = owners.add_twins(cells, cell)
        for twin in twins.first..=twins.last { expected.add((Cell(twin), owner)) }
      }
    }

    var found = Set<(Cell, Owner)>()
    for place in row { owners.each(place, (who, _) => found.add((place, who))) }
    expect found == expected
  }
}
