import random
import /tests/model { pieces_of }
import ./grid { Grid }
import ./piles { Pile }

// Searches from some blocks, and returns the outcome with what it cost.
fn search_from(cells: Cells, seeds: [Patch]) -> (Outcome, Int) {
  var owners = Owners(cells.grid), search = Search(7), units = 0
  for seed in seeds { units += search.add_seeds(cells, edit owners, seed) }
  loop {
    (cost, outcome) = search.take_turn(cells, edit owners)
    units += cost
    if outcome is some(clear) { return (clear, units) }
  }
}

test "a search from a loose block finds whole pieces, and one from a settled world none" (
  seed: u32,
) {
  var rng = random.new(seed)
  var pile = Pile(edit rng)
  loose = pile.model.loose()
  if rng.choice(loose.keys()) is some(start) {
    :pieces(pieces) = search_from(pile.cells, [pile.patch(start)]).0 else panic("it's loose")
    expect pieces.all(piece => pieces_of(loose).has(pile.positions(piece)))
  }

  for block in loose { pile.set(block, none) }
  standing = rng.choice(pile.model.blocks.keys()) else return
  expect search_from(pile.cells, [pile.patch(standing)]).0 is :all_supported
}

test "a search in a roof on posts costs the same however wide the roof is" {
  costs = [60, 120].map(side => {
    grid = Grid(side, 4, side)
    var cells = Cells(grid, [:blocks(4)])
    for n in 0..side * side {
      is_post = n % side % 4 == 0 and n / side % 4 == 0
      cells.put(grid.column_at(n % side, n / side), if is_post { 0b1111 } else { 0b1000 }, 0)
    }

    (outcome, units) = search_from(cells, [Patch { cell: grid.column_at(30, 30), bits: 0b1000 }])
    expect outcome is :all_supported
    units
  })

  expect costs[0] == costs[1] and costs[0] < 500
}

test "a search finds the ground under a tall block of rock without touring it" {
  grid = Grid(30, 6400, 30)
  var cells = Cells(grid, [:unlimited])
  for n in 0..30 * 30 * 100 {
    cells.put(grid.cell_in(grid.column_at(n % 30, n / 30 % 30), n / 900), u64.max_value(), 0)
  }

  top = Patch { cell: grid.cell_in(grid.column_at(15, 15), 99), bits: 1 }
  (outcome, units) = search_from(cells, [top])
  expect outcome is :all_supported and units < 130
}

test "a search that has absorbed another goes on until both of their seeds are settled" {
  grid = Grid(9, 3, 1)
  var cells = Cells(grid, [:unlimited, :blocks(1)]), owners = Owners(grid)
  cells.put(grid.column_at(0, 0), 0b111, 0)
  for x in 1..=3 {
    cells.put(grid.column_at(x, 0), 0b100, if x == 1 { 0 } else { 1 })
  }

  var search = Search(1), other = Search(2)
  _ = search.add_seeds(cells, edit owners, Patch { cell: grid.column_at(1, 0), bits: 0b100 })
  _ = other.add_seeds(cells, edit owners, Patch { cell: grid.column_at(2, 0), bits: 0b100 })
  _ = search.absorb(other, edit owners)
  loop {
    outcome = search.take_turn(cells, edit owners).1 else continue
    expect outcome == :pieces([[Patch { cell: grid.column_at(3, 0), bits: 0b100 }]])
    break
  }
}
