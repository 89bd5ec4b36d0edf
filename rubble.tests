// A world remembers how well each block is supported. If that's wrong, it may take several more
// edits before anything falls that shouldn't, so these tests read it directly.
import ./tests/model { lowered }
import ./tests/twins { Twins }

// More sideways steps than any reach allows, unless it's unlimited.
const endless = 1 << 20

// How many more sideways steps the world thinks that a supported block's best path may take.
fn World.spare_steps(self, block: Position) -> Int {
  cell = @cells.grid.cell_in(@cells.grid.column_at(block.x, block.z), block.y >> 6)
  bit = words.between(block.y & 63, block.y & 63)
  expect (@cells.supported(cell) & bit) != 0

  // Only a cell with an overhang should go on taking extra memory.
  expect @cells.is_noted(cell) == (@cells.carried(cell) != 0)
  if (@cells.anchored(cell) & bit) != 0 { endless } else { @cells.lowest_level(cell, bit).0 - 1 }
}

fn expect_exact_support(twins: Twins) {
  for block, _ in twins.model.blocks {
    spare = twins.world.spare_steps(block)
    if twins.model.blocks.has(lowered(block, 1)) {
      expect spare == twins.world.spare_steps(lowered(block, 1))
    } else {
      expect twins.model.is_supported(block, spare)
      expect spare == endless or not twins.model.is_supported(block, spare + 1)
    }
  }
}

test "a settled world knows just how far each block's support can go" (seed: u32) {
  set_time_limit(120s)
  var twins = match each(0..3) {
    0 => Twins(seed)
    1 => Twins.wide(seed)
    else => Twins.tall(seed)
  }

  for _ in 0..6 {
    twins.settle()
    expect_exact_support(twins)
    for _ in 0..twins.rng.between(1, 4) {
      twins.edit_at_random()
      twins.follow(twins.world.step(twins.rng.below(20)))
    }
  }
}
