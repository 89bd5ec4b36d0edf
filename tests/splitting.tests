// A small collapse is on time whatever its shape, and however its frame's edits are split up.
import random { Rng }
import rubble { Edit, Material, World, at }
import ./edits { put }
import ./palette { stone }
import ./timing { least_budget, next_fall, summary }
import ./worlds { cut, doomed_island, side, sky }

// The columns of a wall that wanders about beside the island.
fn winding_path(edit rng: Rng) -> List<(Int, Int)> {
  var columns = Set<(Int, Int)>(), x = side + 30, z = 30, heading = 0
  turning = rng.float()
  for _ in 0..rng.between(1, 400) {
    columns.add((x, z))
    if rng.chance(turning) { heading = rng.below(4) }
    x = (x + [1, 0, -1, 0][heading]).clamp(side + 2, side + 59)
    z = (z + [0, 1, 0, -1][heading]).clamp(0, side - 1)
  }

  columns.keys()
}

// Fills the columns from low to high, by pieces of up to some height.
fn in_pieces(
  columns: [(Int, Int)],
  low: Int,
  high: Int,
  most: Int,
  material: Material?,
) -> List<Edit> {
  var edits = List<Edit>()
  for (x, z) in columns {
    for n in 0..(high - low + 1).ceil_div(most) {
      y = low + n * most
      edits.push(Edit { from: at(x, y, z), to: at(x, min(y + most - 1, high), z), material })
    }
  }

  edits
}

// A single block is placed or dug, and not filled.
fn make_by_any_call(edit world: World, edits: [Edit]) {
  for change in edits {
    if change.from != change.to {
      world.fill(change.from, change.to, change.material)
    } else if change.material is some(solid) {
      world.place(change.from, solid)
    } else {
      world.dig(change.from)
    }
  }
}

// Takes up to some number of steps, in which nothing falls. A large budget drops the island sooner.
fn step_while_the_island_is_up(edit world: World, budget: Int, most: Int) {
  for _ in 0..most {
    var next = copy world
    fall = next.step(budget)
    if fall.map(piece => piece.block_count) == [2 * side * side + 29] { return }
    expect fall.is_empty()
    world = next
  }
}

fn expect_on_time(seed: u32) {
  var rng = random.new(seed), world = doomed_island(sky + 8)
  (columns, low, is_dug) = (winding_path(edit rng), rng.between(2, 60), rng.chance(0.5))
  high = low + rng.below(40)
  world.place(cut, stone)
  if is_dug {
    make_by_any_call(edit world, in_pieces(columns, 1, high + 1, sky, stone))
  }

  expect world.settle().is_empty()

  most = if rng.chance(0.7) { 1 } else { rng.between(2, 40) }
  var edits = in_pieces(columns, low, high, most, if is_dug { none } else { stone })

  // The frame may also dig holes in the ground, which loosen nothing.
  for _ in 0..rng.below(2) * rng.below(2000) {
    edits.push(put(at(rng.between(1, side), 0, rng.below(side)), none))
  }

  var at_rest = copy world
  make_by_any_call(edit at_rest, edits)
  budget = least_budget(at_rest, rng.between(1, 3), 100)
  (steps, pieces) = next_fall(edit at_rest, budget)

  // It may also build a big collapse over the wall.
  if rng.chance(0.3) {
    for n in 0..100 * side {
      edits.push(put(at(side - 40 + n % 100, high + 4, n / 100), stone))
    }
  }

  match rng.below(3) {
    0 => rng.shuffle(edit edits)
    1 => edits.sort_by_int(change => change.from.y)
    else => {}
  }

  world.dig(cut)
  step_while_the_island_is_up(edit world, budget, rng.below(20))
  make_by_any_call(edit world, edits)
  fallen = List.filled_by(5 * steps, _ => world.step(budget)).flat_map(fall => fall.map(summary))
  expect pieces.all(piece => fallen.has(summary(piece)))
}

test "a wall of any shape falls on time, however its edits are split up or ordered" (seed: u32) {
  set_time_limit(120s)
  expect_on_time(seed)
}

test "a wall falls on time if it's made just before the island would fall" {
  expect_on_time(4_006_991_897)
}
