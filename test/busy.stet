// Collapses in a world that's busy with other edits, with the default budget.
import random
import rubble { EditError, Position, World, at }
import /tests/palette { brick, reaches_up_to, steel, stone }
import ./checks { check }

// A piece's size and drop, and the step that it has to fall by.
data Due { blocks: Int, drop: Int, step: Int }

// Makes some edits before each step, and checks that just the pieces that are due fall, on time.
fn play(
  take world: World,
  what: Str,
  take due: List<Due>,
  change: fn(edit World, Int) fails EditError,
) {
  var step = 0
  while not due.is_empty() {
    step += 1
    check(due.all(piece => step <= piece.step), "{what}: a piece is late in step {step}")
    change(edit world, step)
    for piece in world.step() {
      found = due.find_where(one => one.blocks == piece.block_count and one.drop == piece.drop)
      due.remove(found else panic("a piece fell that should have stood"))
    }
  }
}

const island = Due { blocks: 1_000_049, drop: 1, step: 1200 }

fn beside_a_doomed_island(add: fn(edit World) fails EditError) -> World {
  var world = World(2048, 128, 1024, reaches_up_to(steel))
  world.fill(at(0, 0, 0), at(0, 99, 0), stone)
  world.fill(at(0, 100, 0), at(999, 100, 999), stone)
  add(edit world)
  check(world.settle().is_empty(), "everything stands")
  world.dig(at(0, 50, 0))
  world
}

type Wall = bent | diagonal

fn Wall.at(self, column: Int, y: Int) -> Position {
  match self {
    :bent => at(1100 + min(column, 179), y, max(column - 179, 0))
    :diagonal => at(1100 + (column + 1) / 2, y, column / 2)
  }
}

fn wall_that_is_dug_out(wall: Wall) {
  world = beside_a_doomed_island((edit it) => {
    for column in 0..359 { it.fill(wall.at(column, 0), wall.at(column, 26), stone) }
  })

  play(world, "a dug wall", [island, Due { blocks: 359, drop: 25, step: 45 }], (edit it, step) => {
    if step != 41 { return }
    for n in 0..359 * 25 { it.dig(wall.at(n / 25, 1 + n % 25)) }
  })
}

fn wall_in_midair(wall: Wall) {
  world = beside_a_doomed_island((edit _) => {})
  play(world, "a new wall", [island, Due { blocks: 8975, drop: 1, step: 45 }], (edit it, step) => {
    if step != 41 { return }
    for n in 0..359 * 25 { it.place(wall.at(n / 25, 1 + n % 25), stone) }
  })
}

// Halfway through, its blocks make more separate runs than a frame's list has room for.
fn tower_that_is_built_in_no_order() {
  var blocks = List.filled_by(80 * 80 * 60, n => at(1100 + n % 80, 1 + n / 6400, n / 80 % 80))
  var rng = random.new(1)
  rng.shuffle(edit blocks)
  blocks.insert(blocks.size / 2, at(1500, 9, 0))
  due: List<Due> = [
    island,
    Due { blocks: 384_000, drop: 1, step: 55 },
    Due { blocks: 1, drop: 9, step: 55 },
  ]
  play(beside_a_doomed_island((edit _) => {}), "a tower", due, (edit it, step) => {
    if step != 41 { return }
    for block in blocks { it.place(block, stone) }
  })
}

fn deck_beside_a_repainted_floor(side: Int, last_step: Int) {
  var world = World(512, 64, 256, reaches_up_to(brick))
  world.fill(at(0, 0, 0), at(0, 49, 0), stone)
  world.fill(at(0, 50, 0), at(99, 50, 99), stone)
  world.settle()
  play(world, "a deck", [Due { blocks: 10_024, drop: 1, step: last_step }], (edit it, step) => {
    it.fill(at(300, 0, 0), at(299 + side, 0, side - 1), [stone, brick][step % 2])
    if step == 10 { it.dig(at(0, 25, 0)) }
  })
}

fn add_roof(edit world: World) {
  world.fill(at(1100, 20, 0), at(1940, 20, 840), steel)
  for x in 1100..=1940 by 24 {
    for z in 0..=840 by 24 { world.fill(at(x, 0, z), at(x, 19, z), stone) }
  }
}

fn dig_roof(edit world: World, step: Int) {
  for k in [2 * step, 2 * step + 1] { world.dig(at(1105 + k % 17 * 48, 20, 5 + k / 17 * 48)) }
}

// This dig is a hole in steel too, but the balcony has no reach to spare.
fn notch_while_a_roof_is_dug() {
  world = beside_a_doomed_island((edit it) => {
    add_roof(edit it)
    it.fill(at(1400, 0, 900), at(1400, 10, 1000), stone)
    it.fill(at(1401, 10, 900), at(1424, 10, 1000), steel)
  })

  play(world, "a notch", [island, Due { blocks: 1, drop: 10, step: 45 }], (edit it, step) => {
    if step <= 80 { dig_roof(edit it, step) }
    if step == 41 { it.dig(at(1412, 10, 950)) }
  })
}

fn slab_while_a_roof_is_dug(is_dug_in_its_frame: Bool) {
  world = beside_a_doomed_island((edit it) => {
    add_roof(edit it)
    it.fill(at(1400, 0, 900), at(1400, 9, 900), stone)
    it.fill(at(1400, 10, 900), at(1439, 10, 939), stone)
  })

  play(world, "a slab", [island, Due { blocks: 1604, drop: 1, step: 45 }], (edit it, step) => {
    if step <= 80 and (step != 41 or is_dug_in_its_frame) { dig_roof(edit it, step) }
    if step == 41 { it.dig(at(1400, 5, 900)) }
  })
}

fn main() {
  for side in [72, 75, 90] { deck_beside_a_repainted_floor(side, 100) }
  deck_beside_a_repainted_floor(99, 1000)
  for wall in Wall.all {
    wall_that_is_dug_out(wall)
    wall_in_midair(wall)
  }

  tower_that_is_built_in_no_order()
  notch_while_a_roof_is_dug()
  for is_dug_in_its_frame in [true, false] { slab_while_a_roof_is_dug(is_dug_in_its_frame) }
}
