// Small collapses while an island of 16 million blocks comes down, with the default budget.
import rubble { Material, Piece, World, at }
import /tests/palette { reaches_up_to, steel, stone, wood }
import ./checks { check }

const island_size = 16_777_315

// A world, and each piece that has fallen in it, with the step that returned it.
type Game { world: World, steps: Int = 0, fallen: List<(Int, Piece)> = [] }

fn Game.new(add: fn(edit World) fails rubble.EditError) -> Game {
  var world = World(1100, 256, 1024, reaches_up_to(steel))
  world.fill(at(0, 0, 0), at(1099, 9, 1023), stone)
  world.fill(at(0, 10, 0), at(0, 199, 0), stone)
  world.fill(at(0, 200, 0), at(1023, 215, 1023), stone)
  world.fill(at(1090, 10, 500), at(1090, 19, 500), stone)
  add(edit world)
  check(world.settle().is_empty(), "everything stands")
  Game { world }
}

fn Game.cut(edit self) { @world.dig(at(0, 100, 0)) }

fn Game.chip(edit self) { @world.dig(at(1090, 15, 500)) }

fn Game.run_to(edit self, last_step: Int) {
  while @steps < last_step {
    @steps += 1
    for piece in take @world.step() { @fallen.push((@steps, piece)) }
  }
}

// The size and the drop of each piece that has fallen since a step.
fn Game.fallen_after(self, step: Int) -> List<(Int, Int)> {
  @fallen.filter_map(((when, piece)) => if when > step {
    (piece.block_count, piece.drop)
  } else {
    none
  })
}

fn chip_after_the_cut() {
  var game = Game((edit _) => {})
  game.cut()
  game.run_to(1)
  game.chip()
  game.run_to(6)
  check(game.fallen_after(0) == [(4, 1)], "a chip doesn't wait for the island")
  game.run_to(580)
  check(game.fallen_after(6) == [(island_size, 1)], "the island falls about when it would have")
}

fn chip_while_the_pillar_comes_and_goes(chip_step: Int) {
  var game = Game((edit _) => {})
  game.cut()
  for step in 1..=chip_step + 5 {
    game.run_to(step)
    if step % 240 == 120 { game.world.place(at(0, 100, 0), stone) }
    if step % 240 == 0 { game.cut() }
    if step == 121 {
      game.world.fill(at(1024, 215, 1023), at(1027, 215, 1023), wood)
    }

    if step == chip_step { game.chip() }
  }

  check(game.fallen_after(chip_step) == [(4, 1)], "one player can't hold up a chip")
  check(game.fallen.size == 1, "a plank doesn't fall from the island")
}

fn chip_while_the_island_lands() {
  var game = Game((edit _) => {})
  game.cut()
  while game.fallen.is_empty() { game.run_to(game.steps + 1) }
  landed = game.steps
  game.chip()
  for step in landed + 1..=landed + 5 {
    game.run_to(step)
    for n in 0..1024 {
      column = [198, 199, 214, 215].map(y => game.world.get(at(n, y, 1023 - n)))
      check(column == [none, stone, stone, none], "the island is seen one lower")
    }
  }

  check(game.fallen_after(landed) == [(4, 1)], "a chip doesn't wait for a landing")
}

fn bridge_under_the_island() {
  var game = Game((edit world) => {
    for x in [500, 509] { world.fill(at(x, 10, 500), at(x, 19, 500), stone) }
    world.fill(at(501, 19, 500), at(508, 19, 500), wood)
  })

  game.cut()
  game.run_to(100)
  game.world.fill(at(509, 10, 500), at(509, 19, 500), none)
  game.run_to(105)
  check(game.fallen_after(0) == [(4, 9)], "an overhang doesn't wait for the island")
  check(game.fallen[0].1.low == at(505, 19, 500), "only the planks that are out of reach fall")
}

fn tower_beside_the_island() {
  var game = Game((edit world) => {
    world.fill(at(1040, 10, 100), at(1040, 19, 100), stone)
    world.fill(at(1040, 20, 100), at(1055, 59, 115), stone)
  })

  game.cut()
  game.run_to(400)
  game.world.fill(at(1040, 10, 100), at(1040, 19, 100), none)
  game.run_to(405)
  check(game.fallen_after(0) == [(10_240, 10)], "a tower doesn't wait for the island's plan")
}

fn stone_after_stone() {
  var game = Game((edit _) => {})
  game.cut()
  for step in 1..=500 {
    game.run_to(step)
    game.world.place(at(1050, 50, 2 * step), stone)
  }

  game.run_to(1128)
  check(game.fallen.size == 501, "each stone falls once, and so does the island")
  for (step, piece) in game.fallen {
    check(
      piece.block_count == island_size or (piece.drop == 40 and step <= piece.low.z / 2 + 5),
      "each stone falls within five steps",
    )
  }

  check(game.fallen_after(505) == [(island_size, 1)], "the stones don't hold up the island")
}

// It takes two steps at rest, and the support of what's around the hole has to be traced.
fn hole_in_a_wide_steel_roof() {
  var game = Game((edit world) => {
    world.fill(at(100, 30, 100), at(580, 30, 580), steel)
    for n in 0..21 * 21 { fill_post(edit world, n % 21, n / 21, stone) }
  })

  game.cut()
  game.run_to(2)
  for n in 0..4 { fill_post(edit game.world, 10 + n % 2, 10 + n / 2, none) }
  game.run_to(12)
  check(game.fallen.size == 1, "part of a wide roof doesn't wait for the island")
}

fn fill_post(edit world: World, column: Int, row: Int, material: Material?) {
  (x, z) = (100 + 24 * column, 100 + 24 * row)
  world.fill(at(x, 10, z), at(x, 29, z), material)
}

fn main() {
  chip_after_the_cut()
  for step in [1000, 1100] { chip_while_the_pillar_comes_and_goes(step) }
  chip_while_the_island_lands()
  bridge_under_the_island()
  tower_beside_the_island()
  stone_after_stone()
  hole_in_a_wide_steel_roof()
}
