// Measures the limits that README.md gives. These are in steps and units, so they're the same on
// any machine.
import random { Rng }
import rubble { Edit, EditError, Material, Reach, World, at }
import /tests/edits { put }
import /tests/palette { brick, reaches_up_to, steel, stone, wood }

// A world with a steel roof and some rock, under an island that takes hundreds of steps to fall.
fn busy_world(add: fn(edit World) fails EditError) -> World {
  var world = World(2048, 128, 1024, reaches_up_to(brick))
  world.fill(at(0, 0, 0), at(0, 99, 0), stone)
  world.fill(at(0, 100, 0), at(999, 100, 999), stone)
  world.fill(at(100, 0, 100), at(899, 39, 899), stone)
  world.fill(at(1100, 20, 0), at(1940, 20, 840), steel)
  for x in 1100..=1940 by 24 {
    for z in 0..=840 by 24 { world.fill(at(x, 0, z), at(x, 19, z), stone) }
  }

  add(edit world)
  world.settle()
  world.dig(at(0, 50, 0))
  world
}

const first_step = 41

// Makes some edits before each step, and returns how many it takes from `first_step` to a fall.
fn steps_to_fall(take world: World, change: fn(edit World, Int) fails EditError) -> Int {
  var step = 0
  loop {
    step += 1
    change(edit world, step)
    if world.step().any(piece => piece.low.z >= 900 or piece.high.y == 100) {
      return step - first_step + 1
    }
  }
}

type Chore = nothing | repainting_500_cells | digging_100_rocks | digging_2_roof_holes

fn Chore.edit(self, edit world: World, edit rng: Rng, step: Int) {
  match self {
    :nothing => {}
    :repainting_500_cells => world.fill(at(2000, 0, 0), at(2019, 0, 24), [stone, brick][step % 2])
    :digging_100_rocks => for _ in 0..100 {
      world.dig(at(rng.between(100, 899), rng.between(1, 39), rng.between(100, 899)))
    }
    :digging_2_roof_holes => for _ in 0..2 {
      world.dig(at(rng.between(1100, 1940), 20, rng.between(0, 840)))
    }
  }
}

fn add_deck(edit world: World, side: Int) {
  world.fill(at(1400, 0, 900), at(1400, 9, 900), stone)
  world.fill(at(1400, 10, 900), at(1399 + side, 10, 899 + side), stone)
}

// Each of these takes one step at rest, so it's on time if it takes five.
fn small_collapses() {
  slab = busy_world((edit it) => add_deck(edit it, 40))
  for chore in Chore.all {
    var rng = random.new(1)
    steps = steps_to_fall(copy slab, (edit it, step) => {
      chore.edit(edit it, edit rng, step)
      if step == first_step { it.dig(at(1400, 5, 900)) }
    })

    Console.print("a slab is cut off, with {chore} in each frame: {steps} steps")
  }

  for side in 40..=120 by 10 {
    steps = steps_to_fall(busy_world((edit it) => add_deck(edit it, side)), (edit it, step) => {
      if step == first_step {
        it.fill(at(1400 + side, 10, 899 + side), at(1404 + side, 10, 899 + side), wood)
      }
    })

    Console.print("a plank breaks at the far corner of a deck that's {side} wide: {steps} steps")
  }
}

// The least budget, to within a hundredth, that answers a question while the world isn't settled.
fn budget_for(take world: World, change: Edit) -> Int {
  world.settle()
  world.place(at(199, 0, 199), stone)
  var budget = 1
  while world.preview([change], budget) is :cant_tell { budget += 1 + budget / 100 }
  budget
}

// There are 32 thin floors in one layer of cells, on one post.
fn floors(reach_step: Int) -> World {
  var world = World(200, 128, 200, List.filled_by(32, n => Reach.blocks(u16(100 + n * reach_step))))
  for n in 0..32 {
    world.fill(at(0, 64 + 2 * n, 0), at(39, 64 + 2 * n, 39), Material(n))
  }

  world.fill(at(0, 0, 0), at(0, 127, 0), 31)
  world
}

fn previews() {
  var deck = World(200, 9, 200, reaches_up_to(wood))
  deck.fill(at(55, 0, 100), at(55, 4, 100), stone)
  deck.fill(at(0, 5, 0), at(199, 5, 199), stone)
  Console.print(
    "a question 45 blocks from a deck's leg: {budget_for(deck, put(at(100, 6, 100), wood))} units"
  )

  cut = put(at(0, 5, 0), none)
  Console.print("a question about 32 floors that are alike: {budget_for(floors(0), cut)} units")
  Console.print("the same, if their reaches all differ: {budget_for(floors(100), cut)} units")
}

fn main() {
  small_collapses()
  previews()
}
