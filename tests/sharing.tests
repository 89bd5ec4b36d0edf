// Whatever edits each frame makes elsewhere, a big collapse gets half of the budget that they
// leave.
import random
import rubble { Material, Position, World, at, step_in_order }
import ./palette { brick, cable, reaches_up_to, stone }
import ./timing { Bracket }

// What's done in every frame, on one of some square plots in turn.
type Chore =
  | repainting
  | paving    // A floor is laid and taken up.
  | propping  // One block changes the support of a whole roof.
  | cutting   // One block parts a ring, so the way round is far.
  | dropping  // A slab is built in midair, and cleared away once it has fallen.

data Chores { kind: Chore, side: Int, plots: Int }

fn Chores.at(self, plot: Int, x: Int, y: Int, z: Int) -> Position {
  at(300 + plot % 4 * (@side + 4) + x, y, plot / 4 * (@side + 4) + z)
}

fn Chores.fill(self, edit world: World, plot: Int, y: Int, material: Material?) {
  world.fill(@at(plot, 0, y, 0), @at(plot, @side, y, @side), material)
}

fn Chores.prepare(self, edit world: World) {
  for plot in 0..@plots {
    if @kind is not :propping | :cutting { continue }
    world.fill(@at(plot, 0, 0, 0), @at(plot, 0, 4, 0), stone)
    if @kind is :propping {
      @fill(edit world, plot, 5, cable)
      world.fill(@at(plot, 1, 0, 1), @at(plot, 1, 3, 1), stone)
    } else {
      @fill(edit world, plot, 5, stone)
      world.fill(@at(plot, @side / 2, 5, 1), @at(plot, @side / 2, 5, @side - 1), none)
    }
  }
}

fn Chores.edit(self, edit world: World, step: Int) {
  (plot, is_on) = (step % @plots, step / @plots % 2 == 0)
  (built, dug): (Material?, Material?) = if is_on { (stone, none) } else { (none, stone) }
  match @kind {
    :repainting => @fill(edit world, plot, 0, if is_on { brick } else { stone })
    :paving => @fill(edit world, plot, 0, built)
    :propping => world.fill(@at(plot, 1, 4, 1), @at(plot, 1, 4, 1), built)
    :cutting => world.fill(@at(plot, @side / 2, 5, @side), @at(plot, @side / 2, 5, @side), dug)
    :dropping => {
      @fill(edit world, plot, 0, none)
      @fill(edit world, plot, 3, stone)
    }
  }
}

// How many steps the main stages take to release a fall by themselves.
fn steps_alone(take world: World, budget: Int) -> Int {
  var steps = 1
  while step_in_order(edit world, budget).is_empty() { steps += 1 }
  steps
}

// Whether a world keeps up with some chores, if it takes a step for each fall.
fn keeps_up(take world: World, chores: Chores, budget: Int) -> Bool {
  for round in 0..3 {
    chores.edit(edit world, round * chores.plots)
    if not world.step(budget).is_empty() { _ = world.step(budget / 4) }
    if not world.is_settled() { return false }
  }

  true
}

// The least budget with which the world keeps up with some chores.
fn cost_of(chores: Chores, world: World) -> Int {
  widest = Bracket { too_few: 0, enough: 1 << 14 }
  enough = widest.narrow(budget => keeps_up(world, chores, budget), precision: 200).enough
  if chores.kind is :dropping { enough * 5 / 4 } else { enough }
}

fn expect_half_of_the_rest(seed: u32) {
  var rng = random.new(seed), world = World(450, 64, 300, reaches_up_to(brick))
  plots = if rng.chance(0.3) { 1 } else { rng.between(2, 32) }
  chores = Chores { kind: Chore.all[seed % u32(Chore.all.size)], side: rng.between(12, 30), plots }
  side = rng.between(60, 100)
  world.fill(at(0, 0, 0), at(0, 49, 0), stone)
  world.fill(at(0, 50, 0), at(side - 1, 50, side - 1), if rng.chance(0.5) { stone } else { cable })
  chores.prepare(edit world)
  expect world.settle().is_empty()

  cost = cost_of(chores, world)
  left_over = max(cost * rng.between(3, 100) / 100, 30)
  budget = cost + left_over
  world.dig(at(0, 25, 0))
  work = steps_alone(world, budget) * budget

  // The chores may begin at any stage of the collapse. It takes a few steps to tell them from it.
  start = rng.below(2) * rng.below(work / budget + 1)
  for step in 0..(2 * work + 3 * budget) / left_over {
    if step >= start { chores.edit(edit world, step - start) }
    if world.step(budget).any(piece => piece.block_count > side * side) { return }
  }

  panic("the deck is late")
}

test "a big collapse gets half of what steady edits of any kind leave of the budget" (seed: u32) {
  set_time_limit(120s)
  expect_half_of_the_rest(seed)
}

test "building under a doomed deck in every frame can't keep it up" {
  set_time_limit(120s)
  chores = Chores { kind: each(Chore.repainting, :paving), side: 25, plots: 1 }
  var world = World(340, 64, 40, reaches_up_to(brick)), steps = 0
  left_over = each(40, 200, 500)
  budget = cost_of(chores, world) + left_over
  world.fill(at(300, 50, 0), at(339, 50, 39), stone)
  allowed = (2 * steps_alone(world, budget) + 3) * budget / left_over
  while world.step(budget).is_empty() {
    chores.edit(edit world, steps)
    steps += 1
    expect steps < allowed
  }
}
