// Other frames' edits don't use up a small collapse's time, within the limit that README.md gives.
import random { Rng }
import rubble { World, at }
import ./palette { reaches_up_to, steel, stone, wood }
import ./timing { next_fall, summary }

// A steel roof is on posts that are this far apart, and it's this many bays each way.
const bay = 16
const bays = 24

// What's done to the roof in every frame. None of it loosens anything.
type Harmless = hole | block_on_top | patch | lost_post

type Small =
  | slab_on_a_post
  | slab_in_midair
  | bridge  // One of its walls is taken away.
  | plank   // It's built out too far from a steel balcony.
  | notch   // It's dug in a balcony that has no reach to spare.

fn Harmless.edit(self, edit world: World, edit rng: Rng, number: Int) {
  (x, z) = (number % 8 * 3 * bay + bay, number / 8 % 8 * 3 * bay + bay)
  spot = at(x + rng.between(-bay, bay), 20, z + rng.between(2, bay - 2))
  match self {
    :hole => world.dig(spot)
    :block_on_top => world.place(at(spot.x, 21, spot.z), steel)
    :patch => world.place(spot, stone)
    :lost_post => world.dig(at(x, 19, z))
  }
}

const left = 400

fn Small.prepare(self, edit world: World, size: Int) {
  match self {
    :slab_on_a_post => {
      world.fill(at(left, 0, 0), at(left, 9, 0), stone)
      world.fill(at(left, 10, 0), at(left + size - 1, 10, size - 1), stone)
    }
    :slab_in_midair => {}
    :bridge => {
      for x in [left, left + 40] { world.fill(at(x, 0, 0), at(x, 10, size), stone) }
      world.fill(at(left + 1, 10, 0), at(left + 39, 10, size), steel)
    }
    :plank | :notch => {
      world.fill(at(left, 0, 0), at(left, 10, size), stone)
      world.fill(at(left + 1, 10, 0), at(left + 24, 10, size), steel)
    }
  }
}

fn Small.edit(self, edit world: World, size: Int) {
  match self {
    :slab_on_a_post => world.dig(at(left, 5, 0))
    :slab_in_midair => world.fill(at(left, 10, 0), at(left + size - 1, 10, size / 2), stone)
    :bridge => world.fill(at(left, 0, 0), at(left, 10, size), none)
    :plank => world.fill(at(left + 12, 10, size + 1), at(left + 12, 10, size + 6), wood)
    :notch => world.dig(at(left + 12, 10, size / 2))
  }
}

fn expect_on_time(seed: u32) {
  var rng = random.new(seed), world = World(500, 128, 500, reaches_up_to(steel))
  (harmless, small) = (Harmless.all[rng.below(4)], Small.all[rng.below(5)])
  world.fill(at(499, 0, 499), at(499, 99, 499), stone)
  world.fill(at(150, 100, 150), at(499, 100, 499), stone)
  world.fill(at(0, 20, 0), at(bay * bays, 20, bay * bays), steel)
  for n in 0..(bays + 1) * (bays + 1) {
    (x, z) = (n % (bays + 1) * bay, n / (bays + 1) * bay)
    world.fill(at(x, 0, z), at(x, 19, z), stone)
  }

  // A cut doesn't wait for changes that part nothing. Otherwise the limit is on its cost.
  goes_first = harmless is not :lost_post and small is :slab_on_a_post | :slab_in_midair | :bridge
  is_slab = small is :slab_on_a_post | :slab_in_midair
  size = rng.between(2, if goes_first { 75 } else if is_slab { 38 } else { 6 })
  rate = rng.between(1, if goes_first { 20 } else { 2 })
  small.prepare(edit world, size)
  expect world.settle().is_empty()
  var at_rest = copy world
  small.edit(edit at_rest, size)
  (steps, pieces) = next_fall(edit at_rest, rubble.frame_budget)
  expect steps <= 3

  world.dig(at(499, 50, 499))
  start = rng.between(5, 25)
  var fallen = List<rubble.Piece>()
  for step in 0..start + 5 * steps {
    for n in 0..rate { harmless.edit(edit world, edit rng, step * rate + n) }
    if step == start { small.edit(edit world, size) }
    fallen.append(world.step())
  }

  expect pieces.all(piece => fallen.map(summary).has(summary(piece)))
}

test "a small collapse is on time while every frame makes harmless edits to a steel roof" (
  seed: u32,
) {
  set_time_limit(120s)
  expect_on_time(seed)
}
