// Every stage of a collapse has to be paid for from the budget, or it could fill one frame. These
// tests count the main stages, so they leave out the search for small collapses.
import random
import rubble { Material, Position, World, at, step_in_order }
import ./palette { cable, reaches_up_to, stone }

const length = 20_000
const budget = 1000

// The columns of a beam along x are dealt with in rows, and those along z one at a time.
type Axis = x | z

fn Axis.at(self, distance: Int, y: Int) -> Position {
  match self {
    :x => at(distance, y, 0)
    :z => at(0, y, distance)
  }
}

fn fill_post(edit world: World, foot: Position, material: Material?) {
  world.fill(foot, Position { ..foot, y: 1 }, material)
}

// A beam at y = 2, on a post at its start. It hasn't been settled.
fn beam(axis: Axis, material: Material) -> World {
  far = axis.at(length - 1, 2)
  var world = World(far.x + 1, 3, far.z + 1, reaches_up_to(cable))
  fill_post(edit world, at(0, 0, 0), stone)
  world.fill(at(0, 2, 0), far, material)
  world
}

// Settles a world, and returns about how many units that took for each column of its beam.
fn units_to_settle(edit world: World) -> Int {
  var frames = 0
  while not world.is_settled() {
    _ = step_in_order(edit world, budget)
    frames += 1
  }

  (frames * budget + length / 2) / length
}

type Job = load | cut_a_bridge | add_a_prop | remove_a_prop | cut_the_post

fn units_per_column(job: Job, material: Material, axis: Axis) -> Int {
  var world = beam(axis, material)
  if job is :cut_a_bridge { fill_post(edit world, axis.at(length - 1, 0), stone) }
  if job is :remove_a_prop { fill_post(edit world, axis.at(9, 0), stone) }
  if job is not :load { world.settle() }
  match job {
    :load => {}
    :cut_a_bridge => world.dig(axis.at(length / 2, 2))
    :add_a_prop => fill_post(edit world, axis.at(9, 0), stone)
    :remove_a_prop => fill_post(edit world, axis.at(9, 0), none)
    :cut_the_post => fill_post(edit world, at(0, 0, 0), none)
  }

  units_to_settle(edit world)
}

test "each visit to a column costs a unit, whichever stage makes it" {
  (job, material, visits) = each(
    (Job.load, stone, 1),  // It's anchored.
    (Job.load, cable, 4),  // It's followed up, asks, gives, and is struck off the loose list.
    (Job.cut_a_bridge, stone, 1),  // A racer of the race passes through it.
    (Job.add_a_prop, cable, 1),  // It gives its higher level.
    (Job.remove_a_prop, cable, 4),  // It's doubted, asks, gives, and is struck off.
    // It loses a race and its anchor, asks, is flooded and measured, lands, and is anchored.
    (Job.cut_the_post, stone, 7),
    (Job.cut_the_post, cable, 6),  // The same, with a doubt in place of the first two.
  )

  expect units_per_column(job, material, each(Axis.all)) == visits
}

test "a landing costs a unit for each cell of a tall column" {
  var world = World(1, 32_768, 40, reaches_up_to(cable))
  world.fill(at(0, 1, 0), at(0, length * 64 / 40, 39), stone)
  while step_in_order(edit world, budget).is_empty() {}

  // Each cell is moved with its column, passed over when its own turn comes, and anchored.
  expect units_to_settle(edit world) == 3
}

test "a slab that falls through the tallest world pays for the air under it" {
  var world = World(1, 32_768, 2000, reaches_up_to(cable)), frames = 0
  world.fill(at(0, 32_767, 0), at(0, 32_767, 1999), stone)
  while step_in_order(edit world, budget).is_empty() { frames += 1 }

  // Each column is looked down through 512 cells, and a unit may stand for only a few of them.
  expect frames >= 2000 * 512 / 8 / budget
}

type Air = under_it | under_it_again | on_its_way | up_to_a_chip

// How many frames pass before a fall is returned or the world has settled.
fn frames_to_next_fall(edit world: World) -> Int {
  var frames = 0
  while not world.is_settled() and step_in_order(edit world, budget).is_empty() { frames += 1 }
  frames
}

test "each stage that passes through a column's air pays a unit for every eight cells" (seed: u32) {
  set_time_limit(120s)
  var rng = random.new(seed)
  (layers, columns, air) = (rng.between(200, 512), rng.between(400, 600), each(Air.all))
  top = layers * 64 - 1
  end = at(0, if air is :up_to_a_chip { 2 } else { top }, columns - 1)
  var world = World(1, top + 1, columns, reaches_up_to(cable))
  world.fill(Position { ..end, z: 0 }, end, stone)
  match air {
    :under_it => {}
    :under_it_again => {
      // Once the beam has nearly all been measured, something is built under the whole of it.
      var ahead = copy world
      for _ in 0..frames_to_next_fall(edit ahead) { _ = step_in_order(edit world, budget) }
      world.fill(at(0, 0, 0), Position { ..end, y: 0 }, stone)
    }
    :on_its_way => _ = frames_to_next_fall(edit world)
    :up_to_a_chip => {
      world.place(at(0, top, 0), stone)
      _ = frames_to_next_fall(edit world)
    }
  }

  // Measuring again goes up the column as well as down.
  due = columns * layers / 8 * if air is :under_it_again { 2 } else { 1 }
  expect due * 3 / 4 <= frames_to_next_fall(edit world) * budget <= due * 5 / 4
}
