import rubble { Piece, World, at }
import ./palette { short_reaches, stone, wood }
import ./timing { next_fall }
import ./trials { Trial }

fn falls_by_steps(take world: World, budget: Int) -> List<List<Piece>> {
  var falls = List<List<Piece>>()
  while not world.is_settled() {
    pieces = world.step(budget)
    if not pieces.is_empty() { falls.push(pieces) }
  }

  falls
}

test "the budget doesn't change what falls, if it's enough for all of the work" (seed: u32) {
  var trial = Trial(seed), enough = 1
  loop {
    // The work fits if each step ends in a fall or at rest.
    var tried = copy trial.world
    while not tried.step(enough).is_empty() {}
    if tried.is_settled() { break }
    enough += 1 + enough / 8
  }

  expect falls_by_steps(trial.world, enough) == trial.world.settle()
}

test "the same calls always give the same falls" (seed: u32, budget: u8) {
  expect falls_by_steps(Trial(seed).world, Int(budget) + 1)
    == falls_by_steps(Trial(seed).world, Int(budget) + 1)
}

test "edits between frames never release a supported block or leave one floating" (seed: u32) {
  set_time_limit(120s)
  var trial = Trial(seed)
  most = trial.rng.between(3, 150)
  for _ in 0..60 {
    trial.follow(trial.world.step(trial.rng.below(most)))
    trial.expect_alike()
    if trial.world.is_settled() { expect trial.model.loose().is_empty() }
    if trial.rng.chance(0.3) { trial.edit_at_random() }
    if trial.rng.chance(0.15) { trial.edit_near_a_fall() }
  }

  trial.settle()
}

// A stone slab at y = 5, held by one pillar in its first corner.
fn slab_on_a_pillar(side: Int) -> World {
  var world = World(side + 4, 8, side, short_reaches)
  world.fill(at(0, 0, 0), at(0, 4, 0), stone)
  world.fill(at(0, 5, 0), at(side - 1, 5, side - 1), stone)
  world.settle()
  world
}

// A slab whose pillar has been cut, and whose fall is partly planned.
fn doomed_slab() -> World {
  var world = slab_on_a_pillar(20)
  world.fill(at(0, 0, 0), at(0, 4, 0), none)
  var ahead = copy world
  for _ in 0..next_fall(edit ahead, 1).0 - 30 { expect world.step(1).is_empty() }
  world
}

test "a big collapse takes many frames, and is seen all at once" {
  var world = slab_on_a_pillar(30)
  world.fill(at(0, 0, 0), at(0, 4, 0), none)
  var has_fallen = false, frames_before = 0, frames_after = 0
  while not world.is_settled() {
    if not world.step(100).is_empty() { has_fallen = true }
    if has_fallen { frames_after += 1 } else { frames_before += 1 }
    for n in 0..900 {
      expect (world.get(at(n % 30, 0, n / 30)) == stone) == has_fallen
      expect (world.get(at(n % 30, 5, n / 30)) == stone) != has_fallen
    }
  }

  expect has_fallen and frames_before >= 9 and frames_after >= 9
}

test "a chip falls as soon from a huge slab as from a small one" {
  material = each(stone, wood)
  costs = [8, 60].map(side => {
    var world = slab_on_a_pillar(side)
    world.fill(at(side, 5, side - 3), at(side + 2, 5, side - 3), material)
    world.settle()
    world.dig(at(side, 5, side - 3))
    (frames, pieces) = next_fall(edit world, 1)
    expect pieces.map(piece => (piece.block_count, piece.drop)) == [(2, 5)]
    frames
  })

  expect costs[0] == costs[1] and costs[0] < 60
}

test "a chip is found as soon on any side of a cut, whatever else the cut was joined to" {
  (dx, dy, dz) = each((1, 0, 0), (-1, 0, 0), (0, 1, 0), (0, -1, 0), (0, 0, 1), (0, 0, -1))
  costs = [16, 60].map(side => {
    // A thick slab has a hollow in it, into which the chip sticks out.
    var world = World(side, 12, side, short_reaches)
    world.fill(at(0, 0, 0), at(0, 1, 0), stone)
    world.fill(at(0, 2, 0), at(side - 1, 11, side - 1), stone)
    cut = at(side - 6, 7, side - 6)
    along = [1, 2].map(n => at(cut.x + n * dx, cut.y + n * dy, cut.z + n * dz))
    (x, y, z) = (1 - dx.abs(), 1 - dy.abs(), 1 - dz.abs())
    world.fill(
      at(along[0].x - x, along[0].y - y, along[0].z - z),
      at(along[1].x + x, along[1].y + y, along[1].z + z),
      none,
    )
    world.place(along[0], stone)
    expect world.settle().is_empty()

    world.dig(cut)
    (frames, pieces) = next_fall(edit world, 1)
    expect pieces.map(piece => piece.low) == [along[0]]
    frames
  })

  expect costs[0] == costs[1] and costs[0] < 60
}

test "a dig in a huge roof costs little, if the rest has other paths that are as good" {
  costs = [12, 60].map(side => {
    var world = World(side, 3, side, [:blocks(500)]), frames = 0
    world.fill(at(0, 0, 0), at(0, 1, 0), 0)
    world.fill(at(0, 2, 0), at(side - 1, 2, side - 1), 0)
    world.settle()
    world.dig(at(2, 2, 2))
    while not world.is_settled() {
      expect world.step(1).is_empty()
      frames += 1
    }

    frames
  })

  expect costs[0] == costs[1] and costs[0] < 20
}

test "a prop saves a slab, however late it's put in" {
  var world = slab_on_a_pillar(4)
  world.dig(at(0, 2, 0))
  var unpropped = copy world
  (frames, _) = next_fall(edit unpropped, 1)
  for _ in 1..frames {
    expect world.step(1).is_empty()
    var propped = copy world
    propped.fill(at(3, 0, 3), at(3, 4, 3), wood)
    expect propped.settle().is_empty()
  }
}

test "digging elsewhere doesn't start a collapse over" {
  var world = doomed_slab()
  var quiet = copy world
  for frame in 1..next_fall(edit quiet, 50).0 {
    world.place(at(23, 0, frame), stone)
    expect world.step(50 + 1).is_empty()  // Following up the edit takes one unit.
  }

  expect world.step(50).size == 1
}

test "building and digging under a doomed slab don't start it over, and it lands on what's built" {
  corner = each(0, 19)
  var world = doomed_slab()
  var quiet = copy world
  (quiet_frames, _) = next_fall(edit quiet, 50)
  expect quiet_frames > 2 and world.step(50).is_empty()

  world.fill(at(corner, 0, corner), at(corner, 1, corner), stone)
  for frame in 2..=quiet_frames + 1 {
    world.place(at(frame, 0, 9), wood)
    world.dig(at(frame, 0, 9))
    if world.step(50) is [piece] {
      expect frame >= quiet_frames and piece.drop == 3 and piece.block_count == 400
      return
    }
  }

  panic("the slab was late")
}

test "chipping at a doomed slab in every frame can't keep it up" {
  var world = slab_on_a_pillar(30)
  world.dig(at(0, 2, 0))
  var quiet = copy world, frames = 0
  (quiet_frames, _) = next_fall(edit quiet, 100)
  while world.step(100).is_empty() {
    frames += 1
    expect frames < 3 * quiet_frames
    world.dig(at(1 + frames % 14 * 2, 5, 1 + frames / 14 * 2))
  }
}

test "the budget counts as usual again once a spoiled collapse is over" {
  world = doomed_slab()
  var spoiled = copy world
  spoiled.dig(at(1, 5, 1))
  frames = [world, spoiled].map(start => {
    var later = copy start
    later.settle()
    later.fill(at(0, 7, 0), at(19, 7, 19), wood)
    next_fall(edit later, 10).0
  })

  expect frames[0] == frames[1]
}

test "a slab that was chipped at while it was doomed still lands over many frames" {
  var world = doomed_slab()
  world.dig(at(2, 5, 1))

  // Starting over takes more than this budget, and less than twice it.
  expect world.step(1000).size == 1

  // Nearly 400 cells are still to be moved, and then anchored.
  var frames = 0
  while not world.is_settled() {
    expect world.step(100).is_empty()
    frames += 1
  }

  expect frames >= 7
}

test "propping up the ledge that a doomed slab will land on doesn't start it over" {
  frames = [false, true].map(is_propped => {
    var world = World(43, 8, 40, short_reaches)
    world.fill(at(0, 0, 0), at(0, 3, 0), stone)
    world.fill(at(1, 3, 0), at(3, 3, 0), wood)
    world.settle()
    world.fill(at(3, 6, 0), at(42, 6, 39), stone)
    for _ in 0..55 { expect world.step(100).is_empty() }
    if is_propped { world.fill(at(1, 0, 0), at(1, 2, 0), stone) }
    next_fall(edit world, 100).0
  })

  expect frames[1] <= frames[0] + 1
}
