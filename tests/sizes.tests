// Worlds that are wide or tall enough for the shortcuts, compared with the model.
import rubble { World, at }
import ./palette { short_reaches, stone, wood }
import ./trials { Trial }

// Edits a world between frames of any length, and now and then lets it settle.
fn play(edit trial: Trial) {
  for _ in 0..6 {
    most = 1 << trial.rng.between(2, 9)
    for _ in 0..8 {
      trial.follow(trial.world.step(trial.rng.below(most)))
      if trial.rng.chance(0.3) { trial.edit_at_random() }
      if trial.rng.chance(0.2) {
        trial.expect_alike()
        trial.edit_near_a_fall()
      }
    }

    trial.settle()
    trial.edit_at_random()
  }
}

test "a wide world of slabs and walls falls as the model does" (seed: u32) {
  set_time_limit(120s)
  var trial = Trial.wide(seed)
  play(edit trial)
}

test "a tall world falls as the model does, through many layers of cells" (seed: u32) {
  set_time_limit(120s)
  var trial = Trial.tall(seed)
  play(edit trial)
}

fn empty(width: Int, height: Int, depth: Int) -> Trial {
  Trial.of(World(width, height, depth, short_reaches), at(width, height, depth), short_reaches)
}

test "planks that hang from a post stand once a wall has been built across their far end" {
  (length, x) = each((3, 0), (3, 1), (3, 2), (100, 40), (100, 99))
  var trial = empty(length, 3, 5)
  trial.fill(at(x, 0, 0), at(x, 2, 0), stone)
  trial.fill(at(x, 2, 1), at(x, 2, 3), wood)
  trial.settle()
  trial.fill(at(0, 0, 4), at(length - 1, 2, 4), stone)
  trial.settle()
  trial.dig(at(x, 2, 0))
  trial.settle()
  expect trial.last_fall.is_empty()
}

test "a piece lands on what's built under it meanwhile, however many layers down" {
  (top, is_filled) = (each(70, 130, 300), each(false, true))

  // The beam runs along z, so that its columns are measured in different frames.
  var start = empty(1, top + 1, 3)
  start.fill(at(0, top, 0), at(0, top, 2), stone)
  while start.last_fall.is_empty() {
    var trial = copy start
    if is_filled {
      trial.fill(at(0, 0, 0), at(0, 1, 0), wood)
    } else {
      trial.place(at(0, 0, 0), wood)
    }

    trial.settle()
    expect trial.last_fall.map(drop => drop.distance) == [top - 1 - Int(is_filled)]
    start.follow(start.world.step(1))
  }
}

test "a pillar falls when just one whole cell is dug out of it" {
  low = each(0, 64)
  var trial = empty(1, 140, 1)
  trial.fill(at(0, 0, 0), at(0, 139, 0), stone)
  trial.settle()
  trial.fill(at(0, low, 0), at(0, low + 63, 0), none)
  trial.settle()
  expect trial.last_fall.map(drop => drop.distance) == [64]
}
