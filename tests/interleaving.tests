// Small falls that go ahead of big work, compared with the model.
import random
import rubble { at }
import ./palette { short_reaches, stone, wood }
import ./trials { Trial }

test "falls that go ahead of big work have only whole pieces of the model, and lose no block" (
  seed: u32,
) {
  set_time_limit(120s)
  var trial = Trial.of_any_size(seed)

  trial.make_room_for_a_slab(16)
  most = 1 << trial.rng.between(4, 8)
  for _ in 0..40 {
    if trial.world.is_settled() or trial.rng.chance(0.03) { trial.rebuild_the_slab() }
    if trial.rng.chance(0.1) { trial.toggle_the_slabs_post() }
    trial.follow(trial.world.step(trial.rng.between(most / 8, most)))
    trial.expect_alike()
    if trial.rng.chance(0.3) { trial.edit_at_random() }
    if trial.rng.chance(0.2) { trial.edit_near_a_fall() }
  }

  trial.settle()
}

test "nothing small is left floating while big work keeps the world behind for good" (seed: u32) {
  set_time_limit(120s)
  var trial = if seed % 4 == 0 { Trial.tall(seed) } else { Trial(seed) }
  trial.make_room_for_a_slab(60)
  trial.settle()
  for _ in 0..4 {
    for _ in 0..trial.rng.between(1, 4) {
      trial.edit_at_random()
      if trial.rng.chance(0.5) { _ = step_behind(edit trial) }
    }

    // Each fall may lead to another.
    var waited = 0
    while not trial.model.loose().is_empty() {
      waited = if step_behind(edit trial) { 0 } else { waited + 1 }
      expect waited < 5
    }

    trial.expect_alike()
  }
}

// Takes a step that can't catch up with the slab, and returns whether anything fell.
fn step_behind(edit trial: Trial) -> Bool {
  trial.rebuild_the_slab()
  fall = trial.world.step(1000)
  trial.follow(fall)
  not fall.is_empty()
}

test "small falls may be under, over or beside a big one at any stage of it" (seed: u32) {
  set_time_limit(120s)
  var rng = random.new(seed), trial = Trial.of_air(at(13, 330, 13), short_reaches)

  // The slab comes down on a post, often near where two layers of cells meet.
  floor = 64 * rng.between(1, 2) + rng.between(-2, 2) + 30 * rng.below(2)
  start = floor + rng.between(1, 130)
  trial.fill(at(6, 0, 6), at(6, floor - 1, 6), stone)
  trial.settle()
  trial.fill(at(1, start, 1), at(11, start, 11), stone)
  (budget, is_late) = (rng.between(8, 28), rng.chance(0.6))
  for _ in 0..60 {
    while is_late and trial.last_fall.is_empty() { trial.follow(trial.world.step(budget)) }
    trial.follow(trial.world.step(budget))
    if rng.chance(0.7) { continue }

    // Half of the blocks are put against the slab's rim.
    y = (rng.choice([floor, floor, start]) else floor) + rng.between(-2, 2) * rng.below(3)
    (along, across) =
      (rng.below(13), if rng.chance(0.5) { 12 * rng.below(2) } else { rng.below(13) })
    block = if rng.chance(0.5) { at(along, y, across) } else { at(across, y, along) }
    trial.fill(block, at(block.x, y + rng.below(3), block.z), stone)
  }

  trial.expect_alike()
  trial.settle()
}

test "a small fall may be interrupted at any step, and the next one is still right" {
  set_time_limit(120s)
  var start = Trial.of_air(at(40, 8, 2), short_reaches)
  start.make_room_for_a_slab(30)
  start.fill(at(5, 0, 0), at(5, 1, 0), stone)
  start.settle()
  start.rebuild_the_slab()
  start.fill(at(1, 5, 0), at(38, 5, 0), stone)
  change = each(0..6)
  for _ in 0..16 {
    var trial = copy start
    match change {
      0 => trial.fill(at(20, 0, 1), at(20, 5, 1), stone)  // A prop
      1 => trial.place(at(39, 5, 0), wood)
      2 => trial.dig(at(20, 5, 0))
      3 => trial.dig(at(5, 1, 0))  // What it would land on
      4 => trial.fill(at(2, 0, 0), at(2, 3, 0), stone)
      else => trial.settle()
    }

    trial.rebuild_the_slab()
    trial.place(at(0, 7, 1), stone)
    for _ in 0..30 {
      trial.follow(trial.world.step(50))
      trial.expect_alike()
    }

    expect trial.model.loose().is_empty() and not trial.world.is_settled()
    start.follow(start.world.step(50))
  }

  expect start.last_fall.size == 1
}

test "nothing is held up by where a small piece was before it fell" {
  var trial = Trial.of_air(at(3, 80, 1), short_reaches)
  trial.make_room_for_a_slab(60)
  trial.fill(at(0, 0, 0), at(0, 70, 0), stone)
  trial.place(at(1, 70, 0), stone)
  trial.settle()

  // The post is whole again before the main stages have seen that it was cut.
  for _ in 0..3 { _ = step_behind(edit trial) }
  trial.fill(at(0, 1, 0), at(0, 70, 0), none)
  expect step_behind(edit trial)
  trial.fill(at(0, 1, 0), at(0, 70, 0), stone)
  trial.settle()
  trial.place(at(2, 70, 0), stone)
  trial.settle()
}
