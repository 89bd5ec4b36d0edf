// Small falls that go ahead of big work, compared with the model.
import random
import rubble { at }
import ./pictures { reaches, stone, wood }
import ./twins { Twins }

test "falls that go ahead of big work have only whole pieces of the model, and lose no block" (
  seed: u32,
) {
  set_time_limit(120s)
  var twins = match seed % 4 {
    0..=1 => Twins(seed)
    2 => Twins.wide(seed)
    else => Twins.tall(seed)
  }

  twins.make_room_for_a_slab(16)
  most = 1 << twins.rng.between(4, 8)
  for _ in 0..40 {
    if twins.world.is_settled() or twins.rng.chance(0.03) { twins.rebuild_the_slab() }
    if twins.rng.chance(0.1) { twins.toggle_the_slabs_post() }
    twins.follow(twins.world.step(twins.rng.between(most / 8, most)))
    twins.expect_alike()
    if twins.rng.chance(0.3) { twins.edit_at_random() }
    if twins.rng.chance(0.2) { twins.edit_near_a_fall() }
  }

  twins.settle()
}

test "nothing small is left floating while big work keeps the world behind for good" (seed: u32) {
  set_time_limit(120s)
  var twins = if seed % 4 == 0 { Twins.tall(seed) } else { Twins(seed) }
  twins.make_room_for_a_slab(60)
  twins.settle()
  for _ in 0..4 {
    for _ in 0..twins.rng.between(1, 4) {
      twins.edit_at_random()
      if twins.rng.chance(0.5) { _ = step_behind(edit twins) }
    }

    // Each fall may lead to another.
    var waited = 0
    while not twins.model.loose().is_empty() {
      waited = if step_behind(edit twins) { 0 } else { waited + 1 }
      expect waited < 5
    }

    twins.expect_alike()
  }
}

// Takes a step that can't catch up with the slab, and returns whether anything fell.
fn step_behind(edit twins: Twins) -> Bool {
  twins.rebuild_the_slab()
  fall = twins.world.step(1000)
  twins.follow(fall)
  not fall.is_empty()
}

test "small falls may be under, over or beside a big one at any stage of it" (seed: u32) {
  set_time_limit(120s)
  var rng = random.new(seed), twins = Twins.of_air(at(13, 330, 13), reaches)

  // The slab comes down on a post, often near where two layers of cells meet.
  floor = 64 * rng.between(1, 2) + rng.between(-2, 2) + 30 * rng.below(2)
  start = floor + rng.between(1, 130)
  twins.fill(at(6, 0, 6), at(6, floor - 1, 6), stone)
  twins.settle()
  twins.fill(at(1, start, 1), at(11, start, 11), stone)
  (budget, is_late) = (rng.between(8, 28), rng.chance(0.6))
  for _ in 0..60 {
    while is_late and twins.last_fall.is_empty() { twins.follow(twins.world.step(budget)) }
    twins.follow(twins.world.step(budget))
    if rng.chance(0.7) { continue }

    // Half of the blocks are put against the slab's rim.
    y = (rng.choice([floor, floor, start]) else floor) + rng.between(-2, 2) * rng.below(3)
    (along, across) =
      (rng.below(13), if rng.chance(0.5) { 12 * rng.below(2) } else { rng.below(13) })
    block = if rng.chance(0.5) { at(along, y, across) } else { at(across, y, along) }
    twins.fill(block, at(block.x, y + rng.below(3), block.z), stone)
  }

  twins.expect_alike()
  twins.settle()
}

test "a small fall may be interrupted at any step, and the next one is still right" {
  set_time_limit(120s)
  var start = Twins.of_air(at(40, 8, 2), reaches)
  start.make_room_for_a_slab(30)
  start.fill(at(5, 0, 0), at(5, 1, 0), stone)
  start.settle()
  start.rebuild_the_slab()
  start.fill(at(1, 5, 0), at(38, 5, 0), stone)
  change = each(0..6)
  for _ in 0..16 {
    var twins = copy start
    match change {
      0 => twins.fill(at(20, 0, 1), at(20, 5, 1), stone)  // A prop
      1 => twins.place(at(39, 5, 0), wood)
      2 => twins.dig(at(20, 5, 0))
      3 => twins.dig(at(5, 1, 0))  // What it would land on
      4 => twins.fill(at(2, 0, 0), at(2, 3, 0), stone)
      else => twins.settle()
    }

    twins.rebuild_the_slab()
    twins.place(at(0, 7, 1), stone)
    for _ in 0..30 {
      twins.follow(twins.world.step(50))
      twins.expect_alike()
    }

    expect twins.model.loose().is_empty() and not twins.world.is_settled()
    start.follow(start.world.step(50))
  }

  expect start.last_fall.size == 1
}

test "nothing is held up by where a small piece was before it fell" {
  var twins = Twins.of_air(at(3, 80, 1), reaches)
  twins.make_room_for_a_slab(60)
  twins.fill(at(0, 0, 0), at(0, 70, 0), stone)
  twins.place(at(1, 70, 0), stone)
  twins.settle()

  // The post is whole again before the main stages have seen that it was cut.
  for _ in 0..3 { _ = step_behind(edit twins) }
  twins.fill(at(0, 1, 0), at(0, 70, 0), none)
  expect step_behind(edit twins)
  twins.fill(at(0, 1, 0), at(0, 70, 0), stone)
  twins.settle()
  twins.place(at(2, 70, 0), stone)
  twins.settle()
}
