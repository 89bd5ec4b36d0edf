// Small falls that go ahead of big work, compared with the model.
import ./twins { Twins }

test "falls that go ahead of big work have only whole pieces of the model, and lose no block" (
  seed: u32,
) {
  set_time_limit(120s)
  var twins = match seed % 4 {
    0..=1 => Twins(seed)
    2 => Twins.wide(seed)
    else => Twins.tall(seed)
  }

  twins.make_room_for_a_slab(16)
  most = 1 << twins.rng.between(4, 8)
  for _ in 0..40 {
    if twins.world.is_settled() or twins.rng.chance(0.03) { twins.rebuild_the_slab() }
    if twins.rng.chance(0.1) { twins.toggle_the_slabs_post() }
    twins.follow(twins.world.step(twins.rng.between(most / 8, most)))
    twins.expect_alike()
    if twins.rng.chance(0.3) { twins.edit_at_random() }
    if twins.rng.chance(0.2) { twins.edit_near_a_fall() }
  }

  twins.settle()
}

test "nothing small is left floating while big work keeps the world behind for good" (seed: u32) {
  set_time_limit(120s)
  var twins = if seed % 4 == 0 { Twins.tall(seed) } else { Twins(seed) }
  twins.make_room_for_a_slab(60)
  twins.settle()
  for _ in 0..4 {
    for _ in 0..twins.rng.between(1, 4) {
      twins.edit_at_random()
      if twins.rng.chance(0.5) { _ = step_behind(edit twins) }
    }

    // Each fall may lead to another.
    var waited = 0
    while not twins.model.loose().is_empty() {
      waited = if step_behind(edit twins) { 0 } else { waited + 1 }
      expect waited < 5
    }

    twins.expect_alike()
  }
}

// Takes a step that can't catch up with the slab, and returns whether anything fell.
fn step_behind(edit twins: Twins) -> Bool {
  twins.rebuild_the_slab()
  fall = twins.world.step(1000)
  twins.follow(fall)
  not fall.is_empty()
}
