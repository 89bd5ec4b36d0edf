// What a preview says, in worlds that are made by hand and compared with the model.
import random
import rubble { Edit, Material, Reach, World, at }
import ./edits { answered, box, plenty, put }
import ./palette { reaches_up_to, sand, steel, stone, wood }
import ./trials { Trial }
import ./worlds { bridge }

// The size and the drop of each piece that some edits would bring down.
fn foreseen(world: World, edits: [Edit]) -> List<(Int, Int)> {
  answered(world.preview(edits)).map(piece => (piece.block_count, piece.drop)).sorted()
}

test "a preview of a dig is the fall that the dig then gives" {
  var world = bridge()
  pieces = answered(world.preview([put(at(9, 5, 0), none)]))
  expect pieces.map(piece => (piece.block_count, piece.drop)) == [(8, 1)]
  expect Set.of(pieces[0].positions())
    == Set.of(List.filled_by(4, n => at(9, 6 + n, 0)) + List.filled_by(4, n => at(5 + n, 9, 0)))
  expect world.is_settled() and world.get(at(9, 5, 0)) == stone
  expect pieces[0].positions().all(block => world.get(block) is not none)

  world.dig(at(9, 5, 0))
  expect world.settle()[0] == pieces
}

test "a preview says whether a plank would hold, and what a weaker one would drop" {
  world = bridge()
  expect foreseen(world, [put(at(3, 9, 1), wood)]).is_empty()
  expect foreseen(world, [put(at(4, 9, 1), wood)]) == [(1, 9)]

  pieces = answered(world.preview([put(at(2, 9, 0), sand)]))
  expect pieces.map(piece => (piece.low, piece.high, piece.block_count, piece.drop))
    == [(at(2, 9, 0), at(4, 9, 0), 3, 9)]
}

test "edits apply in order, and are judged together" {
  world = bridge()
  no_post = Edit { from: at(9, 0, 0), to: at(9, 9, 0), material: none }
  prop = Edit { from: at(5, 8, 0), to: at(5, 0, 0), material: stone }
  no_foot = put(at(5, 0, 0), none)
  expect foreseen(world, [no_post]) == [(4, 9)]
  expect foreseen(world, [no_post, prop]).is_empty()
  expect foreseen(world, [no_post, prop, no_foot]) == [(12, 1)]
  expect foreseen(world, [no_foot, no_post, prop]).is_empty()
}

test "a preview fails as filling would, whatever its budget" {
  (world, budget) = (bridge(), each(0, 1, plenty))
  no_post = Edit { from: at(9, 0, 0), to: at(9, 9, 0), material: none }
  (outside, unknown) = (put(at(32, 0, 0), stone), put(at(1, 1, 1), 3))
  expect world.preview([no_post, outside, unknown], budget) fails :outside(at(32, 0, 0))
  expect world.preview([no_post, unknown, outside], budget) fails :unknown_material(3)
  expect world.preview([Edit { ..unknown, to: at(0, -1, 0) }], budget) fails :outside(at(0, -1, 0))
}

test "only a question with no edits is answered for nothing" {
  var world = bridge()
  if each(true, false) { world.dig(at(0, 5, 0)) }
  expect world.preview([], 0) == :pieces([])
  expect world.preview([put(at(9, 5, 0), none)], 0) == :cant_tell
}

test "pieces drop together, and what would break after landing isn't listed" {
  world = bridge()
  expect foreseen(world, [put(at(20, 10, 20), stone), put(at(20, 20, 20), stone)])
    == [(1, 10), (1, 19)]
  expect foreseen(world, [Edit { from: at(0, 15, 0), to: at(0, 15, 2), material: sand }])
    == [(3, 5)]
}

test "a preview counts the edits that haven't been followed up yet" {
  var world = bridge()
  world.dig(at(9, 5, 0))
  expect foreseen(world, [put(at(9, 5, 0), stone)]).is_empty()
  expect foreseen(world, [put(at(9, 10, 0), stone)]) == [(9, 1)]
}

test "a far block may rely on a dug one, though all that's near has other support" {
  // Nothing is known about support yet. A steel beam is also held by wood on each side of the dig.
  var world = World(24, 4, 3, reaches_up_to(steel))
  for (x, z) in [(0, 0), (11, 2), (13, 2)] { world.fill(at(x, 0, z), at(x, 3, z), stone) }
  world.fill(at(1, 3, 0), at(20, 3, 0), steel)
  for x in [11, 13] { world.place(at(x, 3, 1), wood) }
  expect foreseen(world, [put(at(12, 3, 0), none)]) == [(5, 3)]
}

test "a block that has some support may have more, which saves the one beside it" {
  // Nothing is known about support yet. The block at (3, 3, 1) stands, but only by a long path.
  var world = World(8, 7, 4, [:unlimited, :blocks(3), :blocks(3), :blocks(1)])
  for block in [at(1, 3, 0), at(1, 3, 1), at(3, 3, 2)] { world.place(block, stone) }
  for block in [at(1, 0, 1), at(1, 2, 0), at(3, 2, 0), at(3, 3, 0)] { world.place(block, 1) }
  world.place(at(1, 2, 1), 2)
  for block in [at(1, 1, 1), at(3, 3, 1)] { world.place(block, 3) }

  edits = [box(at(2, 2, 0), at(2, 2, 1), 2), box(at(1, 3, 3), at(3, 3, 3), 2)]
  pieces = answered(world.preview(edits))
  expect pieces.map(piece => (piece.block_count, piece.drop)) == [(4, 3)]
  expect Set.of(pieces[0].positions())
    == Set.of([at(1, 3, 3), at(2, 3, 3), at(3, 3, 3), at(3, 3, 2)])
}

// Checks the answer for a large budget, and that a small one gives the same or can't tell.
fn ask_at_random(edit trial: Trial) {
  (edits, edited) = trial.make_up_a_question()
  preview = trial.world.preview(edits, plenty)
  trial.expect_foreseen(answered(preview), edited)
  for _ in 0..4 {
    hurried = trial.world.preview(edits, trial.rng.below(1 << trial.rng.between(1, 9)))
    expect hurried == :cant_tell or hurried == preview
  }
}

test "a preview of a settled world has exactly the model's pieces and drops" (seed: u32) {
  set_time_limit(120s)
  var trial = Trial.of_any_size(seed)
  for _ in 0..4 {
    trial.settle()
    for _ in 0..3 { ask_at_random(edit trial) }
    for _ in 0..trial.rng.between(1, 4) { trial.edit_at_random() }
  }
}

test "a preview is right at any moment of small and big falls" (seed: u32) {
  set_time_limit(120s)
  var trial = Trial.of_any_size(seed)
  trial.make_room_for_a_slab(16)
  most = 1 << trial.rng.between(2, 8)
  for _ in 0..24 {
    if trial.world.is_settled() or trial.rng.chance(0.03) { trial.rebuild_the_slab() }
    fall = trial.world.step(trial.rng.between(most / 8, most))
    trial.follow(fall)
    if trial.rng.chance(0.3) { trial.edit_at_random() }
    if not fall.is_empty() or trial.rng.chance(0.3) { ask_at_random(edit trial) }
  }
}

test "asking changes no read, step or later preview" (seed: u32) {
  set_time_limit(120s)
  var trial = Trial.of_any_size(seed)
  trial.make_room_for_a_slab(16)
  trial.rebuild_the_slab()
  var unasked = copy trial.world
  for _ in 0..12 {
    (edits, _) = trial.make_up_a_question()
    expect trial.world.preview(edits + [put(at(-1, 0, 0), none)]) fails :outside(_)
    for budget in [trial.rng.below(20), plenty] { _ = trial.world.preview(edits, budget) }
    expect trial.world.preview(edits) == (copy unasked).preview(edits)
    trial.expect_alike()

    budget = trial.rng.below(400)
    fall = trial.world.step(budget)
    trial.follow(fall)
    expect fall == unasked.step(budget) and trial.world.is_settled() == unasked.is_settled()
  }
}

test "previews and falls are right where each block of a thick shelf has its own material" (
  seed: u32,
) {
  set_time_limit(120s)
  var rng = random.new(seed)
  reaches = List.filled_by(rng.between(2, 20), _ => {
    if rng.chance(0.1) { Reach.unlimited } else { :blocks(u16(rng.below(12))) }
  })

  var trial = Trial.of_air(at(10, 12, 2), reaches)
  trial.rng = random.new(seed)
  trial.make_room_for_a_slab(16)
  trial.fill(at(0, 0, 0), at(0, 11, 0), 0)
  for n in 0..9 * 8 * 2 {
    if rng.chance(0.8) {
      trial.place(at(1 + n / 16, 4 + n % 8, n / 8 % 2), Material(rng.below(reaches.size)))
    }
  }

  for _ in 0..3 {
    trial.rebuild_the_slab()
    for _ in 0..6 { trial.follow(trial.world.step(150)) }
    ask_at_random(edit trial)
    trial.settle()
    ask_at_random(edit trial)
    trial.edit_at_random()
    ask_at_random(edit trial)
  }
}
