import ./twins { Twins }

test "each fall has exactly the model's pieces and drops" (seed: u32) {
  set_time_limit(120s)
  var twins = Twins(seed)
  for _ in 0..10 {
    twins.settle()
    for _ in 0..twins.rng.between(1, 4) { twins.edit_at_random() }
  }
}
