import ./trials { Trial }

test "each fall has exactly the model's pieces and drops" (seed: u32) {
  set_time_limit(120s)
  var trial = Trial(seed)
  for _ in 0..10 {
    trial.settle()
    for _ in 0..trial.rng.between(1, 4) { trial.edit_at_random() }
  }
}
