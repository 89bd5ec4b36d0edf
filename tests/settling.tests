import ./model { pieces_of }
import ./twins { Twins }

test "each fall has exactly the model's pieces and drops" (seed: u32) {
  set_time_limit(120s)
  var twins = Twins(seed)
  for _ in 0..10 {
    for fall in twins.world.settle() {
      expected = pieces_of(twins.model.loose())
      expect fall.size == expected.size
      expect fall.all(piece => expected.has(Set.of(piece.positions())))
      twins.follow(fall)
    }

    expect twins.model.loose().is_empty()
    twins.expect_alike()
    for _ in 0..twins.rng.between(1, 4) { twins.edit_at_random() }
  }
}
