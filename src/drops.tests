type Step = floor(u8, u8) | gap(u8, u8, u8) | advance

test "drops are the shortest that the gaps allow, in whatever order they're found" (
  steps: List<Step>,
) {
  var drops = Drops(), expected = [max_side; 5]
  for _ in 0..5 { drops.add_piece() }
  for step in steps {
    match step {
      :floor(piece, gap) => drops.limit(piece % 5, gap)
      :gap(upper, lower, gap) => drops.add_gap(upper % 5, lower % 5, gap % 16)
      :advance => drops.advance()
    }
  }

  while not drops.are_exact() { drops.advance() }

  for _ in 0..5 {
    for step in steps {
      match step {
        :floor(piece, gap) => expected[piece % 5] = min(expected[piece % 5], gap)
        :gap(upper, lower, gap) =>
          expected[upper % 5] = min(expected[upper % 5], expected[lower % 5] + gap % 16)
        :advance => {}
      }
    }
  }

  for piece, drop in expected { expect drops.of(PieceId(piece)) == drop }
}
