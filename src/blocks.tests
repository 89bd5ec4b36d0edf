import ./bits { span }

test "the strongest joint is the best of the weaker blocks" (
  reaches: [Reach; 11],
  pairs: List<(u8, u8)>,
) {
  layout = Layout { width: 2, height: 62 + pairs.size, depth: 1 }
  (one, other) = (layout.column_at(0, 0), layout.column_at(1, 0))
  var blocks = Blocks(layout, reaches), best: Steps = 0

  // The joints start just below the top of a word, and the ones beneath them mustn't count.
  for column in [one, other] { blocks.fill(column, span(0, 62), 0) }
  for at, (a, b) in pairs {
    blocks.fill(one, span(62 + at, 63 + at), a % 11)
    blocks.fill(other, span(62 + at, 63 + at), b % 11)
    best = max(best, min(steps_of(reaches[a % 11]), steps_of(reaches[b % 11])))
    expect blocks.strongest_joint(one, other, span(62, 63 + at)) == best
  }
}
