type Step = push(u8) | pop

test "the highest level always comes out first, with its cause" (steps: List<Step>) {
  var givers = Givers(), waiting = List<u8>()
  for step in steps + List.filled(steps.size, Step.pop) {
    if step is :push(level) {
      givers.push(Patch { cell: level, bits: ~u64(level) }, level, Cause(level))
      waiting.push(level)
      waiting.sort()
    } else {
      expect givers.pop()
        == waiting.pop().map(level => Giver { cell: level, bits: ~u64(level), level, cause: level })
    }

    expect givers.is_empty() == waiting.is_empty()
  }
}
