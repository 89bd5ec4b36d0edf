test "a queue gives its items back in order, as it wraps around and grows" (
  bursts: List<(u8, u8)>,
) {
  var queue = Queue<Int>(), expected = Deque<Int>(), next = 0
  for (pushes, pops) in bursts {
    for _ in 0..pushes % 40 {
      queue.push(next)
      expected.push_back(next)
      next += 1
    }

    expect queue.count() == expected.size and queue.peek(3) == expected.get(3)
    for _ in 0..pops % 30 { expect queue.pop() == expected.pop_front() }
  }
}
