# Reviews

## 2027-01-07, of 70d53fa

### Bug: building during a big collapse can make `step` panic, or return a piece with blocks missing
```stet
var world = World(256, 128, 256, [:unlimited])
world.fill(at(0, 70, 0), at(1, 70, 0), 0)  // Two small beams, which fall in step 4
world.fill(at(0, 72, 0), at(1, 72, 0), 0)
world.fill(at(0, 10, 200), at(249, 10, 249), 0)  // A slab in midair, away from the rest
for step in 1..=60 {
  if step == 5 { world.fill(at(0, 80, 0), at(199, 80, 189), 0) }
  if step == 21 { world.fill(at(left, 90, 0), at(left + 99, 90, 99), 0) }
  for piece in world.step() { Console.print("{step}: {piece.block_count} by {piece.drop}") }
}
```
**The right answer:** the last slab is one piece of 10,000 blocks that drops by 87, and the world
settles. Unsupported blocks that share faces are one piece, a fall has whole pieces, and README.md
allows edits between any two steps.

**What it did:**
- With `left = 5`, step 32 returns that piece with 9,993 blocks. It lacks (6, 90, 0) to (12, 90, 0).
  Then step 33 panics with "a run landed in a block". It also panics if the last slab is built before
  step 16, 17 or 24, but not before step 15 or 25.
- With `left = 0`, there's no panic and no warning. The piece has 9,988 blocks, and its masks and
  `blocks()` lack (1, 90, 0) to (12, 90, 0). The world moves those 12 blocks all the same, so a game
  is never told that they fell.

Without the two beams, the piece has all 10,000 blocks. Random play never hit this.

### For the owner to decide
README.md gives the first four as limits. Each was tried, at the default budget.
- **One player can keep every big collapse up.** The only post of a 1024 × 1024 deck was dug and put
  back in turn, every 10 steps. A separate 100 × 100 slab in midair hadn't fallen after 20,000 steps.
- **A small collapse can wait for seconds.** A block was placed one past a plank's reach, on a
  300 × 300 deck with a far leg. It hung for 252 steps, while an unrelated big fall was worked out.
- **Digging at a doomed structure makes long frames.** One dig a frame at an island of 16 million
  blocks gave a frame of 28 ms.
- **`piece.material` doesn't notice another piece's mask.** With two pieces of one fall, it gave
  material 3 for a block of 2. With another pair, it panicked.
- **A preview's budget doesn't bound its time closely where materials are finely mixed.** A block of
  128 × 64 × 128 on one post had random materials, each with its own reach. With the world unsettled,
  asking about the post took 8 ms with 2 materials, 127 ms with 64 and 162 ms with 4,000, to say
  `:cant_tell`. README.md's figure for using up the budget, in its own benchmark, is 1.7 ms.

### What else was tried, with nothing wrong
- About 150,000 random worlds were compared with a new block-by-block model: 12 million falls and
  5 million previews, for their blocks, materials, boxes and drops. They had edits between steps,
  budgets from 0 to about 8,000, reaches up to 65,535, grates on one post, and up to 270 blocks of
  height.
- Worlds of 32768 × 4 × 32768 and 4 × 32768 × 32768, a drop of 32,767, and a path that's one step
  longer than a reach of 65,535.
- Big jobs, by steps and by settling: 65,536 pillars cut at once, sand on a slope, random maps,
  repainting 200 million blocks, and 16,384 stacked floors. The last was the slowest, at 10 s.
