# Reviews
The bugs below have been fixed, as has the slow preview. The owner has accepted the other limits.

## 2027-01-07, of 70d53fa

### Bug: building during a big collapse can make `step` panic, or return a piece with blocks missing
```stet
var world = World(256, 128, 256, [:unlimited])
world.fill(at(0, 70, 0), at(1, 70, 0), 0)  // Two small beams, which fall in step 4
world.fill(at(0, 72, 0), at(1, 72, 0), 0)
world.fill(at(0, 10, 200), at(249, 10, 249), 0)  // A slab in midair, away from the rest
for step in 1..=60 {
  if step == 5 { world.fill(at(0, 80, 0), at(199, 80, 189), 0) }
  if step == 21 { world.fill(at(left, 90, 0), at(left + 99, 90, 99), 0) }
  for piece in world.step() { Console.print("{step}: {piece.block_count} by {piece.drop}") }
}
```
**The right answer:** the last slab is one piece of 10,000 blocks that drops by 87, and the world
settles. Unsupported blocks that share faces are one piece, a fall has whole pieces, and README.md
allows edits between any two steps.

**What it did:**
- With `left = 5`, step 32 returns that piece with 9,993 blocks. It lacks (6, 90, 0) to (12, 90, 0).
  Then step 33 panics with "a run landed in a block". It also panics if the last slab is built before
  step 16, 17 or 24, but not before step 15 or 25.
- With `left = 0`, there's no panic and no warning. The piece has 9,988 blocks, and its masks and
  `blocks()` lack (1, 90, 0) to (12, 90, 0). The world moves those 12 blocks all the same, so a game
  is never told that they fell.

Without the two beams, the piece has all 10,000 blocks. Random play never hit this.

### For the owner to decide
README.md gives the first four as limits. Each was tried, at the default budget.
- **One player can keep every big collapse up.** The only post of a 1024 × 1024 deck was dug and put
  back in turn, every 10 steps. A separate 100 × 100 slab in midair hadn't fallen after 20,000 steps.
- **A small collapse can wait for seconds.** A block was placed one past a plank's reach, on a
  300 × 300 deck with a far leg. It hung for 252 steps, while an unrelated big fall was worked out.
- **Digging at a doomed structure makes long frames.** One dig a frame at an island of 16 million
  blocks gave a frame of 28 ms.
- **`piece.material` doesn't notice another piece's mask.** With two pieces of one fall, it gave
  material 3 for a block of 2. With another pair, it panicked.
- **A preview's budget doesn't bound its time closely where materials are finely mixed.** A block of
  128 × 64 × 128 on one post had random materials, each with its own reach. With the world unsettled,
  asking about the post took 8 ms with 2 materials, 127 ms with 64 and 162 ms with 4,000, to say
  `:cant_tell`. README.md's figure for using up the budget, in its own benchmark, is 1.7 ms.

### What else was tried, with nothing wrong
- About 150,000 random worlds were compared with a new block-by-block model: 12 million falls and
  5 million previews, for their blocks, materials, boxes and drops. They had edits between steps,
  budgets from 0 to about 8,000, reaches up to 65,535, grates on one post, and up to 270 blocks of
  height.
- Worlds of 32768 × 4 × 32768 and 4 × 32768 × 32768, a drop of 32,767, and a path that's one step
  longer than a reach of 65,535.
- Big jobs, by steps and by settling: 65,536 pillars cut at once, sand on a slope, random maps,
  repainting 200 million blocks, and 16,384 stacked floors. The last was the slowest, at 10 s.

## 2027-01-07, of 915aae8
This one looked mostly at when things fall. All three bugs are at the default budget.

### Bug: steady edits that need just over half of the budget keep a big collapse up for good
```stet
var world = World(512, 64, 256, [:unlimited, :unlimited])
world.fill(at(0, 0, 0), at(0, 49, 0), 0)  // A post
world.fill(at(0, 50, 0), at(99, 50, 99), 0)  // Its deck
world.settle()
for step in 1..=20_000 {
  if step == 10 { world.dig(at(0, 25, 0)) }
  world.fill(at(300, 0, 0), at(374, 0, 74), u16(step % 2))  // A floor far away is repainted.
  for piece in world.step() { Console.print("{step}: {piece.block_count} by {piece.drop}") }
}
```
**The right answer:** the deck falls within some tens of steps. Without the repainting, it falls in
step 16. NOTES.md asks only for a budget that's enough for a typical frame's edits, and this one is:
without the dig, even `step(6000)` leaves the world settled after every frame. README.md says that
looking for small collapses leaves big work half of its speed or better.

**What it did:** nothing fell in 20,000 steps, and the world was never settled again after the dig.
A floor of 72 × 72 or 90 × 90 does the same. With 70 × 70 the deck falls in step 191, and with
60 × 60 in step 25.

### Bug: a small collapse that's dug out a block at a time waits for all of an unrelated big one
```stet
var world = World(2048, 128, 1024, [:unlimited, :blocks(24)])
world.fill(at(0, 0, 0), at(0, 99, 0), 0)  // A pillar
world.fill(at(0, 100, 0), at(999, 100, 999), 0)  // Its island
world.fill(at(1100, 0, 0), at(1279, 26, 0), 0)  // A wall with a corner, away from the island
world.fill(at(1279, 0, 0), at(1279, 26, 179), 0)
world.settle()
world.dig(at(0, 50, 0))
for step in 1..=1000 {
  if step == 41 {
    for n in 0..359 {
      for y in 1..=25 { world.dig(at(1100 + min(n, 179), y, max(n - 179, 0))) }
    }
  }
  for piece in world.step() { Console.print("{step}: {piece.block_count} by {piece.drop}") }
}
```
**The right answer:** the wall's top row, of 359 blocks, falls by step 45 (rule 7). If the island is
left standing it falls in step 41, and README.md allows five times that one step. Neither limit
applies, since it's cut right off and lands on blocks that stand on the ground.

**What it did:** it fell with the island, in step 516, so it hung for 8 s at 60 frames a second. If
the same blocks are removed by one `fill` for each column, it falls in step 41. A diagonal wall also
waited for the island, as did a wall that was placed in midair a block at a time.

### Bug: a dig or two a frame in a roof elsewhere makes a small collapse late
```stet
var world = World(2048, 128, 1024, [:unlimited, :blocks(24)])
world.fill(at(0, 0, 0), at(0, 99, 0), 0)  // The same pillar and island
world.fill(at(0, 100, 0), at(999, 100, 999), 0)
world.fill(at(1100, 20, 0), at(1940, 20, 840), 1)  // A steel roof on posts
for x in 1100..=1940 by 24 {
  for z in 0..=840 by 24 { world.fill(at(x, 0, z), at(x, 19, z), 0) }
}
world.fill(at(1400, 0, 900), at(1400, 9, 900), 0)  // A slab on one post, away from both
world.fill(at(1400, 10, 900), at(1439, 10, 939), 0)
world.settle()
world.dig(at(0, 50, 0))
for step in 1..=80 {
  for n in [2 * step, 2 * step + 1] { world.dig(at(1105 + n % 17 * 48, 20, 5 + n / 17 * 48)) }
  if step == 41 { world.dig(at(1400, 5, 900)) }
  for piece in world.step() { Console.print("{step}: {piece.block_count} by {piece.drop}") }
}
```
**The right answer:** the slab, of 1,604 blocks, falls by step 45, for the same reasons. It falls in
step 41 if the island is left standing, or if the roof isn't dug. Those digs loosen nothing.

**What it did:** it fell in step 57, which is 17 steps where 5 are allowed. Sharing time with the edits
of its own frame doesn't explain that: with no roof digs in frame 41, it falls in step 55. With one
dig a frame, it falls in step 47.

### The last review's panic is still there
Random play with small budgets reached "a run landed in a block" in 3 of 260,000 worlds, none larger
than 70 × 130 × 24. They seem to be that same bug, so it doesn't need a large world.

### For the owner to decide
README.md gives both as limits.
- **A cursor on ordinary ground can't be answered if there's a wide cavern deep below.** The ground
  was 100 blocks deep, with a cavern of 301 × 301 at y = 20. Placing a block on top took a budget of 2
  in a settled world, and about 200,000 after one block had been placed far away.
- **A fall of very many pieces makes one long frame.** Half a million took 7 ms, and 4 million 55 ms.

### What else was tried, with nothing wrong
- The rest of those random worlds agreed with a new block-by-block model, in 14 million falls and
  3 million previews. They had slabs, posts and slits that were built and undone between steps, sides
  of 1, and budgets that jumped between 0 and the largest Int.
- 20,000 previews of settled decks on a few posts each got an answer from about the promised budget.
- A scaffold of 256 × 256 × 256 with 500,000 random digs, a winding path of half a million blocks, and
  an undercut tower that's 32,768 high each settled in under 0.2 s, with no frame over 5 ms.
- A big collapse still fell beside up to five blasts a frame, or posts that were dug and put back.
- README.md's first example works in a new project after `stet add`, and the demo builds and runs.
