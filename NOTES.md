# Notes

## Rules that must always hold
1. Nothing falls while it has a permitted support path to the ground, even one that was just built.
2. Nothing is left floating once the world has settled.
3. A falling piece keeps its shape, never overlaps anything, and stops when it hits something.
4. However falls are interleaved, they never change how many blocks there are of any material.
5. A big collapse is spread over frames, and nobody ever sees a piece half moved.
6. A fragment that's chipped off a huge anchored structure is found without touring the structure.
7. A collapse isn't held up by work that has nothing to do with it. Edits elsewhere that fit the
   budget never keep a big collapse up, and neither they nor a big collapse make a small one later
   than README.md says.
8. Asking for a preview never changes anything: not a block, and not what falls or when.
9. A preview may say that it can't tell, but it's never wrong.
10. A question never costs more than its budget, however much it would bring down, and whatever the
    blocks are made of.
11. A piece lists exactly the blocks that fell, and names the right material for each, however long
    it's kept. For a fall, that's what the block was made of when it fell, and for a preview, what it
    would be after the edits.
12. No valid edits between steps can crash the game.

## Other rules that a user would notice
- Reach counts a path's sideways steps, and a path doesn't get them back by going up. So a staircase
  sticks out no further than a plank.
- Any block may hang from the one above it. So sand falls off a wall, but sticks under a beam.
- A block that's placed in midair falls, as does anything in a loaded map that has no support.
- The world's sides and top hold nothing up.
- A piece that lands beside or on other blocks joins them, as if it had been built there.
- A fall's pieces come in one list, however many there are.
- A fall has only whole pieces, but needn't have all that are loose. The rest count as standing still,
  so a piece that lands on a doomed structure falls again with it. A fall from `settle` has everything
  that's loose, and so does one that takes at most three steps in a world at rest.
- Digging and building under a collapse don't disturb it. It starts over only if an edit or a small
  fall touches one of its pieces, or digs or cuts loose a block that one might land on.
- A big collapse isn't released until the steps have caught up with the edits, so a budget has to be
  enough for a typical frame's edits.
- Small collapses come out of the same budget. Following up each frame's edits comes first, and over
  time big work gets at least half of what they leave, even if a small collapse is then late.
- Small collapses that are waiting at the same time count as one.
- A small collapse's time is counted from the last edit to it or to what holds it up. It shares that
  time with the other edits of its frame, and counts as part of a big one that it adjoins there. How a
  frame's edits are split up or ordered makes no difference.
- Edits that cost more than the budget over three frames in a row count as big work, so small
  collapses get half of the budget beside them.
- Of a frame with more scattered edits than three steps have units, only the first and the last few
  are sure to be looked into as small collapses. The rest may wait with the big ones.
- An overhang that's costly to look into may be late if other edits go beyond README.md's rate.
- A change is looked into as a small collapse for 30 steps. If the steps are so crowded with edits
  that it hasn't been decided by then, it waits with the big ones.
- A collapse that's a little too large to be small may take three steps longer than the work needs,
  even in a world at rest, since that isn't known until it has been looked into.
- An edit that changes nothing, such as digging air, leaves a settled world settled.
- A budget of 0 does nothing, so a preview then can't tell unless it has no edits. A negative one is
  the caller's bug, which panics.
- A preview imagines its edits in the world as `get` shows it. It lists each whole piece that would
  then be unsupported, if any of its blocks has support now or is air now, with the drops of a fall of
  just that list. It never lists a block that the edits would save, or what would break after landing.
- A preview's budget is never doubled, and a large enough one always gets an answer.
- In an unsettled world, README.md's budget for a preview holds whatever big work is going on, so long
  as it also covers tracing the support of what the edits or their pieces touch, and of what relied on
  an edited block. A dig in or within reach of an unlimited material may have to tour it, unless it
  stands on the ground nearby.
- A preview's edits are all checked before any work is done, and the first bad one is reported. A
  position outside the world is reported before an unknown material.
- The budget that's promised to get a preview an answer is README.md's formula, even where settling
  costs more because of a fine mix. It goes by the first fall that `settle` would give, so a small
  piece that `step` would release ahead of a big one doesn't make the question small.
- Mixed materials don't split a piece or a mask.
- A game may sort or filter a piece's masks, and still get their materials.
- `==` on pieces takes in their materials. On masks it also takes in where their piece keeps those,
  so shapes are compared by `x`, `y`, `z` and `bits`.
