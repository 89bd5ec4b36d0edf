# Notes

## Open questions about the spec
- **How is overhang measured?** SPEC.md only says that materials limit it. Here each material has a
  reach, which counts a support path's sideways steps. A path doesn't get its steps back by going
  up, so a staircase sticks out no further than a plank.
- **May a block hang from the one above it?** Here it may, whatever its material, since hanging
  isn't overhanging. So sand falls off a wall, but sticks under a beam.
- **May a piece break when it lands?** Here it lands whole. If part of it then overhangs too far,
  that part is a new piece in a later fall. So sand comes down a slope in one fall for each step of
  it: a sheet of 512 × 512 on a slope of 200 takes 14,000 frames.
- **May one player hold up every collapse?** Here nothing falls until the steps have caught up with
  all edits. Digging and replacing one block of a 1024 × 1024 island's only pillar, every 120 frames,
  keeps them behind for good, and then not even a chip falls anywhere. The budget could grow while
  they're behind, which would make those frames longer.
- **How long may a frame be when a player digs at a doomed structure?** Here the budget doubles
  without limit, so that it falls on time. Digging at that island in every frame makes one of 35 ms.
  With a limit, the digging could keep it up.
- **May one fall's pieces be returned over several frames?** Here they come in one list, and each
  million of them adds about 20 ms to that frame, and as much again for the game to read and free.

## Rules that must always hold
1. Nothing falls while it has a permitted support path to the ground.
2. Nothing is left floating once the world has settled.
3. A falling piece keeps its shape, never overlaps anything, and stops when it hits something.
4. A collapse never changes how many blocks there are of any material.
5. A big collapse is spread over frames, and nobody ever sees a piece half moved.
6. A fragment that's chipped off a huge anchored structure is found without touring the structure.

## Other rules that a user would notice
- A block that's placed in midair falls, as does anything in a loaded map that has no support.
- The world's sides and top hold nothing up.
- Everything that's loose is released together, so a chip that's cut in the same frame as a big
  collapse, or while one is being worked out, waits for it and falls with it.
- Nothing is released until the steps have caught up with the edits, so a budget has to be enough
  for a typical frame's edits.
- A piece that lands beside or on other blocks joins them, as if it had been built there.
- An edit that changes nothing, such as digging air, leaves a settled world settled.
- A budget of 0 does nothing, and a negative one is the caller's bug, which panics.
