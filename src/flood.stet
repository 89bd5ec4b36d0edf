// The blocks that a flood has yet to go on from. They come out highest level first, and each only
// once. Those at one level come out in the order that they were offered, so it spreads evenly.
import ./givers { Givers }
import ./grid { Cell, Patch }
import ./materials { Level }
import ./queue { Queue }
import ./words { runs_through }

pub type Flood {
  pub readonly level: Level = 0,  // That of the blocks that came out last.
  at_level: Queue<Patch> = Queue(),
  lower: Givers = Givers(),
  reached: Map<Cell, u64> = Map(),
  has_begun: Bool = false,
}

pub fn Flood.new() -> Flood { Flood {} }

// Once the flood has begun, the level may be no higher than its own.
pub inline fn Flood.offer(edit self, cell: Cell, bits: u64, level: Level) {
  if bits == 0 { return }
  patch = Patch { cell, bits: bits & ~(@reached.get(cell) else 0) }
  if patch.bits == 0 { return }
  if @has_begun and level == @level { @at_level.push(patch) } else { @lower.push(patch, level) }
}

// The next blocks that were offered, and haven't been reached since.
pub fn Flood.next(edit self) -> Patch? {
  @has_begun = true
  loop {
    if @at_level.is_empty() {
      @level = @lower.highest_level()
      while @lower.highest_level() == @level and @lower.pop() is some(giver) {
        @at_level.push(giver.patch())
      }
    }

    patch = try @at_level.pop()
    bits = patch.bits & ~(@reached.get(patch.cell) else 0)
    if bits != 0 { return Patch { ..patch, bits } }
  }
}

// Reaches some blocks, and returns the runs through them of those that are open to the flood.
pub fn Flood.reach(edit self, patch: Patch, open: u64) -> Patch {
  edit reached = @reached.get_or_insert(patch.cell, 0)
  bits = runs_through(patch.bits, open & ~reached)
  reached |= bits | patch.bits
  Patch { ..patch, bits }
}
