// Blocks that are waiting to pass their support on. The highest level comes out first, so a block
// is raised straight to its final level, and not once for each of its paths.
import ./grid { Cell, Patch }
import ./ledger { Cause, untracked }
import ./materials { Level }
import ./queue { Queue }

pub data Giver { bits: u64, cell: Cell, level: u32, cause: Cause }

pub inline fn Giver.patch(self) -> Patch { Patch { cell: @cell, bits: @bits } }

fn is_higher(a: Giver, b: Giver) -> Bool { a.level > b.level }

// A flood's levels mostly arrive in order, and then a queue is much faster than a heap.
pub type Givers {
  in_order: Queue<Giver> = Queue(),
  last_level: Level = 0,  // That of the newest one in the queue.
  out_of_order: Heap<Giver> = Heap(),
}

pub fn Givers.new() -> Givers { Givers {} }

pub inline fn Givers.is_empty(self) -> Bool { @in_order.is_empty() and @out_of_order.is_empty() }

pub inline fn Givers.push(edit self, patch: Patch, level: Level, cause: Cause = untracked) {
  giver = Giver { bits: patch.bits, cell: patch.cell, level: u32(level), cause }
  if @in_order.is_empty() or level <= @last_level {
    @in_order.push(giver)
    @last_level = level
  } else {
    @out_of_order.push(giver, is_higher)
  }
}

pub inline fn Givers.pop(edit self) -> Giver? {
  claim (result is none) == (old self).is_empty()
  claim result is not none or @is_empty()

  is_queued = @in_order.peek() is some(first)
    and (@out_of_order.peek() is not some(top) or not is_higher(top, first))
  if is_queued { @in_order.pop() } else { @out_of_order.pop(is_higher) }
}

// The level of the blocks that come out next, or 0 if there are none.
pub inline fn Givers.highest_level(self) -> Level {
  Level(max(@in_order.peek()?.level else 0, @out_of_order.peek()?.level else 0))
}

// A cell that's likely to come out after `ahead` others.
pub inline fn Givers.coming(self, ahead: Size) -> Cell? { @in_order.peek(ahead)?.cell }
