// Tells how much of the main stages' work is *upkeep*, which is following up edits that fit the
// budget. The express lane may only have half of what's left, or big work might get none of it.
//
// An edit of one block may cost any amount, and may wait behind big work for many steps. So each
// item of work names its cause, and passes that on to the items that it leads to.

// The frame of an edit, counted from when the main stages fell behind. The numbers come round again
// after 18 minutes at 60 frames a second, and work that's older then counts as new.
pub type Cause = u16

// The cause of work that's never upkeep, whatever its size. That's a landing, or an edit that's
// made before the main stages have been behind for a whole batch, as any is in a world at rest.
pub const untracked: Cause = 0

// Frames are judged in batches, so a heavy one still fits if those around it are light.
const batch_size = 3

data Batch { budget: Int, cost: Int = 0, edited_cells: Int = 0 }

inline fn Batch.excess(self) -> Int { max(max(@cost, @edited_cells) - @budget, 0) }

// Edits that cost more than their budget are big work themselves. That's phased in, so that the
// lane gains little from those that go only a little over.
inline fn Batch.upkeep(self) -> Int { max(min(@cost, @budget - @excess()), 0) }

pub type Ledger {
  pub readonly this_frame: Cause = untracked,  // That of the edits that are being made now.
  frame: Int = 0,
  batches: List<Batch> = [],
  upkeep: Int = 0,  // In this step.
}

pub fn Ledger.new() -> Ledger { Ledger {} }

// There mustn't be any work left that has a cause.
pub inline fn Ledger.clear(edit self) {
  @this_frame = untracked
  @frame = 0
  @upkeep = 0
}

pub inline fn Ledger.charge(edit self, cause: Cause, units: Int) {
  @update(cause, (edit batch) => { batch.cost += units })
}

// Each edited cell would cost a world at rest a unit. Here it may cost nothing, if it was waiting
// to be followed up anyway.
pub fn Ledger.add_edited_cells(edit self, count: Int) {
  @update(@this_frame, (edit batch) => { batch.edited_cells += count })
}

inline fn Ledger.update(edit self, cause: Cause, change: fn(edit Batch)) {
  if cause == untracked { return }
  edit batch = @batches[cause / batch_size]
  @upkeep -= batch.upkeep()
  change(edit batch)
  @upkeep += batch.upkeep()
}

// Whether a frame's edits fit the budget, by what they've cost so far.
pub fn Ledger.is_upkeep(self, cause: Cause) -> Bool {
  cause != untracked and @batches[cause / batch_size].excess() == 0
}

// Returns what a step's upkeep has left of its budget. That may be more than all of it, if earlier
// work has turned out to be big.
pub fn Ledger.end_step(edit self, budget: Int) -> Int {
  batch_budget = budget.saturating_mul(batch_size)
  @update(@this_frame, (edit batch) => { batch.budget = max(batch.budget, batch_budget) })

  @frame = if @frame + 1 < Cause.max_value() { @frame + 1 } else { batch_size }
  if @frame >= batch_size { @this_frame = Cause(@frame) }
  if @frame % batch_size == 0 {
    batch = Batch { budget: batch_budget }
    @batches.grow_to(@frame / batch_size + 1, batch)
    @batches[@frame / batch_size] = batch
  }

  budget.saturating_sub(replace(edit @upkeep, 0))
}
