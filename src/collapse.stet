// Takes the world from an edit back to rest, one small unit of work at a time. The world may be
// read and edited between any two units.
//
// A fall counts as having happened from the moment that its pieces are released, though its columns
// are rewritten afterward. Until then, a read looks up where a block is still stored, and an edit
// rewrites its own column first.
import ./anchors { Anchors }
import ./bits { Span }
import ./blocks { Blocks }
import ./changes { Changes }
import ./fall { Fall }
import ./layout { Column, Layout }
import ./piece { Piece }
import ./survey { Survey }

// The stages come in this order. A landing is a change like any other, so they go round again until
// a survey finds nothing loose.
type Stage =
  | anchoring
  | surveying
  | planning
  | landing(Int)  // The next run of the survey's table to move.

pub type Collapse {
  stage: Stage = :anchoring,
  changes: Changes,
  anchors: Anchors,
  survey: Survey,
  fall: Fall,

  // How many units to do for each one of the budget. It doubles whenever edits spoil a survey, or
  // else a player who kept chipping at a doomed tower could hold up every collapse in the world.
  pub readonly pace: Int = 1,
}

pub fn Collapse.new(layout: Layout) -> Collapse {
  Collapse {
    changes: Changes(layout),
    anchors: Anchors(layout),
    survey: Survey(layout),
    fall: Fall(layout),
  }
}

pub fn Collapse.is_idle(self) -> Bool { @changes.is_empty() and not @survey.has_changes() }

fn Collapse.may_be_unmoved(self, column: Column) -> Bool {
  @stage is :landing(_) and @survey.table.has(column)
}

// The height at which the block at y is stored, or none if what's stored there has fallen away.
pub fn Collapse.stored_height(self, column: Column, y: Int) -> Int? {
  if not @may_be_unmoved(column) { return y }

  (start, end) = @survey.table.ids_in(column)
  for run in @survey.table.runs[start..end] {
    drop = @fall.drop_of(run) else continue
    if run.heights.has(y + drop) { return y + drop }
  }

  has_left =
    @survey.table.runs[start..end].any(run => run.state.piece is not none and run.heights.has(y))
  if has_left { none } else { y }
}

// This has to be called before each edit.
pub fn Collapse.prepare_edit(edit self, edit blocks: Blocks, column: Column, heights: Span) {
  if @may_be_unmoved(column) { @land(edit blocks, column) }
  @changes.add(column, heights)
}

// Does one unit of work, and returns the pieces if that has released some.
pub fn Collapse.advance(edit self, edit blocks: Blocks) -> List<Piece>? {
  match @stage {
    :anchoring => if @anchors.is_exact(@changes) {
      @stage = :surveying
    } else if @anchors.advance(blocks, edit @changes) is some(change) {
      @survey.add_change(change)
    }
    :surveying => if @survey.is_complete() {
      @stage = :planning
    } else {
      @survey.advance(blocks, @anchors.marks)
    }
    :planning => if not @fall.advance(edit @survey.table) { return @release() }
    :landing(id) => if id < @survey.table.runs.size {
      @stage = :landing(@land(edit blocks, @survey.table.runs[id].column))
    } else {
      @finish()
    }
  }

  none
}

fn Collapse.release(edit self) -> List<Piece>? {
  // A survey only holds if none of the columns that it looked at has been edited since it began.
  if @changes.any(column => @survey.table.has(column)) {
    @survey.start_over()
    @fall.clear()
    @stage = :anchoring
    @pace *= 2
    return none
  }

  @pace = 1
  pieces = @fall.take_pieces()
  if pieces.is_empty() {
    @finish()
    return none
  }

  @stage = :landing(0)
  pieces
}

// Moves a column's falling runs, from the bottom up so that each has room. Returns the id of the
// next column's first run.
fn Collapse.land(edit self, edit blocks: Blocks, column: Column) -> ignorable Int {
  (start, end) = @survey.table.ids_in(column)
  for edit run in @survey.table.runs[start..end] {
    drop = @fall.drop_of(run) else continue
    @changes.add(column, blocks.lower(column, run.heights, drop))
    run.state.piece = none
  }

  max(end, start + 1)
}

fn Collapse.finish(edit self) {
  @survey.clear()
  @fall.clear()
  @stage = :anchoring
}
