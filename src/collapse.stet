// Takes the world from an edit back to rest, one small unit of work at a time.
import ./anchors { Anchors }
import ./bits { Span }
import ./blocks { Blocks }
import ./changes { Changes }
import ./fall { Fall }
import ./layout { Column, Layout }
import ./piece { Piece }
import ./survey { Survey }

// The stages come in this order. A landing is a change like any other, so they go round again until
// a survey finds nothing loose.
type Stage =
  | anchoring
  | surveying
  | planning
  | landing(Int)  // The next run of the survey's table to move.

pub type Collapse {
  stage: Stage = :anchoring,
  changes: Changes,
  anchors: Anchors,
  survey: Survey,
  fall: Fall,
}

pub fn Collapse.new(layout: Layout) -> Collapse {
  Collapse {
    changes: Changes(layout),
    anchors: Anchors(layout),
    survey: Survey(layout),
    fall: Fall(layout),
  }
}

pub fn Collapse.is_idle(self) -> Bool { @changes.is_empty() and not @survey.has_changes() }

pub fn Collapse.note_edit(edit self, column: Column, heights: Span) {
  @changes.add(column, heights)
}

// Does one unit of work, and returns the pieces if that has released some.
pub fn Collapse.advance(edit self, edit blocks: Blocks) -> List<Piece>? {
  match @stage {
    :anchoring => if @anchors.is_exact(@changes) {
      @stage = :surveying
    } else if @anchors.advance(blocks, edit @changes) is some(change) {
      @survey.add_change(change)
    }
    :surveying => if @survey.is_complete() {
      @stage = :planning
    } else {
      @survey.advance(blocks, @anchors.marks)
    }
    :planning => if not @fall.advance(edit @survey.table) { return @release() }
    :landing(id) => if id < @survey.table.runs.size {
      @stage = :landing(@land(edit blocks, @survey.table.runs[id].column))
    } else {
      @finish()
    }
  }

  none
}

fn Collapse.release(edit self) -> List<Piece>? {
  pieces = @fall.take_pieces()
  if pieces.is_empty() {
    @finish()
    return none
  }

  @stage = :landing(0)
  pieces
}

// Moves a column's falling runs, from the bottom up so that each has room. Returns the id of the
// next column's first run.
fn Collapse.land(edit self, edit blocks: Blocks, column: Column) -> Int {
  (start, end) = @survey.table.ids_in(column)
  for edit run in @survey.table.runs[start..end] {
    drop = @fall.drop_of(run) else continue
    @changes.add(column, blocks.lower(column, run.heights, drop))
    run.state.piece = none
  }

  max(end, start + 1)
}

fn Collapse.finish(edit self) {
  @survey.clear()
  @fall.clear()
  @stage = :anchoring
}
