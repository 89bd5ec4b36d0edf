// Works out what some edits would bring down, while only reading the world.
import ./anchors { Anchors }
import ./cells { Cells }
import ./collapse { Collapse }
import ./draft { Draft }
import ./fall { Fall }
import ./inquiry { Inquiry }
import ./ledger { Ledger, untracked }
import ./levels { Levels }
import ./materials { Material }
import ./piece { Piece, Position }
import ./regions { Region }
import ./sketch { Sketch }
import ./survey { OutOfFuel }
import ./table { Sparse }

// Fills a box with a material, or with air for none. The box includes the two opposite corners,
// which may come in any order.
pub data Edit { from: Position, to: Position, material: Material? }

fn Edit.region(self) -> Region { Region.between(@from, @to) }

// No pieces means that everything would hold, which "can't tell" mustn't be taken for.
pub type Preview = cant_tell | pieces(List<Piece>)

// The edits have to be inside the world, and of its materials.
pub fn answer(cells: Cells, collapse: Collapse, edits: [Edit], budget: Int) -> Preview {
  claim units_done() <= max(budget, 0)

  var fall = Fall<Sparse>(cells.grid), fuel = budget
  if collapse.is_idle() {
    rehearse(cells, edits, edit fall, edit fuel) catch _ { return :cant_tell }
  } else {
    inquire(cells, collapse, edits, edit fall, edit fuel) catch _ { return :cant_tell }
  }

  if fall.is_planned() and fuel >= 0 { :pieces(fall.release()) } else { :cant_tell }
}

// How many units of work a call has done on a preview.
pub spec fn units_done() -> Int {
  Draft.fill.calls.size
    + anchors.units_done()
    + levels.units_done()
    + inquiry.units_done()
    + fall.units_done()
}

// Runs the main stages on a draft of a settled world, so it costs what the edits themselves would.
// It fails unless they get as far as knowing what's loose.
fn rehearse(cells: Cells, edits: [Edit], edit fall: Fall<Sparse>, edit fuel: Int) fails OutOfFuel {
  claim units_done() <= max(old fuel, 0) - max(fuel, 0)

  var draft = Draft(Sketch(cells))
  var anchors = Anchors<Sparse>(cells.grid)
  var levels = Levels<Sparse>(cells.grid)
  for change in edits {
    invariant units_done() <= max(old fuel, 0) - max(fuel, 0)

    region = change.region()
    for n in 0..region.cell_count() {
      invariant units_done() <= max(old fuel, 0) - max(fuel, 0)

      if fuel <= 0 { fail OutOfFuel {} }
      fuel -= 1
      patch = region.patch_to_fill(cells.grid, n)
      if draft.fill(patch.cell, patch.bits, change.material) {
        anchors.add_change(patch.cell, untracked)
      }
    }
  }

  var ledger = Ledger()
  anchors.run(edit draft, edit fuel, edit levels, edit fall, edit ledger)
  levels.run(edit draft, edit fuel, edit fall, edit ledger)
  if not anchors.are_exact() or not levels.are_exact() { fail OutOfFuel {} }
  fall.run(draft, edit fuel, edit ledger)
}

// The same for a world that isn't settled, where only the blocks themselves can be trusted.
fn inquire(cells: Cells, collapse: Collapse, edits: [Edit], edit fall: Fall<Sparse>, edit fuel: Int)
    fails OutOfFuel {
  claim units_done() <= max(old fuel, 0) - max(fuel, 0)

  var inquiry = Inquiry(cells, collapse)
  for change in edits {
    invariant units_done() <= max(old fuel, 0) - max(fuel, 0)

    inquiry.make_edit(change.region(), change.material, edit fuel)
  }

  for piece in inquiry.find_pieces(edit fuel) { fall.add_piece(piece) }
  var ledger = Ledger()
  fall.run(Draft(inquiry.into_sketch()), edit fuel, edit ledger)
}
