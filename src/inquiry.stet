// Finds the pieces that some edits would leave loose, in a world whose support may be out of date.
//
// A block that's new, or has a new material, is a *suspect*. So is any other that may have relied
// on a changed block. To find those, the support that came into the changed blocks is followed on
// through the world as it was, until it gets to blocks that have as much without them. So an edit
// costs about as much as the levels that it changes, once those around it have been traced.
import ./cells { Cells }
import ./collapse { Collapse }
import ./flood { Flood }
import ./grid { Cell, Patch, units_to_pass }
import ./materials { Level, Material }
import ./regions { Region }
import ./sketch { Sketch }
import ./survey { OutOfFuel, Survey }
import ./ways { Way, units_for, ways_from }
import ./words

pub type Inquiry {
  collapse: read Collapse,
  before: Sketch,
  after: Survey,
  changed: Map<Cell, u64> = Map(),
  suspects: List<Patch> = [],
}

pub fn Inquiry.new(cells: Cells, collapse: Collapse) -> Inquiry {
  Inquiry { collapse, before: Sketch(cells), after: Survey(collapse, Sketch(cells)) }
}

// Fills a box with a material, or with air for none.
pub fn Inquiry.make_edit(edit self, region: Region, material: Material?, edit fuel: Int)
    fails OutOfFuel {
  claim units_done() <= max(old fuel, 0) - max(fuel, 0)

  for n in 0..region.cell_count() {
    invariant units_done() <= max(old fuel, 0) - max(fuel, 0)

    @after.spend(edit fuel)
    @fill(region.patch_to_fill(@before.cells.grid, n), material)
  }
}

fn Inquiry.fill(edit self, patch: Patch, material: Material?) {
  @draw_around(patch.cell)
  bits = @after.sketch.fill(patch.cell, patch.bits, material)
  if bits != 0 { @changed.get_or_insert(patch.cell, 0) |= bits }
}

fn Inquiry.draw_around(edit self, cell: Cell) {
  @after.draw_around(cell)
  @after.owed += @collapse.draw_around(edit @before, cell)
}

// Once the edits have been made, returns whole pieces. They have all of the suspects that are
// loose.
pub fn Inquiry.find_pieces(edit self, edit fuel: Int) -> List<List<Patch>> fails OutOfFuel {
  claim units_done() <= max(old fuel, 0) - max(fuel, 0)

  var replaced = List<Patch>(), around = List<Patch>()
  for cell, bits in copy @changed {
    invariant units_done() <= max(old fuel, 0) - max(fuel, 0)

    @suspect(Patch { cell, bits })
    patch = Patch { cell, bits: bits & @before.solid(cell) }
    if patch.bits == 0 { continue }

    @after.spend(edit fuel)
    replaced.push(patch)
    @add_touching(patch, edit around)
  }

  @after.trace(around, @after.top, edit fuel)
  @follow(replaced, edit fuel)
  @after.trace(@suspects, 1, edit fuel)
  @gather(edit fuel)
}

// How many units of an inquiry a call has done. Each is a cell.
pub spec fn units_done() -> Int {
  Inquiry.fill.calls.size
    + Inquiry.add_touching.calls.size
    + Inquiry.enter.calls.size
    + Inquiry.pass_on.calls.size
    + Inquiry.join.calls.size
    + survey.units_done()
}

fn Inquiry.suspect(edit self, patch: Patch) {
  bits = patch.bits & @after.sketch.solid(patch.cell)
  if bits != 0 { @suspects.push(Patch { ..patch, bits }) }
}

fn Inquiry.former_ways_from(edit self, from: Patch) -> List<Way> {
  found = ways_from(@before, from)
  @after.owed += units_for(found)
  found
}

// Lists the unchanged blocks that some changed ones touched.
fn Inquiry.add_touching(edit self, patch: Patch, edit touching: List<Patch>) {
  for way in @former_ways_from(patch) {
    bits = way.to.bits & ~@changed_in(way.to.cell)
    if bits != 0 { touching.push(Patch { ..way.to, bits }) }
  }
}

inline fn Inquiry.changed_in(self, cell: Cell) -> u64 { @changed.get(cell) else 0 }

// Suspects whatever may have relied on the blocks that have been dug or replaced. The levels of the
// blocks that touched them have to be exact.
fn Inquiry.follow(edit self, replaced: [Patch], edit fuel: Int) fails OutOfFuel {
  claim units_done() <= max(old fuel, 0) - max(fuel, 0)

  var flood = Flood()
  for patch in replaced {
    invariant units_done() <= max(old fuel, 0) - max(fuel, 0)

    @after.spend(edit fuel)
    @enter(patch, edit flood)
  }

  while flood.next() is some(patch) {
    invariant units_done() <= max(old fuel, 0) - max(fuel, 0)

    @after.spend(edit fuel)
    @draw_around(patch.cell)
    @after.visit(patch)
    @after.spread(edit fuel)
    @pass_on(patch, edit flood)
  }
}

// Offers some changed blocks the support that they had from the ground and from around them.
fn Inquiry.enter(edit self, patch: Patch, edit flood: Flood) {
  if @before.cells.grid.touches_ground(patch.cell, patch.bits) {
    flood.offer(patch.cell, 1, @after.top)
  }

  for (bits, level) in @after.levels_by(patch, @former_ways_from(patch)) {
    flood.offer(patch.cell, bits, level)
  }
}

fn Inquiry.pass_on(edit self, patch: Patch, edit flood: Flood) {
  solid = Patch { ..patch, bits: @before.solid(patch.cell) }
  from = flood.reach(patch, @at_risk(solid, flood.level))
  if from.bits == 0 { return }

  @suspect(from)
  for way in @former_ways_from(from) {
    level = way.joint.passes(flood.level, @after.top)
    if level > 0 { flood.offer(way.to.cell, @at_risk(way.to, level), level) }
  }
}

// Which of some blocks of the world as it was aren't known to have some level still.
inline fn Inquiry.at_risk(edit self, patch: Patch, level: Level) -> u64 {
  (patch.bits & @changed_in(patch.cell)) | @after.under(patch, level)
}

// Floods each piece that has a suspect. The suspects have to have been traced.
fn Inquiry.gather(edit self, edit fuel: Int) -> List<List<Patch>> fails OutOfFuel {
  claim units_done() <= max(old fuel, 0) - max(fuel, 0)

  var pieces = List<List<Patch>>(), flood = Flood()
  @after.spend(edit fuel, units_to_pass(@suspects.size))
  for suspect in @suspects.take() {
    invariant units_done() <= max(old fuel, 0) - max(fuel, 0)

    var rest = @after.under(suspect, 1)
    while rest != 0 {
      var piece = List<Patch>()
      flood.offer(suspect.cell, words.lowest_bit(rest), 0)
      while flood.next() is some(patch) {
        invariant units_done() <= max(old fuel, 0) - max(fuel, 0)

        @after.spend(edit fuel)
        piece.push(@join(patch, edit flood))
      }

      if not piece.is_empty() { pieces.push(piece) }
      rest &= ~words.lowest_run(rest)
    }
  }

  @after.spend(edit fuel, units_to_pass(pieces.sum(piece => piece.size)))  // To hand them over.
  pieces
}

// Takes the runs through some loose blocks, and offers the loose blocks that touch them.
fn Inquiry.join(edit self, patch: Patch, edit flood: Flood) -> Patch {
  runs = flood.reach(patch, @after.sketch.solid(patch.cell))
  for way in @after.ways_from(runs) { flood.offer(way.to.cell, @after.under(way.to, 1), 0) }

  runs
}

// Hands over the world as the edits would leave it.
pub fn Inquiry.into_sketch(take self) -> Sketch { take @after.sketch }
