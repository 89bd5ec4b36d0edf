// Finds how well some blocks of a sketch are supported, from the blocks alone. So it's right
// however far behind the main stages are.
//
// It keeps the level that each block has by the paths among the blocks that it has visited, which
// may be too low. To be sure of one, it asks backward from there for more, as far as the joints
// would let that come.
import ./collapse { Collapse }
import ./flood { Flood }
import ./givers { Givers }
import ./grid { Cell, Patch, units_to_pass }
import ./materials { Level }
import ./notes { Note, NoteId, Notes }
import ./sketch { Sketch }
import ./ways { Way, units_for }
import ./words { lowest_run, runs_through }

pub data OutOfFuel {}

// What a survey knows of one cell.
data Marks {
  note: NoteId,
  visited: u64 = 0,
  traced: u64 = 0,  // Those that a finished attempt has asked for any support at all.
}

data Wish { blocks: Patch, need: Level }

// The flood's level is how far a need is below the top. So the least is asked for first, which
// covers any greater need of the same blocks. The wishes are the needs that others came from.
data Attempt { flood: Flood = Flood(), wishes: List<Wish> = [] }

pub type Survey {
  collapse: read Collapse,
  pub sketch: Sketch,
  pub readonly top: Level,  // The level of an anchored block.
  marks: Map<Cell, Marks> = Map(),
  notes: Notes,
  offers: Givers = Givers(),  // Higher levels that visited blocks are about to get.

  // How many of a column's lowest cells have been seen to have no air.
  full_layers: Map<Cell, Int> = Map(),
  pub owed: Size = 0,  // For landing, looking through columns, and joints of many reaches.
}

// The sketch's blocks mustn't be edited from now on.
pub fn Survey.new(collapse: Collapse, take sketch: Sketch) -> Survey {
  longest = sketch.cells.longest_reach
  Survey { collapse, sketch, top: Int(longest) + 1, notes: Notes(longest) }
}

// This has to be called before a cell, or one that touches it, is looked at.
pub inline fn Survey.draw_around(edit self, cell: Cell) {
  @owed += @collapse.draw_around(edit @sketch, cell)
}

// Pays for some units that are about to be done, and for what's owed. This has to be called before
// each turn, so that no more than one turn is ever owed for.
pub inline fn Survey.spend(edit self, edit fuel: Int, units: Size = 1) fails OutOfFuel {
  fuel -= replace(edit @owed, 0) + units
  if fuel < 0 { fail OutOfFuel {} }
}

pub fn Survey.ways_from(edit self, from: Patch) -> List<Way> {
  found = ways.ways_from(@sketch, from)
  @owed += units_for(found)
  found
}

// A cell's marks start out with the blocks that are stacked on the ground.
inline fn Survey.marks_in(edit self, cell: Cell) -> Marks { @marks.get(cell) else @add_marks(cell) }

fn Survey.add_marks(edit self, cell: Cell) -> Marks {
  solid = @sketch.solid(cell)
  anchored = if (solid & 1) != 0 and @is_over_solid_ground(cell) { lowest_run(solid) } else { 0 }
  marks = Marks { note: @notes.add(Note { anchored, flags: 0, pattern: 0 }) }
  @marks[cell] = marks
  marks
}

fn Survey.is_over_solid_ground(edit self, cell: Cell) -> Bool {
  grid = @sketch.cells.grid
  (column, layer) = (grid.column_of(cell), grid.layer_of(cell))
  if layer == 0 { return true }

  edit full = @full_layers.get_or_insert(column, 0)
  at_start = full
  while full < layer and @sketch.solid(grid.cell_in(column, full)) == u64.max_value() { full += 1 }
  @owed += units_to_pass(full - at_start)
  full >= layer
}

// Which of some solid blocks aren't known to have a level.
pub inline fn Survey.under(edit self, patch: Patch, level: Level) -> u64 {
  require level >= 1

  note = @marks_in(patch.cell).note
  patch.bits & ~@notes.above_level(note, patch.bits, level - 1)
}

// Visits those of some solid blocks that are known to be supported, a level at a time.
inline fn Survey.each_level(edit self, patch: Patch, visit: fn(u64, Level)) {
  id = @marks_in(patch.cell).note
  anchored = patch.bits & @notes.at(id).anchored
  if anchored != 0 { visit(anchored, @top) }
  var rest = patch.bits & @notes.at(id).carried()
  while rest != 0 {
    (level, alike) = @notes.lowest_level(id, rest)
    visit(rest & alike, level)
    rest &= ~alike
  }
}

// The levels that some blocks would get by some ways from them, for each of those that leads to a
// block that's known to be supported.
pub fn Survey.levels_by(edit self, from: Patch, ways: [Way]) -> List<(u64, Level)> {
  var found = List<(u64, Level)>()
  top = @top
  for way in ways {
    @each_level(way.to, (bits, level) => {
      passed = way.joint.passes(level, top)
      if passed > 0 { found.push((way.back(from, bits), passed)) }
    })
  }

  found
}

// Lets some whole runs have support from what touches them, now and from now on.
fn Survey.link(edit self, runs: Patch, ways: [Way]) {
  fresh = runs.bits & ~@marks_in(runs.cell).visited
  if fresh == 0 { return }

  @marks[runs.cell].visited |= fresh
  for (bits, level) in @levels_by(runs, ways) { @offer(Patch { ..runs, bits }, level) }
}

inline fn Survey.offer(edit self, patch: Patch, level: Level) {
  bits = @under(patch, level)
  if bits != 0 { @offers.push(Patch { ..patch, bits }, level) }
}

// Visits the runs through some blocks. They get their support at the next `spread`.
pub fn Survey.visit(edit self, patch: Patch) {
  runs = Patch { ..patch, bits: runs_through(patch.bits, @sketch.solid(patch.cell)) }
  if (runs.bits & ~@marks_in(patch.cell).visited) != 0 { @link(runs, @ways_from(runs)) }
}

// Passes support on through the visited blocks, highest first.
pub fn Survey.spread(edit self, edit fuel: Int) fails OutOfFuel {
  claim units_done() <= max(old fuel, 0) - max(fuel, 0)

  loop {
    invariant units_done() <= max(old fuel, 0) - max(fuel, 0)

    giver = @offers.pop() else return
    (offer, level) = (giver.patch(), Level(giver.level))
    bits = runs_through(@under(offer, level), @sketch.solid(offer.cell))
    if bits == 0 { continue }

    @spend(edit fuel)
    @raise(Patch { ..offer, bits }, level)
  }
}

fn Survey.raise(edit self, runs: Patch, level: Level) {
  id = @marks_in(runs.cell).note
  if level == @top {
    @notes.at(id).anchor(runs.bits, 0)
  } else {
    @notes.set_level(id, runs.bits, level)
  }

  for way in @ways_from(runs) {
    passed = way.joint.passes(level, @top)
    if passed > 0 {
      @offer(Patch { ..way.to, bits: way.to.bits & @marks_in(way.to.cell).visited }, passed)
    }
  }
}

// Works until each of some solid blocks is known to have `enough` of a level, or else its level is
// exact. If that's 0, it's then known just where its piece ends.
//
// It makes attempts, which ask for one more than the blocks have, until one has asked everywhere
// that it could. Once a block gets what was asked, its attempt is asking for too little, and so too
// widely. That's only checked each time that the length has doubled, or most of the work might go
// on starting over.
pub fn Survey.trace(edit self, take blocks: List<Patch>, enough: Level, edit fuel: Int)
    fails OutOfFuel {
  claim units_done() <= max(old fuel, 0) - max(fuel, 0)

  for patch in blocks {
    invariant units_done() <= max(old fuel, 0) - max(fuel, 0)

    @retrace(patch, edit fuel)
  }

  @spread(edit fuel)

  var check_at = blocks.size
  loop {
    invariant units_done() <= max(old fuel, 0) - max(fuel, 0)

    @spend(edit fuel, units_to_pass(blocks.size))
    for edit patch in blocks {
      patch.bits = @under(patch, enough) & ~@marks_in(patch.cell).traced
    }

    blocks.retain(patch => patch.bits != 0)
    var attempt = @start_attempt(blocks), length = 0
    var next = attempt.flood.next()
    while next is some(patch) {
      invariant units_done() <= max(old fuel, 0) - max(fuel, 0)

      @spend(edit fuel)
      @ask(patch, edit attempt)
      length += 1
      next = attempt.flood.next()
      if length < check_at or @offers.is_empty() { continue }

      check_at = 2 * length
      @spread(edit fuel)
      @spend(edit fuel, units_to_pass(attempt.wishes.size))
      if attempt.wishes.any(wish => @under(wish.blocks, wish.need) != wish.blocks.bits) { break }
    }

    if next is not none { continue }
    @spread(edit fuel)
    for wish in attempt.wishes {
      if wish.need == 1 { @marks[wish.blocks.cell].traced |= wish.blocks.bits }
    }

    return
  }
}

// How many units of surveying a call has done. Each is a cell.
pub spec fn units_done() -> Int {
  Survey.climb.calls.size + Survey.ask.calls.size + Survey.raise.calls.size
}

// Visits the path that the main stages last knew some blocks to be carried by. If that's still
// there, it's far less to look at than all that's within reach. If it isn't, no harm is done.
fn Survey.retrace(edit self, start: Patch, edit fuel: Int) fails OutOfFuel {
  claim units_done() <= max(old fuel, 0) - max(fuel, 0)

  var next: Patch? = start
  while next is some(patch) and (@under(patch, 1) & ~@marks_in(patch.cell).visited) != 0 {
    invariant units_done() <= max(old fuel, 0) - max(fuel, 0)

    @spend(edit fuel)
    next = @climb(patch)
  }

  @spend(edit fuel, 0)
}

// Visits the runs through some blocks, and returns some that were giving the first its support.
fn Survey.climb(edit self, patch: Patch) -> Patch? {
  @draw_around(patch.cell)
  runs = Patch { ..patch, bits: runs_through(patch.bits, @sketch.solid(patch.cell)) }
  ways = @ways_from(runs)
  @link(runs, ways)

  own = @last_known_level(patch)
  if own == @top { return none }
  for way in ways {
    higher = Patch { ..way.to, bits: @sketch.cells.above_level(way.to.cell, way.to.bits, own) }
    if higher.bits != 0 and way.joint.passes(@last_known_level(higher), @top) >= max(own, 1) {
      return higher
    }
  }

  none
}

// What the main stages have for the lowest of some blocks. It may be out of date.
fn Survey.last_known_level(self, patch: Patch) -> Level {
  (cells, block) = (@sketch.cells, words.lowest_bit(patch.bits))
  if (cells.anchored(patch.cell) & block) != 0 { return @top }
  if (cells.carried(patch.cell) & block) != 0 { cells.lowest_level(patch.cell, block).0 } else { 0 }
}

fn Survey.start_attempt(edit self, blocks: [Patch]) -> Attempt {
  var attempt = Attempt {}
  top = @top
  for patch in blocks {
    attempt.flood.offer(patch.cell, @under(patch, 1), top - 1)
    @each_level(patch, (bits, level) => {
      attempt.flood.offer(patch.cell, bits, top - (level + 1))
      attempt.wishes.push(Wish { blocks: Patch { ..patch, bits }, need: level + 1 })
    })
  }

  attempt
}

// Passes a need on from the runs through some blocks.
fn Survey.ask(edit self, patch: Patch, edit attempt: Attempt) {
  @draw_around(patch.cell)
  (runs, need) = (attempt.flood.reach(patch, @sketch.solid(patch.cell)), @top - attempt.flood.level)
  ways = @ways_from(runs)
  @link(runs, ways)
  if need == 1 { attempt.wishes.push(Wish { blocks: runs, need }) }
  for way in ways {
    // If these blocks are loose, their piece has any others that touch them, whatever the joint.
    joined = if need == 1 { @under(way.to, 1) } else { 0 }
    attempt.flood.offer(way.to.cell, joined, @top - 1)

    // A block that already has enough may have more than is known, unless it's anchored.
    if way.joint.needs(need, @top) is some(more) {
      attempt.flood.offer(way.to.cell, @under(way.to, @top) & ~joined, @top - more)
    }
  }
}
