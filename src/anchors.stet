// Keeps track of the anchored blocks: those with a path to the ground whose sideways steps are all
// between rigid blocks. No reach limits such a path, so the search for overhangs can stop at them.
//
// The marks lag behind the world, and catch up one changed column at a time. They're exact once no
// changes are left. Between races, every mark is joined to the ground through other marks. Only
// this module changes them, so an edit to the world never disturbs work that's under way here.
import ./bits { Span, span }
import ./blocks { Blocks }
import ./changes { Changes }
import ./layout { Column, Layout, Strip }
import ./marks { Marks }
import ./planes { prefetch_distance }
import ./race { Race }

pub type Anchors {
  layout: Layout,
  pub readonly marks: Marks,
  race: Race,
  spreading: Deque<Strip> = Deque(),  // Newly marked runs, whose neighbors may be anchored by them.
}

pub fn Anchors.new(layout: Layout) -> Anchors {
  Anchors { layout, marks: Marks(layout), race: Race(layout) }
}

pub fn Anchors.is_exact(self, changes: Changes) -> Bool {
  changes.is_empty() and @race.is_over() and @spreading.is_empty()
}

// Does one unit of work. If that finishes with a change, it's taken off the list and returned.
pub fn Anchors.advance(edit self, blocks: Blocks, edit changes: Changes) -> Strip? {
  if not @race.is_over() {
    @race.advance(edit @marks)
    return none
  }

  if @spreading.pop_front() is some(run) {
    if @spreading.get(prefetch_distance) is some(later) { @prefetch_around(blocks, later) }
    @spread(blocks, run)
    return none
  }

  change = try changes.oldest()
  if @next_cut(blocks, change) is some(cut) {
    @race.start(edit @marks, cut)
    return none
  }

  @mark_changed_runs(blocks, change)
  changes.remove_oldest()
  change
}

// The lowest stretch of marks whose blocks are gone, or have gained or lost their rigidity.
fn Anchors.next_cut(self, blocks: Blocks, change: Strip) -> Strip? {
  column = change.column
  for word in change.heights.first_word()..change.heights.end_word() {
    differs =
      ~blocks.solid(column)[word] | (blocks.rigid(column)[word] ^ @marks.rigid(column)[word])
    stale = @marks.anchored(column)[word] & differs
    if stale != 0 {
      run = bits.run_around([stale], stale.trailing_zeros())
      return Strip { column, heights: span(word * 64 + run.low, word * 64 + run.high) }
    }
  }

  none
}

fn Anchors.mark_changed_runs(edit self, blocks: Blocks, change: Strip) {
  column = change.column
  solid = blocks.solid(column)
  var rest = change.heights
  while bits.find(rest, word => solid[word] & ~@marks.anchored(column)[word]) is some(y) {
    run = bits.run_around(solid, y)
    if @is_held(blocks, column, run) { @mark(blocks, column, run) }
    rest.low = run.high
  }
}

// Whether a run stands on the ground, includes a marked block, or has a rigid joint with one.
fn Anchors.is_held(self, blocks: Blocks, column: Column, run: Span) -> Bool {
  if run.low == 0 { return true }

  [west, east, north, south] = @layout.neighbors(column)
  holding = bits.find(run, word => {
    beside = @marks.rigid(west)[word]
      | @marks.rigid(east)[word]
      | @marks.rigid(north)[word]
      | @marks.rigid(south)[word]
    @marks.anchored(column)[word] | (blocks.rigid(column)[word] & beside)
  })

  holding is not none
}

fn Anchors.mark(edit self, blocks: Blocks, column: Column, run: Span) {
  @marks.add(column, run, blocks.rigid(column))
  @spreading.push_back(Strip { column, heights: run })
}

inline fn Anchors.prefetch_around(self, blocks: Blocks, run: Strip) {
  for column in @layout.neighbors(run.column) {
    blocks.prefetch(column, run.heights.first_word())
    @marks.prefetch(column, run.heights.first_word())
  }
}

// Marks each unmarked run that has a rigid joint with this one.
fn Anchors.spread(edit self, blocks: Blocks, from: Strip) {
  for column in @layout.neighbors(from.column) {
    var rest = from.heights
    while @unmarked_joint(blocks, from.column, column, rest) is some(y) {
      run = bits.run_around(blocks.solid(column), y)
      @mark(blocks, column, run)
      rest.low = run.high
    }
  }
}

inline fn Anchors.unmarked_joint(
  self,
  blocks: Blocks,
  from: Column,
  to: Column,
  heights: Span,
) -> Int? {
  bits.find(
    heights,
    word => @marks.rigid(from)[word] & blocks.rigid(to)[word] & ~@marks.anchored(to)[word],
  )
}
