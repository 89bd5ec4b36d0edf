// Finds the runs near some changes that have no permitted support path. A stack holds together
// both up and down, so a run is supported or loose as a whole.
//
// The first flood goes outward from the changes, and stops at anchored runs. It covers the
// suspects, whose support could have come by way of a change, and around those the runs that could
// still carry support to a suspect. The second flood goes back inward from the anchored runs that
// the first one met. The suspects that it misses are loose.
import ./bits { Span, span }
import ./blocks { Blocks, Steps, unlimited }
import ./layout { Column, Layout, Strip }
import ./marks { Marks }
import ./planes { prefetch_distance }
import ./runs { RunId, RunTable }

const unreached: Steps = -unlimited

pub data Finding {
  is_anchored: Bool,

  // For a suspect, the most steps that a path from a change has left here. For any other run, minus
  // the number of steps to the nearest suspect.
  suspicion: Steps = unreached,
  support: Steps = unreached,  // The most steps that a path from the ground has left here.
  piece: u32? = none,  // For a loose run, the piece that it has been put in, until it's moved.
}

pub fn Finding.is_loose(self) -> Bool { @suspicion >= 0 and @support < 0 }

// How many steps a path has left once it has crossed a joint. Below zero, it isn't permitted.
fn after_crossing(steps_left: Steps, joint: Steps) -> Steps {
  require steps_left > unreached, joint >= 0
  claim (result >= 0) == (steps_left >= 1 and joint >= 1)
  claim (result == unlimited) == (steps_left == unlimited and joint == unlimited)
  claim result == unlimited or (result < steps_left and result < joint)
  claim result >= steps_left - 1 or result == joint - 1

  least = min(steps_left, joint)
  if least == unlimited { unlimited } else { least - 1 }
}

pub type Survey {
  layout: Layout,
  pub table: RunTable<Finding>,
  changes: List<Strip> = [],
  seeded: Size = 0,  // How many of the changes the first flood has been started from.
  outward: Deque<RunId> = Deque(),
  inward: Deque<RunId> = Deque(),
}

pub fn Survey.new(layout: Layout) -> Survey { Survey { layout, table: RunTable(layout) } }

pub fn Survey.add_change(edit self, change: Strip) { @changes.push(change) }

pub fn Survey.has_changes(self) -> Bool { not @changes.is_empty() }

// Forgets what was found, and keeps the changes.
pub fn Survey.start_over(edit self) {
  require @is_complete()

  @seeded = 0
  @table.clear()
}

pub fn Survey.clear(edit self) {
  @start_over()
  @changes.clear()
}

pub fn Survey.is_complete(self) -> Bool {
  @seeded == @changes.size and @outward.is_empty() and @inward.is_empty()
}

// Does one unit of work. The marks have to be exact as of the survey's start.
pub fn Survey.advance(edit self, blocks: Blocks, marks: Marks) {
  if @seeded < @changes.size {
    @seed(blocks, marks, @changes[@seeded])
    @seeded += 1
  } else if @outward.pop_front() is some(id) {
    if @outward.get(prefetch_distance) is some(later) { @prefetch_around(blocks, marks, later) }
    @flood_outward(blocks, marks, id)
  } else if @inward.pop_front() is some(id) {
    @flood_inward(blocks, id)
  }
}

fn Survey.seed(edit self, blocks: Blocks, marks: Marks, change: Strip) {
  (low, high) = (Int(change.heights.low), Int(change.heights.high))
  @suspect(blocks, marks, change.column, span(max(low - 1, 0), min(high + 1, @layout.height)))
  for column in @layout.neighbors(change.column) { @suspect(blocks, marks, column, change.heights) }
}

inline fn Survey.suspect(edit self, blocks: Blocks, marks: Marks, column: Column, heights: Span) {
  // Most changes have nothing but air and anchored blocks around them.
  if bits.find(heights, word => blocks.solid(column)[word] & ~marks.anchored(column)[word])
      is none {
    return
  }

  @load(blocks, marks, column)
  (start, end) = @table.ids_touching(column, heights)
  for id in start..end {
    edit finding = @table.runs[id].state
    if not finding.is_anchored and finding.suspicion < unlimited {
      finding.suspicion = unlimited
      @outward.push_back(RunId(id))
    }
  }
}

inline fn Survey.load(edit self, blocks: Blocks, marks: Marks, column: Column) {
  @table.load(column, blocks.solid(column), heights => {
    Finding { is_anchored: bits.has(marks.anchored(column), heights.low) }
  })
}

inline fn Survey.prefetch_around(self, blocks: Blocks, marks: Marks, id: RunId) {
  run = @table.runs[id]
  for column in @layout.neighbors(run.column) {
    if @table.has(column) { continue }
    blocks.prefetch(column, run.heights.first_word())
    marks.prefetch(column, run.heights.first_word())
  }
}

fn Survey.flood_outward(edit self, blocks: Blocks, marks: Marks, id: RunId) {
  from = @table.runs[id]
  at_best = after_crossing(from.state.suspicion, unlimited)
  for column in @layout.neighbors(from.column) {
    @load(blocks, marks, column)
    (start, end) = @table.ids_touching(column, from.heights)
    for other in start..end {
      to = @table.runs[other]
      if to.state.suspicion >= at_best { continue }

      joint = blocks.strongest_joint(from.column, column, from.heights.overlap(to.heights))
      if to.state.is_anchored {
        @offer_support(id, after_crossing(unlimited, joint))
        continue
      }

      // Past the suspects, a joint matters if a path could cross it and still get to one of them.
      suspicion = after_crossing(from.state.suspicion, joint)
      if suspicion >= -joint and suspicion > to.state.suspicion {
        @table.runs[other].state.suspicion = suspicion
        @outward.push_back(RunId(other))
      }
    }
  }
}

fn Survey.flood_inward(edit self, blocks: Blocks, id: RunId) {
  from = @table.runs[id]
  at_best = after_crossing(from.state.support, unlimited)
  for column in @layout.neighbors(from.column) {
    (start, end) = @table.ids_touching(column, from.heights)
    for other in start..end {
      to = @table.runs[other]
      if to.state.suspicion == unreached or to.state.support >= at_best { continue }

      joint = blocks.strongest_joint(from.column, column, from.heights.overlap(to.heights))
      @offer_support(RunId(other), after_crossing(from.state.support, joint))
    }
  }
}

inline fn Survey.offer_support(edit self, id: RunId, steps_left: Steps) {
  edit finding = @table.runs[id].state
  if steps_left >= 0 and steps_left > finding.support {
    finding.support = steps_left
    if steps_left > 0 { @inward.push_back(id) }
  }
}
