// The ways that support can go from some blocks to those that touch them.
import ./grid { Cell, Patch }
import ./materials { Level, after_crossing }
import ./sketch { Sketch }
import ./words { next_to, runs_through }

// How two blocks touch. A joint that isn't rigid has the reach of its weaker block.
pub type Joint = stacked | rigid | limited(u16)

// The level that a path has after a joint. An anchored block is at the `top` level.
pub inline fn Joint.passes(self, level: Level, top: Level) -> Level {
  require 1 <= level <= top

  match self {
    :stacked => level
    :rigid => if level == top { top } else { level - 1 }
    :limited(reach) => after_crossing(level, reach, reach)
  }
}

// The least level that a path needs before a joint, to have some level after it.
pub inline fn Joint.needs(self, level: Level, top: Level) -> Level? {
  require 1 <= level <= top
  claim if self is not :limited(reach) or reach < top {
    every before in 1..=top {
      (@passes(before, top) >= level) == (result is some(least) and before >= least)
    }
  }

  match self {
    :stacked => level
    :rigid => min(level + 1, top)
    :limited(reach) => if level <= reach { level + 1 } else { none }
  }
}

// Some blocks that touch others in the same way. They're mixed if that joint is only their
// strongest.
pub data Way { to: Patch, joint: Joint, is_mixed: Bool }

// The blocks that some of a way's own blocks touch, in the patch that it's from.
pub inline fn Way.back(self, from: Patch, bits: u64) -> u64 {
  if @joint is not :stacked { return bits }
  from.bits & if @to.cell == from.cell { next_to(bits) } else { bits.reverse_bits() }
}

// All of the ways from some solid blocks. A path may go up or down to the best place to cross, so
// joints that are stacked all count as the strongest of them.
pub fn ways_from(sketch: Sketch, from: Patch) -> List<Way> {
  (grid, cell) = (sketch.cells.grid, from.cell)
  var ways = List<Way>()
  ways.reserve(6)
  add(edit ways, cell, next_to(from.bits) & ~from.bits & sketch.solid(cell), :stacked)
  grid.each_end(cell, from.bits, (other, end) => {
    add(edit ways, other, end & sketch.solid(other), :stacked)
  })

  own_rigid = sketch.rigid(cell)
  grid.each_beside(cell, other => {
    var rest = from.bits & sketch.solid(other)
    if (rest & own_rigid) != 0 {
      rigid = runs_through(own_rigid & sketch.rigid(other), rest)
      add(edit ways, other, rigid, :rigid)
      rest &= ~rigid
    }

    while rest != 0 {
      (reach, best) = sketch.strongest(cell, other, rest)
      runs = runs_through(best, rest)
      add(edit ways, other, runs, :limited(reach), is_mixed: best != runs)
      rest &= ~runs
    }
  })

  ways
}

// What some ways cost beyond their turn's own unit. Joints of one reach never make more than seven.
pub inline fn units_for(ways: [Way]) -> Size {
  (max(ways.size - 7, 0) + ways.count(way => way.is_mixed)) / 3
}

inline fn add(edit ways: List<Way>, cell: Cell, bits: u64, joint: Joint, is_mixed: Bool = false) {
  if bits != 0 { ways.push(Way { to: Patch { cell, bits }, joint, is_mixed }) }
}
