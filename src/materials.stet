// How far each material may overhang.

// A position in the list of reaches that the world was made with.
pub type Material = u16

pub const max_materials = 1 << 16

// How many sideways steps a support path may take from a joint with this material on, counting the
// step across that joint. A material is rigid if that's unlimited.
pub type Reach = blocks(u16) | unlimited

// How many columns a support path may still cover, counting the one that it has come to. So a block
// at level 1 can't pass its support sideways, and one at level 0 has none.
pub type Level = Int where 0 <= it <= 1 << 16

// The level of a path once it has crossed a joint between blocks with two reaches.
pub inline fn after_crossing(level: Level, one_reach: u16, other_reach: u16) -> Level {
  require level >= 1
  claim (result >= 1) == (level >= 2 and one_reach >= 1 and other_reach >= 1)
  claim result < level and result <= one_reach and result <= other_reach
  claim result == level - 1 or result == one_reach or result == other_reach

  min(level - 1, Int(min(one_reach, other_reach)))
}

// The longest reach that isn't unlimited. No path has a higher level once it has crossed a joint
// that isn't rigid, so from there on a rigid material might as well have this reach.
pub fn longest_reach(reaches: [Reach]) -> u16 {
  claim every reach in reaches { reach is not :blocks(count) or count <= result }
  claim result == 0 or reaches.has(:blocks(result))

  var longest: u16 = 0
  for reach in reaches {
    if reach is :blocks(count) { longest = max(longest, count) }
  }

  longest
}
