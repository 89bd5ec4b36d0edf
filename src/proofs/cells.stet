// How the slots, the notes and the patterns together store the blocks.
part of cells

spec fn is_note(tag: Tag) -> Bool { (tag & has_note) != 0 }

spec fn id_in(tag: Tag) -> u32 { tag >> 2 }

spec fn pattern_under(tag: Tag, notes: Notes) -> Pattern? {
  if is_note(tag) { notes.pattern_in(id_in(tag)) } else { id_in(tag) }
}

spec fn shows(blocks: [Voxel], solid: u64, patterns: Patterns, pattern: Pattern) -> Bool {
  blocks.size == 64 and every bit in 0..64 {
    blocks[bit] == if has(solid, bit) { some(patterns.material(pattern, bit)) } else { none }
  }
}

spec fn Cells.spare_holds(self, pattern: Pattern) -> Int {
  @patterns.holds(pattern) - @uses.count_of(pattern)
}

// Whether each pattern has been retained and released just as often as cells took it and left it.
pub spec fn Cells.leaks_nothing(self, earlier: Cells) -> Bool {
  every pattern: Pattern {
    pattern < @reaches.size or @spare_holds(pattern) == earlier.spare_holds(pattern)
  }
}

spec fn copied<T: Exact>(items: [T], from: Int, count: Int) -> [T] {
  require 0 <= from < items.size

  range_list(0, items.size)
    .map(at => if from < at <= from + count { items[from] } else { items[at] })
}

// Whether some cells that follow one are all twins of each other.
pub spec fn Cells.is_followed_by_row(self, cell: Cell, count: Int) -> Bool {
  0 <= count < @slots.size - cell and every other in cell + 1..cell + 1 + count {
    @slots[other] == @slots[cell + 1] and not is_note(@slots[other].tag)
  }
}

// Whether no more than one cell's slot has changed.
pub spec fn Cells.differs_only_at(self, earlier: Cells, cell: Cell) -> Bool {
  @slots.size == earlier.slots.size
    and every other in 0..@slots.size { other == cell or @slots[other] == earlier.slots[other] }
}

proof fn copying_counts(uses: [Pattern], from: Int, count: Int) {
  require 0 <= from, 0 <= count, from + max(count, 1) < uses.size
  require every at in from + 1..from + 1 + count { uses[at] == uses[from + 1] }
  decreases count
  claim every pattern: Pattern {
    copied(uses, from, count).count_of(pattern)
      == uses.count_of(pattern)
        + (if pattern == uses[from] { count } else { 0 })
        - (if pattern == uses[from + 1] { count } else { 0 })
  }

  if count > 0 {
    copying_counts(uses, from, count - 1)
    prove copied(uses, from, count)
      == copied(uses, from, count - 1).with_item_at(from + count, uses[from])
  }
}
