// Which blocks are marked as anchored, and which of those were rigid when they were marked. The
// second plane lets a search of the marks ignore whatever has been edited since.
import ./bits { Span }
import ./layout { Column, Layout }
import ./planes { Planes }

const anchored_plane = 0
const rigid_plane = 1

pub type Marks { planes: Planes }

pub fn Marks.new(layout: Layout) -> Marks { Marks { planes: Planes(layout, 2) } }

pub inline fn Marks.anchored(self, column: Column) -> [u64] {
  @planes.column(column, anchored_plane)
}

pub inline fn Marks.rigid(self, column: Column) -> [u64] { @planes.column(column, rigid_plane) }

pub inline fn Marks.prefetch(self, column: Column, word: Int) { @planes.prefetch(column, word) }

// Marks a span, given the column's rigid bits. A block that's already marked stays as it is, since
// other marks may depend on its having been rigid.
pub fn Marks.add(edit self, column: Column, heights: Span, rigid: [u64]) {
  for word in heights.first_word()..heights.end_word() {
    added = heights.mask(word) & ~@planes.word(column, anchored_plane, word)
    @planes.word(column, anchored_plane, word) |= added
    @planes.word(column, rigid_plane, word) |= added & rigid[word]
  }
}

pub fn Marks.remove(edit self, column: Column, heights: Span) {
  bits.fill(edit @planes.column(column, anchored_plane), heights, false)
  bits.fill(edit @planes.column(column, rigid_plane), heights, false)
}

// The lowest height within a span at which two columns both have a rigid mark.
pub inline fn Marks.lowest_joint(self, one: Column, other: Column, heights: Span) -> Int? {
  bits.find(heights, word => {
    @planes.word(one, rigid_plane, word) & @planes.word(other, rigid_plane, word)
  })
}
