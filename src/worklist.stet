// A set of cells that are waiting to be looked at. A cell is listed once however often it's added.
// They come out a page of 64 at a time, oldest page first, which keeps neighbors together.
import ./grid { Cell, Grid }
import ./ledger { Cause, untracked }
import ./queue { Queue }
import ./table { Dense, Layout, Table }
import ./words

pub type Worklist<L: Layout = Dense> {
  pages: Table<u64, L>,
  queue: Queue<u32> = Queue(),  // Every page that isn't empty is here, and the first one isn't.

  // Why each cell was listed, for the pages that have any that's tracked.
  causes: Map<u32, [Cause; 64]> = Map(),
}

pub fn Worklist.new(grid: Grid) -> Worklist<L> {
  Worklist { pages: Table(Int(grid.cell_count).ceil_div(64), u64(0)) }
}

pub inline fn Worklist.is_empty(self) -> Bool { @queue.is_empty() }

pub inline fn Worklist.has(self, cell: Cell) -> Bool {
  ((@pages.get(cell >> 6) >> (cell & 63)) & 1) == 1
}

pub inline fn Worklist.prefetch(self, cell: Cell) { @pages.prefetch(cell >> 6) }

pub inline fn Worklist.add(edit self, cell: Cell, cause: Cause = untracked) {
  @add_to_page(cell >> 6, u64(1) << (cell & 63), cause)
}

inline fn Worklist.add_to_page(edit self, number: u32, mask: u64, cause: Cause) {
  page = @pages.get(number)
  @pages.set(number, page | mask)
  if page == 0 { @queue.push(number) }
  if cause != untracked { @set_causes(number, mask & ~page, cause) }
}

fn Worklist.set_causes(edit self, number: u32, mask: u64, cause: Cause) {
  if mask == 0 { return }
  edit causes = @causes.get_or_insert_by(number, () => [untracked; 64])
  var rest = mask
  while rest != 0 {
    causes[rest.trailing_zeros()] = cause
    rest &= rest - 1
  }
}

fn Worklist.take_cause(edit self, number: u32, bit: Int) -> Cause {
  edit causes = @causes.get(number) else return untracked
  replace(edit causes[bit], untracked)
}

// Takes out a cell, with the cause that it was first listed for.
pub inline fn Worklist.pop(edit self) -> (Cell, Cause)? {
  number = try @queue.peek()
  page = @pages.get(number)
  cause = if @causes.is_empty() { untracked } else { @take_cause(number, page.trailing_zeros()) }
  @set_page(number, page & (page - 1))
  (number * 64 + u32(page.trailing_zeros()), cause)
}

// Removes some cells of one page, including both ends.
pub inline fn Worklist.remove(edit self, first: Cell, last: Cell) {
  require first >> 6 == last >> 6

  @set_page(first >> 6, @pages.get(first >> 6) & ~words.between(first & 63, last & 63))
}

inline fn Worklist.set_page(edit self, number: u32, page: u64) {
  @pages.set(number, page)
  if page != 0 { return }
  if not @causes.is_empty() { @causes.swap_remove(number) }
  while @queue.peek() is some(first) and @pages.get(first) == 0 { @queue.pop() }
}

// Adds the cell at `first + n` for each bit n of a mask.
pub inline fn Worklist.add_many(edit self, first: Cell, mask: u64, cause: Cause = untracked) {
  low = mask <<% (first & 63)
  if low != 0 { @add_to_page(first >> 6, low, cause) }
  high = mask.rotate_left(first & 63) & ~low
  if high != 0 { @add_to_page((first >> 6) + 1, high, cause) }
}

// How many of the cells that follow one in its page are listed, without a gap.
pub inline fn Worklist.count_following(self, cell: Cell) -> Int {
  (~((@pages.get(cell >> 6) >> (cell & 63)) >> 1)).trailing_zeros()
}
