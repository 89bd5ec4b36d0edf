// A set of cells that are waiting to be looked at. A cell is listed once however often it's added.
// They come out a page of 64 at a time, oldest page first, which keeps neighbors together.
import ./grid { Cell, Grid }
import ./queue { Queue }

pub type Worklist {
  pages: List<u64>,
  queue: Queue<u32> = Queue(),  // The pages that aren't empty.
}

pub fn Worklist.new(grid: Grid) -> Worklist {
  Worklist { pages: List.filled(Int(grid.cell_count).ceil_div(64), u64(0)) }
}

pub inline fn Worklist.is_empty(self) -> Bool { @queue.is_empty() }

pub inline fn Worklist.has(self, cell: Cell) -> Bool {
  ((@pages[cell >> 6] >> (cell & 63)) & 1) == 1
}

pub inline fn Worklist.add(edit self, cell: Cell) {
  page = @pages[cell >> 6]
  @pages[cell >> 6] = page | (u64(1) << (cell & 63))
  if page == 0 { @queue.push(cell >> 6) }
}

pub inline fn Worklist.pop(edit self) -> Cell? {
  number = try @queue.peek()
  page = @pages[number]
  rest = page & (page - 1)
  @pages[number] = rest
  if rest == 0 { @queue.pop() }
  number * 64 + u32(page.trailing_zeros())
}
