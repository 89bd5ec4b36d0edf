// A value for each page of cells, which is blank until it's set.
import hint

// A world's tables have a place for every page, which is fastest. A preview's tables only have room
// for the pages that it uses, so that making one takes no longer in a larger world.
pub type Table<T: Plain> { blank: T, dense: List<T> = [], sparse: Map<u32, T> = Map() }

pub fn Table.dense(size: Size, blank: T) -> Table<T> {
  Table { blank, dense: List.filled(size, blank) }
}

pub fn Table.sparse(blank: T) -> Table<T> { Table { blank } }

// The test of the size stands in for the guard that a list's index would need anyway.
pub inline fn Table.get(self, page: u32) -> T {
  if page < @dense.size { return @dense[page] }
  hint.cold_path()
  @get_sparse(page)
}

pub inline fn Table.set(edit self, page: u32, value: T) {
  if page < @dense.size {
    @dense[page] = value
  } else {
    hint.cold_path()
    @set_sparse(page, value)
  }
}

pub inline fn Table.prefetch(self, page: Int) { @dense.prefetch(page) }

fn Table.get_sparse(self, page: u32) -> T { @sparse.get(page) else @blank }

fn Table.set_sparse(edit self, page: u32, value: T) { @sparse[page] = value }
