// A value for each page of cells, which is blank until it's set.

// It's part of a table's type, since testing it at each use would slow the world's floods.
pub trait Layout: Plain { const is_sparse: Bool }

// A world's tables have a place for every page, which is fastest.
pub data Dense {}

pub Dense is Layout { is_sparse = false }

// A preview's only have room for the pages that it uses, so they're no larger in a larger world.
pub data Sparse {}

pub Sparse is Layout { is_sparse = true }

pub type Table<T: Plain, L: Layout> { blank: T, dense: List<T>, sparse: Map<u32, T> = Map() }

pub fn Table.new(size: Size, blank: T) -> Table<T, L> {
  Table { blank, dense: List.filled(if L.is_sparse { 0 } else { size }, blank) }
}

pub inline fn Table.get(self, page: u32) -> T {
  if L.is_sparse { @sparse.get(page) else @blank } else { @dense[page] }
}

pub inline fn Table.set(edit self, page: u32, value: T) {
  if L.is_sparse { @sparse[page] = value } else { @dense[page] = value }
}

pub inline fn Table.prefetch(self, page: Int) { @dense.prefetch(page) }
