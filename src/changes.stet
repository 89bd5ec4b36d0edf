// Keeps account of the blocks that a frame has edited, and sorts them into sites. A site is all of
// the changes that meet, so it's the same however the edits were split up or ordered.
import graph { UnionFind }
import ./grid { Cell, Grid, Row }
import ./words { lowest_run, next_to }

// How many rows are kept from each end of a frame that has too many.
const rows_at_each_end = 4096

// Sites of up to so many cells are bundled if they're at one height, and this many blocks apart.
const little_site = 16
const bundle_distance = 4

// Some blocks, and how many changes had been listed before the first of them.
data Change { row: Row, order: Int }

pub type Changes {
  pub readonly grid: Grid,
  list: List<Change> = [],
  listed: Int = 0,

  // Loading a map may make any number of scattered changes. If they come to more rows than this,
  // only the first and the last are kept. So the list is about a byte for each cell of a large
  // world.
  most: Size,
  is_too_many: Bool = false,
}

pub fn Changes.new(grid: Grid) -> Changes { Changes { grid, most: usual_most(grid) } }

inline fn usual_most(grid: Grid) -> Size { max(Int(grid.cell_count) / 64, 1 << 15) }

// Until the next call, keeps all of a frame's changes if they come to no more than some number of
// rows.
pub inline fn Changes.keep_at_least(edit self, rows: Int) {
  @most = max(usual_most(@grid), min(rows, Int(@grid.cell_count)))
}

pub inline fn Changes.add(edit self, row: Row) {
  if edit @list.last() is some(last) {
    if last.row.first == row.first and last.row.last == row.last {
      last.row.bits |= row.bits
      return
    }

    if last.row.bits == row.bits and Int(last.row.last) + 1 == row.first {
      last.row = Row { ..row, first: last.row.first }
      return
    }
  }

  if @list.size >= 2 * @most { @shorten() }
  @list.push(Change { row, order: @listed })
  @listed += 1
}

fn Changes.shorten(edit self) {
  if not @is_too_many {
    @list = by_cell(@list.take())
    if @list.size <= @most { return }

    @is_too_many = true
    @list.sort_by_int(change => change.order)
  }

  keep_the_ends(edit @list, @most)
}

fn keep_the_ends(edit changes: List<Change>, most: Size) {
  kept = min(rows_at_each_end, most / 2)
  changes.remove_range(kept, changes.size - kept)
}

pub inline fn Changes.clear(edit self) {
  @list.clear()
  @listed = 0
  @is_too_many = false
}

pub fn Changes.count_cells(edit self) -> Int {
  if @is_too_many { @shorten() }
  by_cell(@list).sum(change => change.row.length())
}

// Hands over the sites, in the order that their cells were first changed. Each has its lowest layer
// first.
pub fn Changes.take_sites(edit self) -> List<List<Row>> {
  if @list.is_empty() { return [] }
  if @is_too_many { @shorten() }
  var changes = split_into_runs(by_cell(@list.take()))
  @clear()
  if changes.size > 2 * @most {
    changes.sort_by_int(change => change.order)
    keep_the_ends(edit changes, @most)
    changes.sort_by_int(change => change.row.first)
  }

  var joined = UnionFind(), sites = Map<Size, (Int, List<Row>)>()
  each_pair_within(@grid, changes, 1, (one, other) => { _ = joined.union(one, other) })
  for n, change in changes {
    edit site = sites.get_or_insert(joined.find(n), (change.order, []))
    site.0 = min(site.0, change.order)
    site.1.push(change.row)
  }

  sites.values().sorted_by(site => site.0).map(site => site.1)
}

// Lists each cell of some changes once, in order.
fn by_cell(take changes: List<Change>) -> List<Change> {
  changes.sort_by_int(change => change.row.first)
  var stretches = List<Change>(), open = List<Change>(), next = 0, first: Cell = 0
  while next < changes.size or not open.is_empty() {
    if open.is_empty() { first = changes[next].row.first }
    while changes.get(next) is some(change) and change.row.first == first {
      open.push(change)
      next += 1
    }

    // A stretch goes on until a change starts or ends.
    var last = (changes.get(next)?.row.first else Cell.max_value()) - 1
    var bits: u64 = 0, order = Int.max_value()
    for change in open {
      last = min(last, change.row.last)
      bits |= change.row.bits
      order = min(order, change.order)
    }

    if edit stretches.last() is some(before)
        and before.row.last + 1 == first
        and before.row.bits == bits {
      before = Change { row: Row { ..before.row, last }, order: min(before.order, order) }
    } else {
      stretches.push(Change { row: Row { first, last, bits }, order })
    }

    open.retain(change => change.row.last > last)
    first = last + 1
  }

  stretches
}

// Changes that are one over the other may have nothing to do with each other.
fn split_into_runs(changes: [Change]) -> List<Change> {
  var runs = List<Change>()
  for change in changes {
    var rest = change.row.bits
    while rest != 0 {
      runs.push(Change { ..change, row: Row { ..change.row, bits: lowest_run(rest) } })
      rest &= ~lowest_run(rest)
    }
  }

  runs
}

// Puts little sites that are near each other together, up to some number of cells. Otherwise a cut
// through a grate would get a turn for each bar, at the cost of the rest of its frame.
pub fn bundle(grid: Grid, take sites: List<List<Row>>, most_cells: Int) -> List<List<Row>> {
  var little = List<Change>()
  for order, site in sites {
    if cell_count(site) <= little_site { little.append(site.map(row => Change { row, order })) }
  }

  little.sort_by_int(change => change.row.first)
  var near = UnionFind()
  each_pair_within(grid, little, bundle_distance, (one, other) => {
    _ = near.union(little[one].order, little[other].order)
  })

  // For each group of sites, its latest bundle and the cells in that.
  var bundles = List<List<Row>>(), latest = Map<Size, (Size, Int)>()
  for order, site in sites {
    edit open = latest.get_or_insert(near.find(order), (bundles.size, 0))
    if open.1 + cell_count(site) > most_cells { open = (bundles.size, 0) }
    if open.0 == bundles.size { bundles.push([]) }
    bundles[open.0].extend(site)
    open.1 += cell_count(site)
  }

  bundles
}

pub fn cell_count(rows: [Row]) -> Int { rows.sum(row => row.length()) }

// Visits the pairs of changes whose heights meet, and that are no further apart than some distance
// along x or z. They have to be in order of their first cells.
fn each_pair_within(grid: Grid, changes: [Change], distance: Int, visit: fn(Size, Size)) {
  for layers in 0..=1 {
    for rows in -distance * layers..=distance {
      offset = layers * grid.layer_size + rows * (grid.width + 1)
      var start: Size = 0
      for n, change in changes {
        Row { first, last, bits } = change.row
        (low, high) = (first + offset - distance, last + offset + distance)
        near = if layers == 0 { bits | next_to(bits) } else { bits >> 63 }
        if near == 0 { continue }
        while changes.get(start) is some(other) and other.row.last < low { start += 1 }
        for at in start..changes.size {
          other = changes[at].row
          if other.first > high { break }
          if other.last >= low and (other.bits & near) != 0 { visit(n, at) }
        }
      }
    }
  }
}
