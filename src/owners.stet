// Which blocks a flood has come to, and who got to each. It takes room only near those blocks.
import ./grid { Cell, Grid, Row }
import ./growth { skip_middle_sizes }
import ./table { Dense, Layout, Table }
import ./terrain { Terrain }

pub type Owner = u32

// One owner's blocks in one cell. Any others of that cell follow from `next`, up to a zero.
// Emptied shares stay at the end of their cell's list, so `next` mustn't be copied to another cell.
data Share { bits: u64, owner: Owner, next: u32 }

const no_share = Share { bits: 0, owner: 0, next: 0 }
const page_size = 16

// A table that has grown past this many shares gives its memory back when it's cleared.
const kept_shares = 1 << 15

pub type Owners<L: Layout = Dense> {
  // Where the first shares of each page of cells start. The shares begin with a page that stays
  // empty, for the pages that have no place of their own.
  starts: Table<u32, L>,
  shares: List<Share>,
  pages: List<u32> = [],  // The pages that have a place.
}

pub fn Owners.new(grid: Grid) -> Owners<L> {
  starts = Table<u32, L>(Int(grid.cell_count).ceil_div(page_size), u32(0))
  Owners { starts, shares: List.filled(page_size, no_share) }
}

pub fn Owners.clear(edit self) {
  for page in @pages { @starts.set(page, 0) }
  @pages.clear()
  if @shares.size > kept_shares {
    @shares = List.filled(page_size, no_share)
    @pages = []
  }

  @shares.truncate(page_size)
}

inline fn Owners.first_share(self, cell: Cell) -> Int {
  Int(@starts.get(cell / page_size)) + cell % page_size
}

// Starts loading what it takes to look up a cell, or one beside it.
pub inline fn Owners.prefetch_around(self, grid: Grid, cell: Cell) {
  row = grid.width + 1
  @starts.prefetch((cell - row) / page_size)
  @starts.prefetch(cell / page_size)
  @starts.prefetch((cell + row) / page_size)
}

// Visits each owner of a cell's blocks, with those blocks.
pub inline fn Owners.each(self, cell: Cell, visit: fn(Owner, u64)) {
  var at = @first_share(cell)
  while @shares[at].bits != 0 {
    visit(@shares[at].owner, @shares[at].bits)
    at = @shares[at].next
  }
}

// The owner of any of some blocks, with all that it has in their cell.
pub inline fn Owners.find(self, cell: Cell, bits: u64) -> (Owner, u64)? {
  var at = @first_share(cell)
  while (@shares[at].bits & bits) == 0 {
    at = @shares[at].next
    if at == 0 { return none }
  }

  (@shares[at].owner, @shares[at].bits)
}

pub inline fn Owners.bits_of(self, cell: Cell, owner: Owner) -> u64 {
  var found: u64 = 0
  @each(cell, (other, bits) => if other == owner { found = bits })
  found
}

// Gives an owner some blocks, and returns whether they're its first in that cell.
pub inline fn Owners.add(edit self, cell: Cell, owner: Owner, bits: u64) -> ignorable Bool {
  require bits != 0

  if @starts.get(cell / page_size) == 0 { @add_page(cell / page_size) }
  var at = @first_share(cell)
  while @shares[at].bits != 0 and @shares[at].owner != owner {
    if @shares[at].next == 0 {
      @shares[at].next = u32(@shares.size)
      @shares.push(no_share)
    }

    at = @shares[at].next
  }

  edit share = @shares[at]
  share.owner = owner
  replace(edit share.bits, share.bits | bits) == 0
}

// Once all of a cell's blocks have one owner, gives it those of the twins on either side that have
// no owner yet, as far as the ends of the page.
pub inline fn Owners.add_twins(edit self, cells: any Terrain, cell: Cell) -> Row {
  page_start = cell - cell % page_size
  start = @first_share(page_start)
  edit shares = @shares[start..start + page_size]
  var low = Int(cell % page_size), high = Int(cell % page_size)
  share = copy shares[low]
  while low > 0 and shares[low - 1].bits == 0 and cells.are_twins(cell, page_start + low - 1) {
    low -= 1
  }

  while high < page_size - 1
      and shares[high + 1].bits == 0
      and cells.are_twins(cell, page_start + high + 1) {
    high += 1
  }

  for edit twin in shares[low..=high] { twin = Share { ..share, next: twin.next } }
  Row { first: Cell(page_start + low), last: Cell(page_start + high), bits: share.bits }
}

fn Owners.add_page(edit self, page: u32) {
  @starts.set(page, u32(@shares.size))
  skip_middle_sizes(edit @shares, 16)
  @shares.grow_by(page_size, no_share)
  @pages.push(page)
}

// Forgets a cell that has an owner.
pub inline fn Owners.forget(edit self, cell: Cell) { @shares[@first_share(cell)] = no_share }

// Forgets what one owner has in a cell, if anything. The cell's last share fills the gap.
pub fn Owners.remove(edit self, cell: Cell, owner: Owner) {
  var at = @first_share(cell), last = at, gap: Int? = none
  while @shares[at].bits != 0 {
    if @shares[at].owner == owner { gap = at }
    last = at
    at = @shares[at].next
  }

  emptied = gap else return
  @shares[emptied] = Share { ..@shares[last], next: @shares[emptied].next }
  @shares[last].bits = 0
}
