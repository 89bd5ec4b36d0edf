import ./terrain { Terrain }

const stone: Material = 0
const wood: Material = 1
const reaches: List<Reach> = [:unlimited, :blocks(9), :blocks(2)]

fn one_column() -> (Cells, Cell) {
  grid = Grid(1, 192, 1)
  (Cells(grid, reaches), grid.column_at(0, 0))
}

fn Cells.unpacked(self, column: Cell) -> List<Material?> {
  List.filled_by(192, y => @get(column, y))
}

test "lowered blocks keep their materials, and the rest stay put" (
  paints: [u64; 6],
  bits: u64,
  drop: u8,
) {
  (blank, column) = one_column()
  var cells = blank
  for n, paint in paints {
    cells.put(cells.grid.cell_in(column, 1 + n / 3), paint, Material(n % 3))
  }

  source = cells.grid.cell_in(column, 2)
  (moving, distance) = (bits & cells.solid(source), Int(drop) % 129)
  if moving == 0 { return }

  before = cells.unpacked(column)
  var expected = copy before
  for y in 128..192 {
    if words.has(moving, y - 128) {
      expected[y] = none
      expected[y - distance] = before[y]
    }
  }

  cells.lower(source, moving, distance)
  expect cells.unpacked(column) == expected
}

test "blocks have room only in air, or where others of them were" {
  (blank, column) = one_column()
  var cells = blank
  upper = cells.grid.cell_in(column, 1)
  cells.put(column, words.between(60, 60), stone)
  cells.put(upper, 0b110_0011, wood)
  expect cells.has_room(upper, 0b110_0011, 1) and cells.has_room(upper, 0b110_0000, 3)
  expect not cells.has_room(upper, 0b110_0000, 4)  // A block of the same cell is in the way.
  expect not cells.has_room(upper, 0b11, 4)        // One of the cell below is.
  expect not cells.has_room(upper, 0b111, 1)       // One of them is air.
}

test "an edit leaves the anchors as they were, and stale" {
  (blank, cell) = one_column()
  var cells = blank
  cells.put(cell, 0b1111, stone)
  cells.anchor(cell, 0b1111)
  cells.remove(cell, 0b0010)
  cells.put(cell, 0b11000, wood)
  expect cells.anchored(cell) == 0b1111 and cells.links(cell) == 0b1111
  expect cells.stale_anchors(cell) == 0b1010 and cells.loose(cell) == 0b10000
  expect cells.take_repainted(cell) == 0b1000 and cells.take_repainted(cell) == 0
}

test "a cell has a note only while it needs one" {
  (blank, cell) = one_column()
  var cells = blank
  cells.put(cell, 0b1101, wood)
  cells.anchor(cell, 0b0001)
  cells.carry(cell, 0b1100, 9)
  cells.tidy(cell)
  expect cells.notes.count() == 1 and cells.lowest_level(cell, 0b1000) == (9, 0b1100)
  expect cells.above_level(cell, 0b1111, 8) == 0b1101 and cells.above_level(cell, 0b1111, 9) == 1

  cells.anchor(cell, 0b1100)
  cells.tidy(cell)
  expect cells.notes.count() == 0 and cells.anchored(cell) == 0b1101 and cells.links(cell) == 0
}
