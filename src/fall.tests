import ./cells { Cells }
import ./words { between }

type SideView { cells: Cells, fall: Fall }

// A side view, in which # is fixed and o is loose.
fn SideView.new(picture: Str) -> SideView {
  rows = picture.lines().reversed()
  grid = Grid(rows[0].size, rows.size, 1)
  var view = SideView { cells: Cells(grid, [:unlimited]), fall: Fall(grid) }
  for y, row in rows {
    for x, symbol in row.bytes {
      if symbol != '.' { view.edit_block(x, y, symbol) }
    }
  }

  view
}

fn SideView.edit_block(edit self, x: Int, y: Int, symbol: u8) {
  (cell, bit) = (@cells.grid.column_at(x, 0), between(y, y))
  if @fall.has_begun() {
    if symbol == '.' { @fall.dig(cell, bit) } else { @fall.disturb(cell, bit) }
    if symbol != '.' { @fall.build_in(@cells.grid, cell, y) }
  }

  if symbol == '.' { @cells.remove(cell, bit) } else { @cells.put(cell, bit, 0) }
  if symbol == '#' { @cells.anchor(cell, bit) }
  if symbol == 'o' { @fall.add_loose(cell, untracked) }
}

fn Fall.plan(edit self, cells: Cells, edit fuel: Int) {
  var ledger = Ledger()
  @run(cells, edit fuel, edit ledger)
}

fn SideView.plan(edit self) {
  var fuel = 1000
  @fall.plan(@cells, edit fuel)
}

fn planned(picture: Str) -> List<Piece> {
  var view = SideView(picture)
  view.plan()
  view.fall.release()
}

test "a piece is described by its masks, its box and its shortest gap" {
  pieces = planned("""
    .oo
    .o.
    .oo
    ...
    ...
    ..#
    """)

  expect pieces == [
    Piece {
      drop: 2,
      block_count: 5,
      low: Position { x: 1, y: 3, z: 0 },
      high: Position { x: 2, y: 5, z: 0 },
      masks: [
        Mask { x: 1, y: 0, z: 0, bits: 0b111_000 },
        Mask { x: 2, y: 0, z: 0, bits: 0b101_000 },
      ],
    },
  ]

  expect pieces[0].positions().map(p => (p.x, p.y)) == [(1, 3), (1, 4), (1, 5), (2, 3), (2, 5)]
}

test "a piece follows the one below it, and lands on it" {
  pieces = planned("""
    oo.
    ...
    .oo
    ...
    ...
    """)

  expect pieces.map(piece => (piece.low.y, piece.drop)) == [(4, 3), (2, 2)]
}

test "pieces that are hooked through each other fall together" {
  pieces = planned("""
    ooo..
    o....
    o.ooo
    o...o
    ooo.o
    ....o
    ..ooo
    .....
    .....
    .....
    """)

  expect pieces.map(piece => (piece.low.x, piece.drop)) == [(0, 4), (2, 3)]
}

// Edits a block once a beam's fall has been planned. Returns the pace, and the drops that come out.
fn after_editing(x: Int, y: Int, symbol: u8) -> (Int, List<Int>) {
  var view = SideView("""
    ooo..
    .....
    .....
    #....
    ##...
    """)

  view.plan()
  view.edit_block(x, y, symbol)
  view.plan()
  pace = view.fall.pace
  (pace, view.fall.release().map(piece => piece.drop))
}

test after_editing {
  1, 0, '.' => (1, [2])     // Digging under it
  1, 2, '#' => (1, [1])     // Building under it
  2, 2, 'o' => (1, [2, 2])  // A new piece
  0, 1, '#' => (1, [2])     // Replacing its stop
  0, 1, '.' => (2, [3])     // Digging its stop
  3, 4, 'o' => (2, [2])     // A new piece that touches it
  1, 4, '.' => (2, [2, 4])  // Cutting it in two
}

test "edits that spoil a plan together double the pace once, and forgetting it is paid for" {
  var view = SideView("oooooooooooo\n............")
  view.plan()
  view.edit_block(3, 1, '.')
  view.edit_block(7, 1, '.')
  expect view.fall.pace == 2

  var cost = 0
  while view.fall.has_begun() {
    var fuel = 1
    view.fall.plan(view.cells, edit fuel)
    cost += 1 - fuel
  }

  expect cost == 12
}

test "pieces that are added whole are planned as if they had been flooded" {
  picture = "oo.\n...\n.oo\n...\n..#"
  view = SideView(picture)
  var fall = Fall(view.cells.grid), fuel = 1000
  fall.add_piece([view.patch(0, 4), view.patch(1, 4)])
  fall.add_piece([view.patch(1, 2), view.patch(2, 2)])
  fall.plan(view.cells, edit fuel)
  expect fall.release() == planned(picture)
}

fn SideView.patch(self, x: Int, y: Int) -> Patch {
  Patch { cell: @cells.grid.column_at(x, 0), bits: between(y, y) }
}

// Has some blocks leave after some units of planning. Returns the pace, and the size and the drop
// of each piece that's left.
fn after_giving_up(blocks: [(Int, Int)], units: Int) -> (Int, List<(Int, Int)>) {
  var fuel = units
  var view = SideView("""
    oo.ooo.o
    ........
    o......o
    ........
    ...#....
    """)

  view.fall.plan(view.cells, edit fuel)
  leaving = blocks.map(((x, y)) => view.patch(x, y))
  view.fall.give_up(leaving)
  for patch in leaving { view.cells.remove(patch.cell, patch.bits) }
  view.plan()
  pace = view.fall.pace
  pieces = view.fall.release().filter(piece => piece.block_count > 0)
  (pace, pieces.map(piece => (piece.block_count, piece.drop)).sorted())
}

test "a piece may leave at any moment without spoiling the plan, along with all that rides on it" {
  units = each(0..40)
  expect after_giving_up([(3, 4), (4, 4), (5, 4)], units) == (1, [(1, 2), (1, 2), (1, 3), (2, 3)])
  expect after_giving_up([(7, 2), (7, 4)], units) == (1, [(1, 2), (2, 3), (3, 3)])
}

test "a plan starts over if a stop leaves, or part of a piece, or a piece that another rides on" {
  expect after_giving_up([(3, 0)], 99) == (2, [(1, 2), (1, 2), (1, 3), (2, 3), (3, 4)])
  expect after_giving_up([(3, 4)], 99) == (2, [(1, 2), (1, 2), (1, 3), (2, 3), (2, 4)])
  expect after_giving_up([(0, 2)], 99) == (2, [(1, 2), (1, 3), (2, 4), (3, 3)])
}
