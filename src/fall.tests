import ./layout { Column }

// Plans the fall of a side view, in which # is fixed and o is loose.
fn planned(picture: Str) -> List<Piece> {
  rows = picture.lines().reversed()
  layout = Layout { width: rows[0].size, height: rows.size, depth: 1 }
  var table = RunTable<Finding>(layout), fall = Fall(layout)
  for column in 0..layout.column_count() {
    (x, z) = layout.place_of(Column(column))
    var solid: u64 = 0
    for y, row in rows {
      if z == 0 and x < row.size and row[x] != '.' { solid |= u64(1) << y }
    }

    table.load(Column(column), [solid], heights => {
      is_loose = not heights.is_empty() and rows[heights.low][x] == 'o'
      if is_loose {
        Finding { is_anchored: false, suspicion: 0 }
      } else {
        Finding { is_anchored: true }
      }
    })
  }

  while fall.advance(edit table) {}
  fall.take_pieces()
}

test "a piece is described by its masks, its box and its shortest gap" {
  pieces = planned("""
    .oo
    .o.
    .oo
    ...
    ...
    ..#
    """)

  expect pieces == [
    Piece {
      drop: 2,
      block_count: 5,
      low: Position { x: 1, y: 3, z: 0 },
      high: Position { x: 2, y: 5, z: 0 },
      masks: [
        Mask { x: 1, y: 0, z: 0, bits: 0b111_000 },
        Mask { x: 2, y: 0, z: 0, bits: 0b101_000 },
      ],
    },
  ]

  expect pieces[0].positions().map(p => (p.x, p.y)) == [(1, 3), (1, 4), (1, 5), (2, 3), (2, 5)]
}

test "a piece follows the one below it, and lands on it" {
  pieces = planned("""
    oo.
    ...
    .oo
    ...
    ...
    """)

  expect pieces.map(piece => (piece.low.y, piece.drop)) == [(4, 3), (2, 2)]
}

test "pieces that are hooked through each other fall together" {
  pieces = planned("""
    ooo..
    o....
    o.ooo
    o...o
    ooo.o
    ....o
    ..ooo
    .....
    .....
    .....
    """)

  expect pieces.map(piece => (piece.low.x, piece.drop)) == [(0, 4), (2, 3)]
}
