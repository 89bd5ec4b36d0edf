import ./words { between }

fn is_rectangle(rows: [Str]) -> Bool { rows.all(row => row.size == rows[0].size) }

// Cuts an anchored side view of stone at its X, and draws it again with ! for what has been parted.
fn parted(picture: Str) -> Text {
  require picture.count("X") == 1, is_rectangle(picture.lines())

  rows = picture.lines().reversed()
  grid = Grid(rows[0].size, rows.size, 1)
  var cells = Cells(grid, [:unlimited]), cut = Patch { cell: 0, bits: 0 }
  for y, row in rows {
    for x, symbol in row.bytes {
      block = Patch { cell: grid.column_at(x, 0), bits: between(y, y) }
      if symbol == 'X' { cut = block }
      if symbol != '#' { continue }
      cells.put(block.cell, block.bits, 0)
      cells.anchor(block.cell, block.bits)
    }
  }

  var race = Race(grid), drawn = rows.map(row => copy row.bytes)
  race.start(cells, cut, cut.bits)
  while race.is_running() { _ = race.take_turn(cells) }
  while race.next_parted() is some(row) {
    for y in 0..rows.size {
      if words.has(row.bits, y) { drawn[y][grid.place_of(row.first).0] = '!' }
    }
  }

  drawn.reversed().map(row => row.utf8_lossy()).join("\n")
}

test "a cut parts only what has no other way to the ground" {
  expect parted("##X##\n#....") == "##X!!\n#...."
  expect parted("##X##\n#...#") == "##X##\n#...#"
  expect parted("#####\n#.#.#\n..X..") == "!!!!!\n!.!.!\n..X.."
  expect parted("..#..\n##X##\n#.#..") == "..!..\n##X!!\n#.#.."
  expect parted("#####\n#.#.#\n##X##\n#....") == "#####\n#.#.#\n##X##\n#...."
}
