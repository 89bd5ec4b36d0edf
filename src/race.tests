import random
import ./cells { Cells }
import ./words { between }

fn is_rectangle(rows: [Str]) -> Bool { rows.all(row => row.size == rows[0].size) }

// Cuts an anchored side view of stone at its X, and draws it again with ! for what has been parted.
fn parted(picture: Str) -> Text {
  require picture.count("X") == 1, is_rectangle(picture.lines())

  rows = picture.lines().reversed()
  grid = Grid(rows[0].size, rows.size, 1)
  var cells = Cells(grid, [:unlimited]), cut = Patch { cell: 0, bits: 0 }
  for y, row in rows {
    for x, symbol in row.bytes {
      block = Patch { cell: grid.column_at(x, 0), bits: between(y, y) }
      if symbol == 'X' { cut = block }
      if symbol != '#' { continue }
      cells.put(block.cell, block.bits, 0)
      cells.anchor(block.cell, block.bits)
    }
  }

  var race = Race(grid), drawn = rows.map(row => copy row.bytes)
  race.start(cells, cut, cut.bits)
  while race.is_running() { _ = race.take_turn(cells) }
  while race.next_parted() is some(row) {
    for y in 0..rows.size {
      if words.has(row.bits, y) { drawn[y][grid.place_of(row.first).0] = '!' }
    }
  }

  drawn.reversed().map(row => row.utf8_lossy()).join("\n")
}

test "a cut parts only what has no other way to the ground" {
  expect parted("##X##\n#....") == "##X!!\n#...."
  expect parted("##X##\n#...#") == "##X##\n#...#"
  expect parted("#####\n#.#.#\n..X..") == "!!!!!\n!.!.!\n..X.."
  expect parted("..#..\n##X##\n#.#..") == "..!..\n##X!!\n#.#.."
  expect parted("#####\n#.#.#\n##X##\n#....") == "#####\n#.#.#\n##X##\n#...."
}

test "a sweep hands out all that a cut was joined to, short of the runs on the ground" (seed: u32) {
  var rng = random.new(seed), blocks = Set<(Int, Int)>()
  grid = Grid(9, 9, 1)
  var cells = Cells(grid, [:unlimited]), race = Race(grid)
  for n in 0..81 {
    (x, y) = (n % 9, n / 9)
    if (x, y) == (4, 4) or rng.chance(if y == 0 { 0.8 } else { 0.3 }) { continue }
    cells.put(grid.column_at(x, 0), between(y, y), 0)
    cells.anchor(grid.column_at(x, 0), between(y, y))
    blocks.add((x, y))
  }

  // The race is made to seem long, and to follow many others.
  race.start(cells, Patch { cell: grid.column_at(4, 0), bits: between(4, 4) }, between(4, 4))
  if not race.is_running() { return }
  race.length = long_race
  race.spent = 1_000_000
  while race.is_running() { _ = race.take_turn(cells) }

  var swept = Set<(Int, Int)>()
  while race.next_parted() is some(row) {
    for y in 0..9 {
      if words.has(row.bits, y) { swept.add((grid.place_of(row.first).0, y)) }
    }
  }

  var joined = Set<(Int, Int)>(), waiting: List<(Int, Int)> = [(3, 4), (5, 4), (4, 3), (4, 5)]
  while waiting.pop() is some((x, y)) {
    is_on_the_ground = List.filled_by(max(y, 0), n => n).all(under => blocks.has((x, under)))
    if not blocks.has((x, y)) or joined.has((x, y)) or is_on_the_ground { continue }
    joined.add((x, y))
    waiting.extend([(x - 1, y), (x + 1, y), (x, y - 1), (x, y + 1)])
  }

  expect race.has_swept() and swept == joined
}
