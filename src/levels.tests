import ./cells { Cells }
import ./ledger { untracked }
import ./materials { Reach }

// A row of blocks at y = 1. A digit is a block with that reach, # has no limit, and | is an
// anchored pillar with no limit.
type Row { symbols: Text, cells: Cells, levels: Levels, fall: Fall }

fn Row.new(symbols: Str) -> Row {
  grid = Grid(symbols.size, 2, 1)
  reaches = List.filled_by(11, n => if n == 10 { Reach.unlimited } else { :blocks(u16(n)) })
  var row = Row { symbols, cells: Cells(grid, reaches), levels: Levels(grid), fall: Fall(grid) }

  for x, symbol in symbols.bytes {
    if symbol == ' ' { continue }
    cell = grid.column_at(x, 0)
    row.cells.put(cell, if symbol == '|' { 0b11 } else { 0b10 }, u16(symbol.to_digit(10) else 10))
    if symbol == '|' { row.cells.anchor(cell, 0b11) } else { row.levels.ask(cell, untracked) }
  }

  row.catch_up()
  row
}

// Returns how many units of work it took.
fn Row.catch_up(edit self) -> ignorable Int {
  var fuel = 1_000_000
  var ledger = Ledger()
  @levels.run(edit @cells, edit fuel, edit @fall, edit ledger)
  1_000_000 - fuel
}

fn Row.dig(edit self, x: Int) -> ignorable Int {
  cell = @cells.grid.column_at(x, 0)
  @cells.remove(cell, 0b10)
  @cells.unsupport(cell, 0b10)
  @levels.doubt_around(@cells, cell, 0b10, untracked)
  @catch_up()
}

// Draws the row again, with ! for each loose block.
fn Row.picture(self) -> Text {
  var picture = ""
  for x, symbol in @symbols.bytes {
    cell = @cells.grid.column_at(x, 0)
    is_loose = @cells.loose(cell) != 0 and @fall.loose.has(cell)
    picture.push(if is_loose { '!' } else if @cells.solid(cell) < 0b10 { ' ' } else { symbol })
  }

  picture
}

fn loose_blocks(row: Str) -> Text { Row(row).picture() }

test loose_blocks {
  "|333"        => "|333"
  "|3333"       => "|333!"
  "|0"          => "|!"
  "|333333|"    => "|333333|"
  "|33333 |"    => "|333!! |"
  "|999911"     => "|99991!"
  "|2###"       => "|2#!!"
  "|99 ###"     => "|99 !!!"
  "|99991999 |" => "|99991!!! |"
}

fn loose_after_digging(symbols: Str, x: Int) -> Text {
  var row = Row(symbols)
  row.dig(x)
  row.picture()
}

test loose_after_digging {
  "|333333|", 6   => "|333!! |"
  "|333333|", 7   => "|333!!! "
  "|999999|", 1   => "| 99999|"
  "|99991999|", 9 => "|99991!!! "
}

test "a cut in a long bridge costs no more than one in a short bridge" {
  costs = [2, 40].map(spans => {
    var row = Row("|2222".repeat(spans) + "|")
    row.dig(6)
  })

  expect costs[0] == costs[1] and costs[0] < 10
}
