// Surveys a row at y = 1 after a change at one x, and draws it again with ! for each loose block. A
// digit is a block with that reach, # has no limit, and | is an anchored pillar with no limit.
fn surveyed(row: Str, changed_x: Int) -> (Text, Survey) {
  layout = Layout { width: row.size, height: 2, depth: 1 }
  reaches = List.filled_by(11, n => if n == 10 { blocks.Reach.unlimited } else { :blocks(u16(n)) })
  var world = Blocks(layout, reaches), marks = Marks(layout), survey = Survey(layout)
  for x, symbol in row.bytes {
    if symbol == ' ' { continue }
    column = layout.column_at(x, 0)
    world.fill(column, span(Int(symbol != '|'), 2), u16(symbol.to_digit(10) else 10))
    if symbol == '|' { marks.add(column, span(0, 2), world.rigid(column)) }
  }

  survey.add_change(Strip { column: layout.column_at(changed_x, 0), heights: span(1, 2) })
  while not survey.is_complete() { survey.advance(world, marks) }

  var picture = ""
  for x, symbol in row.bytes {
    is_loose =
      survey.table.runs.any(run => run.column == layout.column_at(x, 0) and run.state.is_loose())
    picture.push_char(if is_loose { '!' } else { Char(symbol) })
  }

  (picture, survey)
}

fn loose_blocks(row: Str, changed_x: Int) -> Text { surveyed(row, changed_x).0 }

test loose_blocks {
  "|333", 3        => "|333"
  "|3333", 4       => "|333!"
  "|0", 1          => "|!"
  "|333333|", 3    => "|333333|"
  "|33333 |", 6    => "|333!! |"
  "|999911", 6     => "|99991!"
  "|2###", 4       => "|2#!!"
  "|99 ###", 3     => "|99 !!!"
  "|99991999 |", 9 => "|99991!!! |"
}

test "a survey of a long beam stays within twice its reach of the change" {
  (_, survey) = surveyed("2".repeat(200), 100)
  reached = survey.table.runs.filter(run => run.state.suspicion != unreached)

  // The block and its neighbors, two suspects each way, and two more that could carry them.
  expect reached.size == 3 + 2 * (2 + 2)
}
