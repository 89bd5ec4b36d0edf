// The runs that a search has come across, each with the search's own state. A run is an unbroken
// stack of blocks. All of a column's runs are loaded together, from the bottom up, the first time
// that the search looks at the column. Clearing the table takes constant time.
import ./bits { Span, span }
import ./layout { Column, Layout }

pub type RunId = u32

pub data Run<State: Plain> { column: Column, heights: Span, state: State }

// Where a column's runs are in the table. It may be left over from before the table was cleared, so
// it counts only if the run that it points to is in that column.
data Entry { first: RunId, count: u16 }

pub type RunTable<State: Plain> { pub runs: List<Run<State>>, entries: List<Entry> }

pub fn RunTable.new(layout: Layout) -> RunTable<State> {
  RunTable { runs: [], entries: List.filled(layout.column_count(), Entry { first: 0, count: 0 }) }
}

pub fn RunTable.clear(edit self) { @runs.clear() }

pub inline fn RunTable.has(self, column: Column) -> Bool {
  first = @entries[column].first
  first < @runs.size and @runs[first].column == column
}

// Loads the runs of a column's bits, unless it's loaded already. A column with none gets an empty
// run, so that its entry has something to point to.
pub inline fn RunTable.load(edit self, column: Column, set: [u64], state_of: fn(Span) -> State) {
  if @has(column) { return }

  first = @runs.size
  bits.each_run(set, heights => @runs.push(Run { column, heights, state: state_of(heights) }))
  @entries[column] = Entry { first: RunId(first), count: u16(@runs.size - first) }
  if @runs.size == first {
    @runs.push(Run { column, heights: span(0, 0), state: state_of(span(0, 0)) })
  }
}

// The start and the end of the ids of a loaded column's runs.
pub inline fn RunTable.ids_in(self, column: Column) -> (Int, Int) {
  require @has(column)

  entry = @entries[column]
  (Int(entry.first), Int(entry.first) + entry.count)
}

// The start and the end of the ids of a loaded column's runs that overlap a span.
pub inline fn RunTable.ids_touching(self, column: Column, heights: Span) -> (Int, Int) {
  (first, last) = @ids_in(column)
  start = first + @runs[first..last].partition_point(run => run.heights.high <= heights.low)
  var end = start
  while end < last and @runs[end].heights.low < heights.high { end += 1 }
  (start, end)
}

pub inline fn RunTable.run_below(self, id: Int) -> Run<State>? {
  if id > 0 and @runs[id - 1].column == @runs[id].column { @runs[id - 1] } else { none }
}

pub inline fn RunTable.run_above(self, id: Int) -> Run<State>? {
  if id + 1 < @runs.size and @runs[id + 1].column == @runs[id].column {
    @runs[id + 1]
  } else {
    none
  }
}
