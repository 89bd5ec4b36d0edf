// The columns that have changed and haven't been looked at since, oldest first. A column is listed
// once however often it changes, with a span that covers all of its changes.
import ./bits { Span, span }
import ./layout { Column, Layout, Strip }

pub type Changes { heights: List<Span>, queue: Deque<Column> = Deque() }

pub fn Changes.new(layout: Layout) -> Changes {
  Changes { heights: List.filled(layout.column_count(), span(0, 0)) }
}

pub fn Changes.is_empty(self) -> Bool { @queue.is_empty() }

pub fn Changes.any(self, test: fn(Column) -> Bool) -> Bool { @queue.any(test) }

pub fn Changes.add(edit self, column: Column, heights: Span) {
  require not heights.is_empty()

  edit listed = @heights[column]
  if listed.is_empty() {
    listed = heights
    @queue.push_back(column)
  } else {
    listed = Span { low: min(listed.low, heights.low), high: max(listed.high, heights.high) }
  }
}

pub fn Changes.oldest(self) -> Strip? {
  column = try @queue.first()
  Strip { column, heights: @heights[column] }
}

pub fn Changes.remove_oldest(edit self) {
  if @queue.pop_front() is some(column) { @heights[column] = span(0, 0) }
}
