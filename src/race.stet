// Finds the marks that a cut has parted from the ground, and removes them.
//
// A search floods outward from each run that the cut was joined to, and the searches take turns.
// Two that meet become a team. A team that reaches the ground is done, and one that runs out of
// places to go has covered a whole fragment. Everything was anchored before the cut, so if just one
// team is left and the ground hasn't been seen, that team is the one that holds on to it, and can
// stop. That is why a chip off a huge structure costs no more than a few times the chip's own size.
import ./bits { Span, span }
import ./layout { Column, Layout, Strip }
import ./marks { Marks }
import ./runs { RunId, RunTable }

// A cut is within one word, so it's joined to at most 32 runs on each side, and one at each end.
const max_searches = 4 * 32 + 2

type SearchId = u8

// The team of the searches that are known to be anchored.
const ground_team: SearchId = 255

data Search { team: SearchId, frontier: Deque<RunId> }

type Stage = over | racing | unmarking(Int)

pub type Race {
  layout: Layout,
  table: RunTable<SearchId?>,  // Which search got to each run first.
  searches: List<Search>,      // These are kept from race to race, to reuse their memory.
  search_count: SearchId = 0,
  turns: Deque<SearchId> = Deque(),  // The searches that are still going.
  has_seen_ground: Bool = false,
  stage: Stage = :over,
}

pub fn Race.new(layout: Layout) -> Race {
  searches = List.filled_by(max_searches, _ => Search { team: ground_team, frontier: Deque() })
  Race { layout, table: RunTable(layout), searches }
}

pub fn Race.is_over(self) -> Bool { @stage is :over }

// Removes a strip's marks, and starts a search from each run that it was joined to.
pub fn Race.start(edit self, edit marks: Marks, cut: Strip) {
  require @is_over(), cut.heights.end_word() == cut.heights.first_word() + 1

  @table.clear()
  @search_count = 0
  @has_seen_ground = cut.heights.low == 0

  for column in @layout.neighbors(cut.column) {
    var rest = cut.heights
    while marks.lowest_joint(cut.column, column, rest) is some(y) {
      run = @run_at(marks, column, y)
      @start_search(run)
      rest.low = @table.runs[run].heights.high
    }
  }

  marks.remove(cut.column, cut.heights)
  for y in [Int(cut.heights.low) - 1, Int(cut.heights.high)] {
    if 0 <= y < @layout.height and bits.has(marks.anchored(cut.column), y) {
      @start_search(@run_at(marks, cut.column, y))
    }
  }

  @stage = :racing
  @end_if_decided()
}

// Does one unit of work.
pub fn Race.advance(edit self, edit marks: Marks) {
  match @stage {
    :racing => {
      @take_turn(marks)
      @end_if_decided()
    }
    :unmarking(id) => {
      run = @table.runs[id]
      if run.state is some(search) and @searches[search].team != ground_team {
        marks.remove(run.column, run.heights)
      }

      @stage = if id + 1 < @table.runs.size { :unmarking(id + 1) } else { :over }
    }
    :over => {}
  }
}

inline fn Race.run_at(edit self, marks: Marks, column: Column, y: Int) -> RunId {
  @table.load(column, marks.anchored(column), _ => none)
  RunId(@table.ids_touching(column, span(y, y + 1)).0)
}

fn Race.start_search(edit self, run: RunId) {
  search = @search_count
  @search_count += 1
  @searches[search].team = search
  @searches[search].frontier.clear()
  @turns.push_back(search)
  @visit(search, run)
}

fn Race.take_turn(edit self, marks: Marks) {
  search = @turns.first() else panic("a race that isn't decided has a search going")
  id = @searches[search].frontier.pop_front() else panic("a search that's going has a frontier")
  from = @table.runs[id]
  @turns.pop_front()
  @turns.push_back(search)

  for column in @layout.neighbors(from.column) {
    var rest = copy from.heights
    while marks.lowest_joint(from.column, column, rest) is some(y) {
      run = @run_at(marks, column, y)
      @visit(search, run)
      if @searches[search].team == ground_team { return }
      rest.low = @table.runs[run].heights.high
    }
  }

  if @searches[search].frontier.is_empty() { @turns.pop_back() }
}

inline fn Race.visit(edit self, search: SearchId, id: RunId) {
  team = @searches[search].team
  run = @table.runs[id]
  if run.state is some(other) {
    if @searches[other].team != team { @join(team, @searches[other].team) }
  } else if run.heights.low == 0 {
    @join(team, ground_team)
  } else {
    @table.runs[id].state = search
    @searches[search].frontier.push_back(id)
  }
}

// The ground's team has the highest number, so it's the one that lasts.
fn Race.join(edit self, one: SearchId, other: SearchId) {
  (ending, lasting) = (min(one, other), max(one, other))
  for edit search in @searches[..@search_count] {
    if search.team == ending { search.team = lasting }
  }

  if lasting == ground_team {
    @has_seen_ground = true
    @turns.retain(search => @searches[search].team != ground_team)
  }
}

fn Race.end_if_decided(edit self) {
  if @turns.first() is some(next) {
    team = @searches[next].team
    if @has_seen_ground or @turns.any(search => @searches[search].team != team) { return }
    @join(team, ground_team)
  }

  has_fragment = @searches[..@search_count].any(search => search.team != ground_team)
  @stage = if has_fragment { :unmarking(0) } else { :over }
}
