// Looks for loose pieces around the recent changes, by searches that go only by the blocks.
//
// Nothing says beforehand which changes are small, so they all take turns: each step's changes
// with the other steps', each region with the rest of its step's, and each side of a region with
// its other sides. Searches that meet become one. A search is given up once it's too large or too
// old to be for a small collapse, and starts over if the world changes where it has been.
import ./cells { Cells }
import ./grid { Cell, Grid, Patch }
import ./owners { Owner, Owners }
import ./regions { Changes, Region }
import ./search { Search }
import ./words { lowest_bit, lowest_run, next_to, runs_through }

// How many steps a change is looked into for. That's twice as long as a small collapse may take.
const patience = 30

// While anything else is waiting, the long shots get one turn in this many between them.
const long_shot_odds = 8

// One region of one step's changes.
data Lead { step: Int, number: Size }

// A job scans its region for seeds, and then lets the searches from those take turns.
data Job {
  lead: Lead,
  region: Region,
  scanned: Size = 0,
  searches: Deque<Owner> = Deque(),  // Some may have ended, or moved to another job.
  turn_count: Int = 0,
  has_seen_ground: Bool = false,
}

// One step's changes.
data Round {
  regions: List<Region>,
  opened: Size = 0,
  reopened: Set<Size> = Set(),
  jobs: Deque<Job> = Deque(),
  turns_to_next_opening: Size = 0,
}

// A search, the regions that it has seeds from, and the job that runs it. It has no job once it has
// found pieces.
data Entry { search: Search, leads: Set<Lead> = Set(), job: Lead? }

pub type Scout {
  pub changes: Changes,                        // Those since the last step.
  pub readonly found: List<List<Patch>> = [],  // Whole pieces, each with no support.

  rounds: Deque<Round> = Deque(),
  first_step: Int = 0,
  next_round: Size = 0,
  long_shots: Deque<Job> = Deque(),
  turns_to_next_long_shot: Size = 0,

  entries: Map<Owner, Entry> = Map(),
  owners: Owners,
  next_id: Owner = 0,
}

// A turn can't read a cell while blocks are still to land in or around it.
pub type Turn = cost(Int) | blocked_at(Cell) | idle

pub fn Scout.new(grid: Grid) -> Scout { Scout { changes: Changes(grid), owners: Owners(grid) } }

pub inline fn Scout.is_searching(self) -> Bool { not @entries.is_empty() }

// Forgets everything, as when nothing is left loose.
pub inline fn Scout.clear(edit self) {
  @changes.clear()
  if @rounds.is_empty() { return }

  @found.clear()
  @rounds.clear()
  @long_shots.clear()
  @entries = Map()
  @owners.clear()
}

// Takes up the changes since the last step, and gives up on the oldest.
pub fn Scout.begin_step(edit self) {
  @rounds.push_back(Round { regions: @changes.take_all() })
  if @rounds.size > patience {
    @rounds.pop_front()
    @first_step += 1
    @long_shots.retain(job => job.lead.step >= @first_step)
    for id in @entries_where(entry => entry.job is some(job) and job.step < @first_step) {
      @start_over(id)
    }
  }

  if not @is_searching() { @owners.clear() }
}

fn Scout.entries_where(self, is_wanted: fn(Entry) -> Bool) -> List<Owner> {
  @entries.filter_map((id, entry) => if is_wanted(entry) { id } else { none })
}

// This has to be called when blocks are dug or built. It may take back what has been found.
pub fn Scout.disturb(edit self, grid: Grid, patch: Patch, is_building: Bool) {
  @disturb_cell(patch.cell, if is_building { patch.bits | next_to(patch.bits) } else { patch.bits })
  if is_building {
    grid.each_touching(patch, (cell, bits) => @disturb_cell(cell, bits))
  }
}

inline fn Scout.disturb_cell(edit self, cell: Cell, bits: u64) {
  while @owners.find(cell, bits) is some((id, _)) {
    if @entries[id].job is none { @take_back_pieces() } else { @start_over(id) }
  }
}

// Forgets the pieces that have been found, and looks for them again.
pub fn Scout.take_back_pieces(edit self) {
  @found.clear()
  for id in @entries_where(entry => entry.job is none) { @start_over(id) }
}

// Forgets the pieces that have been found, since they've fallen. There may be more further on.
pub fn Scout.let_pieces_go(edit self) {
  @found.clear()
  for id in @entries_where(entry => entry.job is none) {
    if @entries[id].search.has_an_edge() { @start_over(id) } else { @end(id) }
  }
}

fn Scout.start_over(edit self, id: Owner) {
  for lead in @end(id) {
    if edit @rounds.get(lead.step - @first_step) is some(round) { round.reopened.add(lead.number) }
  }
}

// Ends a search, and returns its leads.
fn Scout.end(edit self, id: Owner) -> ignorable Set<Lead> {
  entry = @entries.swap_remove(id) else panic("only a search that's going is ended")
  entry.search.disown(edit @owners)
  entry.leads
}

// Does one unit of work or a little more, and gives up on anything of more than `most_cells`.
pub fn Scout.take_turn(
  edit self,
  cells: Cells,
  most_cells: Int,
  is_blocked: fn(Cell) -> Bool,
) -> Turn {
  var job = @next_job() else return :idle
  if job.region.cell_count() > most_cells { return :cost(1) }

  turn = if job.scanned < job.region.cell_count() {
    @scan(cells, edit job, is_blocked)
  } else {
    @run_a_search(cells, edit job, most_cells, is_blocked)
  }

  if turn is :cost(_) { job.turn_count += 1 }
  if job.is_a_long_shot() {
    @long_shots.push_back(job)
  } else if job.scanned < job.region.cell_count() or not job.searches.is_empty() {
    @rounds[job.lead.step - @first_step].jobs.push_back(job)
  }

  turn
}

// Whether a change has only one side, which is larger than the change and hasn't come to the
// ground. Most likely it's a hole or a patch in something huge, and a few of those could take all
// the turns.
fn Job.is_a_long_shot(self) -> Bool {
  @searches.size == 1 and not @has_seen_ground and @turn_count > 4 * @region.cell_count()
}

fn Scout.next_job(edit self) -> Job? {
  if @turns_to_next_long_shot == 0 and not @long_shots.is_empty() {
    @turns_to_next_long_shot = long_shot_odds - 1
    return @long_shots.pop_front()
  }

  for n in 0..@rounds.size {
    number = (@next_round + n) % @rounds.size
    if @rounds[number].has_work() {
      @next_round = number + 1
      if @turns_to_next_long_shot > 0 { @turns_to_next_long_shot -= 1 }
      return @rounds[number].next_job(@first_step + number)
    }
  }

  @long_shots.pop_front()
}

inline fn Round.has_work(self) -> Bool {
  not @jobs.is_empty() or @opened < @regions.size or not @reopened.is_empty()
}

// Opens one more region whenever each job has had a turn, so that a long list holds nothing up.
fn Round.next_job(edit self, step: Int) -> Job? {
  if (@turns_to_next_opening == 0 or @jobs.is_empty()) and @next_region() is some(number) {
    @turns_to_next_opening = @jobs.size
    return Job { lead: Lead { step, number }, region: @regions[number] }
  }

  if @turns_to_next_opening > 0 { @turns_to_next_opening -= 1 }
  @jobs.pop_front()
}

// They're taken from both ends, since a player's edit may come before or after a great many others.
fn Round.next_region(edit self) -> Size? {
  for number in @reopened {
    @reopened.swap_remove(number)
    return number
  }

  if @opened == @regions.size { return none }
  @opened += 1
  if @opened % 2 == 1 { @opened / 2 } else { @regions.size - @opened / 2 }
}

// Takes the seeds in and around the next cell of a job's region.
fn Scout.scan(edit self, cells: Cells, edit job: Job, is_blocked: fn(Cell) -> Bool) -> Turn {
  patch = job.region.patch(cells.grid, job.scanned)
  if is_blocked(patch.cell) { return :blocked_at(patch.cell) }

  job.scanned += 1
  if cells.grid.touches_ground(patch.cell, patch.bits) { job.has_seen_ground = true }
  var cost = @add_seeds(cells, edit job, patch.cell, patch.bits | next_to(patch.bits))
  cells.grid.each_touching(patch, (cell, bits) => {
    cost += @add_seeds(cells, edit job, cell, bits)
  })

  :cost(max(cost, 1))
}

// Gives each run through some blocks to a search. Returns a unit for each search that it started,
// and what they cost.
fn Scout.add_seeds(edit self, cells: Cells, edit job: Job, cell: Cell, bits: u64) -> Size {
  solid = cells.solid(cell)
  var rest = runs_through(bits, solid), cost: Size = 0
  if cells.grid.touches_ground(cell, rest) {
    job.has_seen_ground = true
    rest &= ~lowest_run(rest)
  }

  while rest != 0 {
    run = Patch { cell, bits: lowest_run(rest) }
    (id, seeds) = @owners.find(cell, run.bits) else {
      (
        @search_touching(cells.grid, run, none) else {
          cost += 1
          @start_search(edit job)
        },
        run.bits,
      )
    }

    edit entry = @entries[id]
    cost += entry.search.add_seeds(cells, edit @owners, Patch { cell, bits: seeds & rest })
    entry.leads.add(job.lead)
    job.adopt(edit entry)
    rest &= ~seeds
  }

  cost
}

fn Scout.start_search(edit self, edit job: Job) -> Owner {
  id = @next_id
  @next_id +%= 1  // A search is long over by the time that its number comes round again.
  @entries[id] = Entry { search: Search(id), job: job.lead }
  job.searches.push_back(id)
  id
}

// Takes over the running of a search, unless it has found its pieces.
fn Job.adopt(edit self, edit entry: Entry) {
  if entry.job is none or entry.job == @lead { return }
  entry.job = @lead
  @searches.push_back(entry.search.id)
}

// A search that has a block in another cell that touches a patch.
fn Scout.search_touching(self, grid: Grid, patch: Patch, except: Owner?) -> Owner? {
  var touching: Owner? = none
  grid.each_touching(patch, (cell, bits) => @owners.each(cell, (id, owned) => {
    if (owned & bits) != 0 and except != id { touching = id }
  }))

  touching
}

fn Scout.run_a_search(
  edit self,
  cells: Cells,
  edit job: Job,
  most_cells: Int,
  is_blocked: fn(Cell) -> Bool,
) -> Turn {
  while job.searches.first() is some(id) and @entries.get(id)?.job != job.lead {
    job.searches.pop_front()
  }

  id = copy job.searches.first() else return :cost(1)
  if @entries[id].search.upcoming() is some(patch) and patch.bits != 0 {
    if is_blocked(patch.cell) { return :blocked_at(patch.cell) }
    if @search_touching(cells.grid, patch, id) is some(other) {
      return :cost(1 + @merge(edit job, id, other))
    }
  }

  job.searches.pop_front()
  edit entry = @entries[id]
  if entry.search.has_found_ground() { job.has_seen_ground = true }
  (cost, outcome) = entry.search.take_turn(cells, edit @owners)
  match take outcome {
    some(:pieces(pieces)) => {
      @found.append(pieces)
      entry.job = none
    }
    none if entry.search.cell_count() <= most_cells => job.searches.push_back(id)
    else => @end(id)
  }

  :cost(cost)
}

// Has the larger of two searches absorb the other, and returns what that cost.
fn Scout.merge(edit self, edit job: Job, one: Owner, other: Owner) -> Size {
  is_larger = @entries[one].search.cell_count() >= @entries[other].search.cell_count()
  (lasting, ending) = if is_larger { (one, other) } else { (other, one) }
  ended = @entries.swap_remove(ending) else panic("an owner is a search that's going")
  edit entry = @entries[lasting]
  entry.leads.add_all(ended.leads)
  if ended.job is none { entry.job = none }
  job.adopt(edit entry)
  entry.search.absorb(ended.search, edit @owners)
}
