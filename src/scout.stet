// Looks for loose pieces around the recent changes, by searches that go only by the blocks.
//
// Nothing says beforehand which changes are small, so they all take turns: each step's changes with
// the other steps', each site with the rest of its step's, and each side of a site with its
// other sides. Searches that meet become one. A search is given up once it's too large or too old
// to be for a small collapse, and starts over if the world changes where it has been.
import ./blocks { have_same_counts }
import ./cells { Cells }
import ./changes { Changes }
import ./grid { Cell, Grid, Patch, Row }
import ./jobs { Assignment, Job }
import ./leads { Lead, Leads, Scope, add_lead }
import ./owners { Owner, Owners }
import ./piece { Piece }
import ./rota { Rota }
import ./search { Search }
import ./words { lowest_run, next_to, runs_through }

// How many steps a change is looked into for. That's twice as long as a small collapse may take.
const patience = 30

// How many sites are looked into from each end of a step's edits, if it has too many to be small.
const sites_at_each_end = 8

// The largest piece that the main stages could release for some units. They follow up, ask, flood
// and measure each cell, but may finish a row for nothing.
fn largest_piece(units: Int) -> Int { units / 4 + 64 }

data Entry { search: Search, assignment: Assignment }

pub type Scout {
  // The changes that haven't been taken up yet.
  pub edits: Changes,
  landings: List<Lead> = [],

  pub readonly found: List<List<Patch>> = [],  // Whole pieces, each with no support.
  pub readonly found_cells: Int = 0,

  step: Int = 0,
  rota: Rota = Rota(),
  restarts: Leads = Map(),
  entries: Map<Owner, Entry> = Map(),
  owners: Owners,
  next_id: Owner = 0,
}

pub fn Scout.new(grid: Grid) -> Scout { Scout { edits: Changes(grid), owners: Owners(grid) } }

pub inline fn Scout.is_searching(self) -> Bool { not @entries.is_empty() }

// Forgets everything, as when nothing is left loose.
pub inline fn Scout.clear(edit self) {
  @edits.clear()
  @landings.clear()
  if @step == 0 { return }

  @found.clear()
  @found_cells = 0
  @step = 0
  @rota = Rota()
  @restarts = Map()
  @entries = Map()
  @owners.clear()
}

// A piece may break where it lands, or join something else that's loose.
pub fn Scout.add_landed(edit self, grid: Grid, piece: Piece) {
  var rows = List<Row>()
  for mask in piece.masks {
    from = grid.patch_of(mask)
    for part in grid.lowered(from.cell, from.bits, piece.drop) {
      if part.bits == 0 { continue }
      if @is_searching() { @disturb(grid, part, true) }
      rows.push(Row { first: part.cell, last: part.cell, bits: part.bits })
    }
  }

  @landings.push(Lead(rows, :within, @step))
}

// Makes rounds of the latest changes, and of the searches that have to start over. Returns how many
// cells were edited.
pub fn Scout.take_up_changes(edit self, most_cells: Int) -> ignorable Int {
  edited_cells = @edits.count_cells()

  // A player's edit may have come before or after a great many others.
  var sites = @edits.take_sites(), scope = Scope.far_reaching
  if sites.size > max(most_cells, 2 * sites_at_each_end) {
    sites.remove_range(sites_at_each_end, sites.size - sites_at_each_end)
    scope = :beside
  }

  bundles = changes.bundle(@edits.grid, sites, largest_piece(most_cells) / 2)
  @rota.add_round(bundles.map(rows => Lead(rows, scope, @step)))
  @rota.add_round(@landings.take())
  @rota.add_round(@restarts.values())
  @restarts.clear()
  edited_cells
}

// Counts a step, and gives up on the changes that are then too old.
pub fn Scout.end_step(edit self, most_cells: Int) {
  @take_up_changes(most_cells)
  @edits.keep_at_least(most_cells)
  @step += 1
  for job in @rota.remove_older_than(@step - patience) {
    for id in job.searches {
      if @entries.get(id)?.assignment.job == job.id { @start_over(id) }
    }
  }

  @rota.end_step()
  if not @is_searching() { @owners.clear() }
}

// This has to be called when blocks are dug or built. It may take back what has been found.
pub fn Scout.disturb(edit self, grid: Grid, patch: Patch, is_building: Bool) {
  @disturb_cell(patch.cell, if is_building { patch.bits | next_to(patch.bits) } else { patch.bits })
  if is_building {
    grid.each_touching(patch, (cell, bits) => @disturb_cell(cell, bits))
  }
}

inline fn Scout.disturb_cell(edit self, cell: Cell, bits: u64) {
  while @owners.find(cell, bits) is some((id, _)) {
    if @entries[id].assignment.job is none { @take_back_pieces() } else { @start_over(id) }
  }
}

// Forgets the pieces that have been found, and looks for them again.
pub fn Scout.take_back_pieces(edit self) {
  @found.clear()
  @found_cells = 0
  for id in @finders() { @start_over(id) }
}

// The same, but leaves out the largest search, whose pieces have turned out not to be small.
pub fn Scout.give_up_on_pieces(edit self) {
  if @finders().max_by(id => @entries[id].search.cell_count()) is some(id) { @end(id) }
  @take_back_pieces()
}

// Forgets the pieces that have been found, since they've fallen. There may be more further on.
pub fn Scout.let_pieces_go(edit self) {
  @found.clear()
  @found_cells = 0
  for id in @finders() {
    if @entries[id].search.has_an_edge() { @start_over(id) } else { @end(id) }
  }
}

fn Scout.finders(self) -> List<Owner> {
  @entries.filter_map((id, entry) => if entry.assignment.job is none { id } else { none })
}

fn Scout.start_over(edit self, id: Owner) {
  for _, lead in @end(id) {
    if lead.step >= @step - patience { add_lead(edit @restarts, lead) }
  }
}

// Ends a search, and returns its leads.
fn Scout.end(edit self, id: Owner) -> ignorable Leads {
  entry = @entries.swap_remove(id) else panic("only a search that's going is ended")
  entry.search.disown(edit @owners)
  entry.assignment.leads
}

// Gives the next job a turn of about `length` units, and returns false if there's none. It gives up
// on a change or a search of more than `most_cells`.
//
// `land_around` is called before the blocks around a cell are read, and returns what it cost. Jobs
// that are put aside only get a turn if there's time to spare.
pub fn Scout.take_turn(
  edit self,
  edit cells: Cells,
  edit fuel: Int,
  length: Int,
  most_cells: Int,
  land_around: fn(edit Cells, Cell) -> Size,
  has_time_to_spare: Bool = true,
) -> Bool {
  claim have_same_counts(old cells.blocks, cells.blocks)
  claim fuel <= old fuel and units_done() <= max(old fuel, 0) - max(fuel, 0)

  var job = @rota.next(has_time_to_spare) else return false
  if job.lead.patch_count > most_cells {
    fuel -= 1
    return true
  }

  due = job.units_due(length, @rota.overhangs, largest_piece(most_cells))
  allowance = min(fuel, job.allowance(due))
  var left = allowance
  while left > 0 and not job.is_done() {
    invariant left <= allowance and units_done() <= max(allowance, 0) - max(left, 0)

    if job.scan.is_over() {
      @run_a_search(edit cells, edit left, edit job, most_cells, land_around)
    } else {
      patch = job.scan.next(job.lead)
      left -= land_around(edit cells, patch.cell)
      left -= max(@scan(cells, edit job, patch), 1)

      // So many sides are big work between them.
      if job.searches.size > largest_piece(most_cells) { job.scan.skip_the_rest() }
    }
  }

  fuel -= allowance - left
  job.count_turn(due, allowance - left)
  @rota.put_back(job)
  true
}

// How many units of scouting a call has done. Each is a cell or a merger.
pub spec fn units_done() -> Int {
  Scout.scan.calls.size + Search.take_turn.calls.size + Scout.merge.calls.size
}

// Takes the seeds in one of a job's patches, and around it if it was edited. Returns what that
// cost.
fn Scout.scan(edit self, cells: Cells, edit job: Job, patch: Patch) -> Size {
  if job.lead.scope is :within { return @add_seeds(cells, edit job, patch.cell, patch.bits) }

  if cells.grid.touches_ground(patch.cell, patch.bits) { job.note_ground() }
  var cost = @add_seeds(cells, edit job, patch.cell, patch.bits | next_to(patch.bits))
  cells.grid.each_touching(patch, (cell, bits) => {
    cost += @add_seeds(cells, edit job, cell, bits)
  })

  cost
}

// Gives each run through some blocks to a search. Returns a unit for each search that it started,
// and what they cost.
fn Scout.add_seeds(edit self, cells: Cells, edit job: Job, cell: Cell, bits: u64) -> Size {
  var rest = runs_through(bits, cells.solid(cell)), cost: Size = 0
  if cells.grid.touches_ground(cell, rest) {
    job.note_ground()
    rest &= ~lowest_run(rest)
  }

  while rest != 0 {
    run = Patch { cell, bits: lowest_run(rest) }
    if not job.is_suspect and not seems_held(cells, run) { job.note_lost_path() }
    owned = @owners.find(cell, run.bits)
    id = owned?.0 else owner_touching(@owners, cells.grid, run, none) else {
      cost += 1
      @start_search(edit job)
    }

    seeds = Patch { cell, bits: rest & (owned?.1 else run.bits) }
    edit entry = @entries[id]
    had_found_ground = entry.search.has_found_ground()
    cost += entry.search.add_seeds(cells, edit @owners, seeds, job.lead.scope is :far_reaching)
    if entry.search.has_found_ground() and not had_found_ground { job.note_stacked_side() }
    add_lead(edit entry.assignment.leads, job.lead)
    job.adopt(id, edit entry.assignment)
    rest &= ~seeds.bits
  }

  cost
}

// Whether a run still has what gave it its support, by what the main stages last knew. That may be
// out of date, so it's only a hint of where to look first.
fn seems_held(cells: Cells, run: Patch) -> Bool {
  carried = run.bits & cells.carried(run.cell)
  if carried == 0 { return (run.bits & cells.anchored(run.cell)) != 0 }

  level = cells.lowest_level(run.cell, carried).0
  var givers: u64 = 0
  cells.grid.each_beside(run.cell, other => {
    higher = cells.above_level(other, run.bits & cells.solid(other), level)
    if higher != 0 { givers |= higher & cells.with_reach(run.cell, other, level) }
  })

  givers != 0
}

fn Scout.start_search(edit self, edit job: Job) -> Owner {
  id = @next_id
  @next_id +%= 1  // A search is long over by the time that its number comes round again.
  @entries[id] = Entry { search: Search(id), assignment: job.start_search(id) }
  id
}

// A search that has a block in another cell that touches a patch.
inline fn owner_touching(owners: Owners, grid: Grid, patch: Patch, except: Owner?) -> Owner? {
  var touching: Owner? = none
  grid.each_touching(patch, (cell, bits) => owners.each(cell, (id, owned) => {
    if (owned & bits) != 0 and except != id { touching = id }
  }))

  touching
}

// Runs a job's next search until it ends or meets another, or the fuel is gone.
fn Scout.run_a_search(
  edit self,
  edit cells: Cells,
  edit fuel: Int,
  edit job: Job,
  most_cells: Int,
  land_around: fn(edit Cells, Cell) -> Size,
) {
  claim have_same_counts(old cells.blocks, cells.blocks)
  claim fuel <= old fuel and units_done() <= max(old fuel, 0) - max(fuel, 0)

  // A side that's adrift is only of use if it's a piece itself.
  most_in_a_piece = largest_piece(most_cells)
  limit = if job.is_adrift() { min(most_in_a_piece, most_cells) } else { most_cells }
  id = @next_search(edit job) else return
  edit entry = @entries[id]
  while fuel > 0 {
    invariant fuel <= old fuel and units_done() <= max(old fuel, 0) - max(fuel, 0)

    if entry.search.upcoming() is some(patch) and patch.bits != 0 {
      fuel -= land_around(edit cells, patch.cell)
      if owner_touching(@owners, cells.grid, patch, id) is some(other) {
        fuel -= 1 + @merge(edit job, id, other)
        break
      }
    }

    (cost, outcome) = entry.search.take_turn(cells, edit @owners)
    fuel -= cost
    job.note_progress(entry.search, is_decided: outcome is not none)
    if outcome is none and entry.search.cell_count() <= limit { continue }

    job.searches.pop_back()
    job.note_side(entry.search, has_ended: true)
    var pieces = if take outcome is some(:pieces(all)) { all } else { [] }
    pieces.retain(piece => piece.size <= most_in_a_piece)
    if pieces.is_empty() {
      @end(id)
    } else {
      @found_cells += pieces.sum(piece => piece.size)
      @found.append(pieces)
      entry.assignment.finish()
    }

    break
  }
}

// Takes a job's searches in turn. Returns none for one that has ended or moved.
fn Scout.next_search(edit self, edit job: Job) -> Owner? {
  id = try job.searches.pop_front()
  while job.searches.first() is some(next)
      and (next == id or @entries.get(next)?.assignment.job != job.id) {
    job.searches.pop_front()
  }

  edit entry = @entries.get(id) else return none
  if entry.assignment.job != job.id { return none }

  job.resume(entry.search, edit entry.assignment)
  id
}

// Has the larger of two searches absorb the other, and returns what that cost.
fn Scout.merge(edit self, edit job: Job, one: Owner, other: Owner) -> Size {
  is_larger = @entries[one].search.cell_count() >= @entries[other].search.cell_count()
  (lasting, ending) = if is_larger { (one, other) } else { (other, one) }
  ended = @entries.swap_remove(ending) else panic("an owner is a search that's going")
  edit entry = @entries[lasting]
  job.adopt_merged(lasting, edit entry.assignment, ended.assignment)
  entry.search.absorb(ended.search, edit @owners)
}
