// Says which change the scout looks into next. Rounds of changes take turns, and so do the jobs of
// a round, so that no number of big changes in one step can hold up a small one in another.
import ./changes { cell_count }
import ./grid { Cell, Patch, Row }
import ./owners { Owner }

// While anything else is waiting, the long shots get one turn in this many between them.
const long_shot_odds = 8

// Where to look for pieces. An edit may loosen some that don't touch it, but a landing can't.
pub type Scope = within | beside | far_reaching

// A site that has been edited, or where a piece has landed.
pub data Lead {
  rows: Frozen<List<Row>>,
  patch_count: Int,
  scope: Scope,
  step: Int,
  key: u64,  // A hash of the rows and the scope. A lead stands for any earlier one with its key.
}

pub fn Lead.new(take rows: List<Row>, scope: Scope, step: Int) -> Lead {
  var key = u64(Int(scope))
  for row in rows {
    for word in [(u64(row.first) << 32) | row.last, row.bits] {
      key = (key ^ word ^ (word >> 29)) *% 0x9e37_79b9_7f4a_7c15
      key ^= key >> 32
    }
  }

  Lead { patch_count: cell_count(rows), rows: Frozen.of(rows), scope, step, key }
}

pub type JobId = Int

// A job scans a lead for seeds, and then lets the searches from those take turns.
pub data Job {
  id: JobId,
  lead: Lead,
  scanned_rows: Size = 0,
  scanned_cells: Size = 0,           // Of the next row.
  searches: Deque<Owner> = Deque(),  // Some may have ended, or moved to another job.
  spent: Int = 0,
  overrun: Int = 0,  // What it has taken beyond its turns, which comes out of the next ones.
  has_seen_ground: Bool = false,
  is_weighing_an_overhang: Bool = false,  // Its last search has found the ground, and goes on.
}

pub inline fn Job.is_scanned(self) -> Bool { @scanned_rows == @lead.rows.size }

// The last row comes first, since a search takes a whole stack at once only from its top.
pub fn Job.next_to_scan(edit self) -> Patch {
  row = @lead.rows[@lead.rows.size - 1 - @scanned_rows]
  cell = Cell(row.last - @scanned_cells)
  @scanned_cells += 1
  if cell == row.first {
    @scanned_rows += 1
    @scanned_cells = 0
  }

  Patch { cell, bits: row.bits }
}

pub inline fn Job.is_done(self) -> Bool { @searches.is_empty() and @is_scanned() }

// Whether a change has only one side, which is larger than the change and hasn't come to the
// ground. Most likely it's a hole or a patch in something huge, and a few of those could take all
// the turns.
pub inline fn Job.is_a_long_shot(self) -> Bool {
  @searches.size == 1
    and not @has_seen_ground
    and @is_scanned()
    and @spent > 8 + 4 * @lead.patch_count
}

data Round {
  leads: Deque<Lead>,  // Those that have no job yet.
  last_step: Int,
  jobs: Deque<Job> = Deque(),
  turns_to_next_lead: Size = 0,
}

pub type Rota {
  rounds: Deque<Round> = Deque(),  // The one that had the last turn is at the back.
  long_shots: Deque<Job> = Deque(),
  turns_to_next_long_shot: Size = 0,
  next_id: JobId = 0,
}

pub fn Rota.new() -> Rota { Rota {} }

pub fn Rota.add_round(edit self, take leads: List<Lead>) {
  last_step = leads.map(lead => lead.step).max() else return
  @rounds.push_front(Round { leads: Deque.of(leads), last_step })
}

// Takes out the next job, which has to be put back before anything else is done.
pub fn Rota.next(edit self) -> Job? {
  while @rounds.first() is some(round) and round.leads.is_empty() and round.jobs.is_empty() {
    @rounds.pop_front()
  }

  if @rounds.is_empty() or (@turns_to_next_long_shot == 0 and not @long_shots.is_empty()) {
    @turns_to_next_long_shot = long_shot_odds - 1
    return @long_shots.pop_front()
  }

  if @turns_to_next_long_shot > 0 { @turns_to_next_long_shot -= 1 }
  var round = try @rounds.pop_front()
  job = if round.next_lead() is some(lead) {
    Job { id: @next_id, lead }
  } else {
    round.jobs.pop_front()
  }

  @next_id += 1
  @rounds.push_back(round)
  job
}

// One more lead is taken whenever each job has had a turn, so a long list holds nothing up. They're
// taken from both ends, since a player's edit may come before or after a great many others.
fn Round.next_lead(edit self) -> Lead? {
  if @turns_to_next_lead > 0 and not @jobs.is_empty() {
    @turns_to_next_lead -= 1
    return none
  }

  @turns_to_next_lead = @jobs.size
  if @leads.size % 2 == 0 { @leads.pop_front() } else { @leads.pop_back() }
}

// A long shot that has come good joins whichever round had the last turn.
pub fn Rota.put_back(edit self, take job: Job) {
  if job.is_done() { return }
  if job.is_a_long_shot() {
    @long_shots.push_back(job)
  } else if edit @rounds.last() is some(round) {
    round.jobs.push_back(job)
    round.last_step = max(round.last_step, job.lead.step)
  } else {
    @rounds.push_back(Round { leads: Deque(), last_step: job.lead.step, jobs: Deque.of([job]) })
  }
}

// Drops the rounds and the long shots whose changes are all from before a step, and returns their
// jobs.
pub fn Rota.remove_older_than(edit self, step: Int) -> List<Job> {
  var removed = List<Job>()
  for _ in 0..@rounds.size {
    round = @rounds.pop_front() else break
    if round.last_step < step {
      removed.append(round.jobs.into_list())
    } else {
      @rounds.push_back(round)
    }
  }

  for _ in 0..@long_shots.size {
    job = @long_shots.pop_front() else break
    if job.lead.step < step { removed.push(job) } else { @long_shots.push_back(job) }
  }

  removed
}
