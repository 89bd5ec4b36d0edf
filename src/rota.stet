// Says which change the scout looks into next. Rounds of changes take turns, and so do the jobs of
// a round, so that no number of big changes in one step can hold up a small one in another.
//
// If too many shared the turns, they would all be late. So the long shots are put aside, along with
// the costliest jobs once there are too many rounds. Of those, the one that has had least goes
// next.
import ./changes { cell_count }
import ./grid { Cell, Patch, Row }
import ./owners { Owner }

// How many rounds that are under way go on from one step to the next.
const most_rounds = 3

// While there are rounds, the jobs that are put aside get one turn in this many between them.
const aside_odds = 8

// This many overhangs can be weighed at once without holding much up.
const few = 2

// The sides of a small hole have met within this many units.
const first_look = 100

// Where to look for pieces. An edit may loosen some that don't touch it, but a landing can't.
pub type Scope = within | beside | far_reaching

// A site that has been edited, or where a piece has landed.
pub data Lead {
  rows: Frozen<List<Row>>,
  patch_count: Int,
  scope: Scope,
  step: Int,
  turns_as_a_hole: Int = 0,  // If it has had any, it stays aside when it's started over.
  key: u64,  // A hash of the rows and the scope. A lead stands for any earlier one with its key.
}

pub fn Lead.new(take rows: List<Row>, scope: Scope, step: Int) -> Lead {
  var key = u64(Int(scope))
  for row in rows {
    for word in [(u64(row.first) << 32) | row.last, row.bits] {
      key = (key ^ word ^ (word >> 29)) *% 0x9e37_79b9_7f4a_7c15
      key ^= key >> 32
    }
  }

  Lead { patch_count: cell_count(rows), rows: Frozen.of(rows), scope, step, key }
}

pub type JobId = Int

// A job scans a lead for seeds, and then lets the searches from those take turns.
pub data Job {
  id: JobId,
  lead: Lead,
  scanned_rows: Size = 0,
  scanned_cells: Size = 0,           // Of the next row.
  searches: Deque<Owner> = Deque(),  // Some may have ended, or moved to another job.
  spent: Int = 0,
  turns: Int = 0,  // Each counts several times unless it's suspect.
  is_suspect: Bool = false,  // By what was last known, a block beside it has lost its best path.
  overrun: Int = 0,  // What it has taken beyond its turns, which comes out of the next ones.
  has_seen_ground: Bool = false,
  is_a_cut: Bool = false,  // It has had more than one side, or one that stands on the ground.
  is_crowded_out: Bool = false,
  is_weighing_an_overhang: Bool = false,  // Its last search has found the ground, and goes on.
}

pub inline fn Job.is_scanned(self) -> Bool { @scanned_rows == @lead.rows.size }

// The last row comes first, since a search takes a whole stack at once only from its top.
pub fn Job.next_to_scan(edit self) -> Patch {
  row = @lead.rows[@lead.rows.size - 1 - @scanned_rows]
  cell = Cell(row.last - @scanned_cells)
  @scanned_cells += 1
  if cell == row.first {
    @scanned_rows += 1
    @scanned_cells = 0
  }

  Patch { cell, bits: row.bits }
}

pub inline fn Job.is_done(self) -> Bool { @searches.is_empty() and @is_scanned() }

pub inline fn Job.touch_ground(edit self) {
  @has_seen_ground = true
  @is_a_cut = true
}

// About how many units it takes to search all the way round the change.
inline fn Job.lap(self) -> Int { 8 + 4 * @lead.patch_count }

// Takes note of a search of some size that hasn't met the job's others. That says nothing if it's
// mostly another job's work, since it may be busy far from this change.
pub inline fn Job.note_side(edit self, cells: Int, has_ended: Bool = false) {
  if cells > @spent + first_look or @lead.turns_as_a_hole > 0 { return }
  if has_ended or @spent > first_look + @lap() { @is_a_cut = true }
}

// Whether a change has only one side left, which is larger than the change.
inline fn Job.has_one_side(self) -> Bool {
  @searches.size == 1 and @is_scanned() and @spent > @lap()
}

pub inline fn Job.is_adrift(self) -> Bool { @has_one_side() and not @has_seen_ground }

// Whether a change has parted nothing, like a hole or a patch.
pub inline fn Job.is_a_hole(self) -> Bool {
  not @is_a_cut and (@has_one_side() or @lead.turns_as_a_hole > 0)
}

// Most likely such a change is in something huge, and loosens nothing.
inline fn Job.is_a_long_shot(self) -> Bool { @is_adrift() or @is_a_hole() }

fn has_had_less(one: Job, other: Job) -> Bool { (one.turns, one.id) < (other.turns, other.id) }

data Round {
  leads: Deque<Lead>,  // Those that have no job yet.
  last_step: Int,
  jobs: Deque<Job> = Deque(),
  turns_to_next_lead: Size = 0,
}

pub type Rota {
  rounds: Deque<Round> = Deque(),  // The one that had the last turn is at the back.
  aside: Heap<Job> = Heap(),
  turns_to_next_aside: Size = 0,
  overhangs: Int = 0,  // How many rounds, and jobs that are put aside, were last weighing one.
  next_id: JobId = 0,
}

pub fn Rota.new() -> Rota { Rota {} }

pub fn Rota.add_round(edit self, take leads: List<Lead>) {
  for lead in leads {
    if lead.turns_as_a_hole == 0 { continue }
    @aside.push(Job { id: @next_id, lead, turns: lead.turns_as_a_hole }, has_had_less)
    @next_id += 1
  }

  leads.retain(lead => lead.turns_as_a_hole == 0)
  last_step = leads.map(lead => lead.step).max() else return
  @rounds.push_front(Round { leads: Deque.of(leads), last_step })
}

// Takes out the next job, which has to be put back before anything else is done. Those that are put
// aside only get time that's to spare.
pub fn Rota.next(edit self, has_time_to_spare: Bool) -> Job? {
  while @rounds.first() is some(round) and round.leads.is_empty() and round.jobs.is_empty() {
    @rounds.pop_front()
  }

  if has_time_to_spare
      and (@rounds.is_empty() or @turns_to_next_aside == 0)
      and @aside.pop(has_had_less) is some(job) {
    // A search that has found the ground will soon be over, if there are only a few.
    is_promising = job.has_seen_ground and @aside.size < few
    @turns_to_next_aside = if is_promising { 1 } else { aside_odds - 1 }
    return job
  }

  if @turns_to_next_aside > 0 { @turns_to_next_aside -= 1 }
  var round = try @rounds.pop_front()
  job = if round.next_lead() is some(lead) {
    Job { id: @next_id, lead }
  } else {
    round.jobs.pop_front()
  }

  @next_id += 1
  @rounds.push_back(round)
  job
}

// An overhang takes more work to be sure of than a piece that's cut right off. But several of them
// would take all the time, so the long turns then go to what may be such a piece, while it's
// little.
pub fn Rota.gives_a_long_turn(self, job: Job, little: Int) -> Bool {
  if job.is_weighing_an_overhang { return @overhangs <= few }
  @overhangs > 1 and job.spent < little and (job.is_a_cut or job.lap() > first_look)
}

// One more lead is taken whenever each job has had a turn, so a long list holds nothing up. They're
// taken from both ends, since a player's edit may come before or after a great many others.
fn Round.next_lead(edit self) -> Lead? {
  if @turns_to_next_lead > 0 and not @jobs.is_empty() {
    @turns_to_next_lead -= 1
    return none
  }

  @turns_to_next_lead = @jobs.size
  if @leads.size % 2 == 0 { @leads.pop_front() } else { @leads.pop_back() }
}

// Counts a job's turn. A long shot that has come good joins whichever round had the last turn.
pub fn Rota.put_back(edit self, take job: Job, units: Int) {
  if job.is_done() { return }

  job.spent += units
  job.turns += if job.is_suspect { 1 } else { 16 }
  if job.is_a_long_shot() or job.is_crowded_out {
    @aside.push(job, has_had_less)
  } else if edit @rounds.last() is some(round) {
    round.jobs.push_back(job)
    round.last_step = max(round.last_step, job.lead.step)
  } else {
    @rounds.push_back(Round { leads: Deque(), last_step: job.lead.step, jobs: Deque.of([job]) })
  }
}

// Puts the costliest jobs aside while there are too many rounds.
pub fn Rota.end_step(edit self) {
  @overhangs = @aside.unordered().count(job => job.is_weighing_an_overhang)
    + @rounds.count(round => round.jobs.any(job => job.is_weighing_an_overhang))

  // Each of the rounds that stay has a job that has spent no more than the limit.
  least = @rounds.filter_map(round => round.least_spent()).sorted()
  if least.size <= most_rounds { return }

  for n in 0..@rounds.size {
    edit jobs = @rounds[n].jobs
    for _ in 0..jobs.size {
      job = jobs.pop_front() else break
      if job.spent > least[most_rounds - 1] {
        @aside.push(Job { ..job, is_crowded_out: true }, has_had_less)
      } else {
        jobs.push_back(job)
      }
    }
  }
}

// This leaves out the jobs that have hardly begun, since most of those are soon over or put aside.
fn Round.least_spent(self) -> Int? {
  @jobs.filter_map(job => if job.spent > first_look { job.spent } else { none }).min()
}

// Drops the rounds whose changes are all from before a step, and such jobs that are put aside.
// Returns all of those jobs.
pub fn Rota.remove_older_than(edit self, step: Int) -> List<Job> {
  var removed = List<Job>()
  for _ in 0..@rounds.size {
    round = @rounds.pop_front() else break
    if round.last_step < step {
      removed.append(round.jobs.into_list())
    } else {
      @rounds.push_back(round)
    }
  }

  removed.append(@aside.unordered().filter(job => job.lead.step < step))
  @aside.retain(job => job.lead.step >= step, has_had_less)
  removed
}
