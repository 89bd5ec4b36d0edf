// A job looks into one change, and there may be more of them than there's time for. This module is
// the whole rule for which of them wait. The scout tells it what the searches see, by the `note_`
// methods, and the rota keeps the queues.
//
// A job shares its round's turns, unless it's put aside for one of the reasons in `Job.waits`. Of
// those that are aside, the one that has had least goes next.
import ./leads { Lead, Leads, Scan, add_lead }
import ./owners { Owner }
import ./search { Search }

// How many rounds that are under way go on from one step to the next.
const most_rounds = 3

// While there are rounds, the jobs that are put aside get one turn in this many between them.
const aside_odds = 8

// A notch that drops a balcony's tip costs as much to look into as a harmless hole. So among the
// jobs that are aside, a suspect one gets this many turns for each of another's. The others still
// need some, since suspicion goes by support that may be out of date. With 2, the notch in
// test/busy.stet is late.
const suspect_odds = 16

// A long turn is this many ordinary ones. An overhang is flooded once by its search and up to three
// more times by a verdict, so this lets it keep up with a piece that's cut right off. With 2, the
// wide roof in test/overtaking.stet is late.
const long_turn_factor = 4

// This many overhangs can be weighed at once without holding much up.
const few = 2

// A job is little until it has spent one part in this many of the largest small piece's cells. That
// ends its long turns early, so a cut into something huge can't take much from the overhangs. The
// exact number matters little.
const little_divisor = 3

// The sides of a small hole have met within this many units.
const first_look = 100

// What a change has turned out to be.
type Kind =
  | unknown
  | hole  // An earlier job found that it parts nothing, like a hole or a patch.
  | cut   // It has had more than one side, or one that stands on the ground. That's final.

// What a job's searches have seen of the ground.
type Footing =
  | unseen
  | seen
  | overhang  // The last search has found it, and goes on to weigh what's carried from there.

// Where a lead's job begins. A hole that's started over stays aside, with the turns that it has
// had.
pub type Start = in_a_round | aside(Int)

pub type JobId = Int

// A job scans a lead for seeds, and then lets the searches from those take turns.
pub type Job {
  pub readonly id: JobId,
  pub readonly lead: Lead,
  pub scan: Scan,
  pub searches: Deque<Owner> = Deque(),  // Some may have ended, or moved to another job.

  kind: Kind = :unknown,
  footing: Footing = :unseen,
  pub readonly is_suspect: Bool = false,
  is_crowded_out: Bool = false,

  spent: Int = 0,
  turns: Int = 0,    // Each counts `suspect_odds` times unless the job is suspect.
  overrun: Int = 0,  // What it has taken beyond its turns, which comes out of the next ones.
}

pub inline fn Job.new(id: JobId, take lead: Lead) -> Job {
  (kind, turns) = match lead.start {
    :in_a_round => (Kind.unknown, 0)
    :aside(had) => (Kind.hole, had)
  }

  Job { id, scan: Scan(lead), lead, kind, turns }
}

pub inline fn Job.is_done(self) -> Bool { @searches.is_empty() and @scan.is_over() }

// Which jobs wait.

// A change that parts nothing waits before any cut does, and so does one whose only side is adrift.
// Most likely those are in something huge, and loosen nothing. After them, the costliest wait.
pub inline fn Job.waits(self) -> Bool { @parts_nothing() or @is_adrift() or @is_crowded_out }

inline fn Job.parts_nothing(self) -> Bool {
  match @kind {
    :unknown => @has_one_side()
    :hole => true
    :cut => false
  }
}

pub inline fn Job.is_adrift(self) -> Bool { @has_one_side() and @footing is :unseen }

// Whether a change has only one side left, which is larger than the change.
inline fn Job.has_one_side(self) -> Bool {
  @searches.size == 1 and @scan.is_over() and @spent > @lap()
}

// About how many units it takes to search all the way round the change.
inline fn Job.lap(self) -> Int { 8 + 4 * @lead.patch_count }

// What a job has cost, unless it has hardly begun. Most of those are soon over or put aside.
pub inline fn Job.cost(self) -> Int? {
  if @spent > first_look { @spent } else { none }
}

// If there are too many rounds, the most that a job may have cost and stay in one. It's given the
// least cost in each round, and those that go on each have a job within the limit.
pub fn cost_limit(take least_costs: List<Int>) -> Int? {
  if least_costs.size <= most_rounds { return none }
  least_costs.sort()
  least_costs[most_rounds - 1]
}

// Returns whether a job has cost more than the limit. If so, it waits from now on.
pub inline fn Job.crowd_out(edit self, limit: Int) -> Bool {
  if @spent > limit { @is_crowded_out = true }
  @is_crowded_out
}

// What turns they get.

pub fn has_had_less(one: Job, other: Job) -> Bool { (one.turns, one.id) < (other.turns, other.id) }

// How many turns the rounds get after one for this job, which is aside along with some others. A
// search that has found the ground will soon be over, if there are only a few.
pub inline fn Job.turns_to_yield(self, others: Size) -> Size {
  if @footing is not :unseen and others < few { 1 } else { aside_odds - 1 }
}

pub inline fn Job.is_weighing_an_overhang(self) -> Bool { @footing is :overhang }

// How many units a turn has, given the ordinary length and how many overhangs are being weighed.
//
// An overhang takes more work to be sure of than a piece that's cut right off. But several of them
// would take all the time, so the long turns then go to what may be such a piece, while it's
// little.
pub inline fn Job.units_due(self, length: Int, overhangs: Int, largest_piece: Int) -> Int {
  is_long = if @is_weighing_an_overhang() {
    overhangs <= few
  } else {
    overhangs > 1
      and @spent < largest_piece / little_divisor
      and (@kind is :cut or @lap() > first_look)
  }

  if is_long { long_turn_factor * length } else { length }
}

pub inline fn Job.allowance(self, due: Int) -> Int { max(due - @overrun, 0) }

pub inline fn Job.count_turn(edit self, due: Int, taken: Int) {
  @overrun = max(@overrun + taken - due, 0)
  @spent += taken
  @turns += if @is_suspect { 1 } else { suspect_odds }
}

// What the searches see.

// The change, or a run beside it, stands on the ground.
pub inline fn Job.note_ground(edit self) {
  @kind = :cut
  if @footing is :unseen { @footing = :seen }
}

// A run beside the change is stacked on the ground, through the cells below it.
pub inline fn Job.note_stacked_side(edit self) { @kind = :cut }

// By what was last known, a block beside the change has lost its best path.
pub inline fn Job.note_lost_path(edit self) { @is_suspect = true }

// A search hasn't met the job's others. That says nothing if it's mostly another job's work, since
// it may be busy far from this change.
pub inline fn Job.note_side(edit self, search: Search, has_ended: Bool) {
  if @kind is not :unknown or search.cell_count() > @spent + first_look { return }
  if has_ended or @spent > first_look + @lap() { @kind = :cut }
}

// A search has made a move.
pub inline fn Job.note_progress(edit self, search: Search, is_decided: Bool) {
  if not is_decided and search.may_have_an_overhang() {
    @footing = :overhang
  } else if search.has_found_ground() or @footing is :overhang {
    @footing = :seen
  }
}

// What passes from one job to another.

// The changes that a search is for, and the job that runs it. It has none once it has found pieces.
pub type Assignment {
  pub readonly job: JobId?,
  pub leads: Leads = Map(),
  // Any job that takes it over is a cut too, so that it isn't put aside.
  is_for_a_cut: Bool = false,
}

pub inline fn Job.start_search(edit self, id: Owner) -> Assignment {
  @searches.push_back(id)
  Assignment { job: @id }
}

pub inline fn Assignment.finish(edit self) { @job = none }

// Queues a search again, which has been taken out to be run. What the change has turned out to be
// is left with it, in case it moves to another job or starts over.
//
// That's judged by the job's other searches. To queue this one first would change which changes are
// started over as holes, and so when pieces fall.
pub inline fn Job.resume(edit self, search: Search, edit assignment: Assignment) {
  if not @searches.is_empty() { @note_side(search, has_ended: false) }
  if @kind is :cut {
    assignment.is_for_a_cut = true
  } else if @parts_nothing() and edit assignment.leads.get(@lead.key) is some(lead) {
    lead.start = :aside(@turns)
  }

  @searches.push_back(search.id)
}

// Takes over the running of a search, unless that has found its pieces.
pub fn Job.adopt(edit self, id: Owner, edit assignment: Assignment) {
  if assignment.job is none or assignment.job == @id { return }
  assignment.job = @id
  if assignment.is_for_a_cut { @kind = :cut }
  @searches.push_back(id)
}

// The same, for a search that has absorbed another.
pub fn Job.adopt_merged(edit self, id: Owner, edit lasting: Assignment, ended: Assignment) {
  for _, lead in ended.leads { add_lead(edit lasting.leads, lead) }
  if ended.is_for_a_cut {
    lasting.is_for_a_cut = true
    @kind = :cut
  }

  if ended.job is none { lasting.finish() }
  @adopt(id, edit lasting)
}
