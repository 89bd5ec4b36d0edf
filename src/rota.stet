// Says which change the scout looks into next. Rounds of changes take turns, and so do the jobs of
// a round, so that no number of big changes in one step can hold up a small one in another.
//
// If too many shared the turns, they would all be late. So some are put aside, as src/jobs.stet
// says.
import ./jobs { Job, JobId, cost_limit, has_had_less }
import ./leads { Lead }

data Round {
  leads: Deque<Lead>,  // Those that have no job yet.
  last_step: Int,
  jobs: Deque<Job> = Deque(),
  turns_to_next_lead: Size = 0,
}

pub type Rota {
  rounds: Deque<Round> = Deque(),  // The one that had the last turn is at the back.
  aside: Heap<Job> = Heap(),
  turns_to_next_aside: Size = 0,
  next_id: JobId = 0,

  // How many rounds, and jobs that are put aside, were weighing one at the end of the last step.
  pub readonly overhangs: Int = 0,
}

pub fn Rota.new() -> Rota { Rota {} }

pub fn Rota.add_round(edit self, take leads: List<Lead>) {
  for lead in leads {
    if lead.start is :in_a_round { continue }
    @aside.push(Job(@next_id, lead), has_had_less)
    @next_id += 1
  }

  leads.retain(lead => lead.start is :in_a_round)
  last_step = leads.map(lead => lead.step).max() else return
  @rounds.push_front(Round { leads: Deque.of(leads), last_step })
}

// Takes out the next job, which has to be put back before anything else is done. Those that are put
// aside only get time that's to spare.
pub fn Rota.next(edit self, has_time_to_spare: Bool) -> Job? {
  while @rounds.first() is some(round) and round.leads.is_empty() and round.jobs.is_empty() {
    @rounds.pop_front()
  }

  if has_time_to_spare
      and (@rounds.is_empty() or @turns_to_next_aside == 0)
      and @aside.pop(has_had_less) is some(job) {
    @turns_to_next_aside = job.turns_to_yield(@aside.size)
    return job
  }

  if @turns_to_next_aside > 0 { @turns_to_next_aside -= 1 }
  var round = try @rounds.pop_front()
  job = if round.next_lead() is some(lead) { Job(@next_id, lead) } else { round.jobs.pop_front() }

  @next_id += 1
  @rounds.push_back(round)
  job
}

// One more lead is taken whenever each job has had a turn, so a long list holds nothing up. They're
// taken from both ends, since a player's edit may come before or after a great many others.
fn Round.next_lead(edit self) -> Lead? {
  if @turns_to_next_lead > 0 and not @jobs.is_empty() {
    @turns_to_next_lead -= 1
    return none
  }

  @turns_to_next_lead = @jobs.size
  if @leads.size % 2 == 0 { @leads.pop_front() } else { @leads.pop_back() }
}

// A job that no longer has to wait joins whichever round had the last turn.
pub fn Rota.put_back(edit self, take job: Job) {
  if job.is_done() { return }

  if job.waits() {
    @aside.push(job, has_had_less)
  } else if edit @rounds.last() is some(round) {
    round.jobs.push_back(job)
    round.last_step = max(round.last_step, job.lead.step)
  } else {
    @rounds.push_back(Round { leads: Deque(), last_step: job.lead.step, jobs: Deque.of([job]) })
  }
}

// Puts the costliest jobs aside while there are too many rounds.
pub fn Rota.end_step(edit self) {
  @overhangs = @aside.unordered().count(job => job.is_weighing_an_overhang())
    + @rounds.count(round => round.jobs.any(job => job.is_weighing_an_overhang()))

  least_costs = @rounds.filter_map(round => round.jobs.filter_map(job => job.cost()).min())
  limit = cost_limit(least_costs) else return
  for n in 0..@rounds.size {
    edit jobs = @rounds[n].jobs
    for _ in 0..jobs.size {
      var job = jobs.pop_front() else break
      if job.crowd_out(limit) { @aside.push(job, has_had_less) } else { jobs.push_back(job) }
    }
  }
}

// Drops the rounds whose changes are all from before a step, and such jobs that are put aside.
// Returns all of those jobs.
pub fn Rota.remove_older_than(edit self, step: Int) -> List<Job> {
  var removed = List<Job>()
  for _ in 0..@rounds.size {
    round = @rounds.pop_front() else break
    if round.last_step < step {
      removed.append(round.jobs.into_list())
    } else {
      @rounds.push_back(round)
    }
  }

  removed.append(@aside.unordered().filter(job => job.lead.step < step))
  @aside.retain(job => job.lead.step >= step, has_had_less)
  removed
}
