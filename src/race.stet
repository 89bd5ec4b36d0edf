// Finds the anchored blocks that a cut has parted from the ground.
//
// A racer floods outward from each run that the cut was joined to, and the racers take turns.
// Two that meet become a team. A team that reaches the ground is done, and one that runs out of
// places to go has covered a whole fragment. Everything was anchored before the cut, so if just one
// team is left and the ground hasn't been seen, that team is the one that holds on to it, and can
// stop. That is why a chip off a huge structure costs no more than a few times the chip's own size.
//
// If the way round a cut is far, its race is long, and many cuts at once could each tour the same
// structure. So once long races have cost enough, the winners of one go on to *sweep* everything
// that they can reach above the ground. All of that is handed out, to be anchored afresh, which
// deals with every cut in it at once. A sweep is given up if the structure turns out too large.
import ./grid { Cell, Grid, Patch, Row }
import ./ledger { Cause, Ledger, untracked }
import ./owners { Owners }
import ./table { Dense, Layout }
import ./terrain { Terrain }
import ./words { lowest_bit, lowest_run, next_to, runs_through }

type RacerId = u8

// The team of the racers that are known to be anchored. A cut is within one word, so it starts at
// most 32 racers on each side, and one at each end.
const ground_team: RacerId = 255

// A racer spreads evenly, to find what's near. After this many turns it takes whole rows of twins.
const long_race = 512

// About how many units it takes to sweep a cell and anchor it afresh.
const sweep_cost = 4

type Phase = racing | sweeping | swept

// Its frontier is what it has reached and hasn't yet flooded from.
data Racer { team: RacerId, reached: List<Row> = [], flooded: Size = 0 }

pub type Race<L: Layout = Dense> {
  visited: Owners<L>,
  racers: List<Racer> = [],  // These are kept from race to race, to reuse their memory.
  racer_count: RacerId = 0,
  turns: List<RacerId> = [],  // The racers that are still going.
  // Once it's decided, those whose fragments are still to be handed out.
  losers: List<RacerId> = [],
  has_seen_ground: Bool = false,
  next_turn: Size = 0,
  phase: Phase = :racing,
  length: Int = 0,                        // How many cells this race has flooded.
  pub readonly cause: Cause = untracked,  // That of its cut, since it may take many steps.

  // What the long races have cost since the anchors were exact or a sweep was finished, and what
  // that has to come to before a sweep is tried again.
  spent: Int = 0,
  next_sweep_at: Int = 0,
  costs_before_frame: (Int, Int) = (0, 0),
}

pub fn Race.new(grid: Grid) -> Race<L> { Race { visited: Owners(grid) } }

pub inline fn Race.is_running(self) -> Bool { not @turns.is_empty() }

pub inline fn Race.is_over(self) -> Bool { @turns.is_empty() and @losers.is_empty() }

// Whether the blocks that are handed out may still have a way to the ground.
pub inline fn Race.has_swept(self) -> Bool { @phase is :swept }

// Says that the races so far are no reason for a sweep, as when no cuts are left.
pub inline fn Race.forget_costs(edit self) {
  @spent = 0
  @next_sweep_at = 0
  @costs_before_frame = (0, 0)
}

// Says which frame the next cuts are from. Races that fit their own frame's budget are no reason to
// sweep in a later one, or upkeep that had been put off would cost more than it does at rest.
pub inline fn Race.turn_to(edit self, cause: Cause, ledger: Ledger) {
  if cause == @cause { return }
  if ledger.is_upkeep(@cause) { (@spent, @next_sweep_at) = @costs_before_frame }
  @costs_before_frame = (@spent, @next_sweep_at)
  @cause = cause
}

// Starts a racer from each run that a cut was joined to. The cut is one run of a cell, whose
// anchors have just been removed, and `links` are those of its blocks that were links.
pub simd fn Race.start(edit self, cells: any Terrain, cut: Patch, links: u64) {
  require @is_over()

  @visited.prefetch_around(cells.grid(), cut.cell)
  @racer_count = 0
  @next_turn = 0
  @phase = :racing
  @length = 0
  @has_seen_ground = cells.grid().touches_ground(cut.cell, cut.bits)
  @start_racers(cells, cut.cell, next_to(cut.bits))
  cells.grid().each_end(cut.cell, cut.bits, (other, end) => @start_racers(cells, other, end))
  cells.grid()
    .each_beside(cut.cell, other => { @start_racers(cells, other, links & cells.links(other)) })

  @end_if_decided()
}

inline fn Race.start_racers(edit self, cells: any Terrain, cell: Cell, seeds: u64) {
  anchored = cells.anchored(cell)
  var rest = seeds & anchored
  while rest != 0 {
    run = runs_through(lowest_bit(rest), anchored)
    rest &= ~run
    @start_racer(cells, cell, run)
  }
}

fn Race.start_racer(edit self, cells: any Terrain, cell: Cell, run: u64) {
  id = @racer_count
  @racer_count += 1
  if id == @racers.size { @racers.push(Racer { team: id }) }
  edit racer = @racers[id]
  racer.team = id
  racer.reached.clear()
  racer.flooded = 0
  @turns.push(id)
  @visit(cells, id, cell, run)
}

// Lets the next racer flood from one row, and returns how long that was.
pub simd fn Race.take_turn(edit self, cells: any Terrain) -> Int {
  claim result >= 1

  if @next_turn >= @turns.size { @next_turn = 0 }
  id = @turns[@next_turn]
  @next_turn += 1
  from = @racers[id].reached[@racers[id].flooded]
  @racers[id].flooded += 1

  cells.grid()
    .each_end_of_row(from, (other, end) => @visit(cells, id, other, end & cells.anchored(other)))
  links = from.bits & cells.links(from.first)
  cells.grid().each_beside_row(from, other => @visit(cells, id, other, links & cells.links(other)))

  if @racers[id].flooded == @racers[id].reached.size { @turns.retain(other => other != id) }
  @length += from.length()
  if @phase is :sweeping { @end_sweep_if_over() } else { @end_if_decided() }
  from.length()
}

// Brings a racer to the runs through some anchored blocks.
inline fn Race.visit(edit self, cells: any Terrain, racer: RacerId, cell: Cell, seeds: u64) {
  var fresh = seeds
  while fresh != 0 and @visited.find(cell, fresh) is some((other, taken)) {
    fresh &= ~taken
    if other != racer and @racers[other].team != @racers[racer].team {
      @join(@racers[racer].team, @racers[other].team)
    }
  }

  if fresh != 0 { @claim_runs(cells, racer, cell, fresh) }
}

// Gives a racer the runs through some blocks that no racer has been to.
fn Race.claim_runs(edit self, cells: any Terrain, id: RacerId, cell: Cell, fresh: u64) {
  var bits = runs_through(fresh, cells.anchored(cell))
  if cells.grid().touches_ground(cell, bits) {
    @join(@racers[id].team, ground_team)

    // A sweep would still need the runs that are over that one.
    bits &= ~lowest_run(bits)
    if bits == 0 { return }
  }

  @visited.add(cell, id, bits)
  @visited.prefetch_around(cells.grid(), cell)
  cells.prefetch_beside(cell)
  edit racer = @racers[id]
  if racer.flooded > long_race and bits == cells.anchored(cell) and cells.is_joined_to_twins(cell) {
    racer.reached.push(@visited.add_twins(cells, cell))
  } else {
    racer.reached.push(Row { first: cell, last: cell, bits })
  }
}

// The ground's team has the highest number, so it's the one that lasts.
fn Race.join(edit self, one: RacerId, other: RacerId) {
  if one == other { return }
  (ending, lasting) = (min(one, other), max(one, other))
  for edit racer in @racers[..@racer_count] {
    if racer.team == ending { racer.team = lasting }
  }

  if lasting == ground_team {
    @has_seen_ground = true
    @turns.retain(racer => @racers[racer].team != ground_team)
  }
}

inline fn Race.end_if_decided(edit self) {
  if @turns.first() is some(next) {
    team = @racers[next].team
    if @has_seen_ground or @turns.any(racer => @racers[racer].team != team) { return }
    @join(team, ground_team)
  }

  for id, racer in @racers[..@racer_count] {
    if racer.team != ground_team { @losers.push(RacerId(id)) }
  }

  if @length > long_race {
    @spent += @length
    if @spent >= max(@next_sweep_at, @length * sweep_cost) { return @start_sweep() }
  }

  @visited.clear()
}

// Lets the winners of a race go on from where they stopped.
fn Race.start_sweep(edit self) {
  for id, racer in @racers[..@racer_count] {
    if racer.flooded < racer.reached.size { @turns.push(RacerId(id)) }
  }

  @phase = :sweeping
  @end_sweep_if_over()
}

fn Race.end_sweep_if_over(edit self) {
  if @turns.is_empty() {
    for id, racer in @racers[..@racer_count] {
      if racer.team == ground_team and racer.flooded > 0 { @losers.push(RacerId(id)) }
    }

    @phase = :swept
    @forget_costs()
  } else if @length * sweep_cost > @spent {
    @turns.clear()
    @next_sweep_at = @spent * 2
  }

  if not @is_running() { @visited.clear() }
}

// Once the race is over, hands out the blocks that have lost the ground or have been swept, a row
// at a time.
pub inline fn Race.next_parted(edit self) -> Row? {
  edit racer = @racers[try @losers.last()]
  row = racer.reached.pop() else panic("a loser has blocks left")
  if racer.reached.is_empty() { @losers.pop() }
  row
}
