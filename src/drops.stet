// Works out how far each piece of a fall drops.
//
// All of the pieces start together and fall at the same speed, and each stops when it meets the
// ground or something that has stopped. So a piece drops no further than its gap to anything fixed,
// or than its gap to a piece below plus that piece's own drop. Those are shortest paths, which
// Dijkstra's algorithm finds even for pieces that are hooked through each other. Pieces and gaps
// may be added at any time, and only ever shorten a drop.
import ./grid { max_side }

pub type PieceId = u32

// A piece that's over another, in a list that starts at the lower one.
data Rider { piece: PieceId, gap: u16, next: u32?, lower: ProofOnly<PieceId> }

data Falling { drop: u16 = max_side, first_rider: u32? = none }

data Queued { drop: u16, piece: PieceId }

fn stops_sooner(a: Queued, b: Queued) -> Bool { a.drop < b.drop }

pub type Drops {
  pieces: List<Falling> = [],
  riders: List<Rider> = [],
  shortened: Heap<Queued> = Heap(),  // Pieces whose riders haven't been told of their drop.
  telling: PieceId = 0,
  next_rider: u32? = none,
}
  // Each list has all of a piece's riders, newest first.
  claim every rider in @riders { rider.piece < @pieces.size and rider.lower < @pieces.size }
  claim every id, falling in @pieces { is_newest(@riders, falling.first_rider, id, @riders.size) }
  claim every at, rider in @riders { is_newest(@riders, rider.next, rider.lower, at) }
  claim if @next_rider is some(at) { at < @riders.size and @riders[at].lower == @telling }
  // A rider that would drop too far is still to be told.
  claim every at, rider in @riders {
    @pieces[rider.piece].drop <= @pieces[rider.lower].drop + rider.gap
      or @shortened.items().has(Queued { drop: @pieces[rider.lower].drop, piece: rider.lower })
      or (@next_rider is some(next) and @telling == rider.lower and at <= next)
  }

// Whether a link is to a piece's newest rider before some position, or is none if it has none.
spec fn is_newest(riders: [Rider], link: u32?, lower: Int, end: Int) -> Bool {
  end <= riders.size
    and (link is not some(newest) or (newest < end and riders[newest].lower == lower))
    and every at in 0..end {
      riders[at].lower != lower or (link is some(newest) and at <= newest)
    }
}

pub spec fn Drops.piece_count(self) -> Int { @pieces.size }

// Whether the pieces could drop by some distances, and none go past a limit or close a gap by more
// than its size. Each method says how it changes that, and `are_exact` says what the answer is.
// Whether a piece of some kind has a gap to one under it.
pub fn Drops.has_rider(self, lower: PieceId, is_wanted: fn(PieceId) -> Bool) -> Bool {
  var next = @pieces[lower].first_rider
  while next is some(at) {
    if is_wanted(@riders[at].piece) { return true }
    next = @riders[at].next
  }

  false
}

pub spec fn Drops.allows(self, distances: [u16]) -> Bool {
  distances.size == @pieces.size
    and (every id, falling in @pieces { distances[id] <= falling.drop })
    and every rider in @riders { distances[rider.piece] <= distances[rider.lower] + rider.gap }
}

pub fn Drops.new() -> Drops {
  claim result.piece_count() == 0

  Drops {}
}

pub fn Drops.clear(edit self) {
  claim @piece_count() == 0

  @pieces.clear()
  @riders.clear()
  @shortened.clear()
  @next_rider = none
}

pub inline fn Drops.add_piece(edit self) {
  claim @piece_count() == (old self).piece_count() + 1
  claim every distances: List<u16> {
    @allows(distances)
      == (distances.last() is some(last)
        and last <= max_side
        and (old self).allows(distances[..distances.size - 1]))
  }

  @pieces.push(Falling {})
}

// The furthest that a piece may drop, by what's known so far.
pub inline fn Drops.of(self, piece: PieceId) -> Int {
  // No piece stops short: there's no way for it to drop any further.
  claim every distances: List<u16> {
    if @allows(distances) { distances[piece] <= result }
  }

  claim piece < @piece_count() and result == @all()[piece]

  @pieces[piece].drop
}

pub spec fn Drops.all(self) -> [u16] { @pieces.map(falling => falling.drop) }

pub inline fn Drops.are_exact(self) -> Bool {
  // No piece drops too far.
  claim if result { @allows(@all()) }

  @next_rider is none and @shortened.is_empty()
}

pub inline fn Drops.limit(edit self, piece: PieceId, drop: Int) {
  claim @piece_count() == (old self).piece_count()
  claim every distances: List<u16> {
    @allows(distances) == ((old self).allows(distances) and distances[piece] <= drop)
  }

  edit falling = @pieces[piece]
  if drop >= falling.drop { return }
  falling.drop = u16(drop)
  if falling.first_rider is not none {
    @shortened.push(Queued { drop: u16(drop), piece }, stops_sooner)
  }
}

pub fn Drops.add_gap(edit self, upper: PieceId, lower: PieceId, gap: u16) {
  claim @piece_count() == (old self).piece_count()
  claim every distances: List<u16> {
    @allows(distances)
      == ((old self).allows(distances) and distances[upper] <= distances[lower] + gap)
  }

  @limit(upper, @of(lower) + gap)

  // Two pieces often face each other over many columns.
  next = @pieces[lower].first_rider
  if next is some(latest) and @riders[latest].piece == upper {
    @riders[latest].gap = min(@riders[latest].gap, gap)
  } else {
    @pieces[lower].first_rider = u32(@riders.size)
    @riders.push(Rider { piece: upper, gap, next, lower: proof_only(lower) })
  }
}

// Does one unit of work.
pub fn Drops.advance(edit self) {
  claim @piece_count() == (old self).piece_count()
  claim every distances: List<u16> { @allows(distances) == (old self).allows(distances) }

  if @next_rider is some(at) {
    rider = @riders[at]
    @limit(rider.piece, @of(@telling) + rider.gap)
    @next_rider = rider.next
  } else if @shortened.pop(stops_sooner) is some(next) and next.drop == @pieces[next.piece].drop {
    // A piece is queued again whenever its drop gets shorter, and only its last entry counts.
    @telling = next.piece
    @next_rider = @pieces[next.piece].first_rider
  }
}
