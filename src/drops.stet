// Works out how far each piece of a fall drops.
//
// All of the pieces start together and fall at the same speed, and each stops when it meets the
// ground or something that has stopped. So a piece drops no further than its gap to anything fixed,
// or than its gap to a piece below plus that piece's own drop. Those are shortest paths, which
// Dijkstra's algorithm finds even for pieces that are hooked through each other. Pieces and gaps
// may be added at any time, and only ever shorten a drop.
import ./grid { max_side }

pub type PieceId = u32

// A piece that's over another, in a list that starts at the lower one.
data Rider { piece: PieceId, gap: u16, next: u32? }

data Falling { drop: u16 = max_side, first_rider: u32? = none }

data Queued { drop: u16, piece: PieceId }

fn stops_sooner(a: Queued, b: Queued) -> Bool { a.drop < b.drop }

pub type Drops {
  pieces: List<Falling> = [],
  riders: List<Rider> = [],
  shortened: Heap<Queued> = Heap(),  // Pieces whose riders haven't been told of their drop.
  telling: PieceId = 0,
  next_rider: u32? = none,
}

pub fn Drops.new() -> Drops { Drops {} }

pub fn Drops.clear(edit self) {
  @pieces.clear()
  @riders.clear()
  @shortened.clear()
  @next_rider = none
}

pub inline fn Drops.add_piece(edit self) { @pieces.push(Falling {}) }

// The furthest that a piece may drop, by what's known so far.
pub inline fn Drops.of(self, piece: PieceId) -> Int { @pieces[piece].drop }

pub inline fn Drops.are_exact(self) -> Bool { @next_rider is none and @shortened.is_empty() }

pub inline fn Drops.limit(edit self, piece: PieceId, drop: Int) {
  edit falling = @pieces[piece]
  if drop >= falling.drop { return }
  falling.drop = u16(drop)
  if falling.first_rider is not none {
    @shortened.push(Queued { drop: u16(drop), piece }, stops_sooner)
  }
}

pub fn Drops.add_gap(edit self, upper: PieceId, lower: PieceId, gap: u16) {
  // Two pieces often face each other over many columns.
  next = @pieces[lower].first_rider
  if next is some(latest) and @riders[latest].piece == upper {
    @riders[latest].gap = min(@riders[latest].gap, gap)
  } else {
    @pieces[lower].first_rider = u32(@riders.size)
    @riders.push(Rider { piece: upper, gap, next })
  }

  @limit(upper, @of(lower) + gap)
}

// Does one unit of work.
pub fn Drops.advance(edit self) {
  if @next_rider is some(at) {
    rider = @riders[at]
    @next_rider = rider.next
    @limit(rider.piece, @of(@telling) + rider.gap)
  } else if @shortened.pop(stops_sooner) is some(next) and next.drop == @of(next.piece) {
    // A piece is queued again whenever its drop gets shorter, and only its last entry counts.
    @telling = next.piece
    @next_rider = @pieces[next.piece].first_rider
  }
}
