// Cutting many bars of a grate at once has it swept and anchored afresh. Whatever a sweep takes has
// to get its support back, and whatever it has parted has to fall.
import random { Rng }
import rubble { Position, World, at }
import ./palette { short_reaches, stone }

// Bars along x join two rails at y = 2, and the first one has a pillar.
fn grate(depth: Int, last_bar: Int, spacing: Int, pillar_x: Int) -> World {
  var world = World(300, 3, depth, short_reaches)
  for z in 0..=last_bar by spacing { world.fill(at(0, 2, z), at(299, 2, z), stone) }
  for x in [0, 299] { world.fill(at(x, 2, 0), at(x, 2, last_bar), stone) }
  world.fill(at(pillar_x, 0, 0), at(pillar_x, 1, 0), stone)
  world
}

fn falls(edit world: World) -> List<List<(Int, Int)>> {
  world.settle().map(fall => fall.map(piece => (piece.block_count, piece.drop)))
}

test "the half of a grate that's on its pillar stands when a trench is cut across it" {
  var world = grate(23, 22, 2, 50)
  expect falls(edit world).is_empty()
  world.fill(at(150, 2, 0), at(150, 2, 22), none)
  expect falls(edit world) == [[(1799, 2)]]
}

test "the far half of a grate falls when each cut has a knob beside it" {
  var world = grate(35, 33, 3, 0)
  for z in 0..=33 by 3 { world.fill(at(150, 2, z + 1), at(151, 2, z + 1), stone) }
  expect falls(edit world).is_empty()
  for z in 0..=33 by 3 { world.dig(at(150, 2, z)) }
  expect falls(edit world) == [[(1834, 2)]]
}

// A stone deck, as a world and as a plain set of its blocks.
type Deck { world: World, is_turned: Bool, y: Int, blocks: Set<(Int, Int)> = Set() }

fn Deck.at(self, along: Int, y: Int, across: Int) -> Position {
  if @is_turned { at(across, y, along) } else { at(along, y, across) }
}

fn Deck.build(edit self, along: Int, across: Int) {
  @world.place(@at(along, @y, across), stone)
  @blocks.add((along, across))
}

fn Deck.joined_to(self, starts: [(Int, Int)]) -> Set<(Int, Int)> {
  var found = Set<(Int, Int)>(), waiting = copy starts
  while waiting.pop() is some((a, b)) {
    if @blocks.has((a, b)) and not found.has((a, b)) {
      found.add((a, b))
      waiting.extend([(a - 1, b), (a + 1, b), (a, b - 1), (a, b + 1)])
    }
  }

  found
}

// Digs each bar of a grate once, beside knobs of up to a few blocks. Returns where its pillars are.
fn Deck.cut_grate(edit self, edit rng: Rng, length: Int, bars: Int) -> List<(Int, Int)> {
  var cuts = List<(Int, Int)>()
  (middle, knob) = (rng.between(4, length - 4), rng.below(4))
  for across in 0..=3 * (bars - 1) {
    for along in 0..length {
      if across % 3 == 0 or along == 0 or along == length - 1 { @build(along, across) }
    }

    if across % 3 != 0 { continue }
    side = if rng.chance(0.5) { 1 } else { -1 }
    for n in 0..knob { @build(middle + n * side, across + 1) }
    if rng.chance(0.98) { cuts.push((middle, across)) }
  }

  pillars = List.filled_by(rng.between(1, 2), _ => (rng.below(length), 3 * rng.below(bars)))
  for (along, across) in pillars {
    @world.fill(@at(along, 0, across), @at(along, @y, across), stone)
  }

  expect @world.settle().is_empty()

  if rng.chance(0.3) { rng.shuffle(edit cuts) }
  for (along, across) in cuts {
    @world.dig(@at(along, @y, across))
    @blocks.swap_remove((along, across))
  }

  pillars
}

test "a cut grate drops just the blocks that have lost their pillars" (seed: u32) {
  set_time_limit(120s)
  var rng = random.new(seed)
  for _ in 0..4 {
    // On long bars, a race ends while some of its racers are still on their first one.
    length = if rng.chance(0.6) { rng.between(200, 320) } else { rng.between(500, 900) }
    (bars, is_turned) = (rng.between(8, 16), rng.chance(0.25))
    (width, depth) = if is_turned { (3 * bars, length) } else { (length, 3 * bars) }
    y = if rng.chance(0.2) { 64 } else { 2 }
    var deck = Deck { world: World(width, y + 1, depth, short_reaches), is_turned, y }
    standing = deck.joined_to(deck.cut_grate(edit rng, length, bars))

    fallen = (deck.world.settle().first() else []).flat_map(piece => piece.positions())
    expect fallen.size == deck.blocks.size - standing.size
    expect standing.all(((along, across)) => deck.world.get(deck.at(along, y, across)) == stone)
  }
}
