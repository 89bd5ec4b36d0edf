// Using up a budget takes at most three times as long among any mix of materials as among one.
import random
import rubble { Edit, Material, Position, Reach, World, at }
import /tests/edits { put }
import /tests/palette { stone }
import ./checks { check }

data Question { world: World, edits: List<Edit> }

fn Question.time(self) -> Duration {
  start = Clock.monotonic()
  _ = @world.preview(@edits)
  Clock.monotonic() - start
}

// Other work on the machine only adds to a time, so each question gets several tries.
fn compare(plain: Question, mixed: Question, what: Str) {
  check(plain.world.preview(plain.edits) is :cant_tell, "{what}: the budget is used up")
  var plain_time = 1h, mixed_time = 1h
  for tries in 1..=100 {
    plain_time = min(plain_time, plain.time())
    mixed_time = min(mixed_time, mixed.time())
    if tries >= 10 and mixed_time <= plain_time * 3 { return }
  }

  check(false, "{what} took {mixed_time}, and one material {plain_time}")
}

fn block_on_a_post(count: Int) -> Question {
  reaches =
    List.filled_by(count + 1, m => if m == 0 { Reach.unlimited } else { :blocks(u16(1000 + m)) })
  var world = World(160, 128, 128, reaches)
  world.fill(at(64, 0, 64), at(64, 63, 64), stone)
  for n in 0..128 * 64 * 128 {
    (x, y, z) = (n / 64 % 128, 64 + n % 64, n / 64 / 128)
    world.place(at(x, y, z), Material(1 + (7 * x + 13 * y + 29 * z) % count))
  }

  check(world.settle().is_empty(), "everything stands")
  world.place(at(150, 0, 0), stone)
  edits: List<Edit> = [put(at(64, 5, 64), none)]
  check(
    world.preview(edits, 1_000_000_000) is :pieces([piece])
      and piece.block_count == 1_048_634
      and piece.drop == 1,
    "a large budget shows the block fall",
  )

  Question { world, edits }
}

// How the materials' reaches differ. They're all long enough for the whole structure.
type Reaches = alike | close | far_apart

data Mix { count: Int, reaches: Reaches }

fn Mix.reach(self, material: Int) -> Reach {
  if material == stone { return :unlimited }
  match @reaches {
    :alike => :blocks(1000)
    :close => :blocks(u16(1000 + material % 64))
    :far_apart => :blocks(u16(1000 + material * 60_000 / @count))
  }
}

const side = 104

// Floors of random materials, on one post. They fill a layer of cells, but for a gap every so
// often.
fn Mix.build(self, storey: Int) -> World {
  var world = World(side + 2, 192, side, List.filled_by(@count + 1, material => @reach(material)))
  var rng = random.new(u32(@count + storey))
  world.fill(at(0, 0, 0), at(0, 63, 0), stone)
  for n in 0..side * side * 64 {
    if n >= 64 and n % 64 % storey == storey - 1 { continue }
    world.place(at(n / 64 % side, 64 + n % 64, n / 64 / side), Material(rng.between(1, @count)))
  }

  check(world.settle().is_empty(), "everything stands")
  world
}

// Each of these uses up the budget in a different stage.
type Kind = cut | props | shafts | mosaic | unsettled_cut | unsettled_shafts | while_landing

fn Kind.ask(self, take world: World, count: Int) -> Question {
  if self is :unsettled_cut | :unsettled_shafts { world.place(at(side + 1, 0, 0), stone) }
  if self is :while_landing {
    world.dig(at(0, 5, 0))
    while world.step(100).is_empty() {}
  }

  last = side - 1
  edits: List<Edit> = match self {
    :cut | :unsettled_cut => [put(at(0, 5, 0), none)]
    :props => [Edit { from: at(1, 0, 1), to: at(1, 127, 1), material: stone }]
    :shafts | :unsettled_shafts => List.filled_by(2500, n => {
      foot = at(2 + n % 50 * 2, 64, 2 + n / 50 * 2)
      Edit { from: foot, to: Position { ..foot, y: 127 }, material: none }
    })
    :mosaic => List.filled_by(10_001, n => {
      put(at(n / 64 % side, 128 + n % 64, n / 64 / side), Material(1 + n % count))
    })
    :while_landing => [Edit { from: at(side, 70, last), to: at(side, 72, last), material: stone }]
  }

  Question { world, edits }
}

fn compare_every_mix(storey: Int) {
  plain = Mix { count: 1, reaches: :alike }.build(storey)
  for count in [3, 64, 5000] {
    for reaches in Reaches.all {
      mix = Mix { count, reaches }
      mixed = mix.build(storey)
      for kind in Kind.all {
        compare(
          kind.ask(copy plain, 1),
          kind.ask(copy mixed, count),
          "{kind} in storeys of {storey} of {mix}",
        )
      }
    }
  }
}

fn main() {
  for storey in [65, 8, 3, 2] { compare_every_mix(storey) }
  plain = block_on_a_post(1)
  for count in [8, 64] {
    compare(plain, block_on_a_post(count), "a block of {count} materials")
  }
}
