// Using up a budget takes at most three times as long among any mix of materials as among one.
import rubble { Edit, Material, Position, Reach, World, at }

const stone: Material = 0

fn check(holds: Bool, what: Str) {
  if holds { return }
  Log.line("{what}")
  panic("a check failed")
}

fn put(block: Position, material: Material?) -> Edit { Edit { from: block, to: block, material } }

data Question { world: World, edits: List<Edit> }

fn Question.time(self) -> Duration {
  start = Clock.monotonic()
  _ = @world.preview(@edits)
  Clock.monotonic() - start
}

// Other work on the machine only adds to a time, so each question gets several tries.
fn compare(plain: Question, mixed: Question, what: Str) {
  check(plain.world.preview(plain.edits) is :cant_tell, "{what}: the budget is used up")
  var plain_time = 1h, mixed_time = 1h
  for tries in 1..=100 {
    plain_time = min(plain_time, plain.time())
    mixed_time = min(mixed_time, mixed.time())
    if tries >= 10 and mixed_time <= plain_time * 3 { return }
  }

  check(false, "{what} took {mixed_time}, and one material {plain_time}")
}

fn block_on_a_post(count: Int) -> Question {
  reaches =
    List.filled_by(count + 1, m => if m == 0 { Reach.unlimited } else { :blocks(u16(1000 + m)) })
  var world = World(160, 128, 128, reaches)
  world.fill(at(64, 0, 64), at(64, 63, 64), stone)
  for n in 0..128 * 64 * 128 {
    (x, y, z) = (n / 64 % 128, 64 + n % 64, n / 64 / 128)
    world.place(at(x, y, z), Material(1 + (7 * x + 13 * y + 29 * z) % count))
  }

  check(world.settle().is_empty(), "everything stands")
  world.place(at(150, 0, 0), stone)
  edits: List<Edit> = [put(at(64, 5, 64), none)]
  check(
    world.preview(edits, 1_000_000_000) is :pieces([piece])
      and piece.block_count == 1_048_634
      and piece.drop == 1,
    "a large budget shows the block fall",
  )

  Question { world, edits }
}

fn main() {
  plain = block_on_a_post(1)
  for count in [8, 64] {
    compare(plain, block_on_a_post(count), "a block of {count} materials")
  }
}
