// Times the package on worlds of about a million columns. Give another side length as the argument.
import random
import rubble { Edit, Material, Position, Reach, World, at }

const stone: Material = 0
const wood: Material = 1
const dirt: Material = 2
const steel: Material = 3
const reaches: List<Reach> = [:unlimited, :blocks(8), :blocks(2), :blocks(24)]

const height = 256
const dig_count = 20_000
const question_count = 1000

// Steps a world until it settles, and reports on the frames.
fn run_frames(title: Str, edit world: World) {
  var times = List<Duration>(), total = 0s, pieces = 0, blocks = 0
  while not world.is_settled() {
    start = Clock.monotonic()
    fall = world.step()
    time = Clock.monotonic() - start
    times.push(time)
    total += time
    pieces += fall.size
    blocks += fall.sum(piece => piece.block_count)
  }

  times.sort()
  Console.print("{title}: {blocks} blocks fell in {pieces} pieces")
  Console.print(
    "  {total} in {times.size} frames, median {times[times.size / 2]}, worst {times[times.size - 1]}"
  )
}

// Makes many small edits, and settles the world after each.
fn run_edits(title: Str, edit world: World, change: fn(edit World) fails rubble.EditError) {
  start = Clock.monotonic()
  var falls = 0
  for _ in 0..dig_count {
    change(edit world)
    falls += world.settle().size
  }

  Console.print("{title}: {Clock.monotonic() - start} for {dig_count}, with {falls} falls")
}

// Asks about many edits of one block, with the world settled and then with a chip waiting to fall.
fn run_previews(title: Str, world: World, material: Material?, pick: fn() -> Position) {
  var busy = copy world
  busy.place(at(0, height - 1, 0), stone)
  for (state, asked) in [("settled", world), ("not settled", busy)] {
    start = Clock.monotonic()
    var unknown = 0
    for _ in 0..question_count {
      block = pick()
      if asked.preview([Edit { from: block, to: block, material }]) is :cant_tell { unknown += 1 }
    }

    time = Clock.monotonic() - start
    Console.print("{title}, {state}: {time} for {question_count}, and {unknown} can't tell")
  }
}

fn caves(side: Int) {
  var world = World(side, height, side, reaches), rng = random.new(1)
  world.fill(at(0, 0, 0), at(side - 1, 99, side - 1), stone)
  world.fill(at(0, 100, 0), at(side - 1, 109, side - 1), dirt)
  for _ in 0..side * side / 50 {
    (x, y, z) = (rng.below(side - 8), rng.below(100), rng.below(side - 8))
    world.fill(at(x, y, z), at(x + 8, y + 4, z + 8), none)
  }

  run_frames("loading ground with caves", edit world)
  run_edits("digging in it", edit world, (edit it) => {
    it.dig(at(rng.below(side), rng.below(110), rng.below(side)))
  })

  run_previews(
    "asking about a dig",
    world,
    none,
    () => at(rng.below(side), rng.below(110), rng.below(side)),
  )
}

fn island(side: Int) {
  var world = World(side, height, side, reaches), rng = random.new(2)
  world.fill(at(0, 0, 0), at(0, 199, 0), stone)
  world.fill(at(0, 200, 0), at(side - 1, 215, side - 1), stone)
  run_frames("loading an island on one pillar", edit world)
  run_edits("hanging a spike under it and cutting it off", edit world, (edit it) => {
    (x, z) = (rng.between(1, side - 1), rng.between(1, side - 1))
    it.fill(at(x, 196, z), at(x, 199, z), stone)
    it.settle()
    it.dig(at(x, 199, z))
  })

  run_previews(
    "asking about a plank on it",
    world,
    wood,
    () => at(rng.below(side), 216, rng.below(side)),
  )
  run_previews("asking about its pillar", world, none, () => at(0, 100, 0))

  world.dig(at(0, 199, 0))
  world.fill(at(0, 0, 0), at(0, 198, 0), none)
  run_frames("cutting the pillar", edit world)
}

fn roof(side: Int) {
  var world = World(side, height, side, reaches), rng = random.new(3)
  world.fill(at(0, 10, 0), at(side - 1, 10, side - 1), wood)
  for z in 0..side by 6 {
    for x in 0..side by 6 { world.fill(at(x, 0, z), at(x, 9, z), stone) }
  }

  run_frames("loading a wooden roof on posts", edit world)
  run_edits("digging in it", edit world, (edit it) => {
    it.dig(at(rng.below(side), 10, rng.below(side)))
  })

  run_previews("asking about a dig", world, none, () => at(rng.below(side), 10, rng.below(side)))
}

// Random blocks of every material make many runs, many pieces and many falls.
fn noise(side: Int) {
  var world = World(side, 64, side, reaches), rng = random.new(4)
  for _ in 0..side * side * 24 {
    world.place(at(rng.below(side), rng.below(64), rng.below(side)), Material(rng.below(steel + 1)))
  }

  run_frames("noise", edit world)
}

fn main() -> u8 {
  side = if Env.args() is [arg] { arg.to_int() } else { 1024 }
  if side is not some(blocks) or blocks < 16 {
    Log.line("the side length is a number, at least 16")
    return 2
  }

  caves(blocks)
  island(blocks)
  roof(blocks)
  noise(blocks / 4)
  0
}
