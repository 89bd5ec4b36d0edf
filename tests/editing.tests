import rubble { Material, Position, Reach, World, at }
import ./palette { stone }

test "a world's size and materials are checked" {
  expect World(0, 1, 1, [:unlimited]) fails :bad_size
  expect World(1, -1, 1, [:unlimited]) fails :bad_size
  expect World(1, 1, 32_769, [:unlimited]) fails :bad_size
  expect World(4096, 257, 4096, [:unlimited]) fails :bad_size
  expect World(Int.max_value(), Int.max_value(), 1, [:unlimited]) fails :bad_size
  expect World(1, 1, 1, []) fails :bad_material_count
  expect World(1, 1, 1, List.filled(65_537, Reach.unlimited)) fails :bad_material_count
}

test "a refused edit changes nothing" {
  var world = World(2, 3, 4, [:unlimited])
  outside = each(at(2, 0, 0), at(0, 3, 0), at(0, 0, 4), at(-1, 0, 0), at(0, -1, 0), at(0, 0, -1))
  expect world.fill(at(0, 0, 0), outside, 0) fails :outside(_)
  expect world.fill(outside, at(0, 0, 0), 0) fails :outside(_)
  expect world.dig(outside) fails :outside(_)
  expect world.place(outside, 0) fails :outside(_)
  expect world.fill(at(0, 0, 0), at(1, 1, 1), 1) fails :unknown_material(1)
  expect world.place(at(0, 0, 0), 1) fails :unknown_material(1)
  expect world.get(outside) is none and world.count(0) == 0 and world.count(1) == 0
}

fn message_from<E: Shown>(call: fn() fails E) -> Text {
  call() catch error { return "{error}" }
  panic("it wasn't refused")
}

test "an error says what was wrong, and a position is checked before a material" {
  var world = World(2, 3, 4, [:unlimited])
  expect message_from(() => { world.dig(at(2, 0, 0)) }) == "(2, 0, 0) is outside the world"
  expect message_from(() => world.place(at(0, 0, 0), 1)) == "the world has no material 1"
  expect message_from(() => world.place(at(2, 0, 0), 1)) == "(2, 0, 0) is outside the world"
  expect message_from(() => { _ = World(0, 3, 4, [:unlimited]) })
    == "a world is 1 to 32768 blocks each way, and at most 4294967296 in all"
  expect message_from(() => { _ = World(2, 3, 4, []) }) == "a world has 1 to 65536 materials"
}

test "an edit that changes nothing makes no work, and a budget of 0 does none" {
  var world = World(4, 8, 1, [:unlimited])
  world.fill(at(0, 0, 0), at(0, 4, 0), stone)
  world.settle()
  world.dig(at(2, 2, 0))
  world.place(at(0, 1, 0), stone)
  world.fill(at(1, 0, 0), at(3, 7, 0), none)
  expect world.is_settled()

  world.dig(at(0, 2, 0))
  for _ in 0..10 { expect world.step(0).is_empty() and not world.is_settled() }
  expect world.step().map(piece => (piece.block_count, piece.drop)) == [(2, 1)]
}

test "digging returns what was there" {
  var world = World(1, 1, 1, [:unlimited, :blocks(2)])
  world.place(at(0, 0, 0), 1)
  expect world.dig(at(0, 0, 0)) == 1
  expect world.dig(at(0, 0, 0)) is none
}

test "the last of 65,536 materials reads back, at the top of the tallest world" {
  var world = World(1, 32_768, 1, List.filled_by(65_536, n => Reach.blocks(u16(n))))
  world.place(at(0, 32_767, 0), 65_535)
  expect world.get(at(0, 32_767, 0)) == 65_535 and world.count(65_535) == 1
}

data Corner { x: Bool, y: u8, z: Bool }

fn Corner.position(self) -> Position { at(Int(@x), Int(@y) % 130, Int(@z)) }

fn is_between(n: Int, a: Int, b: Int) -> Bool { a <= n <= b or b <= n <= a }

test "each block is what was last put there" (
  reaches: [Reach; 5],
  boxes: List<(Corner, Corner, u8?)>,
) {
  var world = World(2, 130, 2, reaches)
  positions = List.filled_by(2 * 130 * 2, n => at(n % 2, n / 4, n / 2 % 2))
  var expected = positions.map(position => world.get(position))
  expect expected.all(block => block is none)

  for (first, second, pick) in boxes {
    (from, to) = (first.position(), second.position())
    material = pick.map(n => Material(n % 5))
    world.fill(from, to, material)
    for n, p in positions {
      if is_between(p.x, from.x, to.x)
          and is_between(p.y, from.y, to.y)
          and is_between(p.z, from.z, to.z) {
        expected[n] = material
      }
    }
  }

  expect positions.map(position => world.get(position)) == expected
  for material in 0..5 {
    expect world.count(u16(material)) == expected.count(block => block == u16(material))
  }
}
