// A game that only follows the pieces sees just what the world does, whatever is built meanwhile.
import rubble { Material, World, at }

const stone: Material = 0

test "a slab that's built over where two beams fell from is a whole piece" {
  set_time_limit(120s)
  (left, built_at) = (each(5, 0), each(15..26))
  var world = World(256, 128, 256, [:unlimited]), fallen = List<(Int, Int)>()
  world.fill(at(0, 70, 0), at(1, 70, 0), stone)
  world.fill(at(0, 72, 0), at(1, 72, 0), stone)
  world.fill(at(0, 10, 200), at(249, 10, 249), stone)
  for step in 1..=80 {
    if step == 5 { world.fill(at(0, 80, 0), at(199, 80, 189), stone) }
    if step == built_at { world.fill(at(left, 90, 0), at(left + 99, 90, 99), stone) }
    for piece in world.step() {
      expect piece.masks.sum(mask => mask.bits.count_ones()) == piece.block_count
      expect piece.blocks().size == piece.block_count
      fallen.push((piece.block_count, piece.drop))
    }
  }

  expect fallen.sorted() == [(2, 70), (2, 71), (10_000, 87), (12_500, 10), (38_000, 78)]
  expect world.is_settled() and world.count(stone) == 60_504
}
