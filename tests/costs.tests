// The work that follows some edits has to be in proportion to what they can affect.
import rubble { Piece, World, at }
import ./pictures { reaches, stone }

// Settles a world, and returns about how many units that took, with the pieces that fell.
fn settle(edit world: World, budget: Int) -> (Int, List<Piece>) {
  var units = 0, pieces = List<Piece>()
  while not world.is_settled() {
    units += budget
    pieces.append(world.step(budget))
  }

  (units, pieces)
}

test "a trench across all the bars of a grate doesn't tour the grate once for each bar" {
  var world = World(300, 3, 151, reaches)
  world.fill(at(0, 0, 0), at(0, 1, 0), stone)
  for z in [0, 150] { world.fill(at(0, 2, z), at(299, 2, z), stone) }
  for x in 0..300 by 2 { world.fill(at(x, 2, 0), at(x, 2, 150), stone) }
  world.settle()

  world.fill(at(0, 2, 75), at(299, 2, 75), none)
  (units, pieces) = settle(edit world, 1000)
  expect pieces.map(piece => piece.block_count) == [300 + 150 * 74]
  expect units < 25 * world.count(stone)
}
