// Worlds that several files of tests start from.
import rubble { Material, World, at }
import ./palette { cable, reaches_up_to, sand, stone, wood }

// Two posts, with a bridge between their tops.
pub fn bridge() -> World {
  var world = World(32, 32, 32, reaches_up_to(sand))
  for x in [0, 9] { world.fill(at(x, 0, 0), at(x, 9, 0), stone) }
  world.fill(at(1, 9, 0), at(8, 9, 0), wood)
  expect world.settle().is_empty()
  world
}

// The island is from x = 0 and z = 0, at this height, and on a pillar in that corner.
pub const side = 140
pub const sky = 130
pub const cut = at(0, 100, 0)

pub fn fill_island(edit world: World, y: Int, material: Material) {
  world.fill(at(0, y, 0), at(side - 1, y + 1, side - 1), material)
}

// An island whose pillar has just been cut.
pub fn doomed_island(height: Int) -> World {
  var world = World(side + 60, height, side, reaches_up_to(cable))
  world.fill(at(0, 0, 0), at(side + 59, 0, side - 1), stone)
  world.fill(at(0, 1, 0), at(0, sky, 0), stone)
  fill_island(edit world, sky, stone)
  world.settle()
  world.dig(cut)
  world
}
