// A player mines through a tower's two pillars. The tower comes down, and takes with it as much of
// the bridge as the cliff can't hold alone.
import rubble { Material, Piece, Position, Reach, World, at }

const stone: Material = 0
const wood: Material = 1
const sand: Material = 2
const reaches: List<Reach> = [:unlimited, :blocks(5), :blocks(0)]
const symbols = "#=:"

const width = 22
const height = 11

fn build() -> World {
  var world = World(width, height, 1, reaches)
  world.fill(at(0, 0, 0), at(2, 7, 0), stone)    // The cliff
  world.fill(at(3, 7, 0), at(12, 7, 0), wood)    // The bridge
  world.fill(at(13, 4, 0), at(19, 9, 0), stone)  // The tower
  world.fill(at(14, 5, 0), at(18, 8, 0), none)
  world.fill(at(15, 5, 0), at(17, 5, 0), sand)
  for x in 13..=19 by 2 { world.place(at(x, 10, 0), stone) }
  for x in [14, 18] { world.fill(at(x, 0, 0), at(x, 3, 0), wood) }
  world.settle()
  world
}

fn draw(world: World) {
  for y in reverse 0..height {
    var line = ""
    for x in 0..width {
      line.push(if world.get(at(x, y, 0)) is some(material) { symbols[material] } else { ' ' })
    }

    Console.print(line.trim_end())
  }

  Console.print("~".repeat(width))
}

// A game would start an animation here. The world already has the piece where it lands.
fn report(piece: Piece) {
  wooden = piece.blocks().count(block => block.material == wood)
  Console.print("{piece.block_count} blocks, {wooden} of them wood, drop by {piece.drop}.")
}

fn mine(edit world: World, from: Position, to: Position) {
  Console.print("\nMining the pillar at x = {from.x}.")
  world.fill(from, to, none)

  // A game calls step once in each frame.
  while not world.is_settled() {
    for piece in world.step() { report(piece) }
  }

  draw(world)
}

fn main() {
  var world = build()
  draw(world)
  mine(edit world, at(14, 0, 0), at(14, 3, 0))
  mine(edit world, at(18, 1, 0), at(18, 3, 0))
}
