// Previews on and beside an island of 16 million blocks, as it stands, falls and lands.
import rubble { Edit, Position, World, at }
import /tests/edits { plenty, put }
import /tests/palette { reaches_up_to, stone, wood }
import ./checks { check }

const cut = at(0, 100, 0)
const rim = at(1024, 215, 1023)

fn island() -> World {
  var world = World(1100, 256, 1024, reaches_up_to(wood))
  world.fill(at(0, 0, 0), at(1099, 9, 1023), stone)
  world.fill(at(0, 10, 0), at(0, 199, 0), stone)
  world.fill(at(0, 200, 0), at(1023, 215, 1023), stone)
  world.fill(at(1090, 10, 500), at(1090, 19, 500), stone)
  check(world.settle().is_empty(), "everything stands")
  world
}

// The lowest corner, the size and the drop of each piece, or none if it can't tell.
fn ask(
  world: World,
  change: Edit,
  budget: Int = rubble.frame_budget,
) -> List<(Position, Int, Int)>? {
  :pieces(pieces) = world.preview([change], budget) else return none
  pieces.map(piece => (piece.low, piece.block_count, piece.drop))
}

fn while_it_stands() {
  world = island()
  check(ask(world, put(at(512, 215, 512), none), 1000) == [], "a dig far from the pillar is safe")

  tip = at(1028, 215, 1023)
  plank = Edit { from: rim, to: tip, material: wood }
  check(ask(world, plank, 1000) == [(tip, 1, 205)], "a plank's tip is out of reach")
  check(ask(world, put(cut, none)) is none, "the island is too much for one frame")
  check(
    ask(world, put(cut, none), plenty) == [(at(0, 101, 0), 16_777_315, 1)],
    "a large budget shows the island fall",
  )
}

fn while_it_falls() {
  var world = island()
  world.dig(cut)
  var unasked = copy world, has_fallen = false
  while not world.is_settled() {
    fall = world.step()
    check(fall == unasked.step(), "asking doesn't change which step returns the island")
    check(world.is_settled() == unasked.is_settled(), "nor when the world settles")
    check(
      ask(world, put(at(1090, 15, 500), none)) == [(at(1090, 16, 500), 4, 1)],
      "the island doesn't get in the way of a chip",
    )

    if not fall.is_empty() { has_fallen = true }
    if not has_fallen {
      check(ask(world, put(rim, wood)) is none, "a doomed island isn't guessed at")
    }
  }

  check(has_fallen, "the island falls")
}

fn before_a_step() {
  var world = island()
  world.dig(cut)
  check(
    ask(world, put(rim, wood), plenty) == [(at(0, 101, 0), 16_777_316, 1)],
    "a plank would fall with a doomed island",
  )
}

fn while_it_lands() {
  var world = island()
  world.dig(cut)
  while world.step().is_empty() {}

  check(ask(world, put(rim, wood)) == [(rim, 1, 205)], "the island isn't where it was")
  check(ask(world, put(at(1024, 214, 1023), wood), plenty) == [], "it's where it landed")
}

fn main() {
  while_it_stands()
  while_it_falls()
  before_a_step()
  while_it_lands()
}
