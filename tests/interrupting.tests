// A game may edit between any two units of a collapse's work. These tests try every such moment.
import rubble { Material, Position, at }
import ./pictures { Scene, reaches, steel, stone, wood }
import ./twins { Twins }

type Edit = dig | place(Material) | fill(Material?)

const edits: List<Edit> = [:dig, :place(stone), :place(wood), :fill(none), :fill(stone)]

fn apply(edit twins: Twins, change: Edit, block: Position) {
  match change {
    :dig => twins.dig(block)
    :place(material) => twins.place(block, material)
    :fill(material) => twins.fill(block, block, material)
  }
}

// Digs a box out of a scene, and returns the world as it is after each unit of the collapse.
fn moments(picture: Str, from: Position, to: Position) -> List<Twins> {
  scene = Scene(picture)
  var twins = Twins.of(scene.world, at(scene.width, scene.height, 1), reaches)
  twins.fill(from, to, none)
  var found: List<Twins> = [twins]
  while not twins.world.is_settled() {
    twins.follow(twins.world.step(1))
    twins.expect_alike()
    found.push(twins)
  }

  found
}

test "any block may be edited at any moment of a collapse" {
  set_time_limit(120s)
  change = edits[each(0..5)]

  // Two pieces fall, one onto the other, and then their left ends break off.
  picture = """
    #=H...
    #.....
    #HHH==
    :.....
    :.....
    :....:
    """

  all = moments(picture, at(0, 3, 0), at(0, 5, 0))
  expect all[all.size - 1].world.get(at(1, 0, 0)) == steel
  for moment in all {
    for n in 0..36 {
      var twins = copy moment
      apply(edit twins, change, at(n % 6, n / 6, 0))
      twins.expect_alike()
      twins.settle()
    }
  }
}
