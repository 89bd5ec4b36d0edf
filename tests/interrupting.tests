// A game may edit between any two units of a collapse's work. These tests try every such moment.
import rubble { Material, Position, World, at }
import ./palette { short_reaches, steel, stone, wood }
import ./pictures { Scene }
import ./trials { Trial }

type Edit = dig | place(Material) | fill(Material?)

const edits: List<Edit> = [:dig, :place(stone), :place(wood), :fill(none), :fill(stone)]

fn apply(edit trial: Trial, change: Edit, block: Position) {
  match change {
    :dig => trial.dig(block)
    :place(material) => trial.place(block, material)
    :fill(material) => trial.fill(block, block, material)
  }
}

// Returns the world as it is after each unit of its collapse.
fn moments(take trial: Trial) -> List<Trial> {
  var found: List<Trial> = [trial]
  while not trial.world.is_settled() {
    trial.follow(trial.world.step(1))
    trial.expect_alike()
    found.push(trial)
  }

  found
}

// Digs out the top of a scene's left wall, and then tries an edit at every moment and every place.
// Returns the world as it ends up with no edit.
fn interrupt(picture: Str, cut_height: Int, change: Edit) -> World {
  scene = Scene(picture)
  var start = Trial.of(scene.world, at(scene.width, scene.height, 1), short_reaches)
  start.fill(at(0, cut_height, 0), at(0, scene.height - 1, 0), none)
  all = moments(start)
  for moment in all {
    for n in 0..scene.width * scene.height {
      var trial = copy moment
      apply(edit trial, change, at(n % scene.width, n / scene.width, 0))
      trial.expect_alike()
      trial.settle()
    }
  }

  all[all.size - 1].world
}

test "any block may be edited at any moment of a collapse" {
  set_time_limit(120s)

  // Two pieces fall, one onto the other, and then their left ends break off.
  picture = """
    #=H...
    #.....
    #HHH==
    :.....
    :.....
    :....:
    """

  expect interrupt(picture, 3, edits[each(0..5)]).get(at(1, 0, 0)) == steel
}

test "a row of identical cells may be edited at any moment of its fall" {
  picture = """
    #####
    #....
    """

  expect interrupt(picture, 1, edits[each(0..5)]).get(at(4, 0, 0)) == stone
}

test "a wall that's built along a beam saves it at any moment, even as the beam is made longer" {
  var start = Trial.of(World(6, 3, 3, short_reaches), at(6, 3, 3), short_reaches)
  start.fill(at(1, 2, 1), at(5, 2, 1), stone)
  start.place(at(3, 1, 2), wood)  // This keeps the plan going once the beam is in it.
  for moment in moments(start).filter(trial => trial.last_fall.is_empty()) {
    var trial = copy moment
    trial.fill(at(0, 0, 0), at(5, 2, 0), stone)
    trial.place(at(0, 2, 1), stone)
    trial.settle()
    expect trial.world.get(at(5, 2, 1)) == stone
  }
}

test "pieces that fall through many layers are seen landed at every moment" {
  var start = Trial.of(World(3, 330, 3, short_reaches), at(3, 330, 3), short_reaches)
  start.fill(at(0, 60, 0), at(0, 70, 2), stone)
  start.fill(at(0, 250, 0), at(0, 260, 1), wood)
  start.fill(at(2, 315, 0), at(2, 329, 1), steel)
  all = moments(start)
  expect all[all.size - 1].last_fall.map(drop => drop.distance).sorted() == [60, 239, 315]
}
