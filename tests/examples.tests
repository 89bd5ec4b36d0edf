import rubble { World, at }
import ./palette { sand, short_reaches, stone, wood }
import ./pictures { Scene }

test "a tower stands until its last pillar is cut" {
  var scene = Scene("""
    .#=#.
    #####
    #...#
    #...#
    """)

  expect scene.dig(0, 1) == []
  expect scene.dig(4, 1) == [[(8, 1)]]
  expect scene.picture() == """
    .....
    .#=#.
    #####
    #...#
    """
}

test "a bridge that loses a pier keeps only what its planks can reach" {
  var scene = Scene("""
    #======#
    #......#
    #......#
    """)

  expect scene.dig(7, 2) == [[(3, 2)]]
  expect scene.picture() == """
    #===....
    #......#
    #...===#
    """
}

test "a piece lands whole, and then what overhangs too far breaks off" {
  var scene = Scene("""
    #HHH===
    #......
    #.....:
    #.....:
    #.....:
    """)

  expect scene.dig(1, 4) == [[(5, 1)], [(1, 3)]]
  expect scene.picture() == """
    #......
    #..H===
    #.....:
    #.....:
    #.H...:
    """
}

test "sand rests on an overhang and hangs from one, but doesn't stick to a wall" {
  var scene = Scene("""
    #..:
    #===
    #..:
    #...
    #...
    """)

  scene.world.place(at(1, 1, 0), sand)
  expect scene.world.settle().map(fall => fall.map(piece => piece.low)) == [[at(1, 1, 0)]]
  expect scene.world.get(at(1, 0, 0)) == sand
}

test "sand comes down stairs in one fall for each step" {
  var world = World(4, 8, 1, short_reaches)
  for x in 0..=2 { world.fill(at(x, 0, 0), at(x, 2 - x, 0), stone) }
  world.fill(at(0, 6, 0), at(3, 6, 0), sand)
  expect world.settle().map(fall => fall.map(piece => (piece.block_count, piece.drop)))
    == [[(4, 3)], [(3, 1)], [(2, 1)], [(1, 1)]]
  for x in 0..=3 { expect world.get(at(x, 3 - x, 0)) == sand }
  expect world.count(sand) == 4
}

test "a staircase sticks out no further than a plank" {
  var scene = Scene("""
    ...=.
    ..==.
    .==..
    ==...
    #....
    """)

  scene.world.place(at(4, 4, 0), wood)
  expect scene.world.settle().map(fall => fall.map(piece => piece.low)) == [[at(4, 4, 0)]]
}

test "blocks that only share an edge don't hold each other" {
  var scene = Scene("""
    ##
    #.
    """)

  expect scene.dig(0, 1) == [[(1, 1)]]
}

test "a piece can fall from the top of the tallest world" {
  var world = World(1, 32_768, 1, short_reaches)
  world.fill(at(0, 32_700, 0), at(0, 32_767, 0), stone)
  expect world.settle().map(fall => fall.map(piece => piece.drop)) == [[32_700]]
  expect world.get(at(0, 67, 0)) == stone and world.count(stone) == 68
}
