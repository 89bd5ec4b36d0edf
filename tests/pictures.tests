// Worlds that are one block deep, drawn from the side.
import rubble { Material, World, at }
import ./palette { short_reaches }

const symbols = "#=:H"

pub type Scene { pub world: World, pub readonly width: Int, pub readonly height: Int }

// Builds a scene, which has to stand as it's drawn.
pub fn Scene.new(picture: Str) -> Scene {
  rows = picture.lines().reversed()
  var world = World(rows[0].size, rows.size, 1, short_reaches)
  for y, row in rows {
    for x, symbol in row.bytes {
      if symbols.find(symbol) is some(material) { world.place(at(x, y, 0), Material(material)) }
    }
  }

  if not world.settle().is_empty() { panic("the scene fell down by itself") }
  Scene { world, width: rows[0].size, height: rows.size }
}

// Digs, and returns the block count and the drop of each piece of each fall.
pub fn Scene.dig(edit self, x: Int, y: Int) -> List<List<(Int, Int)>> {
  @world.dig(at(x, y, 0))
  @world.settle().map(fall => fall.map(piece => (piece.block_count, piece.drop)))
}

pub fn Scene.picture(self) -> Text {
  var picture = ""
  for y in reverse 0..@height {
    for x in 0..@width {
      picture.push(if @world.get(at(x, y, 0)) is some(material) { symbols[material] } else { '.' })
    }

    if y > 0 { picture.push('\n') }
  }

  picture
}
