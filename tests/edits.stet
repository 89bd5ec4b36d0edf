// Edits to ask about or to make, for the tests and the scripts in test/.
import rubble { Edit, Material, Piece, Position, Preview, World, at }

// A budget that gets any question an answer.
pub const plenty = 1_000_000_000

pub fn box(from: Position, to: Position, material: Material?) -> Edit {
  Edit { from, to, material }
}

pub fn put(block: Position, material: Material?) -> Edit { box(block, block, material) }

// A column from the ground up to just under a height.
pub fn post(x: Int, height: Int, z: Int, material: Material?) -> Edit {
  box(at(x, 0, z), at(x, height - 1, z), material)
}

pub fn make(edit world: World, edits: [Edit]) {
  for change in edits { world.fill(change.from, change.to, change.material) }
}

pub fn answered(take preview: Preview) -> List<Piece> {
  :pieces(pieces) = take preview else panic("it can't tell")
  pieces
}
