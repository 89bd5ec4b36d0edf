// The materials that the tests and the scripts in test/ build with.
import /src/materials { Material, Reach }

pub const stone: Material = 0
pub const wood: Material = 1
pub const sand: Material = 2
pub const steel: Material = 3
pub const cable: Material = 4  // It reaches across any world, but it's never anchored sideways.
pub const brick: Material = 5

const reaches: List<Reach> = [
  :unlimited,
  :blocks(4),
  :blocks(0),
  :blocks(24),
  :blocks(65_535),
  :unlimited,
]

// A world's longest reach affects how far it's searched, so a test takes no more than it needs.
pub fn reaches_up_to(last: Material) -> List<Reach> { reaches.first_items(Int(last) + 1) }

// From stone to steel, for structures that are small enough to draw.
pub const short_reaches: List<Reach> = [:unlimited, :blocks(3), :blocks(0), :blocks(6)]
