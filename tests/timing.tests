// How long a fall takes, and what budget something needs.
import rubble { EditError, Piece, Position, World }

// A piece's box, size and drop, which are enough to know it by when it falls in another world.
pub type Summary = (Position, Position, Int, Int)

pub fn summary(piece: Piece) -> Summary { (piece.low, piece.high, piece.block_count, piece.drop) }

// Steps until something falls, and returns how many steps that took, with the pieces.
pub fn next_fall(edit world: World, budget: Int) -> (Int, List<Piece>) {
  var steps = 0
  loop {
    expect not world.is_settled()
    steps += 1
    pieces = world.step(budget)
    if not pieces.is_empty() { return (steps, pieces) }
  }
}

// The least budget for something is more than `too_few`, and no more than `enough`.
pub data Bracket { too_few: Int, enough: Int }

// Halves the gap between the budgets until it's 1, or only one part in `precision` of the larger.
pub fn Bracket.narrow(
  take self,
  is_enough: fn(Int) -> Bool fails EditError,
  precision: Int = Int.max_value(),
) -> Bracket {
  while @enough - @too_few > 1 + @enough / precision {
    middle = (@too_few + @enough) / 2
    if is_enough(middle) { @enough = middle } else { @too_few = middle }
  }

  self
}

// The least budget, from some number up, with which something falls within some steps.
pub fn least_budget(world: World, steps: Int, least: Int) -> Int {
  bracket = Bracket { too_few: least - 1, enough: 1 << 15 }.narrow(budget => {
    var tried = copy world
    next_fall(edit tried, budget).0 <= steps
  })

  bracket.enough
}
