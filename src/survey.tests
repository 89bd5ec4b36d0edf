import random
import /tests/model { endless }
import ./piles { Pile }

test "a traced block has just the level that the model gives it" (seed: u32) {
  set_time_limit(120s)
  var rng = random.new(seed)
  pile = Pile(edit rng)
  collapse = Collapse(pile.cells.grid)
  var survey = Survey(collapse, Sketch(pile.cells)), fuel = 1 << 40
  for _ in 0..6 {
    // A trace that stops at any support leaves levels behind that are too low.
    other = pile.anywhere(edit rng)
    if pile.model.blocks.has(other) {
      survey.trace([pile.patch(other)], 1, edit fuel)
      expect (survey.under(pile.patch(other), 1) == 0) == pile.model.is_supported(other)
    }

    blocks = List
      .filled_by(rng.between(1, 4), _ => pile.anywhere(edit rng))
      .filter(block => pile.model.blocks.has(block))
    survey.trace(blocks.map(block => pile.patch(block)), survey.top, edit fuel)
    for block in blocks {
      for level in 1..=survey.top {
        spare = if level == survey.top { endless } else { level - 1 }
        expect (survey.under(pile.patch(block), level) == 0)
          == pile.model.is_supported(block, spare)
      }
    }
  }
}
