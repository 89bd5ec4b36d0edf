import random
import ./sites { Site }

// More sideways steps than any reach allows, unless it's unlimited.
const endless = 1 << 20

test "a traced block has just the level that the model gives it" (seed: u32) {
  set_time_limit(120s)
  var rng = random.new(seed)
  site = Site(edit rng)
  collapse = Collapse(site.cells.grid)
  var survey = Survey(collapse, Sketch(site.cells)), fuel = 1 << 40
  for _ in 0..6 {
    // A trace that stops at any support leaves levels behind that are too low.
    other = site.anywhere(edit rng)
    if site.model.blocks.has(other) {
      survey.trace([site.patch(other)], 1, edit fuel)
      expect (survey.under(site.patch(other), 1) == 0) == site.model.is_supported(other)
    }

    blocks = List
      .filled_by(rng.between(1, 4), _ => site.anywhere(edit rng))
      .filter(block => site.model.blocks.has(block))
    survey.trace(blocks.map(block => site.patch(block)), survey.top, edit fuel)
    for block in blocks {
      for level in 1..=survey.top {
        spare = if level == survey.top { endless } else { level - 1 }
        expect (survey.under(site.patch(block), level) == 0)
          == site.model.is_supported(block, spare)
      }
    }
  }
}
