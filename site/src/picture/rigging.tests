import random
import ../rules/samples { give, tangled_town }
import ./art { bulk }

// Each count is above the walls that its ladder stands on, and below the plank or sign at its top.
fn expect_clear_counts(town: Town, frame: Frame) {
  layout = Layout(town, frame)
  for rung in layout.rungs {
    top = layout.spot(:company(rung.company))
    middle = along(top_of(rung.support, at_rest(layout)), top, tag_height(frame, layout, rung)).y

    // The digits are 8 high, and these heights include the ink of each outline.
    underside = if frame.has_side_signs() { 4.5 } else { 35.6 }
    expect (middle - top.y) / top.scale - 4.0 > underside
    :company(below) = rung.support else continue
    expect (layout.spot(rung.support).y - middle) / top.scale - 4.0 > 45.8 * bulk(below)
  }
}

test "in any town, each share count is clear of the buildings at its ladder's ends" (
  seed: Int,
  frame: Frame,
) {
  expect_clear_counts(tangled_town(seed), frame)
}

test "the counts are clear on the tallest ladder, in any order" (seed: Int, frame: Frame) {
  var dice = random.new(seed), town = Town {}, support = Holder.tycoon(:you)
  for company in dice.sample(Company.all, 12) {
    give(edit town, support, 100, company)
    support = :company(company)
  }

  expect_clear_counts(town, frame)
}
