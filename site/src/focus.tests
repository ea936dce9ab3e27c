import test_tabs { css }
import ./steps { open_at_rest }

with test_tabs

test "Tab brings the Buy button out from behind the bar" {
  tab = open_at_rest(1024, 768)
  for _ in 0..27 { tab.press("tab") }
  expect tab.is_focused("Buy for $21,420")
  (button, bar) = (tab.bounding_box(css("#buy")), tab.bounding_box(css(".desk-actions")))
  expect button.y >= 0.0 and button.y + button.height <= bar.y
}
